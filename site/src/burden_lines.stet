// How each tally has grown, with a line for each person and a step along for each call.
import ../../share/clock
import ../../share/names { Namesakes }
import ../../src/tallies { Burden, Ledger }

pub view BurdenLines(ledger: Ledger, namesakes: Namesakes, chosen: Burden, on.choose: Text) {
  // The axis has four equal steps, each of a whole number of points.
  live step = max((ledger.burdens.map(burden => burden.tally).max() else 0).ceil_div(4), 1)
  live top = @step * 4

  if ledger.held.last() is some(latest) {
    <div class="chart">
      <div class="ticks muted number" aria-hidden="true">
        for mark in reverse 0..=4 { <small>"{mark * @step}"</small> }
      </div>
      <svg
        viewBox="0 0 {ledger.held.size} {@top}"
        preserveAspectRatio="none"
        role="img"
        aria-label="Each tally after each call. {namesakes.label(chosen.id, chosen.name)}'s has reached {chosen.tally}."
      >
        for mark in 0..=4 {
          <line x1="0" x2={ledger.held.size} y1={mark * @step} y2={mark * @step}/>
        }
        for at, burden in ledger.burdens if burden.id != chosen.id {
          <polyline class="color-{at % 7} dash-{at / 7 % 3}" points={line_of(burden, @top)}>
            <title>{namesakes.label(burden.id, burden.name)}</title>
          </polyline>
        }
        <polyline class="chosen" points={line_of(chosen, @top)}/>
      </svg>
      <LineNames
        burdens={ledger.burdens}
        namesakes={namesakes}
        chosen_id={chosen.id}
        top={@top}
        on.choose={on.choose(value)}
      />
      <div class="dates muted">
        <small>"Before the first call"</small>
        <small>{clock.day_text(latest.starts)}</small>
      </div>
    </div>
  } else {
    <p class="empty">"The lines begin once a chair has recorded a call."</p>
  }
}

// The names are evenly spaced, so that they never overlap, and each is joined to the end of its
// line. The highest tally comes first, so the joins don't cross.
view LineNames(burdens: [Burden], namesakes: Namesakes, chosen_id: Str, top: Int, on.choose: Text) {
  <svg class="joins" viewBox="0 0 1 {top}" preserveAspectRatio="none" aria-hidden="true">
    for at, burden in burdens {
      <line
        class="color-{at % 7} dash-{at / 7 % 3}"
        class.own={burden.id == chosen_id}
        x1="0"
        y1={top - burden.tally}
        x2="1"
        y2={(F64(at) + 0.5) * F64(top) / F64(burdens.size)}
      />
    }
  </svg>
  <div class="line-names">
    for at, burden in burdens {
      <button
        class="plain color-{at % 7}"
        class.own={burden.id == chosen_id}
        aria-pressed={burden.id == chosen_id}
        on.click={on.choose(burden.id)}
      >
        "{namesakes.label(burden.id, burden.name)} " <span class="muted">"{burden.tally}"</span>
      </button>
    }
  </div>
}

// Their tally before the first call, and then after each one.
pub fn running_tallies(burden: Burden) -> List<Int> {
  var running: List<Int> = [0], tally = 0
  for points in burden.earned {
    tally += points else 0
    running.push(tally)
  }

  running
}

fn line_of(burden: Burden, top: Int) -> Text {
  running = running_tallies(burden)
  List.filled_by(running.size, at => "{at},{top - running[at]}").join(" ")
}
