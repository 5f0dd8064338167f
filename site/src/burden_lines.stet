// How each tally has grown, with a line for each person and a step along for each call.
import ../../share/clock
import ../../share/names { Namesakes }
import ../../src/tallies { Burden, Ledger }

pub view BurdenLines(ledger: Ledger, namesakes: Namesakes, chosen: Burden) {
  // The axis has four equal steps, each of a whole number of points.
  live step = max((ledger.burdens.map(burden => burden.tally).max() else 0).ceil_div(4), 1)
  live top = @step * 4

  if ledger.held.last() is some(latest) {
    <div class="chart">
      <div class="ticks muted number" aria-hidden="true">
        for mark in reverse 0..=4 { <small>"{mark * @step}"</small> }
      </div>
      <svg
        viewBox="0 0 {ledger.held.size} {@top}"
        preserveAspectRatio="none"
        role="img"
        aria-label="Each tally after each call. {namesakes.label(chosen.id, chosen.name)}'s has reached {chosen.tally}."
      >
        for mark in 0..=4 {
          <line x1="0" x2={ledger.held.size} y1={mark * @step} y2={mark * @step}/>
        }
        for burden in ledger.burdens if burden.id != chosen.id {
          <polyline points={line_of(burden, @top)}>
            <title>{namesakes.label(burden.id, burden.name)}</title>
          </polyline>
        }
        <polyline class="chosen" points={line_of(chosen, @top)}/>
      </svg>
      <div class="dates muted">
        <small>"Before the first call"</small>
        <small>{clock.day_text(latest.starts)}</small>
      </div>
    </div>
    <p class="legend muted">
      <span><span class="key chosen"></span>{namesakes.label(chosen.id, chosen.name)}</span>
      <span><span class="key"></span>"Everyone else"</span>
    </p>
  } else {
    <p class="empty">"The lines begin once a chair has recorded a call."</p>
  }
}

// Their tally before the first call, and then after each one.
pub fn running_tallies(burden: Burden) -> List<Int> {
  var running: List<Int> = [0], tally = 0
  for points in burden.earned {
    tally += points else 0
    running.push(tally)
  }

  running
}

fn line_of(burden: Burden, top: Int) -> Text {
  running = running_tallies(burden)
  List.filled_by(running.size, at => "{at},{top - running[at]}").join(" ")
}
