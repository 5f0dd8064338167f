// A bar for each person's tally, which is split by how bad the hours were.
import ../../share/hours { Rating }
import ../../share/names { Namesakes }
import ../../src/tallies { Burden }
import ./parts { Person, points_text }

const costly: List<Rating> = [:brutal, :painful, :tiring, :awkward, :slight]

pub view BurdenBars(burdens: [Burden], namesakes: Namesakes, chosen_id: Str, on.choose: Text) {
  live scale = max(burdens.map(it => it.tally + it.booked_points).max() else 0, 1)

  <div class="bars">
    for burden in burdens {
      <button
        class="plain burden"
        aria-label="{namesakes.label(burden.id, burden.name)}, {points_text(burden.tally)}"
        aria-pressed={burden.id == chosen_id}
        on.click={on.choose(burden.id)}
      >
        <Person
          name={if burden.has_left { "{burden.name} (left)" } else { burden.name }}
          email={namesakes.email_of(burden.id)}
        />
        <span class="bar">
          for rating in costly {
            points = points_rated(burden, rating)
            if points > 0 {
              <span class="rated-{rating.name}" style.width="{percent(points, @scale)}%"></span>
            }
          }
          if burden.booked_points > 0 {
            <span class="booked" style.width="{percent(burden.booked_points, @scale)}%"></span>
          }
        </span>
        <strong class="number">"{burden.tally}"</strong>
      </button>
    }
  </div>
  <p class="legend muted">
    for rating in costly {
      <span><span class="key rated-{rating.name}"></span>{rating.label}</span>
    }
    <span><span class="key booked"></span>"Booked, not yet counted"</span>
  </p>
}

// The part of a tally that came from calls with this rating.
fn points_rated(burden: Burden, rating: Rating) -> Int {
  burden.earned.sum(points => if points == rating.points { Int(points else 0) } else { 0 })
}

fn percent(part: Int, whole: Int) -> F64 { F64(part * 1000 / whole) / 10.0 }
