// The hour that a chair is looking at, with the reasons for its rank and a way to book it.
import ../../share/clock
import ../../share/hours { Hour }
import ../../share/meeting { Booking, Seat }
import ../../share/names { Namesakes }
import ../../src/planning { Plan, PlanRequest, Timeline }
import ./booking { BookButton, BookingDialog, Offer }
import ./explanation { explain, ordinal }
import ./parts { Person, rating_for }

// `request` and `hour` are the chair's latest choices. `is_current` says whether `plan` answers
// that request yet.
pub view ChoiceCard(
  plan: Plan,
  namesakes: Namesakes,
  choice: Booking,
  request: PlanRequest,
  is_current: Bool,
  edit hour: Int?,
) {
  live rank = 1 + (plan.choices.find_where(it => it.hour == choice.hour) else 0)
  var offer: Offer? = none

  <div class="choice" id="choice" tabindex="-1">
    <div class="card sky stack">
      <div>
        <small class="rank">
          if @rank == 1 {
            "Suggested hour"
          } else {
            "Ranked {ordinal(@rank)} of {plan.choices.size}"
          }
        </small>
        <h2>"{clock.short_text(choice.starts())} UTC"</h2>
      </div>
      <ul class="reasons">
        for reason in explain(plan, namesakes, choice) { <li>{reason}</li> }
      </ul>
      if is_current
          and @hour is some(number)
          and Hour.of(number) is some(closed)
          and closed != choice.hour {
        <p role="status"><b>"You chose {clock.hour_text(closed)} UTC, which isn't open."</b></p>
        <button on.click={@hour = choice.hour}>
          "Choose {clock.hour_text(choice.hour)} UTC instead"
        </button>
      } else {
        <BookButton is_current={is_current} on.click={@offer = :call(choice)}>
          "Book {clock.hour_text(choice.hour)} UTC"
        </BookButton>
      }
    </div>
    <div class="card stack">
      <h3>"Tallies if everyone comes"</h3>
      <ul class="effects">
        for timeline in plan.timelines {
          seat = choice.seat_of(timeline.id) else continue
          <Effect timeline={timeline} namesakes={namesakes} seat={seat} choice={choice}/>
        }
      </ul>
      <BookedPoints timelines={plan.timelines} namesakes={namesakes}/>
    </div>
  </div>
  <BookingDialog offer={edit @offer} choices={(copy request, @hour)}/>
}

view Effect(timeline: Timeline, namesakes: Namesakes, seat: Seat, choice: Booking) {
  live scale = max(choice.highest(), 10)

  <li>
    <Person name={timeline.name} email={namesakes.email_of(timeline.id)}/>
    <span class="local muted">"{clock.short_text(choice.starts(), seat.offset)}"</span>
    <span class="bar" aria-hidden="true">
      <span class="so-far" style.width="{seat.tally * 100 / @scale}%"></span>
      <span
        class="rated-{rating_for(seat.points).name}"
        style.width="{seat.points * 100 / @scale}%"
      ></span>
    </span>
    <span class="sum number">
      "{seat.tally} + {seat.points} = " <strong>"{seat.tally_after()}"</strong>
    </span>
  </li>
}

// The ranking leaves these out, so a chair who books several calls ahead should know of them.
view BookedPoints(timelines: [Timeline], namesakes: Namesakes) {
  live notes = timelines
    .filter(it => it.booked_points > 0)
    .map(it => "{namesakes.label(it.id, it.name)} {it.booked_points}")

  if not @notes.is_empty() {
    <small class="muted booked">
      "Points from calls that are booked, which don't count until they're held: {@notes.join(", ")}."
    </small>
  }
}
