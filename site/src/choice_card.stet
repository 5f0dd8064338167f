// The hour that a chair is looking at, with the reasons for its rank and a way to book it.
import calls { Seen }
import drafts
import editing { Draft }
import router
import widgets/dialog
import widgets/toasts
import ../../share/clock
import ../../share/hours { Hour }
import ../../share/meeting { Booking, Details, Seat }
import ../../share/names { Namesakes }
import ../../src/planning { Plan, PlanRequest, Timeline }
import ./explanation { explain, ordinal }
import ./layout { Field }
import ./parts { BookButton, Person, points_text, rating_for }

// `request` and `hour` are the chair's latest choices, which `plan` and `choice` may not answer.
pub view ChoiceCard(
  plan: Plan,
  namesakes: Namesakes,
  choice: Booking,
  request: PlanRequest,
  edit hour: Int?,
) {
  live is_current = plan.request == request
  live rank = 1 + (plan.choices.find_where(it => it.hour == choice.hour) else 0)

  // The dialog keeps the choice as it was when it opened, so the ranking can't move under it.
  var being_booked: Booking? = none

  // The browser's Back button can change them while it's open.
  task close_for_new_choices {
    restart on request, @hour

    @being_booked = none
  }

  <div class="choice" id="choice" tabindex="-1">
    <div class="card sky stack">
      <div>
        <small class="rank">
          if @rank == 1 {
            "Suggested hour"
          } else {
            "Ranked {ordinal(@rank)} of {plan.choices.size}"
          }
        </small>
        <h2>"{clock.short_text(choice.starts())} UTC"</h2>
      </div>
      <ul class="reasons">
        for reason in explain(plan, namesakes, choice) { <li>{reason}</li> }
      </ul>
      if @is_current
          and @hour is some(number)
          and Hour.of(number) is some(closed)
          and closed != choice.hour {
        <p role="status"><b>"You chose {clock.hour_text(closed)} UTC, which isn't open."</b></p>
        <button on.click={@hour = choice.hour}>
          "Choose {clock.hour_text(choice.hour)} UTC instead"
        </button>
      } else {
        <BookButton is_current={@is_current} on.click={@being_booked = choice}>
          "Book {clock.hour_text(choice.hour)} UTC"
        </BookButton>
      }
    </div>
    <div class="card stack">
      <h3>"Tallies if everyone comes"</h3>
      <ul class="effects">
        for timeline in plan.timelines {
          seat = choice.seat_of(timeline.id) else continue
          <Effect timeline={timeline} namesakes={namesakes} seat={seat} choice={choice}/>
        }
      </ul>
      <BookedPoints timelines={plan.timelines} namesakes={namesakes}/>
    </div>
  </div>
  if @being_booked is some(offer) {
    <BookingDialog offer={offer} on.close={@being_booked = none}/>
  }
}

view Effect(timeline: Timeline, namesakes: Namesakes, seat: Seat, choice: Booking) {
  live scale = max(choice.highest(), 10)

  <li>
    <Person name={timeline.name} email={namesakes.email_of(timeline.id)}/>
    <span class="local muted">"{clock.short_text(choice.starts(), seat.offset)}"</span>
    <span class="bar" aria-hidden="true">
      <span class="so-far" style.width="{seat.tally * 100 / @scale}%"></span>
      <span
        class="rated-{rating_for(seat.points).name}"
        style.width="{seat.points * 100 / @scale}%"
      ></span>
    </span>
    <span class="sum number">
      "{seat.tally} + {seat.points} = " <strong>"{seat.tally_after()}"</strong>
    </span>
  </li>
}

// The ranking leaves these out, so a chair who books several calls ahead should know of them.
view BookedPoints(timelines: [Timeline], namesakes: Namesakes) {
  live notes = timelines
    .filter(it => it.booked_points > 0)
    .map(it => "{namesakes.label(it.id, it.name)} {it.booked_points}")

  if not @notes.is_empty() {
    <small class="muted booked">
      "Points from calls that are booked, which don't count until they're held: {@notes.join(", ")}."
    </small>
  }
}

// What's typed is kept until it's booked, since a chair may have to go back for another hour.
view BookingDialog(offer: Booking, on.close) {
  var draft = Draft<Details>.blank()

  <dialog.Dialog aria-label="Book this call" on.close={on.close()}>
    <form
      edits={edit @draft}
      key={1}
      on.submit={
        // allow(unchecked-edit): `offer` is a copy from when the dialog opened, so no refresh changes it.
        id = await Server.planning.book(Seen.of(offer), form)
        toasts.show("The call is booked.", kind: :success)
        router.push("/calls/{id}")
      }
    >
      <hgroup>
        <h2>"Book {clock.full_text(offer.starts())} UTC"</h2>
        <p>
          "{offer.seats.size} attendees, {points_text(offer.total_points())} in all. Each of them is emailed, and the time and points are then fixed."
        </p>
      </hgroup>
      <Field label="Title" value={edit @draft.title} required autofocus autocomplete="off"/>
      <Field
        label="Link to join (optional)"
        value={edit @draft.link}
        type="url"
        placeholder="https://"
      />
      <div><label>"Agenda (optional)" <textarea value={edit @draft.agenda}></textarea></label></div>
      <drafts.Autosave name="booking"/>
      <footer>
        <button type="button" on.click={on.close()}>"Back"</button>
        <button class="primary">"Book the call"</button>
      </footer>
    </form>
  </dialog.Dialog>
}
