// The button and the dialog by which a chair books what either planner shows.
import calls { Seen }
import drafts
import editing { Draft }
import router
import widgets/dialog
import widgets/toasts
import ../../share/clock
import ../../share/meeting { Booking, Details }
import ../../src/planning
import ../../src/series { Preview }
import ./details_fields { DetailsFields }
import ./parts { points_text }

// What was on the screen when the chair pressed Book. It's a copy, so that a refresh can't move the
// hours under the dialog.
pub type Offer = call(Booking) | series(Preview)

// `is_current` says that the plan on the screen answers the chair's latest choices.
pub view BookButton(is_current: Bool, children: view(), ...button) {
  <div class="row">
    <button disabled={not is_current} ...>children()</button>
    <small role="status">
      if not is_current { "Waiting for the plan with your changes…" }
    </small>
  </div>
}

// It's open while there's an offer. `choices` has everything that the chair has chosen.
pub view BookingDialog<Choices: Equal + Copy + Owned>(edit offer: Offer?, choices: Choices) {
  // The browser's Back button can change the choices while the dialog is open.
  task close_for_new_choices {
    restart on choices

    @offer = none
  }

  if @offer is some(shown) { <OpenDialog offer={shown} on.close={@offer = none}/> }
}

// What's typed is kept until it's booked, since a chair may have to go back for another hour.
view OpenDialog(offer: Offer, on.close) {
  var draft = Draft<Details>.blank()
  live noun = if offer is :call(_) { "call" } else { "series" }

  <dialog.Dialog aria-label="Book this {@noun}" on.close={on.close()}>
    <form
      edits={edit @draft}
      key={1}
      on.submit={
        // Each mutation is given `form` itself, which is how the draft is known to be saved.
        // allow(unchecked-edit): `offer` is a copy from when the dialog opened, so no refresh changes it.
        id = match offer {
          :call(booking) => await Server.planning.book(Seen.of(booking), form)
          :series(preview) => {
            ids = await Server.series.book(preview.outline, Seen.of(preview.bookings), form)
            copy ids[0]
          }
        }

        toasts.show("The {@noun} is booked.", kind: :success)
        router.push("/calls/{id}")
      }
    >
      match offer {
        :call(booking) => <CallTerms booking={booking}/>
        :series(preview) => <SeriesTerms preview={preview}/>
      }
      <DetailsFields details={edit @draft} autofocus autocomplete="off"/>
      <drafts.Autosave name={if offer is :call(_) { "booking" } else { "series" }}/>
      <footer>
        <button type="button" on.click={on.close()}>"Back"</button>
        <button class="primary">"Book the {@noun}"</button>
      </footer>
    </form>
  </dialog.Dialog>
}

view CallTerms(booking: Booking) {
  <hgroup>
    <h2>"Book {clock.full_text(booking.starts())} UTC"</h2>
    <p>
      "{booking.seats.size} attendees, {points_text(booking.total_points())} in all. Each of them is emailed, and the time and points are then fixed."
    </p>
  </hgroup>
}

view SeriesTerms(preview: Preview) {
  <hgroup>
    <h2>"Book {preview.bookings.size} calls, at these times in UTC"</h2>
    <p>
      "Each of the {preview.attendees.size} attendees gets one mail, and the times and points are then fixed. Every call gets these details."
    </p>
  </hgroup>
  <ol class="times muted">
    for booking in preview.bookings key booking.date {
      <li>{clock.short_text(booking.starts())}</li>
    }
  </ol>
}
