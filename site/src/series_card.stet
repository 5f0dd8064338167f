// How a series' hours were chosen, and a way to book it.
import calls { Seen }
import drafts
import editing { Draft }
import router
import widgets/dialog
import widgets/toasts
import ../../share/clock
import ../../share/meeting { Details }
import ../../src/series { Preview, PreviewRequest }
import ./layout { Field }
import ./parts { BookButton }

// `request` has the chair's latest choices, which `preview` may not answer yet.
pub view SeriesCard(preview: Preview, request: PreviewRequest) {
  // The dialog keeps the preview as it was when it opened, so the hours can't move under it.
  var being_booked: Preview? = none

  // The browser's Back button can change them while it's open.
  task close_for_new_choices {
    restart on request

    @being_booked = none
  }

  <div class="card sky stack">
    <h2>"How the hours were chosen"</h2>
    <p>
      "The dates are planned in order. Each gets the open hour that leaves the highest expected total as low as it can be, unless you choose another. A tie goes by the second highest, and so on, and then to the earlier hour."
    </p>
    <p>
      "Someone's expected total is their tally, plus their points for calls that are booked but not yet recorded, and for the earlier dates of this series."
    </p>
    if obstacle(preview) is some(reason) {
      <p role="status"><b>{reason}</b></p>
    } else {
      <BookButton is_current={preview.request == request} on.click={@being_booked = preview}>
        "Book {preview.bookings.size} calls"
      </BookButton>
    }
  </div>
  if @being_booked is some(offer) {
    <SeriesDialog offer={offer} on.close={@being_booked = none}/>
  }
}

fn obstacle(preview: Preview) -> Text? {
  if preview.dates.first_where(it => it.fate is :closed(_)) is some(closed) {
    return "This can't be booked yet, since the hour that you chose for {clock.date_text(closed.date)} isn't open."
  }

  if preview.bookings.size < 2 {
    "This can't be booked, since a series needs at least two calls."
  } else {
    none
  }
}

view SeriesDialog(offer: Preview, on.close) {
  var draft = Draft<Details>.blank()

  <dialog.Dialog aria-label="Book this series" on.close={on.close()}>
    <form
      edits={edit @draft}
      key={1}
      on.submit={
        // allow(unchecked-edit): `offer` is a copy from when the dialog opened, so no refresh changes it.
        ids = await Server.series.book(offer.outline, Seen.of(offer.bookings), form)
        toasts.show("The series is booked.", kind: :success)
        router.push("/calls/{ids[0]}")
      }
    >
      <hgroup>
        <h2>"Book {offer.bookings.size} calls, at these times in UTC"</h2>
        <p>
          "Each of the {offer.attendees.size} attendees gets one mail, and the times and points are then fixed. Every call gets these details."
        </p>
      </hgroup>
      <ol class="times muted">
        for booking in offer.bookings key booking.date {
          <li>{clock.short_text(booking.starts())}</li>
        }
      </ol>
      <Field label="Title" value={edit @draft.title} required autofocus autocomplete="off"/>
      <Field
        label="Link to join (optional)"
        value={edit @draft.link}
        type="url"
        placeholder="https://"
      />
      <div><label>"Agenda (optional)" <textarea value={edit @draft.agenda}></textarea></label></div>
      <drafts.Autosave name="series"/>
      <footer>
        <button type="button" on.click={on.close()}>"Back"</button>
        <button class="primary">"Book the series"</button>
      </footer>
    </form>
  </dialog.Dialog>
}
