// How a series' hours were chosen, and a way to book it.
import ../../share/clock
import ../../src/series { Preview, PreviewRequest }
import ./booking { BookButton, BookingDialog, Offer }

// `request` has the chair's latest choices, and `is_current` says whether `preview` answers them.
pub view SeriesCard(preview: Preview, request: PreviewRequest, is_current: Bool) {
  var offer: Offer? = none

  <div class="card sky stack">
    <h2>"How the hours were chosen"</h2>
    <p>
      "The dates are planned in order. Each gets the open hour that leaves the highest expected total as low as it can be, unless you choose another. A tie goes by the second highest, and so on, and then to the earlier hour."
    </p>
    <p>
      "Someone's expected total is their tally, plus their points for calls that are booked but not yet recorded, and for the earlier dates of this series."
    </p>
    if obstacle(preview) is some(reason) {
      <p role="status"><b>{reason}</b></p>
    } else {
      <BookButton is_current={is_current} on.click={@offer = :series(preview)}>
        "Book {preview.bookings.size} calls"
      </BookButton>
    }
  </div>
  <BookingDialog offer={edit @offer} choices={request}/>
}

fn obstacle(preview: Preview) -> Text? {
  if preview.dates.first_where(it => it.fate is :closed(_)) is some(closed) {
    return "This can't be booked yet, since the hour that you chose for {clock.date_text(closed.date)} isn't open."
  }

  if preview.bookings.size < 2 {
    "This can't be booked, since a series needs at least two calls."
  } else {
    none
  }
}
