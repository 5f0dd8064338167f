// One call: when it is, what it costs each attendee, and why it's at that hour.
import browser
import icons { Icon }
import ../../share/calendar_file
import ../../share/clock
import ../../share/meeting { Details, Meeting, Seat }
import ../../src/account
import ../../src/meetings { OnMyClock, Summary }
import ../../src/team
import ./chair_actions { ChairActions }
import ./layout { Shell }
import ./now
import ./parts { label_in, points_text }
import ./seat_table { SeatTable }

view CallScreen(id: Text) at "/calls/{id}" in Shell {
  live call = await Server.meetings.one(id)
  live me = await Server.account.me()
  live mine = await Server.meetings.on_my_clock(id)
  live series = await Server.meetings.in_series(id)
  live roster = await Server.team.list()
  live namesakes = await Server.team.namesakes()
  live booking = @call.booking

  <title>{@call.details.title}</title>
  <header>
    <hgroup>
      <h1>{@call.details.title}</h1>
      <p>
        if @call.place_text(id) is some(place) { "{place} · " }
        "{clock.full_text(@booking.starts())} UTC · booked by {label_in(@roster, @namesakes, @call.booked_by)}"
      </p>
    </hgroup>
    if @me.is_chair {
      <ChairActions
        id={id}
        namesakes={@namesakes}
        call={@call}
        roster={@roster}
        in_series={@series}
      />
    }
  </header>
  if @call.status is :canceled {
    <p class="alert">"This call was canceled, so it adds nothing to anyone's tally."</p>
  } else if @booking.seat_of(@me.id) is some(seat) and @mine is some(mine) {
    <MySeat id={id} call={@call} seat={seat} mine={mine}/>
  } else if can_join(@call, now.moment) {
    <div class="row">
      <p class="muted">"You aren't booked into this call."</p><JoinLink details={@call.details}/>
    </div>
  }
  <div class="columns">
    <section class="wide stack">
      <h2>"Attendees"</h2>
      <SeatTable call={@call} namesakes={@namesakes} roster={@roster}/>
    </section>
    <section class="stack">
      <h2>"Why this hour"</h2>
      <p class="reason">{reason_for(@call)}</p>
      if not @series.is_empty() {
        <small class="muted">
          "An expected total counted someone's points for the calls that they'd come to, the calls that were already booked, and the earlier calls in this series."
        </small>
      }
      if not @call.details.agenda.is_blank() {
        <h2>"Agenda"</h2>
        <p class="agenda">{@call.details.agenda}</p>
      }
    </section>
  </div>
  if not @series.is_empty() {
    <section class="stack" id="series">
      <hgroup><h2>"In this series"</h2><p>"Times are yours."</p></hgroup>
      <SeriesLinks id={id} series={@series}/>
    </section>
  }
}

view SeriesLinks(id: Str, series: [Summary]) {
  <ol class="series">
    for at, call in series {
      <li>
        if call.id == id {
          <strong aria-current="page">"Call {at + 1}"</strong>
        } else {
          <a href="/calls/{call.id}">"Call {at + 1}"</a>
        }
        <small class="muted">
          "{clock.short_text(call.starts, call.my_offset)}"
          if call.stage is not :booked { " · {call.stage.name}" }
        </small>
      </li>
    }
  </ol>
}

// A call that's still to come is shown by what the person's clock will show then, even if they've
// moved since it was booked.
view MySeat(id: Str, call: Meeting, seat: Seat, mine: OnMyClock) {
  live is_coming = call.status is :booked and now.moment < call.booking.ends()
  live offset = if @is_coming { mine.offset } else { seat.offset }

  <div class="card sky headline">
    <div>
      <small>"Your time, {clock.offset_text(@offset)}"</small>
      <strong>"{clock.short_text(call.booking.starts(), @offset)}"</strong>
      <p>{cost_text(call, seat, @is_coming)}</p>
    </div>
    if can_join(call, now.moment) {
      <div class="row">
        if @is_coming {
          <button on.click={save_to_calendar(id, call)}>
            <Icon name={icons.calendar_plus}/>"Add to my calendar"
          </button>
        }
        <JoinLink details={call.details}/>
      </div>
    }
  </div>
  if @is_coming and mine.is_forbidden {
    <p class="alert warning">
      "This is now in one of your forbidden hours. A booked call never moves, so tell a chair if you can't come."
    </p>
  }
}

fn save_to_calendar(id: Str, call: Meeting) {
  contents = calendar_file.write([(Text(id), copy call)], Clock.now())
  Files.download(File([contents], calendar_file.file_name))
}

// A call may run over, and a chair may record who came while it's still going on.
fn can_join(call: Meeting, at: Moment) -> Bool {
  match call.status {
    :booked => true
    :held(_) => at < call.booking.ends()
    :canceled => false
  }
}

view JoinLink(details: Details) {
  link = details.link else return
  address = safe_href(link) else return

  <a class="button" href={address} target="_blank" rel="noreferrer">
    <Icon name={icons.video}/>"Join the call"
  </a>
}

fn cost_text(call: Meeting, seat: Seat, is_coming: Bool) -> Text {
  if call.status is :booked and not is_coming {
    "It adds {points_text(seat.points)} to your tally once a chair records that you came."
  } else if call.status is :booked {
    "It adds {points_text(seat.points)} to your tally if you come."
  } else if call.was_attended_by(seat.person_id) {
    "You came, so it added {points_text(seat.points)} to your tally."
  } else {
    "You didn't come, so it added nothing to your tally."
  }
}

fn reason_for(call: Meeting) -> Text {
  booking = call.booking
  measure = if call.series.is_empty() { "tally" } else { "expected total" }
  effect = "When it was booked, it stood to leave the highest {measure} at {booking.highest()}"
  if booking.hour == booking.suggested_hour {
    return "This was the suggested hour. {effect}, and no open hour would have left it lower."
  }

  passed_over =
    "The chair chose this over the suggested {clock.hour_text(booking.suggested_hour)} UTC"
  highest = booking.suggested_highest else return "{passed_over}. {effect}."
  "{passed_over}. {effect}, against {highest} for the suggestion."
}
