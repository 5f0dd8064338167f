// Planning a series of calls that takes turns. Each date is ranked as a single call's is, but by
// expected totals, which count the calls that are booked and the earlier dates of the plan.
import calls { Seen }
import time
import server/backend { Now, Staff, Tx }
import ../share/clock
import ../share/hours { Hour }
import ../share/meeting { Booking, Details, Meeting }
import ./access
import ./fairness { Day }
import ./notices
import ./planning { Candidate }
import ./state { State }

pub type Weeks = Int where 1 <= it <= 4, "Choose a gap of 1 to 4 weeks."
pub type DateCount = Int where 2 <= it <= 26, "Choose 2 to 26 dates."

pub data ChosenHour { date: time.Date, hour: Hour }

// Where the chair departs from the suggestions. A date that's in both is skipped.
pub data Changes { skipped: List<time.Date> = [], chosen: List<ChosenHour> = [] }

// All that a chair decides about a series, apart from its attendees and its details.
pub data Outline { first: time.Date, gap: Weeks, count: DateCount, changes: Changes }

// Only the first two have a call. A date is `closed` if the chair chose an hour that isn't open.
pub type Fate = suggested | chosen | skipped | no_open_hour | closed(Hour)

// The fairest of the open hours comes first.
pub data PlannedDate { key date: time.Date, open_hours: List<Hour>, fate: Fate }

// `before` is their expected total without the series.
pub data Participant { key id: Text, name: Text, before: Int }

// The attendees go from west to east. There are no dates unless they're two or more.
pub data Preview {
  outline: Outline,
  candidates: List<Candidate>,
  attendees: List<Participant>,
  dates: List<PlannedDate>,
  bookings: List<Booking>,
}

// The first date is tomorrow if none is given, and the attendees are everyone who can be booked.
export query preview(
  chair: Staff,
  now: Now,
  db: State,
  first: time.Date?,
  gap: Weeks,
  count: DateCount,
  ids: List<Text>?,
  changes: Changes,
) -> Preview {
  outline = Outline { first: first else time.date(now + 24h), gap, count, changes }
  team = access.team(db, chair)
  before = expected_totals(db, chair, ids else team.keys())
  (dates, bookings) = plan_dates(db, chair, now, outline, before)
  Preview {
    outline,
    candidates: planning.candidates_in(db, team),
    attendees: planning.attendees_for(db, chair, outline.first, before).map(it => Participant {
      id: it.id,
      name: team.get(it.id)?.name else panic("attendees are on the team"),
      before: it.tally,
    }),
    dates,
    bookings,
  }
}

// The bookings that come from the browser only say what the chair saw, and for whom. What's saved
// is planned again here, and is refused if it differs. Returns the calls' ids, earliest first.
// allow(mass-assignment): the bookings are only compared, and a chair may set all of the rest.
export mutation book(
  chair: Staff,
  edit db: State,
  edit tx: Tx,
  outline: Outline,
  seen: Seen<List<Booking>>,
  details: Details,
) -> List<Text> {
  if seen.value.size < 2 { fail calls.invalid("A series needs at least two calls.") }
  attendee_ids = seen.value[0].seats.map(seat => seat.person_id)
  before = expected_totals(db, chair, attendee_ids)
  if before.size != attendee_ids.size {
    fail calls.invalid("Someone in this series has left the team, or hasn't saved their hours.")
  }

  if before.size < 2 { fail calls.invalid("A call needs at least two attendees.") }
  (dates, bookings) = plan_dates(db, chair, tx.now, outline, before)
  for planned in dates {
    if planned.fate is :closed(hour) {
      when = clock.short_text(meeting.start_of(planned.date, hour))
      fail calls.invalid("{when} UTC isn't open, so nothing was booked. Check the preview again.")
    }
  }

  seen.check_unchanged(
    bookings,
    message: "The hours or the expected totals changed while you were choosing, so nothing was booked. Check the preview again.",
  )

  var ids = List<Text>()
  for _ in bookings { ids.push(tx.new_id()) }
  notices.queue(edit tx, ids[0], bookings[0], ids[1..])
  for at, booking in bookings {
    db.meetings.insert(ids[at], Meeting { details, booking, booked_by: tx.user_id, series: ids })
  }

  ids
}

// Cancels this call and the later ones in its series. Those can only have been canceled since the
// chair saw them, so there's nothing for an old screen to miss.
export mutation cancel_from(chair: Staff, edit db: State, edit tx: Tx, id: Text) {
  first = access.meeting_to_change(db, chair, id)
  place = first.series.find(id) else fail calls.invalid("This call isn't part of a series.")
  if tx.now >= first.booking.starts() { fail calls.invalid("This call has already begun.") }
  if first.status is not :booked { fail calls.invalid("This call is no longer booked.") }

  later_ids = first.series[place + 1..].filter(it => db.meetings.get(it)?.status is some(:booked))
  notices.queue(edit tx, id, first.booking, later_ids)
  db.meetings.put(id, Meeting { ..first, status: :canceled })
  for later_id in later_ids {
    later = access.meeting_to_change(db, chair, later_id)
    db.meetings.put(later_id, Meeting { ..later, status: :canceled })
  }
}

// The expected total of each of `ids` who can be booked, before any call of the series.
fn expected_totals(db: State, chair: Staff, ids: [Text]) -> Map<Text, Int> {
  (tallies, meetings) = (planning.tallies_of(db, chair, ids), db.meetings.all().values())
  Map.of(tallies.keys(), id => (copy id, tallies[id] + meeting.booked_points_of(meetings, id)))
}

// Plans the dates in order, so that each call's points weigh on the later ones.
fn plan_dates(
  db: State,
  chair: Staff,
  now: Moment,
  outline: Outline,
  before: Map<Text, Int>,
) -> (List<PlannedDate>, List<Booking>) {
  var dates = List<PlannedDate>(), bookings = List<Booking>(), totals = copy before
  if before.size < 2 { return (dates, bookings) }
  for turn in 0..outline.count {
    date = outline.first.plus_days(7 * outline.gap * turn)
      else fail calls.invalid("A series can't run past the year 9999.")
    day = Day {
      attendees: planning.attendees_for(db, chair, date, totals),
      first_hour: planning.first_hour_of(date, now),
    }

    (fate, hour) = decide(day, date, outline.changes)
    dates.push(PlannedDate { date, open_hours: day.ranking().map(it => it.hour), fate })
    booking = planning.booking_at(day, date, hour else continue)
    totals = Map.of(booking.seats, seat => (copy seat.person_id, seat.tally_after()))
    bookings.push(booking)
  }

  (dates, bookings)
}

// What becomes of a date, and the hour of its call if it has one.
fn decide(day: Day, date: time.Date, changes: Changes) -> (Fate, Hour?) {
  if changes.skipped.has(date) { return (:skipped, none) }
  match (changes.chosen.first_where(it => it.date == date)?.hour, day.suggestion()) {
    (some(hour), _) if day.is_open(hour) => (:chosen, hour)
    (some(hour), _) => (:closed(hour), none)
    (none, some(hour)) => (:suggested, hour)
    (none, none) => (:no_open_hour, none)
  }
}
