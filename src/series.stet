// Planning a series of calls that takes turns. Each date is ranked as a single call's is, but by
// expected totals, which count the calls that are booked and the earlier dates of the plan.
import calls { Seen }
import time
import server/backend { Now, Staff, Tx }
import ../share/clock
import ../share/hours { Hour }
import ../share/meeting { Booking, Details, Meeting }
import ./access
import ./facts
import ./fairness { Day }
import ./meeting_rules
import ./notices
import ./planning { Candidate }
import ./state { State }

pub type Weeks = Int where 1 <= it <= 4, "Choose a gap of 1 to 4 weeks."
pub type DateCount = Int where 2 <= it <= 26, "Choose 2 to 26 dates."

pub data ChosenHour { date: time.Date, hour: Hour }

// Where the chair departs from the suggestions. A date that's in both is skipped.
pub data Changes { skipped: List<time.Date> = [], chosen: List<ChosenHour> = [] }

// All that a chair decides about a series, apart from its attendees and its details.
pub data Outline { first: time.Date, gap: Weeks, count: DateCount, changes: Changes }

// Only the first two have a call. A date is `closed` if the chair chose an hour that isn't open.
pub type Fate = suggested | chosen | skipped | no_open_hour | closed(Hour)

// The fairest of the open hours comes first.
pub data PlannedDate { key date: time.Date, open_hours: List<Hour>, fate: Fate }

// `before` is their expected total without the series.
pub data Participant { key id: Text, name: Text, before: Int }

// The attendees go from west to east. There are no dates unless they're two or more.
pub data Preview {
  outline: Outline,
  candidates: List<Candidate>,
  attendees: List<Participant>,
  dates: List<PlannedDate>,
  bookings: List<Booking>,
}

// The first date is tomorrow if none is given, and the attendees are everyone who can be booked.
export query preview(
  chair: Staff,
  now: Now,
  db: State,
  first: time.Date?,
  gap: Weeks,
  count: DateCount,
  ids: List<Text>?,
  changes: Changes,
) -> Preview {
  claim if succeeds {
    (first is none or result.outline.first == first)
      and (result.outline.gap, result.outline.count, result.outline.changes)
        == (gap, count, changes)
  }

  // The attendees are just those who were asked for and can be booked, and each call is for them.
  claim if succeeds {
    every id: Text {
      result.attendees.any(it => it.id == id)
          == (facts.is_bookable(db, id) and (ids is none or ids?.has(id) == true))
        and every booking in result.bookings {
          booking.has(id) == result.attendees.any(it => it.id == id)
        }
    }
  }

  claim if succeeds {
    every it in result.attendees { it.before == facts.expected_total(db, [], it.id) }
  }

  claim if succeeds { facts.takes_turns(db, result.bookings, now) }
  claim if succeeds { follows(result.bookings, result.outline) }
  claim if succeeds {
    every booking in result.bookings { facts.spares_forbidden_hours(db, booking) }
  }

  // No date is left out if it could have a call.
  claim if succeeds and result.attendees.size >= 2 {
    every turn in 0..count {
      every date: time.Date {
        every hour: Hour {
          if date.day_number() == day_number_of(result.outline, turn)
              and allows(changes, date, hour)
              and not facts.has_begun(date, hour, now)
              and every it in result.attendees { facts.can_come(db, it.id, date, hour) } {
            any booking in result.bookings { booking.date == date }
          }
        }
      }
    }
  }

  outline = Outline { first: first else time.date(now + 24h), gap, count, changes }
  team = access.team(db, chair)
  before = expected_totals(db, chair, ids else team.keys())
  (dates, bookings) = plan_dates(db, chair, now, outline, before)
  attendees = planning.attendees_for(db, chair, outline.first, before)
  prove if attendees.size >= 2 {
    attendees[0].id != attendees[1].id
      and before.has(attendees[0].id)
      and before.has(attendees[1].id)
  }

  prove if attendees.size >= 2 { before.size >= 2 }
  Preview {
    outline,
    candidates: planning.candidates_in(db, team),
    attendees: attendees.map(it => Participant {
      id: it.id,
      name: team.get(it.id)?.name else panic("attendees are on the team"),
      before: it.tally,
    }),
    dates,
    bookings,
  }
}

// The bookings that come from the browser only say what the chair saw, and for whom. What's saved
// is planned again here, and is refused if it differs. Returns the calls' ids, earliest first.
// allow(mass-assignment): the bookings are only compared, and a chair may set all of the rest.
export mutation book(
  chair: Staff,
  edit db: State,
  edit tx: Tx,
  outline: Outline,
  seen: Seen<List<Booking>>,
  details: Details,
) -> List<Text> {
  // It saves every call that the chair saw and nothing else, or it saves nothing.
  claim if succeeds {
    result.size == seen.value.size and result.size >= 2 and every at, id in result {
      (old db).meetings.row(id) is none
        and db.meetings.row(id)
          == Meeting { details, booking: seen.value[at], booked_by: tx.user_id, series: result }
    }
  }

  claim if succeeds {
    every id in result {
      db.meetings.row(id) is some(call) and meeting_rules.are_two_or_more_people(call.booking.seats)
    }
  }

  claim every id: Text {
    if fails or not result.has(id) { identical(db.meetings.row(id), (old db).meetings.row(id)) }
  }

  claim if succeeds {
    facts.takes_turns(old db, seen.value, tx.now) and follows(seen.value, outline)
  }

  claim if succeeds {
    every booking in seen.value { facts.spares_forbidden_hours(old db, booking) }
  }

  if seen.value.size < 2 { fail calls.invalid("A series needs at least two calls.") }
  attendee_ids = seen.value[0].seats.map(seat => seat.person_id)
  before = expected_totals(db, chair, attendee_ids)
  if before.size != attendee_ids.size {
    fail calls.invalid("Someone in this series has left the team, or hasn't saved their hours.")
  }

  if before.size < 2 { fail calls.invalid("A call needs at least two attendees.") }
  (dates, bookings) = plan_dates(db, chair, tx.now, outline, before)
  for planned in dates {
    if planned.fate is :closed(hour) {
      when = clock.short_text(meeting.start_of(planned.date, hour))
      fail calls.invalid("{when} UTC isn't open, so nothing was booked. Check the preview again.")
    }
  }

  seen.check_unchanged(
    bookings,
    message: "The hours or the expected totals changed while you were choosing, so nothing was booked. Check the preview again.",
  )

  prove identical(bookings, seen.value)
  prove every booking in bookings { meeting_rules.are_two_or_more_people(booking.seats) }
  ids = List.filled_by(bookings.size, _ => tx.new_id())
  notices.queue(edit tx, ids[0], bookings[0], ids[1..])
  for at, booking in bookings {
    invariant every i in 0..at {
      (old db).meetings.row(ids[i]) is none
        and identical(
          db.meetings.row(ids[i]),
          some(Meeting { details, booking: bookings[i], booked_by: tx.user_id, series: ids }),
        )
    }

    invariant every id: Text {
      ids[..at].has(id) or identical(db.meetings.row(id), (old db).meetings.row(id))
    }

    db.meetings.insert(ids[at], Meeting { details, booking, booked_by: tx.user_id, series: ids })
  }

  ids
}

// Cancels this call and the later ones in its series. Those can only have been canceled since the
// chair saw them, so there's nothing for an old screen to miss.
export mutation cancel_from(chair: Staff, edit db: State, edit tx: Tx, id: Text) {
  claim if succeeds {
    (old db).meetings.row(id) is some(named)
      and named.status is :booked
      and not facts.has_begun(named.booking.date, named.booking.hour, tx.now)
  }

  // It cancels those that are still booked, and changes no other call.
  claim if succeeds {
    (old db).meetings.row(id) is some(named)
      and named.series.find(id) is some(at)
      and every key: Text {
        if named.series[at..].has(key)
            and (old db).meetings.row(key) is some(was)
            and was.status is :booked {
          db.meetings.row(key) == Meeting { ..was, status: :canceled }
        } else {
          db.meetings.row(key) == (old db).meetings.row(key)
        }
      }
  }

  first = access.meeting_to_change(db, chair, id)
  place = first.series.find(id) else fail calls.invalid("This call isn't part of a series.")
  if tx.now >= first.booking.starts() { fail calls.invalid("This call has already begun.") }
  if first.status is not :booked { fail calls.invalid("This call is no longer booked.") }

  later_ids = first.series[place + 1..].filter(it => db.meetings.get(it)?.status is some(:booked))
  notices.queue(edit tx, id, first.booking, later_ids)
  db.meetings.put(id, Meeting { ..first, status: :canceled })
  for done, later_id in later_ids {
    invariant every key: Text {
      if (key == id or later_ids[..done].has(key)) and (old db).meetings.row(key) is some(was) {
        identical(db.meetings.row(key), some(Meeting { ..was, status: :canceled }))
      } else {
        identical(db.meetings.row(key), (old db).meetings.row(key))
      }
    }

    later = access.meeting_to_change(db, chair, later_id)
    db.meetings.put(later_id, Meeting { ..later, status: :canceled })
  }
}

// The expected total of each of `ids` who can be booked, before any call of the series.
fn expected_totals(db: State, chair: Staff, ids: [Text]) -> Map<Text, Int> {
  claim every id: Text {
    result.has(id) == (ids.has(id) and facts.is_bookable(db, id))
  }

  claim every id, total in result { total == facts.expected_total(db, [], id) }

  meetings = db.meetings.all().values()
  prove identical(meetings, facts.saved_calls(db))
  Map.of(
    planning.bookable_among(db, chair, ids),
    id => (copy id, meeting.expected_total_of(meetings, id)),
  )
}

// Plans the dates in order, so that each call's points weigh on the later ones.
fn plan_dates(
  db: State,
  chair: Staff,
  now: Moment,
  outline: Outline,
  before: Map<Text, Int>,
) -> (List<PlannedDate>, List<Booking>) {
  proved require every id, total in before {
    facts.is_bookable(db, id) and total == facts.expected_total(db, [], id)
  }

  claim if succeeds {
    facts.takes_turns(db, result.1, now) and follows(result.1, outline)
  }

  claim if succeeds {
    every booking in result.1 { is_for(booking, before) }
  }

  claim if succeeds and before.size >= 2 {
    every turn in 0..outline.count {
      every date: time.Date {
        if date.day_number() == day_number_of(outline, turn)
            and could_meet(db, before, date, outline.changes, now) {
          any booking in result.1 { booking.date == date }
        }
      }
    }
  }

  var dates = List<PlannedDate>(), bookings = List<Booking>(), totals = copy before
  if before.size < 2 { return (dates, bookings) }
  for turn in 0..outline.count {
    invariant every id: Text { totals.has(id) == before.has(id) }
    invariant totals.size >= 2
    invariant every id, total in totals { total == facts.expected_total(db, bookings, id) }
    invariant facts.takes_turns(db, bookings, now)
    invariant follows(bookings, outline)
    invariant every booking in bookings { is_for(booking, before) }
    invariant every booking in bookings { booking.date.day_number() < day_number_of(outline, turn) }

    invariant every done in 0..turn {
      every past: time.Date {
        if past.day_number() == day_number_of(outline, done)
            and could_meet(db, before, past, outline.changes, now) {
          any booking in bookings { booking.date == past }
        }
      }
    }

    date = outline.first.plus_days(7 * outline.gap * turn)
      else fail calls.invalid("A series can't run past the year 9999.")
    prove date.day_number() == day_number_of(outline, turn)
    (planned, offer) = plan_date(db, chair, now, date, outline.changes, totals)
    prove if could_meet(db, before, date, outline.changes, now) { offer is not none }
    dates.push(planned)
    booking = offer else continue
    proof one_more_turn(db, bookings, booking, now)
    proof one_more_date(bookings, booking, outline, turn)
    totals = totals_after(booking)
    bookings.push(booking)
  }

  (dates, bookings)
}

fn plan_date(
  db: State,
  chair: Staff,
  now: Moment,
  date: time.Date,
  changes: Changes,
  totals: Map<Text, Int>,
) -> (PlannedDate, Booking?) {
  proved require totals.size >= 2 and every id, _ in totals { facts.is_bookable(db, id) }
  claim if could_meet(db, totals, date, changes, now) { result.1 is not none }
  claim if result.1 is some(it) { it.date == date and heeds(it, changes) }
  claim if result.1 is some(it) { is_for(it, totals) }
  claim if result.1 is some(it) {
    facts.has_true_seats(db, it, now)
      and facts.has_true_suggestion(db, it, now)
      and every seat in it.seats { totals.get(seat.person_id) == seat.tally }
  }

  day = Day {
    attendees: planning.attendees_for(db, chair, date, totals),
    first_hour: planning.first_hour_of(date, now),
  }

  prove totals.keys()[0] != totals.keys()[1] and every at in 0..2 {
    any attendee in day.attendees { attendee.id == totals.keys()[at] }
  }

  prove day.attendees.size >= 2
  (fate, hour) = decide(day, date, changes)
  planned = PlannedDate { date, open_hours: day.ranking().map(it => it.hour), fate }
  booking = planning.booking_at(day, date, hour else return (planned, none))
  proof planning.booking_is_fair(db, day, booking, now)
  (planned, booking)
}

fn totals_after(booking: Booking) -> Map<Text, Int> {
  proved require booking.seats.all_distinct(seat => seat.person_id)
  claim result.size == booking.seats.size
  claim every id: Text { result.has(id) == booking.has(id) }
  claim every id, total in result {
    any seat in booking.seats {
      seat.person_id == id and total == seat.tally + meeting.points_in(booking, id)
    }
  }

  Map.of(booking.seats, seat => (copy seat.person_id, seat.tally_after()))
}

// What becomes of a date, and the hour of its call if it has one.
fn decide(day: Day, date: time.Date, changes: Changes) -> (Fate, Hour?) {
  if changes.skipped.has(date) { return (:skipped, none) }
  match (changes.chosen.first_where(it => it.date == date)?.hour, day.suggestion()) {
    (some(hour), _) if day.is_open(hour) => (:chosen, hour)
    (some(hour), _) => (:closed(hour), none)
    (none, some(hour)) => (:suggested, hour)
    (none, none) => (:no_open_hour, none)
  }
}

// ## For the claims

spec fn day_number_of(outline: Outline, turn: Int) -> Int {
  outline.first.day_number() + 7 * outline.gap * turn
}

// The calls are in order, on different dates of the outline.
spec fn follows(bookings: [Booking], outline: Outline) -> Bool {
  (every i in 0..bookings.size {
    every j in 0..i {
      bookings[j].date.day_number() < bookings[i].date.day_number()
    }
  })
    and every booking in bookings {
      (any turn in 0..outline.count { booking.date.day_number() == day_number_of(outline, turn) })
        and heeds(booking, outline.changes)
    }
}

// Its date wasn't skipped, and it's at the hour that the chair chose, or else at the suggested one.
spec fn heeds(booking: Booking, changes: Changes) -> Bool {
  chosen = changes.chosen.first_where(it => it.date == booking.date)?.hour
  not changes.skipped.has(booking.date) and booking.hour == (chosen else booking.suggested_hour)
}

spec fn allows(changes: Changes, date: time.Date, hour: Hour) -> Bool {
  not changes.skipped.has(date)
    and (changes.chosen.first_where(it => it.date == date)?.hour else hour) == hour
}

spec fn could_meet(
  db: State,
  people: Map<Text, Int>,
  date: time.Date,
  changes: Changes,
  now: Moment,
) -> Bool {
  any hour: Hour {
    allows(changes, date, hour)
      and not facts.has_begun(date, hour, now)
      and every id, _ in people { facts.can_come(db, id, date, hour) }
  }
}

// It has one seat for each of these people, and no other.
spec fn is_for(booking: Booking, people: Map<Text, Int>) -> Bool {
  booking.seats.size >= 2
    and booking.seats.all_distinct(seat => seat.person_id)
    and every id: Text { booking.has(id) == people.has(id) }
}

proof fn one_more_turn(db: State, earlier: [Booking], next: Booking, now: Moment) {
  require facts.takes_turns(db, earlier, now)
  require facts.has_true_seats(db, next, now) and facts.has_true_suggestion(db, next, now)
  require every seat in next.seats {
    seat.tally == facts.expected_total(db, earlier, seat.person_id)
  }

  claim facts.takes_turns(db, earlier + [next], now)
  claim every id: Text {
    facts.expected_total(db, earlier + [next], id)
      == facts.expected_total(db, earlier, id) + meeting.points_in(next, id)
  }

  prove every at in 0..=earlier.size { identical((earlier + [next])[..at], earlier[..at]) }
}

proof fn one_more_date(earlier: [Booking], next: Booking, outline: Outline, turn: Int) {
  require follows(earlier, outline) and heeds(next, outline.changes)
  require 0 <= turn < outline.count and next.date.day_number() == day_number_of(outline, turn)
  require every booking in earlier { booking.date.day_number() < next.date.day_number() }
  claim follows(earlier + [next], outline)
}
