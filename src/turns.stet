// Plans a series so that its attendees take turns. Each date is ranked as a single call's is, but
// by expected totals, which count the calls that are booked and the earlier dates of the plan.
import calls
import time
import server/backend { Staff }
import ../share/hours { Hour }
import ../share/meeting { Booking }
import ./availability
import ./facts
import ./fairness { Day }
import ./offers
import ./state { State }

pub type Weeks = Int where 1 <= it <= 4, "Choose a gap of 1 to 4 weeks."
pub type DateCount = Int where 2 <= it <= 26, "Choose 2 to 26 dates."

pub data ChosenHour { date: time.Date, hour: Hour }

// Where the chair departs from the suggestions. A date that's in both is skipped.
pub data Changes { skipped: List<time.Date> = [], chosen: List<ChosenHour> = [] }

// All that a chair decides about a series, apart from its attendees and its details.
pub data Outline { first: time.Date, gap: Weeks, count: DateCount, changes: Changes }

// Only the first two have a call. A date is `closed` if the chair chose an hour that isn't open.
pub type Fate = suggested | chosen | skipped | no_open_hour | closed(Hour)

// The fairest of the open hours comes first.
pub data PlannedDate { key date: time.Date, open_hours: List<Hour>, fate: Fate }

// Plans the dates in order, so that each call's points weigh on the later ones.
pub fn plan_dates(
  db: State,
  chair: Staff,
  now: Moment,
  outline: Outline,
  before: Map<Text, Int>,
) -> (List<PlannedDate>, List<Booking>) {
  proved require every id, total in before {
    facts.is_bookable(db, id) and total == facts.expected_total(db, [], id)
  }

  claim if succeeds {
    facts.takes_turns(db, result.1, now) and follows(result.1, outline)
  }

  claim if succeeds {
    every booking in result.1 { is_for(booking, before) }
  }

  claim if succeeds and before.size >= 2 {
    every turn in 0..outline.count {
      every date: time.Date {
        if date.day_number() == day_number_of(outline, turn)
            and could_meet(db, before, date, outline.changes, now) {
          any booking in result.1 { booking.date == date }
        }
      }
    }
  }

  var dates = List<PlannedDate>(), bookings = List<Booking>(), totals = copy before
  if before.size < 2 { return (dates, bookings) }
  for turn in 0..outline.count {
    invariant every id: Text { totals.has(id) == before.has(id) }
    invariant totals.size >= 2
    invariant every id, total in totals { total == facts.expected_total(db, bookings, id) }
    invariant facts.takes_turns(db, bookings, now)
    invariant follows(bookings, outline)
    invariant every booking in bookings { is_for(booking, before) }
    invariant every booking in bookings { booking.date.day_number() < day_number_of(outline, turn) }

    invariant every done in 0..turn {
      every past: time.Date {
        if past.day_number() == day_number_of(outline, done)
            and could_meet(db, before, past, outline.changes, now) {
          any booking in bookings { booking.date == past }
        }
      }
    }

    date = outline.first.plus_days(7 * outline.gap * turn)
      else fail calls.invalid("A series can't run past the year 9999.")
    prove date.day_number() == day_number_of(outline, turn)
    (planned, offer) = plan_date(db, chair, now, date, outline.changes, totals)
    prove if could_meet(db, before, date, outline.changes, now) { offer is not none }
    dates.push(planned)
    booking = offer else continue
    proof one_more_turn(db, bookings, booking, now)
    proof one_more_date(bookings, booking, outline, turn)
    totals = totals_after(booking)
    bookings.push(booking)
  }

  (dates, bookings)
}

// Ranks one date by these totals. It has no booking if it's left out.
fn plan_date(
  db: State,
  chair: Staff,
  now: Moment,
  date: time.Date,
  changes: Changes,
  totals: Map<Text, Int>,
) -> (PlannedDate, Booking?) {
  proved require totals.size >= 2 and every id, _ in totals { facts.is_bookable(db, id) }
  claim if could_meet(db, totals, date, changes, now) { result.1 is not none }
  claim if result.1 is some(it) { it.date == date and heeds(it, changes) }
  claim if result.1 is some(it) { is_for(it, totals) }
  claim if result.1 is some(it) {
    facts.has_true_seats(db, it, now)
      and facts.has_true_suggestion(db, it, now)
      and every seat in it.seats { totals.get(seat.person_id) == seat.tally }
  }

  day = Day {
    attendees: availability.attendees_for(db, chair, date, totals),
    first_hour: offers.first_hour_of(date, now),
  }

  prove totals.keys()[0] != totals.keys()[1] and every at in 0..2 {
    any attendee in day.attendees { attendee.id == totals.keys()[at] }
  }

  prove day.attendees.size >= 2
  (fate, hour) = decide(day, date, changes)
  planned = PlannedDate { date, open_hours: day.ranking().map(it => it.hour), fate }
  booking = offers.booking_at(day, date, hour else return (planned, none))
  proof offers.booking_is_fair(db, day, booking, now)
  (planned, booking)
}

fn totals_after(booking: Booking) -> Map<Text, Int> {
  proved require booking.seats.all_distinct(seat => seat.person_id)
  claim result.size == booking.seats.size
  claim every id: Text { result.has(id) == booking.has(id) }
  claim every id, total in result {
    any seat in booking.seats {
      seat.person_id == id and total == seat.tally + meeting.points_in(booking, id)
    }
  }

  Map.of(booking.seats, seat => (copy seat.person_id, seat.tally_after()))
}

// What becomes of a date, and the hour of its call if it has one.
fn decide(day: Day, date: time.Date, changes: Changes) -> (Fate, Hour?) {
  if changes.skipped.has(date) { return (:skipped, none) }
  match (changes.chosen.first_where(it => it.date == date)?.hour, day.suggestion()) {
    (some(hour), _) if day.is_open(hour) => (:chosen, hour)
    (some(hour), _) => (:closed(hour), none)
    (none, some(hour)) => (:suggested, hour)
    (none, none) => (:no_open_hour, none)
  }
}

// ## For the claims

pub spec fn day_number_of(outline: Outline, turn: Int) -> Int {
  outline.first.day_number() + 7 * outline.gap * turn
}

// The calls are in order, on different dates of the outline.
pub spec fn follows(bookings: [Booking], outline: Outline) -> Bool {
  (every i in 0..bookings.size {
    every j in 0..i {
      bookings[j].date.day_number() < bookings[i].date.day_number()
    }
  })
    and every booking in bookings {
      (any turn in 0..outline.count { booking.date.day_number() == day_number_of(outline, turn) })
        and heeds(booking, outline.changes)
    }
}

// Its date wasn't skipped, and it's at the hour that the chair chose, or else at the suggested one.
spec fn heeds(booking: Booking, changes: Changes) -> Bool {
  chosen = changes.chosen.first_where(it => it.date == booking.date)?.hour
  not changes.skipped.has(booking.date) and booking.hour == (chosen else booking.suggested_hour)
}

// Whether the chair's changes leave room for a call at this hour.
pub spec fn allows(changes: Changes, date: time.Date, hour: Hour) -> Bool {
  not changes.skipped.has(date)
    and (changes.chosen.first_where(it => it.date == date)?.hour else hour) == hour
}

spec fn could_meet(
  db: State,
  people: Map<Text, Int>,
  date: time.Date,
  changes: Changes,
  now: Moment,
) -> Bool {
  any hour: Hour {
    allows(changes, date, hour)
      and not facts.has_begun(date, hour, now)
      and every id, _ in people { facts.can_come(db, id, date, hour) }
  }
}

// It has one seat for each of these people, and no other.
spec fn is_for(booking: Booking, people: Map<Text, Int>) -> Bool {
  booking.seats.size >= 2
    and booking.seats.all_distinct(seat => seat.person_id)
    and every id: Text { booking.has(id) == people.has(id) }
}

proof fn one_more_turn(db: State, earlier: [Booking], next: Booking, now: Moment) {
  require facts.takes_turns(db, earlier, now)
  require facts.has_true_seats(db, next, now) and facts.has_true_suggestion(db, next, now)
  require every seat in next.seats {
    seat.tally == facts.expected_total(db, earlier, seat.person_id)
  }

  claim facts.takes_turns(db, earlier + [next], now)
  claim every id: Text {
    facts.expected_total(db, earlier + [next], id)
      == facts.expected_total(db, earlier, id) + meeting.points_in(next, id)
  }

  prove every at in 0..=earlier.size { identical((earlier + [next])[..at], earlier[..at]) }
}

proof fn one_more_date(earlier: [Booking], next: Booking, outline: Outline, turn: Int) {
  require follows(earlier, outline) and heeds(next, outline.changes)
  require 0 <= turn < outline.count and next.date.day_number() == day_number_of(outline, turn)
  require every booking in earlier { booking.date.day_number() < next.date.day_number() }
  claim follows(earlier + [next], outline)
}
