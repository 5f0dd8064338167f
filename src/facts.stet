// What the saved rows mean, in the words of NOTES.md. The claims on queries and mutations are
// written in these terms. Nothing here is built. Keep it apart from the code that it judges, or one
// slip would change both. All that they share is `Hours.points_at`, which has claims of its own.
import time
import server/private_rows
import ../share/hours { Hour, Hours }
import ../share/meeting { Booking, Meeting, Seat }
import ./state { State }

pub spec fn saved_calls(db: State) -> [Meeting] { db.meetings.entries().map(entry => entry.1) }

// This counts every saved call once, however old it is.
pub spec fn tally(db: State, id: Str) -> Int { meeting.burden(saved_calls(db), id) }

pub spec fn is_on_team(db: State, id: Str) -> Bool {
  db.people.row(id) is some(person) and person.is_let_in and not person.is_disabled
}

pub spec fn saved_hours(db: State, id: Str) -> Hours? {
  stored = try db.hours.row(id)
  stored.read(private_rows.read_as(stored.owner))
}

pub spec fn is_bookable(db: State, id: Str) -> Bool { is_on_team(db, id) and db.hours.has(id) }

// Whether this call takes up that hour for them.
pub spec fn occupies(call: Meeting, id: Str, date: time.Date, hour: Hour) -> Bool {
  call.status is not :canceled
    and call.booking.date == date
    and call.booking.hour == hour
    and any seat in call.booking.seats { seat.person_id == id }
}

pub spec fn is_busy(db: State, id: Str, date: time.Date, hour: Hour) -> Bool {
  any key: Text {
    db.meetings.row(key) is some(call) and occupies(call, id, date, hour)
  }
}

pub spec fn has_begun(date: time.Date, hour: Hour, now: Moment) -> Bool {
  now.micros() >= (date.day_number() * 24 + hour) * 3_600_000_000
}

// ## What makes a booking fair

// At no minute of the call will an attendee's clock show an hour that they've forbidden.
pub spec fn spares_forbidden_hours(db: State, booking: Booking) -> Bool {
  every seat in booking.seats {
    saved_hours(db, seat.person_id) is some(rated) and every minute in 0..60 {
      rated.rating_during(booking.date, booking.hour, minute) is not :forbidden
    }
  }
}

// What that hour would cost them, which is none if any minute of it is forbidden.
pub spec fn cost(db: State, id: Str, date: time.Date, hour: Hour) -> Int? {
  try (try saved_hours(db, id)).points_at(date, hour)
}

pub spec fn can_come(db: State, id: Str, date: time.Date, hour: Hour) -> Bool {
  cost(db, id, date, hour) is not none and not is_busy(db, id, date, hour)
}

// Whether the same people could meet at this hour of the same day.
pub spec fn is_open(db: State, booking: Booking, hour: Hour, now: Moment) -> Bool {
  not has_begun(booking.date, hour, now)
    and every seat in booking.seats { can_come(db, seat.person_id, booking.date, hour) }
}

// Where that hour would leave the total that this seat was ranked by.
pub spec fn total_after(db: State, seat: Seat, date: time.Date, hour: Hour) -> Int {
  seat.tally + (cost(db, seat.person_id, date, hour) else 0)
}

pub spec fn goes_by_tallies(db: State, booking: Booking) -> Bool {
  every seat in booking.seats { seat.tally == tally(db, seat.person_id) }
}

// Its hour is open, and each seat has that person's own offset at its start, and their points.
pub spec fn has_true_seats(db: State, booking: Booking, now: Moment) -> Bool {
  is_open(db, booking, booking.hour, now) and every seat in booking.seats {
    is_on_team(db, seat.person_id)
      and saved_hours(db, seat.person_id) is some(rated)
      and rated.minutes_ahead(booking.starts()) == seat.offset
      and cost(db, seat.person_id, booking.date, booking.hour) == Int(seat.points)
  }
}

// Its suggested hour is open, and would leave the highest total at `suggested_highest`. Every open
// hour would leave someone's at least that high.
pub spec fn has_true_suggestion(db: State, booking: Booking, now: Moment) -> Bool {
  (seats, best) = (booking.seats, booking.suggested_hour)
  highest = booking.suggested_highest else return false
  is_open(db, booking, best, now)
    and (every seat in seats { total_after(db, seat, booking.date, best) <= highest })
    and every hour: Hour {
      if is_open(db, booking, hour, now) {
        any seat in seats { total_after(db, seat, booking.date, hour) >= highest }
      }
    }
}

// ## What makes a series fair

// `earlier` has the calls on the earlier dates of the plan.
pub spec fn expected_total(db: State, earlier: [Booking], id: Str) -> Int {
  tally(db, id)
    + meeting.pending(saved_calls(db), id)
    + earlier.sum(booking => meeting.points_in(booking, id))
}

// Each call is as fair as a single one would be, with expected totals in place of tallies.
pub spec fn takes_turns(db: State, bookings: [Booking], now: Moment) -> Bool {
  every at, booking in bookings {
    has_true_seats(db, booking, now)
      and has_true_suggestion(db, booking, now)
      and every seat in booking.seats {
        seat.tally == expected_total(db, bookings[..at], seat.person_id)
      }
  }
}
