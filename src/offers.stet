// Makes the booking that either planner offers at an hour of a day, and proves that it's fair by
// what's saved.
import time
import ../share/hours { Hour }
import ../share/meeting { Booking, Seat }
import ./availability { is_as_saved }
import ./facts
import ./fairness { Day }
import ./state { State }

// The hours before this one have begun.
pub fn first_hour_of(date: time.Date, now: Moment) -> Int {
  claim every hour: Hour { (hour < result) == facts.has_begun(date, hour, now) }

  for hour in 0..24 {
    if now < meeting.start_of(date, hour) { return hour }
  }

  24
}

// The hour has to be open.
pub fn booking_at(day: Day, date: time.Date, hour: Hour) -> Booking {
  claim result.date == date and result.hour == hour
  claim is_from(result, day)
  claim result.highest() == day.peak(hour)

  suggested_hour = day.suggestion() else panic("an hour is open")
  seats = day.attendees.map(attendee => Seat {
    person_id: attendee.id,
    offset: attendee.hours[hour].offset,
    points: attendee.hours[hour].points else panic("the hour is open"),
    tally: attendee.tally,
  })

  Booking {
    date,
    hour,
    seats,
    suggested_hour,
    suggested_highest: day.highest_after(suggested_hour),
  }
}

// Each attendee has a seat, and nobody else does. The call's page gives the suggestion as the
// reason for its hour.
pub spec fn is_from(booking: Booking, day: Day) -> Bool {
  booking.seats.size == day.attendees.size
    and (every at, seat in booking.seats {
      seat.person_id == day.attendees[at].id
        and seat.offset == day.attendees[at].hours[booking.hour].offset
        and seat.points == day.attendees[at].hours[booking.hour].points
        and seat.tally == day.attendees[at].tally
    })
    and booking.suggested_hour == day.suggestion()
    and booking.suggested_highest == day.peak(booking.suggested_hour)
}

// Carries what fairness.stet proves of a Day over to the saved rows that it was gathered from.
pub proof fn booking_is_fair(db: State, day: Day, booking: Booking, now: Moment) {
  require every attendee in day.attendees { is_as_saved(attendee, db, booking.date) }
  require every hour: Hour {
    (hour < day.first_hour) == facts.has_begun(booking.date, hour, now)
  }

  require day.is_open(booking.hour) and is_from(booking, day)
  claim facts.has_true_seats(db, booking, now)
  claim facts.has_true_suggestion(db, booking, now)

  prove every at, attendee in day.attendees {
    every hour: Hour {
      facts.can_come(db, booking.seats[at].person_id, booking.date, hour) == attendee.can_come(hour)
    }
  }

  prove every hour: Hour { day.is_open(hour) == facts.is_open(db, booking, hour, now) }
  prove every hour: Hour {
    every seat in booking.seats {
      facts.total_after(db, seat, booking.date, hour) <= day.peak(hour)
    }
  }

  prove every hour: Hour {
    every at, attendee in day.attendees {
      facts.total_after(db, booking.seats[at], booking.date, hour)
        == fairness.would_reach(attendee, hour)
    }
  }
}
