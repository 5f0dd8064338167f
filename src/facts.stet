// What the saved rows mean, in the words of NOTES.md. The claims on queries and mutations are
// written in these terms. Nothing here is built, and it doesn't call the code that it judges, so a
// slip in that code can't change both.
import time
import server/private_rows
import ../share/hours { Hour, Hours }
import ../share/meeting { Meeting }
import ./state { State }

pub spec fn saved_calls(db: State) -> [Meeting] { db.meetings.entries().map(entry => entry.1) }

// This counts every saved call once, however old it is.
pub spec fn tally(db: State, id: Str) -> Int { meeting.burden(saved_calls(db), id) }

pub spec fn is_on_team(db: State, id: Str) -> Bool {
  db.people.row(id) is some(person) and person.is_let_in and not person.is_disabled
}

pub spec fn saved_hours(db: State, id: Str) -> Hours? {
  stored = try db.hours.row(id)
  stored.read(private_rows.read_as(stored.owner))
}

pub spec fn is_bookable(db: State, id: Str) -> Bool { is_on_team(db, id) and db.hours.has(id) }

// Whether this call takes up that hour for them.
pub spec fn occupies(call: Meeting, id: Str, date: time.Date, hour: Hour) -> Bool {
  call.status is not :canceled
    and call.booking.date == date
    and call.booking.hour == hour
    and any seat in call.booking.seats { seat.person_id == id }
}

pub spec fn is_busy(db: State, id: Str, date: time.Date, hour: Hour) -> Bool {
  any key: Text {
    db.meetings.row(key) is some(call) and occupies(call, id, date, hour)
  }
}

pub spec fn has_begun(date: time.Date, hour: Hour, now: Moment) -> Bool {
  now.micros() >= (date.day_number() * 24 + hour) * 3_600_000_000
}
