// The tests that `State.rules` and `State.invariants` make of a call. Most take its row as it `was`
// and the `call` that's to be saved. `was` is none for a new call, and `call` for a deleted one.
import server/private_rows
import ../share/calendar_file
import ../share/hours { Hours }
import ../share/meeting { Booking, Meeting, Seat, Status }
import ./facts
import ./state { State }

// It also isn't deleted, which would take its points out of the tallies.
pub fn keeps_terms(was: Meeting?, call: Meeting?) -> Bool {
  previous = was else return true
  call is some(current) and current.booking == previous.booking
}

// A call stays in its place. A new one names itself, and calls that are added in the same change
// and name the same ones.
pub fn keeps_series_whole(
  before: State,
  after: State,
  id: Text,
  was: Meeting?,
  call: Meeting?,
) -> Bool {
  current = call else return true
  if was is some(previous) { return current.series == previous.series }
  if current.series.is_empty() { return true }
  current.series.size >= 2 and current.series.has(id) and current.series.all(other => {
    not before.meetings.has(other) and after.meetings.get(other)?.series == current.series
  })
}

pub fn is_status_in_order(was: Meeting?, call: Meeting?, now: Moment) -> Bool {
  current = call else return true
  starts = current.booking.starts()
  match (was?.status, current.status) {
    (none, :booked) | (some(:canceled), :booked) => now < starts
    (some(:booked), :held(_)) => now >= starts
    (some(:booked), _) | (some(:held(_)), :held(_)) | (some(:canceled), :canceled) => true
    else => false
  }
}

// A calendar would ignore the news of a call if its number hadn't risen.
pub fn is_newer_to_calendars(was: Meeting?, call: Meeting?) -> Bool {
  (some(previous), some(current)) = (was, call) else return true
  (earlier, later) = (calendar_file.sequence_of(previous), calendar_file.sequence_of(current))
  comes_or_goes = (previous.status is :canceled) != (current.status is :canceled)
  if comes_or_goes or previous.details != current.details {
    later > earlier
  } else {
    later == earlier
  }
}

// Someone who leaves later keeps their seat, so this only looks at a new call.
pub fn books_only_the_team(db: State, was: Meeting?, call: Meeting?) -> Bool {
  (none, some(added)) = (was, call) else return true
  added.booking.seats.all(seat => {
    db.people.get(seat.person_id) is some(person) and person.is_let_in and not person.is_disabled
  })
}

// A forbidden hour has no points, so no seat in one can pass.
pub fn is_priced_by_ratings(db: State, was: Meeting?, call: Meeting?) -> Bool {
  (none, some(added)) = (was, call) else return true
  added.booking.seats.all(seat => matches_ratings(db, seat, added.booking))
}

fn matches_ratings(db: State, seat: Seat, booking: Booking) -> Bool {
  rated = hours_of(db, seat) else return false
  rated.offset_at(booking.starts()) == seat.offset
    and rated.points_at(booking.date, booking.hour) == seat.points
}

// It keeps its points whatever its attendees have rated since, so only a forbidden hour stops it.
pub fn comes_back_in_allowed_hours(db: State, was: Meeting?, call: Meeting?) -> Bool {
  current = call else return true
  if not is_brought_back(was, current) { return true }
  current.booking.seats.all(seat => {
    hours_of(db, seat) is some(rated)
      and rated.points_at(current.booking.date, current.booking.hour) is not none
  })
}

fn is_brought_back(was: Meeting?, current: Meeting) -> Bool {
  was?.status is some(:canceled) and current.status is not :canceled
}

fn hours_of(db: State, seat: Seat) -> Hours? {
  stored = try db.hours.get(seat.person_id)
  copy try stored.read(private_rows.read_as(stored.owner))
}

// `db` has the call in it, under `id`. Only a call that's new or is brought back can clash, since
// the other rules stop one from moving.
pub fn has_no_clash(db: State, id: Str, was: Meeting?, call: Meeting?) -> Bool {
  // This goes by all of the rows, so it would notice if the index left one out.
  claim result
    == if call is some(added)
        and (was is none or was?.status is some(:canceled) and added.status is not :canceled) {
          every key: Text {
            if key != id and db.meetings.row(key) is some(other) {
              every seat in added.booking.seats {
                not facts.occupies(other, seat.person_id, added.booking.date, added.booking.hour)
              }
            }
          }
        } else {
          true
        }

  added = call else return true
  if was is not none and not is_brought_back(was, added) { return true }
  same_day = db.meetings.all_with_key(it => it.date, added.booking.date).to_list()
  same_day.all(((key, other)) => {
    key == id
      or other.booking.hour != added.booking.hour
      or not added.booking.seats.any(seat => other.booking.has(seat.person_id))
  })
}

pub fn are_two_or_more_people(seats: [Seat]) -> Bool {
  claim result
    == (seats.size >= 2 and every i in 0..seats.size {
      every j in 0..i { seats[i].person_id != seats[j].person_id }
    })

  for at, seat in seats {
    if seats[..at].any(earlier => earlier.person_id == seat.person_id) { return false }
  }

  seats.size >= 2
}

pub fn records_only_attendees(seats: [Seat], status: Status) -> Bool {
  :held(came) = status else return true
  came.all(id => seats.any(seat => seat.person_id == id))
}
