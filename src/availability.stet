// Gathers what's saved about those who may be in a call: their totals, their hours and their other
// calls. Both planners use it, and so does bringing a call back.
import calls
import time
import server/backend { Staff }
import server/members { Members }
import ../share/hours { Hour, Points }
import ../share/meeting { Booking }
import ./access
import ./facts
import ./fairness { Attendee }
import ./state { Person, State }

// ## Who can be booked

// Someone on the team. They can't be booked until they've saved their hours.
pub data Candidate { key id: Text, name: Text, has_hours: Bool }

pub fn candidates_in(db: State, team: Map<Text, Person>) -> List<Candidate> {
  team.map((id, person) => Candidate { id, name: person.name, has_hours: db.hours.has(id) })
}

fn bookable_among(db: State, chair: Staff, ids: [Text]) -> List<Text> {
  claim every id: Text {
    result.has(id) == (ids.has(id) and facts.is_bookable(db, id))
  }

  access.team(db, chair).keys().filter(id => ids.has(id) and db.hours.has(id))
}

// ## What they're ranked by

// A single call goes by tallies, and a series by expected totals.
pub type Measure = tally | expected_total

// The total of each of `ids` who can be booked, before any call that's being planned.
pub fn totals_of(db: State, chair: Staff, ids: [Text], measure: Measure) -> Map<Text, Int> {
  claim every id: Text {
    result.has(id) == (ids.has(id) and facts.is_bookable(db, id))
  }

  claim every id, total in result {
    total == match measure {
      :tally => facts.tally(db, id)
      :expected_total => facts.expected_total(db, [], id)
    }
  }

  meetings = db.meetings.all().values()
  prove identical(meetings, facts.saved_calls(db))
  Map.of(bookable_among(db, chair, ids), id => {
    total = match measure {
      :tally => meeting.tally_of(meetings, id)
      :expected_total => meeting.expected_total_of(meetings, id)
    }

    (copy id, total)
  })
}

// ## Their day

// Those in `totals` who can be booked, from west to east. Each is to be ranked by their total.
pub fn attendees_for(
  db: State,
  chair: Staff,
  date: time.Date,
  totals: Map<Text, Int>,
) -> List<Attendee> {
  claim result.all_distinct(attendee => attendee.id)
  claim every attendee in result {
    totals.get(attendee.id) == attendee.tally and is_as_saved(attendee, db, date)
  }

  claim every id, _ in totals {
    if facts.is_bookable(db, id) {
      any attendee in result { attendee.id == id }
    }
  }

  same_day = bookings_on(db, date)
  var attendees = List<Attendee>()
  team_ids = access.team(db, chair).keys()
  for done, id in team_ids {
    invariant attendees.all_distinct(attendee => attendee.id)
    invariant every attendee in attendees { team_ids[..done].has(attendee.id) }
    invariant every attendee in attendees {
      totals.get(attendee.id) == attendee.tally and is_as_saved(attendee, db, date)
    }

    invariant every other in team_ids[..done] {
      if totals.has(other) and db.hours.has(other) {
        any attendee in attendees { attendee.id == other }
      }
    }

    tally = totals.get(id) else continue
    rated = access.hours_of(db, chair, id) else continue
    (local, busy) = (fairness.local_hours(rated, date), busy_hours(same_day, id))
    attendees.push(Attendee { id, hours: local, tally, busy })
  }

  attendees.sorted_by(attendee => attendee.hours[0].offset)
}

pub spec fn is_as_saved(attendee: Attendee, db: State, date: time.Date) -> Bool {
  facts.is_bookable(db, attendee.id)
    and facts.saved_hours(db, attendee.id) is some(rated)
    and fairness.are_local_hours(attendee.hours, rated, date)
    and every hour: Hour {
      attendee.busy.has(hour) == facts.is_busy(db, attendee.id, date, hour)
    }
}

// The calls on that date, apart from those that were canceled.
fn bookings_on(db: State, date: time.Date) -> List<Booking> {
  claim every id: Text {
    every hour: Hour {
      facts.is_busy(db, id, date, hour) == any it in result { it.hour == hour and it.has(id) }
    }
  }

  db.meetings.all_with_key(it => it.date, date).values().map(it => it.booking)
}

fn busy_hours(same_day: [Booking], id: Str) -> List<Hour> {
  claim every hour: Hour {
    result.has(hour) == any it in same_day { it.hour == hour and it.has(id) }
  }

  same_day.filter(booking => booking.has(id)).map(booking => booking.hour)
}

// ## Whether they can come at an hour

// What one UTC hour would be for one attendee.
pub type Slot = costs(Points) | forbidden | busy

// For a canceled call. Someone who has left the team keeps their seat, so they count too.
pub fn check_can_still_come(db: State, chair: Staff, accounts: Members, booking: Booking) {
  claim succeeds == every seat in booking.seats {
    facts.can_come(db, seat.person_id, booking.date, booking.hour)
  }

  same_day = bookings_on(db, booking.date)
  for seat in booking.seats {
    rated =
      access.hours_of(db, chair, seat.person_id) else panic("attendees have saved their hours")
    is_busy = busy_hours(same_day, seat.person_id).has(booking.hour)
    slot = slot_for(rated.points_at(booking.date, booking.hour), is_busy)
    check_can_come(db, chair, accounts, seat.person_id, slot)
  }
}

pub fn check_can_come(db: State, chair: Staff, accounts: Members, id: Str, slot: Slot) {
  reason = match slot {
    :forbidden => "has marked that hour as forbidden"
    :busy => "already has a call at that hour"
    :costs(_) => return
  }

  fail calls.invalid("{access.label_of(db, chair, accounts, id)} {reason}.")
}

pub fn slot_of(attendee: Attendee, hour: Hour) -> Slot {
  slot_for(attendee.hours[hour].points, attendee.busy.has(hour))
}

fn slot_for(cost: Points?, is_busy: Bool) -> Slot {
  points = cost else return :forbidden
  if is_busy { :busy } else { :costs(points) }
}
