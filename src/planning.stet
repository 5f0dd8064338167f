// Ranking a day's hours for a chair, and booking one of them.
import calls { Seen }
import time
import server/backend { Now, Staff, Tx }
import server/members { Members }
import ../share/hours { Hour, Points }
import ../share/meeting { Booking, Details, Meeting, Seat }
import ./access
import ./facts
import ./fairness { Attendee, Day }
import ./notices
import ./state { Person, State }

// Someone on the team. They can't be booked until they've saved their hours.
pub data Candidate { key id: Text, name: Text, has_hours: Bool }

// What one UTC hour would be for one attendee.
pub type Slot = costs(Points) | forbidden | busy

// An attendee's day, with an offset and a slot for each UTC hour.
pub data Timeline {
  key id: Text,
  name: Text,
  offsets: List<Int>,
  tally: Int,
  booked_points: Int,
  slots: List<Slot>,
}

// A plan comes back with this, since the chair may have chosen something else by then.
pub data PlanRequest { date: time.Date?, ids: List<Text>? }

// `choices` has a booking for each open hour, with the suggested one first. The hours before
// `first_hour` have already begun.
pub data Plan {
  request: PlanRequest,
  date: time.Date,
  first_hour: Int,
  candidates: List<Candidate>,
  timelines: List<Timeline>,
  choices: List<Booking>,
}

// The date is tomorrow if none is given, and the attendees are everyone who can be booked.
export query plan(chair: Staff, now: Now, db: State, date: time.Date?, ids: List<Text>?) -> Plan {
  claim succeeds and (date is none or result.date == date)

  // The attendees are just those who were asked for and can be booked.
  claim succeeds and every id: Text {
    result.timelines.any(it => it.id == id)
      == (facts.is_bookable(db, id) and (ids is none or ids?.has(id) == true))
  }

  claim succeeds and every it in result.timelines { it.tally == facts.tally(db, it.id) }

  // Each choice is for all of them, and follows what's saved.
  claim succeeds and every choice in result.choices {
    choice.date == result.date
      and choice.seats.map(it => it.person_id) == result.timelines.map(it => it.id)
      and facts.has_true_seats(db, choice, now)
      and facts.has_true_suggestion(db, choice, now)
      and facts.goes_by_tallies(db, choice)
  }

  claim succeeds and every choice in result.choices { facts.spares_forbidden_hours(db, choice) }

  // Every open hour is offered, and the suggested one comes first.
  claim succeeds and every hour: Hour {
    if result.timelines.size >= 2
        and not facts.has_begun(result.date, hour, now)
        and every it in result.timelines { facts.can_come(db, it.id, result.date, hour) } {
      any choice in result.choices { choice.hour == hour }
    }
  }

  claim succeeds
    and every choice in result.choices { choice.suggested_hour == result.choices[0].hour }

  chosen_date = date else time.date(now + 24h)
  team = access.team(db, chair)
  attendees = attendees_for(db, chair, chosen_date, tallies_of(db, chair, ids else team.keys()))
  first_hour = first_hour_of(chosen_date, now)
  var choices = List<Booking>()
  if attendees.size >= 2 {
    day = Day { attendees, first_hour }
    choices = choices_for(day, chosen_date)
    prove every choice in choices {
      facts.has_true_seats(db, choice, now) and facts.has_true_suggestion(db, choice, now)
    } by {
      booking_is_fair(db, day, choice, now)
    }
  }

  meetings = db.meetings.all().values()
  Plan {
    request: PlanRequest { date, ids },
    date: chosen_date,
    first_hour,
    candidates: candidates_in(db, team),
    timelines: attendees.map(attendee => Timeline {
      id: attendee.id,
      name: team.get(attendee.id)?.name else panic("attendees are on the team"),
      offsets: attendee.hours.map(local => local.offset),
      tally: attendee.tally,
      booked_points: meeting.booked_points_of(meetings, attendee.id),
      slots: List.filled_by(24, hour => slot_of(attendee, hour)),
    }),
    choices,
  }
}

pub fn candidates_in(db: State, team: Map<Text, Person>) -> List<Candidate> {
  team.map((id, person) => Candidate { id, name: person.name, has_hours: db.hours.has(id) })
}

// The booking that comes from the browser only says what the chair chose and saw. What's saved is
// worked out again here, and is refused if it differs.
// allow(mass-assignment): the booking is only compared, and a chair may set all of the details.
export mutation book(
  chair: Staff,
  edit db: State,
  edit tx: Tx,
  seen: Seen<Booking>,
  details: Details,
) -> Text {
  // It saves the call that the chair saw, which is fair by what's saved now.
  claim if succeeds {
    db.meetings.row(result) == Meeting { details, booking: seen.value, booked_by: tx.user_id }
      and (old db).meetings.row(result) is none
      and db.meetings.differs_only_at((old db).meetings, result)
  }

  claim if succeeds { facts.has_true_seats(old db, seen.value, tx.now) }
  claim if succeeds { facts.has_true_suggestion(old db, seen.value, tx.now) }
  claim if succeeds { facts.goes_by_tallies(old db, seen.value) }
  claim if succeeds { facts.spares_forbidden_hours(old db, seen.value) }

  (date, hour) = (seen.value.date, seen.value.hour)
  ids = seen.value.seats.map(seat => seat.person_id)
  attendees = attendees_for(db, chair, date, tallies_of(db, chair, ids))
  if attendees.size != ids.size {
    fail calls.invalid("Someone in this call has left the team, or hasn't saved their hours.")
  }

  if attendees.size < 2 { fail calls.invalid("A call needs at least two attendees.") }
  if tx.now >= meeting.start_of(date, hour) { fail calls.invalid("That hour has already begun.") }
  for it in attendees {
    check_can_come(db, chair, tx.members, it.id, slot_of(it, hour))
  }

  day = Day { attendees, first_hour: first_hour_of(date, tx.now) }
  booking = booking_at(day, date, hour)
  proof booking_is_fair(db, day, booking, tx.now)
  seen.check_unchanged(
    booking,
    message: "Someone's ratings or tally changed while you were choosing. Check the ranking again.",
  )

  id = tx.new_id()
  notices.queue(edit tx, :booked, id, booking)
  db.meetings.insert(id, Meeting { details, booking, booked_by: tx.user_id })
  id
}

// For a canceled call. Someone who has left the team keeps their seat, so they count too.
pub fn check_can_still_come(db: State, chair: Staff, accounts: Members, booking: Booking) {
  claim succeeds == every seat in booking.seats {
    facts.can_come(db, seat.person_id, booking.date, booking.hour)
  }

  same_day = bookings_on(db, booking.date)
  for seat in booking.seats {
    rated =
      access.hours_of(db, chair, seat.person_id) else panic("attendees have saved their hours")
    is_busy = busy_hours(same_day, seat.person_id).has(booking.hour)
    slot = slot_for(rated.points_at(booking.date, booking.hour), is_busy)
    check_can_come(db, chair, accounts, seat.person_id, slot)
  }
}

fn check_can_come(db: State, chair: Staff, accounts: Members, id: Str, slot: Slot) {
  reason = match slot {
    :forbidden => "has marked that hour as forbidden"
    :busy => "already has a call at that hour"
    :costs(_) => return
  }

  fail calls.invalid("{access.label_of(db, chair, accounts, id)} {reason}.")
}

fn slot_of(attendee: Attendee, hour: Hour) -> Slot {
  slot_for(attendee.hours[hour].points, attendee.busy.has(hour))
}

fn slot_for(cost: Points?, is_busy: Bool) -> Slot {
  points = cost else return :forbidden
  if is_busy { :busy } else { :costs(points) }
}

// The tally of each of `ids` who can be booked.
fn tallies_of(db: State, chair: Staff, ids: [Text]) -> Map<Text, Int> {
  claim every id: Text {
    result.has(id) == (ids.has(id) and facts.is_bookable(db, id))
  }

  claim every id, tally in result { tally == facts.tally(db, id) }

  meetings = db.meetings.all().values()
  prove identical(meetings, facts.saved_calls(db))
  Map.of(bookable_among(db, chair, ids), id => (copy id, meeting.tally_of(meetings, id)))
}

pub fn bookable_among(db: State, chair: Staff, ids: [Text]) -> List<Text> {
  claim every id: Text {
    result.has(id) == (ids.has(id) and facts.is_bookable(db, id))
  }

  access.team(db, chair).keys().filter(id => ids.has(id) and db.hours.has(id))
}

// Those in `totals` who can be booked, from west to east. Each is to be ranked by their total.
pub fn attendees_for(
  db: State,
  chair: Staff,
  date: time.Date,
  totals: Map<Text, Int>,
) -> List<Attendee> {
  claim result.all_distinct(attendee => attendee.id)
  claim every attendee in result {
    totals.get(attendee.id) == attendee.tally and is_as_saved(attendee, db, date)
  }

  claim every id, _ in totals {
    if facts.is_bookable(db, id) {
      any attendee in result { attendee.id == id }
    }
  }

  same_day = bookings_on(db, date)
  var attendees = List<Attendee>()
  team_ids = access.team(db, chair).keys()
  for done, id in team_ids {
    invariant attendees.all_distinct(attendee => attendee.id)
    invariant every attendee in attendees { team_ids[..done].has(attendee.id) }
    invariant every attendee in attendees {
      totals.get(attendee.id) == attendee.tally and is_as_saved(attendee, db, date)
    }

    invariant every other in team_ids[..done] {
      if totals.has(other) and db.hours.has(other) {
        any attendee in attendees { attendee.id == other }
      }
    }

    tally = totals.get(id) else continue
    rated = access.hours_of(db, chair, id) else continue
    (local, busy) = (fairness.local_hours(rated, date), busy_hours(same_day, id))
    attendees.push(Attendee { id, hours: local, tally, busy })
  }

  attendees.sorted_by(attendee => attendee.hours[0].offset)
}

pub spec fn is_as_saved(attendee: Attendee, db: State, date: time.Date) -> Bool {
  facts.is_bookable(db, attendee.id)
    and facts.saved_hours(db, attendee.id) is some(rated)
    and fairness.are_local_hours(attendee.hours, rated, date)
    and every hour: Hour {
      attendee.busy.has(hour) == facts.is_busy(db, attendee.id, date, hour)
    }
}

// The calls on that date, apart from those that were canceled.
fn bookings_on(db: State, date: time.Date) -> List<Booking> {
  claim every id: Text {
    every hour: Hour {
      facts.is_busy(db, id, date, hour) == any it in result { it.hour == hour and it.has(id) }
    }
  }

  db.meetings.all_with_key(it => it.date, date).values().map(it => it.booking)
}

fn busy_hours(same_day: [Booking], id: Str) -> List<Hour> {
  claim every hour: Hour {
    result.has(hour) == any it in same_day { it.hour == hour and it.has(id) }
  }

  same_day.filter(booking => booking.has(id)).map(booking => booking.hour)
}

pub fn first_hour_of(date: time.Date, now: Moment) -> Int {
  claim every hour: Hour { (hour < result) == facts.has_begun(date, hour, now) }

  for hour in 0..24 {
    if now < meeting.start_of(date, hour) { return hour }
  }

  24
}

fn choices_for(day: Day, date: time.Date) -> List<Booking> {
  // The page presents the first choice as the suggestion, so that's what it has to be.
  claim result.first()?.hour == day.suggestion()
  claim every choice in result {
    choice.date == date and day.is_open(choice.hour) and is_from(choice, day)
  }

  claim every hour: Hour {
    if day.is_open(hour) {
      any choice in result { choice.hour == hour }
    }
  }

  day.ranking().map(outcome => booking_at(day, date, outcome.hour))
}

// The hour has to be open.
pub fn booking_at(day: Day, date: time.Date, hour: Hour) -> Booking {
  claim result.date == date and result.hour == hour
  claim is_from(result, day)
  claim result.highest() == day.peak(hour)

  suggested_hour = day.suggestion() else panic("an hour is open")
  seats = day.attendees.map(attendee => Seat {
    person_id: attendee.id,
    offset: attendee.hours[hour].offset,
    points: attendee.hours[hour].points else panic("the hour is open"),
    tally: attendee.tally,
  })

  Booking {
    date,
    hour,
    seats,
    suggested_hour,
    suggested_highest: day.highest_after(suggested_hour),
  }
}

// Each attendee has a seat, and nobody else does. The call's page gives the suggestion as the
// reason for its hour.
pub spec fn is_from(booking: Booking, day: Day) -> Bool {
  booking.seats.size == day.attendees.size
    and (every at, seat in booking.seats {
      seat.person_id == day.attendees[at].id
        and seat.offset == day.attendees[at].hours[booking.hour].offset
        and seat.points == day.attendees[at].hours[booking.hour].points
        and seat.tally == day.attendees[at].tally
    })
    and booking.suggested_hour == day.suggestion()
    and booking.suggested_highest == day.peak(booking.suggested_hour)
}

// Carries what fairness.stet proves of a Day over to the saved rows that it was gathered from.
pub proof fn booking_is_fair(db: State, day: Day, booking: Booking, now: Moment) {
  require every attendee in day.attendees { is_as_saved(attendee, db, booking.date) }
  require every hour: Hour {
    (hour < day.first_hour) == facts.has_begun(booking.date, hour, now)
  }

  require day.is_open(booking.hour) and is_from(booking, day)
  claim facts.has_true_seats(db, booking, now)
  claim facts.has_true_suggestion(db, booking, now)

  prove every at, attendee in day.attendees {
    every hour: Hour {
      facts.can_come(db, booking.seats[at].person_id, booking.date, hour) == attendee.can_come(hour)
    }
  }

  prove every hour: Hour { day.is_open(hour) == facts.is_open(db, booking, hour, now) }
  prove every hour: Hour {
    every seat in booking.seats {
      facts.total_after(db, seat, booking.date, hour) <= day.peak(hour)
    }
  }

  prove every hour: Hour {
    every at, attendee in day.attendees {
      facts.total_after(db, booking.seats[at], booking.date, hour)
        == fairness.would_reach(attendee, hour)
    }
  }
}
