// The planner for a single call: ranking a day's hours for a chair, and booking one of them.
import calls { Seen }
import time
import server/backend { Now, Staff, Tx }
import ../share/hours { Hour }
import ../share/meeting { Booking, Details, Meeting }
import ./access
import ./availability {
  Candidate, Slot, attendees_for, candidates_in, check_can_come, slot_of, totals_of,
}
import ./facts
import ./fairness { Day }
import ./notices
import ./offers { booking_at, booking_is_fair, first_hour_of, is_from }
import ./state { State }

// An attendee's day, with an offset and a slot for each UTC hour.
pub data Timeline {
  key id: Text,
  name: Text,
  offsets: List<Int>,
  tally: Int,
  booked_points: Int,
  slots: List<Slot>,
}

// A plan comes back with this, since the chair may have chosen something else by then.
pub data PlanRequest { date: time.Date?, ids: List<Text>? }

// `choices` has a booking for each open hour, with the suggested one first. The hours before
// `first_hour` have already begun.
pub data Plan {
  request: PlanRequest,
  date: time.Date,
  first_hour: Int,
  candidates: List<Candidate>,
  timelines: List<Timeline>,
  choices: List<Booking>,
}

// The date is tomorrow if none is given, and the attendees are everyone who can be booked.
export query plan(chair: Staff, now: Now, db: State, date: time.Date?, ids: List<Text>?) -> Plan {
  claim succeeds and (date is none or result.date == date)

  // The attendees are just those who were asked for and can be booked.
  claim succeeds and every id: Text {
    result.timelines.any(it => it.id == id)
      == (facts.is_bookable(db, id) and (ids is none or ids?.has(id) == true))
  }

  claim succeeds and every it in result.timelines { it.tally == facts.tally(db, it.id) }

  // Each choice is for all of them, and follows what's saved.
  claim succeeds and every choice in result.choices {
    choice.date == result.date
      and choice.seats.map(it => it.person_id) == result.timelines.map(it => it.id)
      and facts.has_true_seats(db, choice, now)
      and facts.has_true_suggestion(db, choice, now)
      and facts.goes_by_tallies(db, choice)
  }

  claim succeeds and every choice in result.choices { facts.spares_forbidden_hours(db, choice) }

  // Every open hour is offered, and the suggested one comes first.
  claim succeeds and every hour: Hour {
    if result.timelines.size >= 2
        and not facts.has_begun(result.date, hour, now)
        and every it in result.timelines { facts.can_come(db, it.id, result.date, hour) } {
      any choice in result.choices { choice.hour == hour }
    }
  }

  claim succeeds
    and every choice in result.choices { choice.suggested_hour == result.choices[0].hour }

  chosen_date = date else time.date(now + 24h)
  team = access.team(db, chair)
  tallies = totals_of(db, chair, ids else team.keys(), :tally)
  attendees = attendees_for(db, chair, chosen_date, tallies)
  first_hour = first_hour_of(chosen_date, now)
  var choices = List<Booking>()
  if attendees.size >= 2 {
    day = Day { attendees, first_hour }
    choices = choices_for(day, chosen_date)
    prove every choice in choices {
      facts.has_true_seats(db, choice, now) and facts.has_true_suggestion(db, choice, now)
    } by {
      booking_is_fair(db, day, choice, now)
    }
  }

  meetings = db.meetings.all().values()
  Plan {
    request: PlanRequest { date, ids },
    date: chosen_date,
    first_hour,
    candidates: candidates_in(db, team),
    timelines: attendees.map(attendee => Timeline {
      id: attendee.id,
      name: team.get(attendee.id)?.name else panic("attendees are on the team"),
      offsets: attendee.hours.map(local => local.offset),
      tally: attendee.tally,
      booked_points: meeting.booked_points_of(meetings, attendee.id),
      slots: List.filled_by(24, hour => slot_of(attendee, hour)),
    }),
    choices,
  }
}

// The booking that comes from the browser only says what the chair chose and saw. What's saved is
// worked out again here, and is refused if it differs.
// allow(mass-assignment): the booking is only compared, and a chair may set all of the details.
export mutation book(
  chair: Staff,
  edit db: State,
  edit tx: Tx,
  seen: Seen<Booking>,
  details: Details,
) -> Text {
  // It saves the call that the chair saw, which is fair by what's saved now.
  claim if succeeds {
    db.meetings.row(result) == Meeting { details, booking: seen.value, booked_by: tx.user_id }
      and (old db).meetings.row(result) is none
      and db.meetings.differs_only_at((old db).meetings, result)
  }

  claim if succeeds { facts.has_true_seats(old db, seen.value, tx.now) }
  claim if succeeds { facts.has_true_suggestion(old db, seen.value, tx.now) }
  claim if succeeds { facts.goes_by_tallies(old db, seen.value) }
  claim if succeeds { facts.spares_forbidden_hours(old db, seen.value) }

  (date, hour) = (seen.value.date, seen.value.hour)
  ids = seen.value.seats.map(seat => seat.person_id)
  attendees = attendees_for(db, chair, date, totals_of(db, chair, ids, :tally))
  if attendees.size != ids.size {
    fail calls.invalid("Someone in this call has left the team, or hasn't saved their hours.")
  }

  if attendees.size < 2 { fail calls.invalid("A call needs at least two attendees.") }
  if tx.now >= meeting.start_of(date, hour) { fail calls.invalid("That hour has already begun.") }
  for it in attendees {
    check_can_come(db, chair, tx.members, it.id, slot_of(it, hour))
  }

  day = Day { attendees, first_hour: first_hour_of(date, tx.now) }
  booking = booking_at(day, date, hour)
  proof booking_is_fair(db, day, booking, tx.now)
  seen.check_unchanged(
    booking,
    message: "Someone's ratings or tally changed while you were choosing. Check the ranking again.",
  )

  id = tx.new_id()
  notices.queue(edit tx, :booked, id, booking)
  db.meetings.insert(id, Meeting { details, booking, booked_by: tx.user_id })
  id
}

fn choices_for(day: Day, date: time.Date) -> List<Booking> {
  // The page presents the first choice as the suggestion, so that's what it has to be.
  claim result.first()?.hour == day.suggestion()
  claim every choice in result {
    choice.date == date and day.is_open(choice.hour) and is_from(choice, day)
  }

  claim every hour: Hour {
    if day.is_open(hour) {
      any choice in result { choice.hour == hour }
    }
  }

  day.ranking().map(outcome => booking_at(day, date, outcome.hour))
}
