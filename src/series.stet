// Previewing a series of calls for a chair, booking it, and canceling the rest of one.
import calls { Seen }
import time
import server/backend { Now, Staff, Tx }
import ../share/clock
import ../share/hours { Hour }
import ../share/meeting { Booking, Details, Meeting }
import ./access
import ./availability { Candidate }
import ./facts
import ./meeting_rules
import ./notices
import ./state { State }
import ./turns {
  Changes, DateCount, Outline, PlannedDate, Weeks, allows, day_number_of, follows, plan_dates,
}

// `before` is their expected total without the series.
pub data Participant { key id: Text, name: Text, before: Int }

// A preview comes back with this, since the chair may have chosen something else by then.
pub data PreviewRequest {
  first: time.Date?,
  gap: Weeks,
  count: DateCount,
  ids: List<Text>?,
  changes: Changes,
}

// The attendees go from west to east. There are no dates unless they're two or more.
pub data Preview {
  request: PreviewRequest,
  outline: Outline,
  candidates: List<Candidate>,
  attendees: List<Participant>,
  dates: List<PlannedDate>,
  bookings: List<Booking>,
}

// The first date is tomorrow if none is given, and the attendees are everyone who can be booked.
export query preview(
  chair: Staff,
  now: Now,
  db: State,
  first: time.Date?,
  gap: Weeks,
  count: DateCount,
  ids: List<Text>?,
  changes: Changes,
) -> Preview {
  claim if succeeds {
    (first is none or result.outline.first == first)
      and (result.outline.gap, result.outline.count, result.outline.changes)
        == (gap, count, changes)
  }

  // The attendees are just those who were asked for and can be booked, and each call is for them.
  claim if succeeds {
    every id: Text {
      result.attendees.any(it => it.id == id)
          == (facts.is_bookable(db, id) and (ids is none or ids?.has(id) == true))
        and every booking in result.bookings {
          booking.has(id) == result.attendees.any(it => it.id == id)
        }
    }
  }

  claim if succeeds {
    every it in result.attendees { it.before == facts.expected_total(db, [], it.id) }
  }

  claim if succeeds { facts.takes_turns(db, result.bookings, now) }
  claim if succeeds { follows(result.bookings, result.outline) }
  claim if succeeds {
    every booking in result.bookings { facts.spares_forbidden_hours(db, booking) }
  }

  // No date is left out if it could have a call.
  claim if succeeds and result.attendees.size >= 2 {
    every turn in 0..count {
      every date: time.Date {
        every hour: Hour {
          if date.day_number() == day_number_of(result.outline, turn)
              and allows(changes, date, hour)
              and not facts.has_begun(date, hour, now)
              and every it in result.attendees { facts.can_come(db, it.id, date, hour) } {
            any booking in result.bookings { booking.date == date }
          }
        }
      }
    }
  }

  outline = Outline { first: first else time.date(now + 24h), gap, count, changes }
  team = access.team(db, chair)
  before = availability.totals_of(db, chair, ids else team.keys(), :expected_total)
  (dates, bookings) = plan_dates(db, chair, now, outline, before)
  attendees = availability.attendees_for(db, chair, outline.first, before)
  prove if attendees.size >= 2 {
    attendees[0].id != attendees[1].id
      and before.has(attendees[0].id)
      and before.has(attendees[1].id)
  }

  prove if attendees.size >= 2 { before.size >= 2 }
  Preview {
    request: PreviewRequest { first, gap, count, ids, changes },
    outline,
    candidates: availability.candidates_in(db, team),
    attendees: attendees.map(it => Participant {
      id: it.id,
      name: team.get(it.id)?.name else panic("attendees are on the team"),
      before: it.tally,
    }),
    dates,
    bookings,
  }
}

// The bookings that come from the browser only say what the chair saw, and for whom. What's saved
// is planned again here, and is refused if it differs. Returns the calls' ids, earliest first.
// allow(mass-assignment): the bookings are only compared, and a chair may set all of the rest.
export mutation book(
  chair: Staff,
  edit db: State,
  edit tx: Tx,
  outline: Outline,
  seen: Seen<List<Booking>>,
  details: Details,
) -> List<Text> {
  // It saves every call that the chair saw and nothing else, or it saves nothing.
  claim if succeeds {
    result.size == seen.value.size and result.size >= 2 and every at, id in result {
      (old db).meetings.row(id) is none
        and db.meetings.row(id)
          == Meeting { details, booking: seen.value[at], booked_by: tx.user_id, series: result }
    }
  }

  // The proof of `State.invariants` needs this.
  claim if succeeds {
    every id in result {
      db.meetings.row(id) is some(call) and meeting_rules.are_two_or_more_people(call.booking.seats)
    }
  }

  claim every id: Text {
    if fails or not result.has(id) { identical(db.meetings.row(id), (old db).meetings.row(id)) }
  }

  claim if succeeds {
    facts.takes_turns(old db, seen.value, tx.now) and follows(seen.value, outline)
  }

  claim if succeeds {
    every booking in seen.value { facts.spares_forbidden_hours(old db, booking) }
  }

  if seen.value.size < 2 { fail calls.invalid("A series needs at least two calls.") }
  attendee_ids = seen.value[0].seats.map(seat => seat.person_id)
  before = availability.totals_of(db, chair, attendee_ids, :expected_total)
  if before.size != attendee_ids.size {
    fail calls.invalid("Someone in this series has left the team, or hasn't saved their hours.")
  }

  if before.size < 2 { fail calls.invalid("A call needs at least two attendees.") }
  (dates, bookings) = plan_dates(db, chair, tx.now, outline, before)
  for planned in dates {
    if planned.fate is :closed(hour) {
      when = clock.short_text(meeting.start_of(planned.date, hour))
      fail calls.invalid("{when} UTC isn't open, so nothing was booked. Check the preview again.")
    }
  }

  seen.check_unchanged(
    bookings,
    message: "The hours or the expected totals changed while you were choosing, so nothing was booked. Check the preview again.",
  )

  prove identical(bookings, seen.value)
  prove every booking in bookings { meeting_rules.are_two_or_more_people(booking.seats) }
  ids = List.filled_by(bookings.size, _ => tx.new_id())
  notices.queue(edit tx, :booked, ids[0], bookings[0], ids[1..])
  for at, booking in bookings {
    invariant every i in 0..at {
      (old db).meetings.row(ids[i]) is none
        and identical(
          db.meetings.row(ids[i]),
          some(Meeting { details, booking: bookings[i], booked_by: tx.user_id, series: ids }),
        )
    }

    invariant every id: Text {
      ids[..at].has(id) or identical(db.meetings.row(id), (old db).meetings.row(id))
    }

    db.meetings.insert(ids[at], Meeting { details, booking, booked_by: tx.user_id, series: ids })
  }

  ids
}

// Cancels this call and the later ones in its series. The chair asked for all of those, so one that
// was brought back since they looked is canceled too.
export mutation cancel_from(chair: Staff, edit db: State, edit tx: Tx, id: Text) {
  claim if succeeds {
    (old db).meetings.row(id) is some(named)
      and named.status is :booked
      and not facts.has_begun(named.booking.date, named.booking.hour, tx.now)
  }

  // It cancels those that are still booked, and changes no other call.
  claim if succeeds {
    (old db).meetings.row(id) is some(named)
      and named.series.find(id) is some(at)
      and every key: Text {
        if named.series[at..].has(key)
            and (old db).meetings.row(key) is some(was)
            and was.status is :booked {
          db.meetings.row(key) == Meeting { ..was, status: :canceled }
        } else {
          db.meetings.row(key) == (old db).meetings.row(key)
        }
      }
  }

  first = access.meeting_to_change(db, chair, id)
  place = first.series.find(id) else fail calls.invalid("This call isn't part of a series.")
  if tx.now >= first.booking.starts() { fail calls.invalid("This call has already begun.") }
  if first.status is not :booked { fail calls.invalid("This call is no longer booked.") }

  later_ids = first.series[place + 1..].filter(it => db.meetings.get(it)?.status is some(:booked))
  notices.queue(edit tx, :canceled, id, first.booking, later_ids)
  db.meetings.put(id, Meeting { ..first, status: :canceled })
  for done, later_id in later_ids {
    invariant every key: Text {
      if (key == id or later_ids[..done].has(key)) and (old db).meetings.row(key) is some(was) {
        identical(db.meetings.row(key), some(Meeting { ..was, status: :canceled }))
      } else {
        identical(db.meetings.row(key), (old db).meetings.row(key))
      }
    }

    later = access.meeting_to_change(db, chair, later_id)
    db.meetings.put(later_id, Meeting { ..later, status: :canceled })
  }
}
