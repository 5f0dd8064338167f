// The calls that have been booked, and what a chair does to them afterward.
import calls { Edit, Seen }
import server/backend { Staff, Tx, User }
import ../share/hours { Hours }
import ../share/meeting { Details, Meeting, Seat, Status }
import ./access
import ./availability
import ./facts
import ./notices { News }
import ./state { State }

// A line in the list of calls. `my_seat` is none if the user isn't one of its attendees.
// `my_offset` is their clock's at its start, or 0 if they haven't saved their hours.
pub data Summary {
  key id: Text,
  title: Text,
  starts: Moment,
  my_offset: Int,
  stage: Stage,
  booked_count: Int,
  came_count: Int,
  my_seat: Seat?,
  i_came: Bool,
}

pub type Stage = booked | held | canceled

// The earliest comes first.
export query list(user: User, db: State) -> List<Summary> {
  viewer = access.viewer(db, user)
  rated = access.own_hours(db, user)
  summaries =
    access.meetings(db, viewer).map(((id, saved)) => summary_of(id, saved, viewer.id, rated))
  summaries.sorted_by(summary => summary.starts)
}

fn summary_of(id: Str, saved: Meeting, viewer_id: Str, rated: Hours?) -> Summary {
  Summary {
    id,
    title: saved.details.title,
    starts: saved.booking.starts(),
    my_offset: rated?.offset_at(saved.booking.starts()) else 0,
    stage: match saved.status {
      :booked => :booked
      :held(_) => :held
      :canceled => :canceled
    },
    booked_count: saved.booking.seats.size,
    came_count: saved.booking.seats.count(seat => saved.was_attended_by(seat.person_id)),
    my_seat: saved.booking.seat_of(viewer_id),
    i_came: saved.was_attended_by(viewer_id),
  }
}

export query one(user: User, db: State, id: Text) -> Meeting {
  access.one_meeting(db, access.viewer(db, user), id)
}

// Every call in this one's series, earliest first. There are none for a single call.
export query in_series(user: User, db: State, id: Text) -> List<Summary> {
  viewer = access.viewer(db, user)
  rated = access.own_hours(db, user)
  access.series_of(db, viewer, id)
    .map(((other, saved)) => summary_of(other, saved, viewer.id, rated))
}

// How a call falls by the user's hours as they are today, which may not be how it was booked.
pub data OnMyClock { offset: Int, is_forbidden: Bool }

// Returns none if they haven't saved their hours.
export query on_my_clock(user: User, db: State, id: Text) -> OnMyClock? {
  booking = one(user, db, id).booking
  rated = try access.own_hours(db, user)
  OnMyClock {
    offset: rated.offset_at(booking.starts()),
    is_forbidden: rated.points_at(booking.date, booking.hour) is none,
  }
}

// Recording a call again replaces the earlier record, which is how a mistake is corrected.
// allow(mass-assignment): the status is only compared.
export mutation record(
  chair: Staff,
  edit db: State,
  edit tx: Tx,
  id: Text,
  seen: Seen<Status>,
  came: List<Text>,
) {
  // A call that has begun can be recorded, unless it was canceled, the chair's screen is out of
  // date, or they name someone who wasn't booked.
  claim succeeds
    == ((old db).meetings.row(id) is some(was)
      and was.status is not :canceled
      and facts.has_begun(was.booking.date, was.booking.hour, tx.now)
      and seen.value == was.status
      and every person_id in came { was.booking.has(person_id) })

  // It saves just those who were named, and changes nothing else.
  claim if succeeds {
    db.meetings.differs_only_at((old db).meetings, id)
      and (old db).meetings.row(id) is some(was)
      and db.meetings.row(id)?.status is some(:held(recorded))
      and db.meetings.row(id) == Meeting { ..was, status: :held(recorded) }
      and every person_id: Text { recorded.has(person_id) == came.has(person_id) }
  }

  saved = access.meeting_to_change(db, chair, id)
  if saved.status is :canceled { fail calls.invalid("This call has been canceled.") }
  if tx.now < saved.booking.starts() { fail calls.invalid("This call hasn't started yet.") }
  if not came.all(person_id => saved.booking.has(person_id)) {
    fail calls.invalid("Only those who were booked into a call can be recorded at it.")
  }

  seen.check_unchanged(
    saved.status,
    message: "Another chair has just recorded who came. Check their record first.",
  )
  present = saved.booking.seats.map(seat => seat.person_id).filter(person_id => came.has(person_id))
  db.meetings.put(id, Meeting { ..saved, status: :held(present) })
}

// Only a call that's still booked can be canceled, so there's nothing for an old screen to miss.
export mutation cancel(chair: Staff, edit db: State, edit tx: Tx, id: Text) {
  claim if succeeds {
    db.meetings.differs_only_at((old db).meetings, id)
      and (old db).meetings.row(id) is some(was)
      and db.meetings.row(id) == Meeting { ..was, status: :canceled }
  }

  saved = access.meeting_to_change(db, chair, id)
  if saved.status is :held(_) {
    fail calls.invalid("This call has been recorded as held, so it can't be canceled.")
  }

  if saved.status is :booked { notices.queue(edit tx, :canceled, id, saved.booking) }
  db.meetings.put(id, Meeting { ..saved, status: :canceled })
}

// A call's terms never change, so there's nothing for an old screen to miss here either.
export mutation bring_back(chair: Staff, edit db: State, edit tx: Tx, id: Text) {
  // A canceled call comes back whenever its hour is open to its attendees.
  claim succeeds
    == ((old db).meetings.row(id) is some(was)
      and (was.status is :booked
        or was.status is :canceled
          and facts.is_open(old db, was.booking, was.booking.hour, tx.now)))

  // It's the same call, booked again, and no other call changes.
  claim db.meetings.differs_only_at((old db).meetings, id)
  claim if succeeds and (old db).meetings.row(id) is some(was) and was.status is :canceled {
    db.meetings.row(id) is some(back)
      and back == Meeting { ..was, status: :booked, times_brought_back: back.times_brought_back }
      and back.times_brought_back == was.times_brought_back + 1
  } else {
    db.meetings.row(id) == (old db).meetings.row(id)
  }

  // It puts nobody in a call for even a minute that they've forbidden.
  claim if succeeds and (old db).meetings.row(id) is some(was) and was.status is :canceled {
    facts.spares_forbidden_hours(old db, was.booking)
  }

  // Nobody gains or loses any points by it.
  claim if (old db).meetings.row(id) is some(was) {
    db.meetings.row(id) is some(current) and every person_id: Text {
      meeting.charge(current, person_id) == meeting.charge(was, person_id)
    }
  }

  // Mail is only queued for a call that comes back, and only once.
  claim notices.queue.calls.size <= 1
  claim if fails or (old db).meetings.row(id)?.status is not some(:canceled) {
    notices.queue never called
  }

  saved = access.meeting_to_change(db, chair, id)
  if saved.status is :booked { return }
  if saved.status is :held(_) {
    fail calls.invalid("This call has been recorded as held, so it can't be brought back.")
  }

  if tx.now >= saved.booking.starts() { fail calls.invalid("This call has already begun.") }
  availability.check_can_still_come(db, chair, tx.members, saved.booking)

  notices.queue(edit tx, :back_on, id, saved.booking)
  times_brought_back = saved.times_brought_back + 1
  db.meetings.put(id, Meeting { ..saved, status: :booked, times_brought_back })
}

// allow(mass-assignment): a chair may set all of the details.
export mutation set_details(
  chair: Staff,
  edit db: State,
  edit tx: Tx,
  id: Text,
  change: Edit<Details>,
) -> Details {
  // It saves what was typed and counts any change, so it can't undo a record of who came.
  claim if succeeds {
    db.meetings.differs_only_at((old db).meetings, id)
      and (old db).meetings.row(id) is some(was)
      and db.meetings.row(id) is some(edited)
      and edited == Meeting { ..was, details: result, times_edited: edited.times_edited }
      and edited.times_edited == was.times_edited + if result == was.details { 0 } else { 1 }
      and result == (change.over(was.details) catch _ { never })
  }

  // Mail is queued once if the link of a call that's neither canceled nor over has changed, and
  // not otherwise.
  claim if succeeds and (old db).meetings.row(id) is some(was) {
    notices.queue.calls.size
      == if result.link != was.details.link
          and was.status is not :canceled
          and tx.now < was.booking.ends() {
            1
          } else {
            0
          }
  }

  saved = access.meeting_to_change(db, chair, id)
  details = change.over(saved.details)
  if details == saved.details { return details }

  is_on = saved.status is not :canceled and tx.now < saved.booking.ends()
  if is_on and details.link != saved.details.link {
    news: News = if saved.details.link is none { :link_added } else { :link_changed }
    notices.queue(edit tx, news, id, saved.booking)
  }

  db.meetings.put(id, Meeting { ..saved, details, times_edited: saved.times_edited + 1 })
  details
}
