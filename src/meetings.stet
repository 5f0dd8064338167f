// The calls that have been booked, and what a chair does to them afterward.
import calls { Edit, Seen }
import server/backend { Staff, Tx, User }
import ../share/meeting { Details, Meeting, Status }
import ./access
import ./state { State }

export query one(user: User, db: State, id: Text) -> Meeting {
  access.one_meeting(db, access.viewer(db, user), id)
}

// Recording a call again replaces the earlier record, which is how a mistake is corrected.
// allow(mass-assignment): the status is only compared.
export mutation record(
  chair: Staff,
  edit db: State,
  edit tx: Tx,
  id: Text,
  seen: Seen<Status>,
  came: List<Text>,
) {
  saved = access.meeting_to_change(db, chair, id)
  if saved.status is :canceled { fail calls.invalid("This call has been canceled.") }
  if tx.now < saved.booking.starts() { fail calls.invalid("This call hasn't started yet.") }
  if not came.all(person_id => saved.booking.has(person_id)) {
    fail calls.invalid("Only those who were booked into a call can be recorded at it.")
  }

  seen.check_unchanged(
    saved.status,
    message: "Another chair has just recorded who came. Check their record first.",
  )
  present = saved.booking.seats.map(seat => seat.person_id).filter(person_id => came.has(person_id))
  db.meetings.put(id, Meeting { ..saved, status: :held(present) })
}

// Only a call that's still booked can be canceled, so there's nothing for an old screen to miss.
export mutation cancel(chair: Staff, edit db: State, id: Text) {
  saved = access.meeting_to_change(db, chair, id)
  if saved.status is :held(_) {
    fail calls.invalid("This call has been recorded as held, so it can't be canceled.")
  }

  db.meetings.put(id, Meeting { ..saved, status: :canceled })
}

// allow(mass-assignment): a chair may set all of the details.
export mutation set_details(
  chair: Staff,
  edit db: State,
  id: Text,
  change: Edit<Details>,
) -> Details {
  saved = access.meeting_to_change(db, chair, id)
  details = change.over(saved.details)
  db.meetings.put(id, Meeting { ..saved, details })
  details
}
