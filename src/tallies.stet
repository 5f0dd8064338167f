// Everyone's accumulated burden, and the calls that it came from.
import server/backend { User }
import ../share/hours { Points }
import ../share/meeting { Meeting }
import ./access
import ./state { Person, State }

pub data HeldCall { key id: Text, title: Text, starts: Moment }

// `earned` has an entry for each of the ledger's calls, which is none if they weren't at it.
pub data Burden {
  key id: Text,
  name: Text,
  has_left: Bool,
  tally: Int,
  booked_points: Int,
  earned: List<Points?>,
}

// The earliest call comes first, and so does the highest tally.
pub data Ledger { held: List<HeldCall>, burdens: List<Burden> }

export query ledger(user: User, db: State) -> Ledger {
  viewer = access.viewer(db, user)
  by_id = access.meetings(db, viewer)
  held_ids = by_id.keys()
    .filter(id => by_id[id].status is :held(_))
    .sorted_by(id => by_id[id].booking.starts())
  (every_call, held) = (by_id.values(), held_ids.map(id => copy by_id[id]))

  var burdens =
    access.roster(db, viewer).map((id, person) => burden_of(id, person, every_call, held))

  // Someone who can't be booked is only listed if they have a history.
  burdens.retain(burden => {
    is_bookable = not burden.has_left and access.offset_of(db, viewer, burden.id) is not none
    is_bookable or burden.earned.any(points => points is not none)
  })

  Ledger {
    held: held_ids.map(id => HeldCall {
      id,
      title: by_id[id].details.title,
      starts: by_id[id].booking.starts(),
    }),
    burdens: burdens.sorted_by(burden => (-burden.tally, burden.name[..])),
  }
}

fn burden_of(id: Str, person: Person, every_call: [Meeting], held: [Meeting]) -> Burden {
  Burden {
    id,
    name: person.name,
    has_left: person.is_disabled,
    tally: meeting.tally_of(every_call, id),
    booked_points: meeting.booked_points_of(every_call, id),
    earned: held.map(call => if call.was_attended_by(id) {
      some(call.points_earned(id))
    } else {
      none
    }),
  }
}
