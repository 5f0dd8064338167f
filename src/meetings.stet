// The calls that have been booked.
import server/backend { User }
import ../share/meeting { Meeting }
import ./access
import ./state { State }

export query one(user: User, db: State, id: Text) -> Meeting {
  access.one_meeting(db, access.viewer(db, user), id)
}
