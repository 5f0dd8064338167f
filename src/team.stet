// Who is on the team, and where.
import server/backend { Now, User }
import ../share/names { Namesakes }
import ./access
import ./roles { Role }
import ./state { database, State }

// `offset` is theirs at present. It's none until they've saved their hours, and again once they've
// left.
pub data Teammate { key id: Text, name: Text, offset: Int?, has_left: Bool }

export query list(user: User, now: Now, db: State) -> List<Teammate> {
  viewer = access.viewer(db, user)
  access.roster(db, viewer).map(((id, person)) => Teammate {
    id,
    name: person.name,
    offset: if person.is_disabled { none } else { access.offset_of(db, viewer, id, now) },
    has_left: person.is_disabled,
  })
}

// Addresses aren't in the State, so they have a query of their own.
export query namesakes(user: User) -> Namesakes {
  claim if succeeds and user.role < Role.chair.rank() { result.emails.size == 0 }

  db = database.state()
  access.namesakes(db, access.viewer(db, user), database.members())
}
