// Who is on the team, and where.
import server/backend { Now, User }
import ./access
import ./state { State }

// `offset` is theirs at present. It's none until they've saved their hours, and again once they've
// left.
pub data Teammate { key id: Text, name: Text, offset: Int?, has_left: Bool }

export query list(user: User, now: Now, db: State) -> List<Teammate> {
  viewer = access.viewer(db, user)
  access.roster(db, viewer).map(((id, person)) => Teammate {
    id,
    name: person.name,
    offset: if person.is_disabled { none } else { access.offset_of(db, viewer, id, now) },
    has_left: person.is_disabled,
  })
}
