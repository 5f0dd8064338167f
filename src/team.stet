// Who is on the team, and where.
import server/backend { User }
import ../share/hours { Offset }
import ./access
import ./state { State }

// `offset` is none until they've saved their hours, and again once they've left.
pub data Teammate { key id: Text, name: Text, offset: Offset?, has_left: Bool }

export query list(user: User, db: State) -> List<Teammate> {
  viewer = access.viewer(db, user)
  access.roster(db, viewer).map(((id, person)) => Teammate {
    id,
    name: person.name,
    offset: if person.is_disabled { none } else { access.offset_of(db, viewer, id) },
    has_left: person.is_disabled,
  })
}
