// Who may see and do what. Queries and mutations get their rows from these functions, and don't
// test the user themselves.
import server/backend { Staff, User }
import server/private_rows
import ../share/hours { Hours }
import ./state { Person, State }

// ## What anyone who is signed in may see

pub fn own_person(db: State, user: User) -> Person {
  db.people.get(user.id) else panic("joining saves a person")
}

// Returns none if they haven't saved any yet.
pub fn own_hours(db: State, user: User) -> Hours? {
  claim if result is not none { db.hours.row(user.id)?.owner == user.id }

  stored = try db.hours.get(user.id)
  copy try stored.read(private_rows.read_as(user.id))
}

// ## What chairs may see

pub fn hours_of(db: State, _chair: Staff, id: Str) -> Hours? {
  stored = try db.hours.get(id)
  copy try stored.read(private_rows.read_as(stored.owner))
}

// Those who are on the team, by id.
pub fn team(db: State, _chair: Staff) -> Map<Text, Person> {
  var people = db.people.all().to_map()
  people.retain((_, person) => person.is_on_team())
  people
}
