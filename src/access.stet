// Who may see and do what. Queries and mutations get their rows from these functions, and don't
// test the user themselves.
import calls
import unicode
import server/backend { Now, Staff, User }
import server/members { Members }
import server/private_rows
import ../share/hours { Hours }
import ../share/meeting { Meeting }
import ../share/names { Namesakes }
import ./facts
import ./roles { Role }
import ./state { Person, State }

// ## What anyone who is signed in may see

pub fn own_person(db: State, user: User) -> Person {
  db.people.get(user.id) else panic("joining saves a person")
}

// Returns none if they haven't saved any yet.
pub fn own_hours(db: State, user: User) -> Hours? {
  claim if result is not none { db.hours.row(user.id)?.owner == user.id }

  stored = try db.hours.get(user.id)
  copy try stored.read(private_rows.read_as(user.id))
}

// ## What members may see

// Someone who is on the team. Only this module can make one, so a query can't skip the check.
pub check Viewer { pub readonly id: Text, is_chair: Bool }

pub fn viewer(db: State, user: User) -> Viewer {
  claim if succeeds {
    db.people.row(user.id) is some(it) and it.is_let_in and not it.is_disabled
  }

  if not own_person(db, user).is_on_team() {
    fail calls.forbidden("A chair has to let you in before you can see the team.")
      .with_code("not_let_in")
  }

  Viewer { id: user.id, is_chair: user.role >= Role.chair.rank() }
}

// Everyone who has been let in, with their id. Those who have left are still named in old calls.
pub fn roster(db: State, _viewer: Viewer) -> List<(Text, Person)> {
  db.people.all().to_list().filter(((_, person)) => person.is_let_in)
}

pub fn has_hours(db: State, _viewer: Viewer, id: Str) -> Bool { db.hours.has(id) }

// Their offset at present is all that a member may learn from inside someone else's hours.
pub fn offset_of(db: State, _viewer: Viewer, id: Str, now: Now) -> Int? {
  claim (result is not none) == db.hours.has(id)
  claim if facts.saved_hours(db, id) is some(rated) { result == rated.minutes_ahead(now) }

  stored = try db.hours.get(id)
  stored.read(private_rows.read_as(stored.owner))?.offset_at(now)
}

// Every call, with its id. These are as saved, so send only what a list or a chart needs of them.
pub fn meetings(db: State, _viewer: Viewer) -> List<(Text, Meeting)> { db.meetings.all().to_list() }

// The same, for the calls in this one's series.
pub fn series_of(db: State, viewer: Viewer, id: Str) -> List<(Text, Meeting)> {
  one_meeting(db, viewer, id).series.map(other => {
    (copy other, db.meetings.get(other) else panic("a series is saved whole"))
  })
}

pub fn one_meeting(db: State, viewer: Viewer, id: Str) -> Meeting {
  var call = db.meetings.get(id) else fail calls.not_found("There's no such call.")

  // Beside the attendees' tallies, this would tell a member how one of them rated that hour.
  if not viewer.is_chair { call.booking.suggested_highest = none }
  call
}

// Returns none if they've left the team since the mail was queued.
pub fn meeting_to_mail(db: State, person_id: Str, id: Str) -> Meeting? {
  if db.people.get(person_id)?.is_on_team() == true { db.meetings.get(id) } else { none }
}

pub fn namesakes(db: State, viewer: Viewer, accounts: Members) -> Namesakes {
  claim viewer.is_chair or result.emails.size == 0

  if viewer.is_chair { all_namesakes(db, accounts) } else { Namesakes {} }
}

// ## What chairs may see and do

pub fn label_of(db: State, _chair: Staff, accounts: Members, id: Str) -> Text {
  all_namesakes(db, accounts).label(id, db.people.get(id)?.name else panic("they're saved"))
}

// A query reads the accounts apart from `db`, so someone may have just been removed from them.
fn all_namesakes(db: State, accounts: Members) -> Namesakes {
  var ids_by_name = Map<Text, List<Text>>(), found = Namesakes {}
  for (id, person) in db.people.all().to_list() {
    if not person.is_let_in { continue }
    key = unicode.name_key(unicode.words(person.name).join(" "))
    ids_by_name.get_or_insert(key, []).push(id)
  }

  for _, ids in ids_by_name {
    if ids.size < 2 { continue }
    for id in ids { found.emails[id] = accounts.get(id)?.name else continue }
  }

  found
}

pub fn hours_of(db: State, _chair: Staff, id: Str) -> Hours? {
  claim result == facts.saved_hours(db, id) and (result is not none) == db.hours.has(id)

  stored = try db.hours.get(id)
  copy try stored.read(private_rows.read_as(stored.owner))
}

// Those who are on the team, by id.
pub fn team(db: State, _chair: Staff) -> Map<Text, Person> {
  claim every id: Text { result.has(id) == facts.is_on_team(db, id) }

  var people = db.people.all().to_map()
  people.retain((_, person) => person.is_on_team())
  people
}

// Any chair may change any call.
pub fn meeting_to_change(db: State, _chair: Staff, id: Str) -> Meeting {
  db.meetings.get(id) else fail calls.not_found("There's no such call.")
}
