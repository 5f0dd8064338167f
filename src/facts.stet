// What the saved rows mean, in the words of NOTES.md. The claims on queries and mutations are
// written in these terms. Nothing here is built, and it doesn't call the code that it judges, so a
// slip in that code can't change both.
import ../share/meeting { Meeting }
import ./state { State }

pub spec fn saved_calls(db: State) -> [Meeting] { db.meetings.entries().map(entry => entry.1) }

// This counts every saved call once, however old it is.
pub spec fn tally(db: State, id: Str) -> Int { meeting.burden(saved_calls(db), id) }

pub spec fn is_on_team(db: State, id: Str) -> Bool {
  db.people.row(id) is some(person) and person.is_let_in and not person.is_disabled
}
