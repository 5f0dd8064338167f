// Proves that no query tells someone what they may not know. Each function asks twice, with only a
// secret changed, and claims that the replies or refusals are the same. Nothing calls them.
import calls { CallError }
import error
import server/backend { Now, Staff, User }
import server/private_rows { Private }
import ../share/hours { Hours }
import ../share/meeting { Meeting }
import ./access
import ./account { Me }
import ./meetings { OnMyClock, Summary }
import ./my_hours { MyHours }
import ./roles { Role }
import ./state { State }
import ./tallies { Ledger }
import ./team { Teammate }

// Every query that doesn't take `Staff`, with its arguments. Add a case for each new one.
// `team.namesakes` can't be listed, since it doesn't take the State, so it has a claim of its own.
pub type Query =
  | me
  | my_hours
  | zone_names
  | team
  | ledger
  | meetings
  | meeting(id: Text)
  | in_series(id: Text)
  | on_my_clock(id: Text)

type Reply =
  | me(Me)
  | my_hours(MyHours)
  | zone_names(List<Text>)
  | team(List<Teammate>)
  | ledger(Ledger)
  | meetings(List<Summary>)
  | meeting(Meeting)
  | on_my_clock(OnMyClock?)
  | refused(CallError)
  | failed(error.Error)

fn reply_to(db: State, user: User, now: Now, asked: Query) -> Reply fails nothing {
  {
    match asked {
      :me => Reply.me(account.me(user, db))
      :my_hours => :my_hours(my_hours.get(user, db))
      :zone_names => :zone_names(my_hours.zone_names(user))
      :team => :team(team.list(user, now, db))
      :ledger => :ledger(tallies.ledger(user, db))
      :meetings => :meetings(meetings.list(user, db))
      :meeting(id) => :meeting(meetings.one(user, db, id))
      :in_series(id) => :meetings(meetings.in_series(user, db, id))
      :on_my_clock(id) => :on_my_clock(meetings.on_my_clock(user, db, id))
    }
  } catch failure {
    match failure {
      CallError(refusal) => :refused(refusal)
      error.Error(cause) => :failed(cause)
    }
  }
}

// Changing someone's ratings or their zone makes no difference to what anyone else is told by these
// queries, so long as their offset at present is the same.
pub fn ratings_and_zones_are_hidden(
  edit db: State,
  user: User,
  now: Now,
  asked: Query,
  id: Str,
  rated: Hours,
  other: Hours,
) -> ProofOnly<Bool> fails nothing {
  claim result

  if user.id == id or rated.offset_at(now) != other.offset_at(now) { return proof_only(true) }
  db.hours.put(id, Private(id, rated))
  before = reply_to(db, user, now, asked)
  db.hours.put(id, Private(id, other))
  after = reply_to(db, user, now, asked)
  prove if asked is :me | :my_hours | :zone_names | :meeting(_) { identical(before, after) }
  prove if asked is :on_my_clock(_) { identical(before, after) }
  prove if asked is :in_series(_) { identical(before, after) }
  prove if asked is :meetings { identical(before, after) }
  prove if asked is :ledger { identical(before, after) }
  prove if asked is :team { identical(before, after) }
  proof_only(identical(before, after))
}

// A call is worked out from its attendees' ratings, so whatever it saves may give those away. A
// member who opens one is told the same of any two that agree on what NOTES.md lets them see. The
// prover can't compare walks of a changed table, so src/access.tests covers the list and the chart.
pub fn the_rest_of_a_call_is_hidden(
  edit db: State,
  user: User,
  now: Now,
  id: Text,
  call: Meeting,
  other: Meeting,
) -> ProofOnly<Bool> fails nothing {
  claim result

  if user.role >= Role.chair.rank() or not look_alike(call, other) { return proof_only(true) }
  db.meetings.put(id, call)
  before = reply_to(db, user, now, :meeting(id))
  db.meetings.put(id, other)
  after = reply_to(db, user, now, :meeting(id))
  proof_only(identical(before, after))
}

// A field that's added to a call is a secret until it's listed here.
fn look_alike(a: Meeting, b: Meeting) -> Bool {
  (a.details, a.status, a.booked_by, a.series) == (b.details, b.status, b.booked_by, b.series)
    and (a.times_brought_back, a.times_edited) == (b.times_brought_back, b.times_edited)
    and (a.booking.date, a.booking.hour) == (b.booking.date, b.booking.hour)
    and (a.booking.seats, a.booking.suggested_hour) == (b.booking.seats, b.booking.suggested_hour)
}

// Someone who isn't on the team is told the same by any two stores that have their own rows.
pub fn the_team_is_hidden(
  db: State,
  other: State,
  user: User,
  now: Now,
  asked: Query,
) -> ProofOnly<Bool> fails nothing {
  claim result

  person = db.people.get(user.id) else return proof_only(true)
  if person.is_let_in and not person.is_disabled { return proof_only(true) }
  (ours, theirs) = (reply_to(db, user, now, asked), reply_to(other, user, now, asked))
  proof_only(
    not identical(db.people.row(user.id), other.people.row(user.id))
      or not identical(db.hours.row(user.id), other.hours.row(user.id))
      or identical(ours, theirs)
  )
}
