// What the server saves, and the rules that it follows. Rows are held in memory, and each change is
// synced to a log on disk before the reply is sent.
import time
import server/members
import server/private_rows { Private }
import server/saved_state
import server/store
import ../share/hours { Hours }
import ../share/meeting { Meeting }
import ./meeting_rules
import ./roles { Role }

// A form shows the message that follows each `where`.
pub type UserName = Text
  where not it.is_blank() and it.char_count() <= 100, "Enter a name of up to 100 characters."

// Someone who joins by themselves waits for a chair to let them in. `is_disabled` follows their
// account's, so that the rules and the planner can see it. `invited_by` has the id of whoever
// sent their latest invitation, unless that was before senders were saved.
pub data Person {
  name: UserName,
  is_let_in: Bool,
  is_disabled: Bool = false,
  invited_by: Text? = none,
}

pub fn Person.is_on_team(self) -> Bool { @is_let_in and not @is_disabled }

// `date` leaves out canceled calls, which take up nobody's time.
pub data MeetingIndexes { date: store.Index<time.Date> }

pub MeetingIndexes is store.Indexes<Text, Meeting> {
  fn add_keys(edit self, _id: Text, saved: Meeting) {
    if saved.status is not :canceled { @date.add(saved.booking.date) }
  }
}

pub type State {
  pub people: store.Table<Text, Person> = store.Table(),  // by user id

  // By user id. These are private, since they show when someone sleeps or has other duties.
  pub hours: store.Table<Text, Private<Hours>> = store.Table(),

  pub meetings: store.Table<Text, Meeting, store.InMemory, MeetingIndexes> = store.Table(),
}

pub State is store.Tables

pub const database = saved_state.Database<State>.new()

// Users sign in with an email address that they've shown is theirs. Their session is in a cookie.
pub const store_options: saved_state.Options = saved_state.Options {
  members: members.Options {
    token_transport: :cookie,
    names: :confirmed_emails,
    // So that an admin who leaves can be removed by another.
    top_role: Role.admin.rank(),
  },
}

pub State is saved_state.Stored {
  keeps_members = true
  keeps_jobs = true
  staff_role = Role.chair.rank()  // The lowest rank for an export that takes `Staff`.

  // This runs after every change, whichever mutation, job or sign-up made it. If a rule is broken,
  // nothing is saved.
  fn rules(before: State, after: State, edit tx: saved_state.Tx) {
    State { people, hours, meetings: _ } = after  // A new table won't compile until it's listed.
    (is_chair, now) = (tx.role >= Role.chair.rank(), tx.now)

    // Without a chair, someone can only join as a newcomer, or change their own name.
    keeps_standing = people.all_changes(before.people, (id, old_person, new_person) => {
      id == tx.user_id
        and new_person?.is_let_in == (old_person?.is_let_in else false)
        and new_person?.is_disabled == (old_person?.is_disabled else false)
    })

    kept_team = tx.keeps_rule("only a chair can let someone in", is_chair or keeps_standing)
    proved require kept_team

    // Their name and tally would go with them. This isn't proved, since it rests on an invitee's
    // having no way to sign in and save hours.
    stays_listed = people.all_changes(before.people, (id, old_person, new_person) => {
      old_person?.is_let_in != true or not hours.has(id) or new_person?.is_let_in == true
    })

    tx.guard_rule("a member who has saved their hours is never removed", stays_listed)

    only_own_hours = hours.all_changes(before.hours, (id, _, row) => {
      id == tx.user_id and (row is none or row?.owner == id)
    })

    kept_own_hours = tx.keeps_rule("members rate only their own hours", only_own_hours)
    proved require kept_own_hours

    calls = ChangedCalls { before, after }
    calls.keep(edit tx, "only a chair can book, change or record a call", (_, _, _) => is_chair)
    calls.keep(edit tx, "a call's time, attendees and points never change", (_, was, call) => {
      meeting_rules.keeps_terms(was, call)
    })

    calls.keep(edit tx, "a series is booked whole, and never renumbered", (id, was, call) => {
      meeting_rules.keeps_series_whole(before, after, id, was, call)
    })

    calls.keep(edit tx, "a call is booked before it starts, and recorded after", (_, was, call) => {
      meeting_rules.is_status_in_order(was, call, now)
    })

    calls.keep(edit tx, "a call's sequence number rises as its file changes", (_, was, call) => {
      meeting_rules.is_newer_to_calendars(was, call)
    })

    calls.keep(edit tx, "only those who are on the team are booked", (_, was, call) => {
      meeting_rules.books_only_the_team(before, was, call)
    })

    calls.keep(
      edit tx,
      "a call follows its attendees' ratings and forbidden hours",
      (_, was, call) => meeting_rules.is_priced_by_ratings(before, was, call),
    )

    calls.keep(edit tx, "no call is brought back in a forbidden hour", (_, was, call) => {
      meeting_rules.comes_back_in_allowed_hours(before, was, call)
    })

    calls.keep(edit tx, "nobody is booked into two calls at once", (id, was, call) => {
      meeting_rules.has_no_clash(after, id, was, call)
    })
  }

  // These are true of every saved call, so a new release also tests the older ones as it starts.
  fn invariants(before: State, after: State, edit checks: saved_state.Checks) {
    seated = after.meetings.all_new_values(
      before.meetings,
      call => copy call.booking.seats,
      seats => meeting_rules.are_two_or_more_people(seats),
    )
    kept_seats = checks.keeps_rule("a call has two or more attendees, all different", seated)
    proved require kept_seats

    came_booked = after.meetings.all_new_values(
      before.meetings,
      call => (copy call.booking.seats, copy call.status),
      ((seats, status)) => meeting_rules.records_only_attendees(seats, status),
    )
    kept_record = checks.keeps_rule("those who came to a call were booked into it", came_booked)
    proved require kept_record
  }
}

// The calls that one change adds, edits or removes.
data ChangedCalls { before: read State, after: read State }

// Makes a rule of a test that each of them has to pass. It's given the call's id, and its row
// before and after. `keeps_rule` guards every change, and `proved require`, which never runs, has
// the prover show that no route can break the rule.
fn ChangedCalls.keep(
  self,
  edit tx: saved_state.Tx,
  rule: Literal,
  passes: fn(Text, Meeting?, Meeting?) -> Bool,
) {
  holds = @after.meetings.all_changes(@before.meetings, passes)
  is_kept = tx.keeps_rule(rule, holds)
  proved require is_kept
}
