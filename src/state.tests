// These tests break each rule in `State.rules` on purpose. The mutations never do, so nothing else
// would notice if a rule were weakened or removed. Each names the rule that has to refuse, or
// another could hide the loss. The same works for a rule that you add.
import ../share/hours { Hour, usual_ratings }
import ../share/meeting { Booking, Details, Seat, Status, start_of }

const usual_hours = Hours { offset: 0, ratings: usual_ratings }
const chair = Role.chair.rank()
const today = time.date(Moment.epoch())
const tomorrow = time.date(Moment.epoch() + 24h)

// A call has three seats, so that a test can spoil the first, the last or the one between.
const trio: List<Text> = ["ann", "bo", "cy"]

fn seat_at(hour: Hour, person_id: Str) -> Seat {
  Seat { person_id, offset: 0, points: usual_ratings[hour].points else 0, tally: 0 }
}

// A call today, priced by the usual hours.
fn call_at(hour: Hour, status: Status = :booked, ids: [Text] = trio) -> Meeting {
  seats = ids.map(id => seat_at(hour, id))
  booking = Booking { date: today, hour, seats, suggested_hour: hour, suggested_highest: 0 }
  Meeting { details: Details { title: "Sync" }, booking, status, booked_by: "chair" }
}

fn brought_back(call: Meeting) -> Meeting {
  Meeting { ..call, status: :booked, times_brought_back: call.times_brought_back + 1 }
}

fn retitled(call: Meeting) -> Meeting {
  Meeting { ..call, details: Details { title: "Retro" }, times_edited: call.times_edited + 1 }
}

// Everyone but Una has saved the usual hours. Lee has left, and Nia is waiting to be let in.
fn sample_state() -> State {
  var sample = State {}
  for id in ["ann", "bo", "cy", "dee", "eli", "lee", "nia", "una"] {
    sample.people.insert(id, Person { name: id, is_let_in: id != "nia", is_disabled: id == "lee" })
    if id != "una" { sample.hours.insert(id, Private(id, usual_hours)) }
  }

  sample.meetings.insert("held", call_at(7, :held(["ann"])))
  sample.meetings.insert("over", call_at(8))
  sample.meetings.insert("starting", call_at(12))
  sample.meetings.insert("coming", call_at(20))
  sample.meetings.insert("canceled", call_at(21, :canceled))
  sample
}

// The name of the rule that stops `user_id` from making this edit at noon, if one does.
fn refusal(take before: State, user_id: Str, role: Int, make_edit: fn(edit State)) -> Text? {
  var after = copy before, tx = saved_state.fake_tx(user_id, start_of(today, 12), role)
  make_edit(edit after)
  saved_state.run_rules(before, after, edit tx)
  "{(try tx.broken_rule).text()}"
}

fn refusal_for(user_id: Str, role: Int = 0, make_edit: fn(edit State)) -> Text? {
  refusal(sample_state(), user_id, role, make_edit)
}

fn refusal_to_save(id: Str, saved: Meeting, before: State = sample_state()) -> Text? {
  refusal(copy before, "chair", chair, current => current.meetings.put(id, saved))
}

// Each is `is_let_in` and `is_disabled`.
const standings = [(false, false), (false, true), (true, false), (true, true)]

test "only a chair can change someone's standing" {
  rule = "only a chair can let someone in"
  id = each("ann", "lee", "nia", "stranger")
  was = sample_state().people.get(id) else Person { name: id, is_let_in: false }
  for (is_let_in, is_disabled) in standings {
    changed = Person { name: "Renamed", is_let_in, is_disabled }
    by_chair = refusal_for("chair", chair, current => current.people.put(id, changed))
    if was.is_let_in and not is_let_in {
      expect by_chair == "a member who has saved their hours is never removed"
    } else {
      expect by_chair is none
    }

    expect refusal_for("bo", current => current.people.put(id, changed)) == rule

    by_themselves = refusal_for(id, current => current.people.put(id, changed))
    if (is_let_in, is_disabled) == (was.is_let_in, was.is_disabled) {
      expect by_themselves is none
    } else {
      expect by_themselves == rule
    }
  }
}

test "only a chair can remove someone" {
  expect refusal_for("chair", chair, current => current.people.remove("una")) is none
  expect refusal_for(each("una", "bo"), current => current.people.remove("una"))
    == "only a chair can let someone in"
}

test "a member who has saved their hours is never removed" {
  (rule, id) = ("a member who has saved their hours is never removed", each("ann", "lee"))
  expect refusal_for("chair", chair, current => current.people.remove(id)) == rule
}

test "members rate only their own hours" {
  rule = "members rate only their own hours"
  moved = Hours { ..usual_hours, offset: 60 }
  expect refusal_for("ann", current => current.hours.put("ann", Private("ann", moved))) is none
  expect refusal_for("ann", current => current.hours.put("ann", Private("bo", moved))) == rule

  (rank, id) = (each(0, chair, Role.admin.rank()), each("ann", "una"))
  for owner in [id, "bo"] {
    expect refusal_for("bo", rank, current => current.hours.put(id, Private(owner, moved))) == rule
  }

  expect refusal_for("bo", rank, current => current.hours.remove("ann")) == rule
}

test "only a chair can book, change or record a call" {
  (id, saved) = each(
    ("new", call_at(22)),
    ("over", call_at(8, :held(["ann"]))),
    ("held", call_at(7, :held([]))),
    ("coming", call_at(20, :canceled)),
    ("canceled", brought_back(call_at(21))),
    ("coming", retitled(call_at(20))),
  )
  expect refusal_to_save(id, saved) is none
  expect refusal_for("ann", current => current.meetings.put(id, saved))
    == "only a chair can book, change or record a call"
}

// Each differs from `booking` in just one way.
fn altered_terms(booking: Booking) -> List<Booking> {
  // A new field won't compile until it's listed here.
  Booking { date: _, hour, seats, suggested_hour, suggested_highest } = booking
  var altered: List<Booking> = [
    Booking { ..booking, date: tomorrow },
    Booking { ..booking, hour: hour + 1 },
    Booking { ..booking, seats: seats + [seat_at(hour, "dee")] },
    Booking { ..booking, suggested_hour: suggested_hour + 1 },
    Booking { ..booking, suggested_highest: (suggested_highest else never) + 1 },
    Booking { ..booking, suggested_highest: none },
  ]

  for at, seat in seats {
    Seat { person_id: _, offset, points, tally } = seat
    altered.push(Booking { ..booking, seats: seats[..at] + seats[at + 1..] })
    for other in [
      Seat { ..seat, person_id: "dee" },
      Seat { ..seat, offset: offset + 15 },
      Seat { ..seat, points: points + 1 },
      Seat { ..seat, tally: tally + 1 },
    ] {
      altered.push(Booking { ..booking, seats: seats[..at] + [other] + seats[at + 1..] })
    }
  }

  altered
}

test "a call's time, attendees and points never change" {
  rule = "a call's time, attendees and points never change"
  id = each("held", "over", "coming", "canceled")
  saved = sample_state().meetings.get(id) else never
  expect refusal_to_save(id, retitled(saved)) is none
  expect refusal_for("chair", chair, current => current.meetings.remove(id)) == rule
  for booking in altered_terms(saved.booking) {
    expect refusal_to_save(id, Meeting { ..saved, booking }) == rule
  }
}

const series_rule = "a series is booked whole, and never renumbered"

// Adds a call for each id, which says that it's in the series beside it.
fn refusal_to_add(added: List<(Text, List<Text>)>) -> Text? {
  refusal_for("chair", chair, current => {
    for at, (id, series) in added {
      current.meetings.put(id, Meeting { ..call_at(13 + at), series })
    }
  })
}

test "a series is booked whole" {
  expect refusal_to_add([("a", ["a", "b"]), ("b", ["a", "b"])]) is none
  broken: List<(Text, List<Text>)> = each(
    [("a", ["a"])],
    [("a", ["a", "b"])],
    [("a", ["a", "b"]), ("b", [])],
    [("a", ["a", "b"]), ("b", ["b", "a"])],
    [("a", ["a", "coming"])],
    [("a", ["a", "b"]), ("b", ["a", "b"]), ("c", ["a", "b"])],
  )
  expect refusal_to_add(broken) == series_rule
}

test "a call never joins a series, leaves one or moves within one" {
  var before = sample_state()
  for at, id in ["a", "b"] {
    before.meetings.put(id, Meeting { ..call_at(13 + at), series: ["a", "b"] })
  }

  first = before.meetings.get("a") else never
  expect refusal_to_save("a", Meeting { ..first, status: :canceled }, before) is none
  series: List<Text> = each([], ["b", "a"], ["a", "b", "coming"])
  expect refusal_to_save("a", Meeting { ..first, series }, before) == series_rule
  expect refusal_to_save("coming", Meeting { ..call_at(20), series: ["a", "coming"] }, before)
    == series_rule
}

test "a call is booked before it starts, and recorded after" {
  rule = "a call is booked before it starts, and recorded after"
  others: List<Text> = ["dee", "eli"]
  expect refusal_to_save("new", call_at(13, ids: others)) is none
  expect refusal_to_save("new", call_at(each(11, 12), ids: others)) == rule
  expect refusal_to_save("new", call_at(each(9, 22), each(Status.held(["ann"]), :canceled))) == rule

  expect refusal_to_save("starting", call_at(12, :held(["ann"]))) is none
  expect refusal_to_save("coming", call_at(20, :held(["ann"]))) == rule
  expect refusal_to_save("coming", call_at(20, :canceled)) is none
  expect refusal_to_save("held", call_at(7, :held([]))) is none
  expect refusal_to_save("held", call_at(7, each(Status.booked, :canceled))) == rule
  expect refusal_to_save("canceled", call_at(21, :held([]))) == rule
}

test "only those who are on the team are booked" {
  var ids: List<Text> = ["dee", "eli"]
  ids.insert(each(0..3), each("lee", "nia", "stranger"))
  expect refusal_to_save("new", call_at(22, ids: ids))
    == "only those who are on the team are booked"
}

test "a call can still be recorded once an attendee has left" {
  var before = sample_state()
  before.people.put("bo", Person { name: "bo", is_let_in: true, is_disabled: true })
  expect refusal_to_save("over", call_at(8, :held(trio)), before) is none
}

test "a call has two or more attendees, all different" {
  ids: List<Text> = each(
    [],
    ["ann"],
    ["ann", "ann"],
    ["ann", "bo", "ann"],
    ["ann", "bo", "bo"],
    ["ann", "ann", "bo"],
  )
  expect refusal_to_save("new", call_at(22, ids: ids))
    == "a call has two or more attendees, all different"
}

test "those who came to a call were booked into it" {
  var came: List<Text> = ["ann", "cy"]
  (id, hour) = each(("held", 7), ("over", 8))
  expect refusal_to_save(id, call_at(hour, :held(came))) is none
  came.insert(each(0..3), "dee")
  expect refusal_to_save(id, call_at(hour, :held(came)))
    == "those who came to a call were booked into it"
}

const pricing_rule = "a call follows its attendees' ratings and forbidden hours"

test "every seat follows its attendee's ratings" {
  (at, right) = (each(0..3), call_at(22))
  seat = right.booking.seats[at]
  var wrong = copy right
  wrong.booking.seats[at] = each(
    Seat { ..seat, points: 2 },
    Seat { ..seat, points: 4 },
    Seat { ..seat, offset: 60 },
    Seat { ..seat, person_id: "una" },
  )
  expect seat.points == 3 and refusal_to_save("new", right) is none
  expect refusal_to_save("new", wrong) == pricing_rule
}

test "an hour that one attendee has forbidden can't be booked at any price" {
  at = each(0..3)
  var before = sample_state(), rated = copy usual_hours, call = call_at(22)
  rated.ratings[22] = :forbidden
  before.hours.put(trio[at], Private(trio[at], rated))
  call.booking.seats[at].points = each(0..=5)
  expect refusal_to_save("new", call, before) == pricing_rule
}

test "a seat follows its attendee's zone, and not the offset that they had before" {
  at = each(0..3)
  var before = sample_state(), call = call_at(22)
  before.hours.put(trio[at], Private(trio[at], Hours { ..usual_hours, zone: "Europe/Berlin" }))
  expect refusal_to_save("new", call, before) == pricing_rule
  call.booking.seats[at] = Seat { person_id: trio[at], offset: 60, points: 4, tally: 0 }
  expect refusal_to_save("new", call, before) is none
}

test "nobody is booked into two calls at once" {
  var ids: List<Text> = ["dee", "eli"]
  expect refusal_to_save("new", call_at(20, ids: ids)) is none

  // Just one attendee is already in the call at 20:00.
  ids.insert(each(0..3), trio[each(0..3)])
  clashing = call_at(20, ids: ids)
  expect refusal_to_save("new", clashing) == "nobody is booked into two calls at once"

  // Nor can one change add two calls that clash with each other.
  expect refusal_for("chair", chair, current => {
    current.meetings.put("first", call_at(22))
    current.meetings.put("second", call_at(22, ids: ids))
  }) == "nobody is booked into two calls at once"

  // They're free at another hour, on another day, and where a call was canceled.
  next_day = Meeting { ..clashing, booking: Booking { ..clashing.booking, date: tomorrow } }
  for free in [call_at(19, ids: ids), call_at(21, ids: ids), next_day] {
    expect refusal_to_save("new", free) is none
  }
}

// ## Bringing a call back

// The call is saved as canceled first.
fn refusal_to_bring_back(call: Meeting, take before: State = sample_state()) -> Text? {
  before.meetings.put("dropped", Meeting { ..call, status: :canceled })
  refusal_to_save("dropped", brought_back(call), before)
}

test "a call comes back with the terms that it had" {
  for booking in altered_terms(call_at(21).booking) {
    expect refusal_to_save("canceled", brought_back(Meeting { ..call_at(21), booking }))
      == "a call's time, attendees and points never change"
  }
}

test "a call only comes back before it starts" {
  others: List<Text> = ["dee", "eli"]
  expect refusal_to_bring_back(call_at(13, ids: others)) is none
  expect refusal_to_bring_back(call_at(each(11, 12), ids: others))
    == "a call is booked before it starts, and recorded after"
}

test "a call comes back whatever its hour is rated now, unless that's forbidden" {
  (id, rating) = (trio[each(0..3)], each(hours.Rating.all))
  var before = sample_state(), rated = copy usual_hours
  rated.ratings[22] = rating
  before.hours.put(id, Private(id, rated))
  expect refusal_to_bring_back(call_at(22), before)
    == if rating is :forbidden { "no call is brought back in a forbidden hour" } else { none }
}

test "a call doesn't come back on top of another" {
  var ids: List<Text> = ["dee", "eli"]
  expect refusal_to_bring_back(call_at(20, ids: ids)) is none
  ids.insert(each(0..3), trio[each(0..3)])
  expect refusal_to_bring_back(call_at(20, ids: ids)) == "nobody is booked into two calls at once"
  expect refusal_to_bring_back(call_at(21, ids: ids)) is none
}

const sequence_rule = "a call's sequence number rises as its file changes"

test "a call's sequence number rises as its details change, and not otherwise" {
  id = each("held", "over", "coming", "canceled")
  saved = sample_state().meetings.get(id) else never
  details = each(
    Details { title: "Retro" },
    Details { ..saved.details, link: "https://meet.example/abc" },
    Details { ..saved.details, agenda: "Bugs" },
  )
  expect refusal_to_save(id, Meeting { ..saved, details, times_edited: 1 }) is none
  expect refusal_to_save(id, Meeting { ..saved, details }) == sequence_rule
  expect refusal_to_save(id, Meeting { ..saved, times_edited: 1 }) == sequence_rule
}

test "a call's sequence number rises as it comes and goes" {
  expect refusal_to_save("canceled", call_at(21)) == sequence_rule

  var before = sample_state()
  back = brought_back(call_at(21))
  before.meetings.put("canceled", back)
  expect refusal_to_save("canceled", Meeting { ..back, status: :canceled }, before) is none
  expect refusal_to_save("canceled", call_at(21, each(Status.booked, :canceled)), before)
    == sequence_rule
}
