// These tests break each rule in `State.rules` on purpose. The mutations never do, so nothing else
// would notice if a rule were weakened or removed. The same works for a rule that you add.
import ../share/hours { Hour, Points, usual_ratings }
import ../share/meeting { Booking, Details, Seat, Status, start_of }

const usual_hours = Hours { offset: 0, ratings: usual_ratings }
const chair = Role.chair.rank()
const today = time.date(Moment.epoch())

// A call for Ann today.
fn call_at(hour: Hour, points: Points, status: Status = :booked) -> Meeting {
  seats: List<Seat> = [Seat { person_id: "ann", offset: 0, points, tally: 0 }]
  booking = Booking { date: today, hour, seats, suggested_hour: hour, suggested_highest: points }
  Meeting { details: Details { title: "Sync" }, booking, status, booked_by: "bo" }
}

// Returns whether the rules let `user_id` make this edit at noon. Ann has saved the usual hours,
// and has four calls.
fn is_allowed(user_id: Str, role: Int = 0, make_edit: fn(edit State)) -> Bool {
  var before = State {}
  before.people.insert("ann", Person { name: "Ann", is_let_in: true })
  before.hours.insert("ann", Private("ann", usual_hours))
  before.meetings.insert("held", call_at(7, 3, :held(["ann"])))
  before.meetings.insert("over", call_at(8, 1))
  before.meetings.insert("coming", call_at(20, 2))
  before.meetings.insert("canceled", call_at(21, 2, :canceled))

  var after = copy before, tx = saved_state.fake_tx(user_id, start_of(today, 12), role)
  make_edit(edit after)
  saved_state.run_rules(before, after, edit tx)
  tx.broken_rule is none
}

fn chair_may_save(id: Str, saved: Meeting) -> Bool {
  is_allowed("bo", chair, current => current.meetings.put(id, saved))
}

fn set_person(edit current: State, id: Str, is_let_in: Bool) {
  current.people.put(id, Person { name: "Someone", is_let_in })
}

test "only a chair can let someone in" {
  expect is_allowed("cy", current => set_person(edit current, "cy", false))
  expect is_allowed("ann", current => set_person(edit current, "ann", true))
  expect is_allowed("bo", chair, current => set_person(edit current, "cy", true))
  expect not is_allowed(each("ann", "cy"), current => set_person(edit current, "cy", true))
  expect not is_allowed("cy", current => set_person(edit current, "ann", each(true, false)))
}

test "members rate only their own hours" {
  moved = Hours { ..usual_hours, offset: 60 }
  expect is_allowed("ann", current => current.hours.put("ann", Private("ann", moved)))
  expect not is_allowed("ann", current => current.hours.put("ann", Private("bo", moved)))

  (rank, owner) = (each(0, Role.admin.rank()), each("ann", "bo"))
  expect not is_allowed("bo", rank, current => current.hours.put("ann", Private(owner, moved)))
  expect not is_allowed("bo", rank, current => current.hours.remove("ann"))
}

test "only a chair can book, change or record a call" {
  (id, saved) = each(("new", call_at(22, 3)), ("over", call_at(8, 1, :held(["ann"]))))
  expect chair_may_save(id, saved)
  expect not is_allowed("ann", current => current.meetings.put(id, saved))
}

test "a call's time, attendees and points never change" {
  expect chair_may_save("coming", Meeting { ..call_at(20, 2), details: Details { title: "Retro" } })
  expect not chair_may_save("coming", each(call_at(20, 5), call_at(21, 2)))
  expect not is_allowed("bo", chair, current => current.meetings.remove(each("held", "coming")))
}

test "a call is booked before it starts, and recorded after" {
  expect not chair_may_save("new", each(call_at(12, 0), call_at(22, 3, :held(["ann"]))))
  expect not chair_may_save("coming", call_at(20, 2, :held(["ann"])))
  expect chair_may_save("coming", call_at(20, 2, :canceled))
  expect chair_may_save("held", call_at(7, 3, :held([])))
  expect not chair_may_save("held", call_at(7, 3, each(Status.booked, Status.canceled)))
  expect not chair_may_save("canceled", call_at(21, 2))
}

test "a call follows its attendees' ratings and forbidden hours" {
  expect not chair_may_save("new", call_at(22, each(2, 4)))

  var at_night = call_at(each(0, 3), 5)
  at_night.booking.date = today.plus_days(1) else never
  expect chair_may_save("new", at_night) == (at_night.booking.hour == 0)
}

test "nobody is booked into two calls at once" {
  expect not chair_may_save("new", call_at(20, 2))
  expect chair_may_save("new", call_at(21, 2))
}
