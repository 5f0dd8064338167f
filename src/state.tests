// These tests break each rule in `State.rules` on purpose. The mutations never do, so nothing else
// would notice if a rule were weakened or removed. The same works for a rule that you add.
import ../share/hours { usual_ratings }

const usual_hours = Hours { offset: 0, ratings: usual_ratings }

// Returns whether the rules let `user_id` make this edit, starting from a State in which Ann has
// saved her hours.
fn is_allowed(user_id: Str, role: Int = 0, make_edit: fn(edit State)) -> Bool {
  var before = State {}
  before.people.insert("ann", Person { name: "Ann", is_let_in: true })
  before.hours.insert("ann", Private("ann", usual_hours))
  var after = copy before, tx = saved_state.fake_tx(user_id, Moment.epoch(), role)
  make_edit(edit after)
  saved_state.run_rules(before, after, edit tx)
  tx.broken_rule is none  // It's an Error, whose text() is the rule's message, or else its name.
}

fn set_person(edit current: State, id: Str, is_let_in: Bool) {
  current.people.put(id, Person { name: "Someone", is_let_in })
}

test "only a chair can let someone in" {
  expect is_allowed("cy", current => set_person(edit current, "cy", false))
  expect is_allowed("ann", current => set_person(edit current, "ann", true))
  expect is_allowed("bo", Role.chair.rank(), current => set_person(edit current, "cy", true))
  expect not is_allowed(each("ann", "cy"), current => set_person(edit current, "cy", true))
  expect not is_allowed("cy", current => set_person(edit current, "ann", each(true, false)))
}

test "members rate only their own hours" {
  moved = Hours { ..usual_hours, offset: 60 }
  expect is_allowed("ann", current => current.hours.put("ann", Private("ann", moved)))
  expect not is_allowed("ann", current => current.hours.put("ann", Private("bo", moved)))

  (rank, owner) = (each(0, Role.admin.rank()), each("ann", "bo"))
  expect not is_allowed("bo", rank, current => current.hours.put("ann", Private(owner, moved)))
  expect not is_allowed("bo", rank, current => current.hours.remove("ann"))
}
