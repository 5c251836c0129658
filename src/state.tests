// These tests break each rule in `State.rules` on purpose. The mutations never do, so nothing else
// would notice if a rule were weakened or removed.
import ../share/days { march }
import ../share/rotation { Order }

// Ann, Bo and Cy have taken turns since March 1, so the 4th, the 7th and the 10th are Ann's.
fn sample_state() -> State {
  var sample = State {}
  for id in ["lead", "ann", "bo", "cy"] { sample.profiles.insert(id, Profile { name: "Someone" }) }
  sample.rotation.orders.push(Order { starts: march(1), people: ["ann", "bo", "cy"] })
  sample
}

// Returns whether the rules let `user_id` make this edit on March 7.
fn is_allowed(user_id: Str, make_edit: fn(edit State)) -> Bool {
  before = sample_state()
  role = if user_id == "lead" { Role.lead } else { Role.engineer }
  var after = copy before, tx = saved_state.fake_tx(user_id, march(7).start_of_day(), role.rank())
  make_edit(edit after)
  saved_state.run_rules(before, after, edit tx)
  tx.broken_rule is none
}

fn give_every_turn(edit db: State, id: Str, starts: Int) {
  db.rotation.orders.push(Order { starts: march(starts), people: [id] })
}

test "only a lead changes someone else's profile" {
  expect is_allowed(each("ann", "lead"), db => db.profiles.put("ann", Profile { name: "Ann" }))
  expect not is_allowed("bo", db => db.profiles.put("ann", Profile { name: "Ann" }))
}

test "only a lead sets the order" {
  expect is_allowed("lead", db => give_every_turn(edit db, "bo", 20))
  expect not is_allowed("ann", db => give_every_turn(edit db, "bo", 20))
}

test "a new order leaves the days that are over" {
  expect is_allowed("lead", db => give_every_turn(edit db, "ann", 7))
  expect not is_allowed("lead", db => give_every_turn(edit db, "ann", 6))
  expect not is_allowed("lead", db => db.rotation.orders.clear())
  expect not is_allowed("lead", db => db.rotation.orders[0].people.swap(1, 2))
}
