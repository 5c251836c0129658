// These tests break each rule in `State.rules` and `State.invariants` on purpose. The mutations
// never do, so nothing else would notice if a rule were weakened or removed.
import ../share/days { march }
import ../share/rotation { Order }

// Ann, Bo and Cy have taken turns since March 1, so the 4th, the 7th and the 10th are Ann's. She
// has posted all three, and Bo has taken the 10th. Cy is away on the 7th, and Di has left.
fn sample_state() -> State {
  var sample = State {}
  for id in ["lead", "ann", "bo", "cy"] { sample.profiles.insert(id, Profile { name: "Someone" }) }
  sample.profiles.insert("di", Profile { name: "Someone", has_left: true })
  sample.rotation.orders.push(Order { starts: march(1), people: ["ann", "bo", "cy"] })
  for day in [4, 7, 10] { give_day_off(edit sample, "ann", day) }
  give_day_off(edit sample, "cy", 7)
  force_cover(edit sample, 10, "ann", "bo")
  sample.history.insert("1", entry_by("bo"))
  sample
}

fn is_allowed(user_id: Str, make_edit: fn(edit State)) -> Bool {
  broken_rule(user_id, make_edit) is none
}

// Returns the first rule that `user_id` would break by making this edit on March 7. Where rules
// overlap, a test names the one that it's about, so that another can't stand in for it.
fn broken_rule(user_id: Str, make_edit: fn(edit State)) -> Text? {
  before = sample_state()
  role = if user_id == "lead" { Role.lead } else { Role.engineer }
  var after = copy before, tx = saved_state.fake_tx(user_id, march(7).start_of_day(), role.rank())
  make_edit(edit after)
  saved_state.run_rules(before, after, edit tx)
  tx.broken_rule.map(rule => "{rule}")
}

fn entry_by(actor_id: Text, day: Int = 10) -> Entry {
  Entry { at: Moment.epoch(), actor_id, event: :took(march(day), "ann") }
}

fn give_day_off(edit db: State, id: Text, day: Int) {
  db.days_off.put((march(day), id), DayOff { note: "" })
}

fn force_cover(edit db: State, day: Int, owner_id: Text, taker_id: Text) {
  db.covers.put(march(day), Cover { day: march(day), owner_id, taker_id })
}

fn give_every_turn(edit db: State, id: Str, starts: Int) {
  db.rotation.orders.push(Order { starts: march(starts), people: [id] })
}

test "only a lead changes someone else's profile" {
  expect is_allowed(each("ann", "lead"), db => db.profiles.put("ann", Profile { name: "Ann" }))
  expect not is_allowed("bo", db => db.profiles.put("ann", Profile { name: "Ann" }))
}

test "only a lead sets the order or the time zone" {
  expect is_allowed("lead", db => { db.zone = "Asia/Tokyo" })
  expect not is_allowed("ann", db => { db.zone = "Asia/Tokyo" })
  expect is_allowed("lead", db => give_every_turn(edit db, "bo", 20))
  expect not is_allowed("ann", db => give_every_turn(edit db, "bo", 20))
}

test "a new order leaves the days that are over" {
  expect is_allowed("lead", db => give_every_turn(edit db, "ann", 7))
  expect not is_allowed("lead", db => give_every_turn(edit db, "ann", 6))
  expect not is_allowed("lead", db => db.rotation.orders.clear())
  expect not is_allowed("lead", db => db.rotation.orders[0].people.swap(1, 2))
}

test "a new order names only people who are on the team" {
  rule = "a new order names only people who are on the team"
  expect broken_rule("lead", db => give_every_turn(edit db, "nobody", 20)) == rule
  expect broken_rule("lead", db => give_every_turn(edit db, "di", 20)) == rule
}

test "a new time zone doesn't bring back a day that's over" {
  expect not is_allowed("lead", db => { db.zone = "America/Chicago" })
}

test "only you or a lead can change your days off" {
  expect is_allowed(each("bo", "lead"), db => give_day_off(edit db, "bo", 8))
  expect not is_allowed("cy", db => give_day_off(edit db, "bo", 8))
  expect not is_allowed("cy", db => db.days_off.remove((march(7), "ann")))
}

test "a cover changes only if a free teammate takes the open day" {
  expect is_allowed("bo", db => force_cover(edit db, 7, "ann", "bo"))
  expect not is_allowed(each("ann", "lead"), db => force_cover(edit db, 7, "ann", "bo"))
  expect not is_allowed("cy", db => force_cover(edit db, 7, "ann", "cy"))   // Cy is away.
  expect not is_allowed("cy", db => force_cover(edit db, 10, "ann", "cy"))  // Bo was first.
  expect not is_allowed("bo", db => force_cover(edit db, 13, "ann", "bo"))  // It isn't open.
  expect not is_allowed("bo", db => force_cover(edit db, 4, "ann", "bo"))   // It's over.
  expect not is_allowed(each("ann", "bo", "lead"), db => db.covers.remove(march(10)))
}

test "a cover is owed by the person whose turn it is" {
  rule = "a cover is owed by the person whose turn it is"
  expect broken_rule("bo", db => force_cover(edit db, 7, "cy", "bo")) == rule

  // The 7th is a Sunday, so this would be a point short.
  misdated = Cover { day: march(4), owner_id: "ann", taker_id: "bo" }
  expect broken_rule("bo", db => db.covers.put(march(7), misdated)) == rule
}

test "a new order leaves no cover on a turn that has moved" {
  expect broken_rule("lead", db => give_every_turn(edit db, "cy", 8))
    == "a new order leaves no cover on a turn that has moved"
  expect is_allowed("lead", db => {
    give_every_turn(edit db, "cy", 8)
    db.covers.remove(march(10))
  })
}

test "the history is only added to, in your own name" {
  expect is_allowed("bo", db => db.history.put("2", entry_by("bo")))
  expect not is_allowed("lead", db => db.history.put("2", entry_by("bo")))
  expect not is_allowed("bo", db => db.history.put("1", entry_by("bo", day: 13)))
  expect not is_allowed("lead", db => db.history.remove("1"))
}

test "only you or a lead can ask in your name" {
  ask = Ask { asker_id: "ann" }
  expect is_allowed(each("ann", "lead"), db => db.asks.put((march(7), "bo"), ask))
  expect not is_allowed("cy", db => db.asks.put((march(7), "bo"), ask))
}

// ## Invariants

test "an order names nobody twice" {
  order = Order { starts: march(20), people: ["ann", "bo", "ann"] }
  expect broken_rule("lead", db => db.rotation.orders.push(order))
    == "an order names nobody twice, and nobody who has no profile"
}

test "everyone who has been in an order keeps a profile, even once it's been replaced" {
  expect is_allowed("lead", db => db.profiles.remove("di"))
  id = each("ann", "bo", "cy")
  broken = broken_rule("lead", db => {
    give_every_turn(edit db, "lead", 20)
    db.profiles.remove(id)
  })

  expect broken == "an order names nobody twice, and nobody who has no profile"
  expect broken_rule("lead", db => db.profiles.remove(id))
    == "everyone who has been in an order keeps a profile"
}

// No change gets this far, but rows from another release could.
test "a saved cover is refused if its day, its owner or its taker is wrong" {
  var db = sample_state()
  force_cover(edit db, 4, "ann", "cy")
  expect row_rules.covers_pass(db)
  (day, owner_id, taker_id) = each((7, "ann", "cy"), (4, "bo", "cy"), (4, "ann", "lead"))
  db.covers.put(march(4), Cover { day: march(day), owner_id, taker_id })
  expect not row_rules.covers_pass(db)
}

test "the time zone is a known one, even before there's an order" {
  var tx = saved_state.fake_tx("lead", march(7).start_of_day(), Role.lead.rank())
  saved_state.run_rules(State {}, State { zone: "Mars" }, edit tx)
  expect tx.broken_rule.map(rule => "{rule}") == "the time zone is a known one"
}
