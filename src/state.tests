// These tests break each rule in `State.rules` and `State.invariants` on purpose. The mutations
// never do, so nothing else would notice if a rule were weakened or removed. The headings follow
// the files in rules/.
import ../share/days { march }
import ../share/rotation { Order }
import ./helpers { utc }

// Ann, Bo and Cy have taken turns since March 1, so the 4th, the 7th and the 10th are Ann's. She
// has posted all three, and Bo has taken the 10th. Cy is away on the 7th, and Di has left.
// The last round was on the 6th.
fn sample_state(edit tx: saved_state.Tx) -> State {
  var sample = State {}
  for name in ["lead", "ann", "bo", "cy", "di"] { add_person(edit sample, edit tx, name) }
  disable_account(sample, edit tx, "di")
  set_has_left(edit sample, "di", true)
  add_order(edit sample, ["ann", "bo", "cy"], 1)
  for day in [4, 7, 10] { give_day_off(edit sample, "ann", day) }
  give_day_off(edit sample, "cy", 7)
  force_cover(edit sample, 10, "ann", "bo")
  put_entry(edit sample, "1", "bo")
  sample.rounds.insert(march(6), Round { at: utc("03-06T08:00") })
  sample
}

// When a change is made, and how the team's settings stand before it.
data Setting {
  at: Text = "03-07T00:00",
  zone: Text = "UTC",
  handover: Handover = 0,
  has_order: Bool = true,
}

table role_of(name: Str) -> Role {
  "lead"  => :lead
  "admin" => :admin
  else    => :engineer
}

// Returns the first rule that someone, or "app", would break by making this change to the sample.
// Where rules overlap, a test names the one that it's about, so that another can't stand in for it.
fn broken_by_change(
  name: Str,
  change: fn(edit State, edit saved_state.Tx),
  is_recorded: Bool = true,
  setting: Setting = Setting {},
) -> Text? {
  var tx = saved_state.fake_tx("", utc(setting.at), role_of(name).rank())
  var before = State { ..sample_state(edit tx), zone: setting.zone, handover: setting.handover }
  if not setting.has_order { before = State { profiles: before.profiles } }
  saved_state.act_as(edit tx, if name == "app" { app_id } else { id_of(before, name) })
  var after = copy before
  change(edit after, edit tx)
  if is_recorded and not history_rules.leaves_schedule(before, after) { record(edit after, tx) }
  saved_state.run_rules(before, after, edit tx)
  tx.broken_rule.map(rule => "{rule}")
}

fn broken_rule(name: Str, make_edit: fn(edit State), setting: Setting = Setting {}) -> Text? {
  broken_by_change(name, (db, _) => make_edit(edit db), setting: setting)
}

fn is_allowed(name: Str, make_edit: fn(edit State)) -> Bool { broken_rule(name, make_edit) is none }

fn id_of(db: State, name: Str) -> Text {
  db.profiles.all().keys().first_where(id => db.profiles.get(id)?.name == name) else "unknown"
}

fn add_account(edit tx: saved_state.Tx, name: Str) -> Text {
  members.add_account(edit tx, name, members.no_password(), database).id
}

fn add_person(edit db: State, edit tx: saved_state.Tx, name: UserName) {
  db.profiles.insert(add_account(edit tx, name), Profile { name })
}

fn disable_account(db: State, edit tx: saved_state.Tx, name: Str) {
  members.disable(edit tx, id_of(db, name), members.allowed_by_app(), database)
}

fn remove_account(db: State, edit tx: saved_state.Tx, name: Str) {
  members.remove_account(edit tx, id_of(db, name), members.allowed_by_app(), database)
}

fn remove_person(edit db: State, edit tx: saved_state.Tx, name: Str) {
  remove_account(db, edit tx, name)
  db.profiles.remove(id_of(db, name))
}

fn set_has_left(edit db: State, name: UserName, has_left: Bool) {
  db.profiles.put(id_of(db, name), Profile { name, has_left })
}

fn add_entry(edit db: State, tx: saved_state.Tx, event: Event) {
  key = "{db.history.size() + 1}"
  db.history.insert(key, Entry { at: tx.now, actor_id: tx.user_id, event })
}

fn record(edit db: State, tx: saved_state.Tx) { add_entry(edit db, tx, :set_zone(copy db.zone)) }

fn put_entry(edit db: State, key: Text, actor: Str, day: Int = 10) {
  event = Event.took(march(day), id_of(db, "ann"))
  db.history.put(key, Entry { at: Moment.epoch(), actor_id: id_of(db, actor), event })
}

fn give_day_off(edit db: State, name: Str, day: Int) {
  db.days_off.put((march(day), id_of(db, name)), DayOff { note: "" })
}

fn cover_of(db: State, day: Int, owner: Str, taker: Str) -> Cover {
  Cover { day: march(day), owner_id: id_of(db, owner), taker_id: id_of(db, taker) }
}

fn force_cover(edit db: State, day: Int, owner: Str, taker: Str) {
  db.covers.put(march(day), cover_of(db, day, owner, taker))
}

fn add_order(edit db: State, names: [Str], starts: Int) {
  db.rotation.orders.push(Order {
    starts: march(starts),
    people: names.map(name => id_of(db, name)),
  })
}

fn give_every_turn(edit db: State, name: Str, starts: Int) { add_order(edit db, [name], starts) }

fn ask_bo_for_ann(edit db: State, sender_id: Text?) {
  db.asks.put((march(7), id_of(db, "bo")), Ask { asker_id: id_of(db, "ann"), sender_id })
}

// ## Rounds

// Returns the first rule that the app would break by making this change at that time.
fn broken_by_app(at: Str, make_edit: fn(edit State), handover: Handover = 0) -> Text? {
  broken_rule("app", make_edit, Setting { at, handover })
}

fn mark_round(edit db: State, day: Int) { db.rounds.put(march(day), Round { at: Moment.epoch() }) }

fn broken_by_round(make_edit: fn(edit State)) -> Text? {
  broken_by_app("03-07T08:00", db => {
    mark_round(edit db, 7)
    make_edit(edit db)
  })
}

test "a date gets one round, from 8:00 on that date" {
  rule = "a day gets one round, from 8:00 or a later handover"
  expect broken_by_app(each("03-07T08:00", "03-07T23:59"), db => mark_round(edit db, 7)) is none
  expect broken_by_app(
    each("03-06T09:00", "03-07T07:59", "03-08T09:00"),
    db => mark_round(edit db, 7),
  ) == rule
  expect broken_by_app("03-06T09:00", db => mark_round(edit db, 6)) == rule
  expect broken_by_round(db => db.rounds.remove(march(6))) == rule
}

test "with a handover, a day's round is from 8:00 or that hour, until the next handover" {
  (handover, too_early, first, last, too_late) = each<(Handover, Str, Str, Str, Str)>(
    (6, "03-07T07:59", "03-07T08:00", "03-08T05:59", "03-08T06:00"),
    (9, "03-07T08:59", "03-07T09:00", "03-08T08:59", "03-08T09:00"),
  )
  expect broken_by_app(each(first, last), db => mark_round(edit db, 7), handover) is none
  expect broken_by_app(each(too_early, too_late), db => mark_round(edit db, 7), handover)
    == "a day gets one round, from 8:00 or a later handover"
}

test "a round only asks" {
  rule = "a round only asks"
  expect broken_by_round(db => ask_bo_for_ann(edit db, app_id)) is none
  expect broken_by_round(db => force_cover(edit db, 7, "ann", "bo")) == rule
  expect broken_by_round(db => give_day_off(edit db, "bo", 8)) == rule
  expect broken_by_round(db => give_every_turn(edit db, "bo", 20)) == rule
  expect broken_by_round(db => set_has_left(edit db, "ann", true)) == rule
  expect broken_by_round(db => { db.zone = "Asia/Tokyo" }) == rule
  expect broken_by_round(db => { db.handover = 6 }) == rule
}

test "no person acts in the app's name" {
  expect broken_rule("lead", db => ask_bo_for_ann(edit db, app_id))
    == "a new ask names who really asked"
  expect broken_rule(each("lead", "admin"), db => mark_round(edit db, 7), Setting {
    at: "03-07T08:00",
  }) == "only the app makes a round"
}

// ## People

test "only a lead changes someone else's profile" {
  renamed = Profile { name: "Ann" }
  expect is_allowed(each("ann", "lead"), db => db.profiles.put(id_of(db, "ann"), renamed))
  expect not is_allowed("bo", db => db.profiles.put(id_of(db, "ann"), renamed))
}

test "a new name has nothing hidden in it" {
  hidden = Profile { name: each("\u{202e}ob", "Bo\nSign in here") }
  expect broken_rule(each("bo", "lead"), db => db.profiles.put(id_of(db, "bo"), hidden))
    == "a new name has nothing hidden in it"
}

test "nobody is given a teammate's name, even that of one who has left, or the app's" {
  (name, taken) = (each("bo", "lead"), Profile { name: each("Ann", "di", "on-call favors") })
  expect broken_rule(name, db => db.profiles.put(id_of(db, name), taken))
    == "nobody is given a teammate's name"
}

test "a lead can't make a namesake of someone else, or add one" {
  rule = "nobody is given a teammate's name"
  taken: UserName = each("Ann", "DI")
  expect broken_rule("lead", db => db.profiles.put(id_of(db, "bo"), Profile { name: taken }))
    == rule
  expect broken_rule("lead", db => db.profiles.insert("new", Profile { name: taken })) == rule
  two_at_once = broken_rule("lead", db => {
    for id in ["new", "newer"] { db.profiles.insert(id, Profile { name: "Admin" }) }
  })

  expect two_at_once == rule
}

test "only a lead changes who is on the team" {
  (name, broken) = each(("lead", none), ("ann", some("only a lead changes who is on the team")))
  leaving = broken_by_change(name, (db, tx) => {
    disable_account(db, edit tx, "ann")
    set_has_left(edit db, "ann", true)
    add_entry(edit db, tx, :disabled(id_of(db, "ann")))
  })

  expect leaving == broken
}

test "nobody lets themselves in, or back in" {
  rule = "only a lead changes who is on the team"
  expect broken_by_change("lead", (db, tx) => add_person(edit db, edit tx, "eve")) is none
  expect broken_rule("di", db => set_has_left(edit db, "di", false)) == rule
  joining = broken_by_change("eve", (db, tx) => {
    add_person(edit db, edit tx, "eve")
    saved_state.act_as(edit tx, id_of(db, "eve"))
  })

  expect joining == rule
}

test "neither an account nor its profile changes without the other" {
  rule = "each account has a profile, which has left just while it's disabled"
  expect broken_rule("lead", db => set_has_left(edit db, "ann", true)) == rule
  expect broken_rule("lead", db => set_has_left(edit db, "di", false)) == rule
  expect broken_rule("lead", db => db.profiles.insert("eve", Profile { name: "eve" })) == rule
  expect broken_rule("lead", db => db.profiles.remove(id_of(db, "di"))) == rule
  expect broken_by_change("lead", (db, tx) => disable_account(db, edit tx, "ann")) == rule
  expect broken_by_change("lead", (db, tx) => remove_account(db, edit tx, "di")) == rule
  expect broken_by_change("lead", (_, tx) => { _ = add_account(edit tx, "eve") }) == rule
}

// ## The order and the date

// Returns the first rule that someone would break by moving the handover from midnight at that
// time.
fn broken_by_handover(name: Str, at: Str, handover: Handover) -> Text? {
  broken_rule(name, db => { db.handover = handover }, Setting { at })
}

test "only a lead sets the order, the time zone or the handover" {
  expect broken_by_handover("lead", "03-07T13:00", 9) is none
  expect broken_by_handover("ann", "03-07T13:00", 9)
    == "only a lead sets the order, the time zone or the handover"
  expect is_allowed("lead", db => { db.zone = "Asia/Tokyo" })
  expect not is_allowed("ann", db => { db.zone = "Asia/Tokyo" })
  expect is_allowed("lead", db => give_every_turn(edit db, "bo", 20))
  expect not is_allowed("ann", db => give_every_turn(edit db, "bo", 20))
}

test "a new order leaves the days that are over" {
  expect is_allowed("lead", db => give_every_turn(edit db, "ann", 7))
  expect not is_allowed("lead", db => give_every_turn(edit db, "ann", 6))
  expect not is_allowed("lead", db => db.rotation.orders.clear())
  expect not is_allowed("lead", db => db.rotation.orders[0].people.swap(1, 2))
}

test "a new time zone doesn't bring back a day that's over" {
  expect not is_allowed("lead", db => { db.zone = "America/Chicago" })
}

test "a new time zone doesn't skip a day" {
  setting = Setting { at: "03-07T10:30", zone: "Pacific/Pago_Pago" }
  expect broken_rule("lead", db => { db.zone = "Asia/Tokyo" }, setting) is none
  expect broken_rule("lead", db => { db.zone = "Pacific/Kiritimati" }, setting)
    == "by a new time zone or handover it's today or tomorrow"
}

test "a new handover doesn't bring back a day that's over" {
  expect broken_by_handover("lead", "03-07T09:00", 9) is none
  expect broken_by_handover("lead", "03-07T08:59", 9)
    == "by a new time zone or handover it's today or tomorrow"
}

test "a new order names only people who are on the team" {
  rule = "a new order names only people who are on the team"
  expect broken_rule("lead", db => give_every_turn(edit db, "nobody", 20)) == rule
  expect broken_rule("lead", db => give_every_turn(edit db, "di", 20)) == rule
}

// ## Days off, covers and points

test "only you or a lead can change your days off" {
  expect is_allowed(each("bo", "lead"), db => give_day_off(edit db, "bo", 9))
  expect not is_allowed("cy", db => give_day_off(edit db, "bo", 9))
  expect not is_allowed("cy", db => db.days_off.remove((march(7), id_of(db, "ann"))))
}

test "nobody changes a leaver's days off" {
  expect broken_rule(each("di", "lead"), db => give_day_off(edit db, "di", 8))
    == "nobody changes a leaver's days off"
}

// Ann leaves and Di comes back. This returns the two events, and doesn't record them.
fn swap_ann_for_di(edit db: State, edit tx: saved_state.Tx) -> List<Event> {
  disable_account(db, edit tx, "ann")
  set_has_left(edit db, "ann", true)
  members.enable(edit tx, id_of(db, "di"), members.allowed_by_app(), database)
  set_has_left(edit db, "di", false)
  [:disabled(id_of(db, "ann")), :enabled(id_of(db, "di"))]
}

test "disabling or enabling someone leaves the order and the covers" {
  broken = broken_by_change("lead", (db, tx) => {
    events = swap_ann_for_di(edit db, edit tx)
    for event in events { add_entry(edit db, tx, event) }
    if each(true, false) { give_every_turn(edit db, "di", 20) } else { db.covers.remove(march(10)) }
  })

  expect broken == "disabling or enabling someone leaves the order and the covers"
}

test "a new handover leaves the order and the covers" {
  broken = broken_rule("lead", setting: Setting { at: "03-07T13:00" }, make_edit: db => {
    db.handover = 9
    if each(true, false) { give_every_turn(edit db, "bo", 20) } else { db.covers.remove(march(10)) }
  })

  expect broken == "a new handover leaves the order and the covers"
}

test "a cover changes only if a free teammate takes the open day" {
  expect is_allowed("bo", db => force_cover(edit db, 7, "ann", "bo"))
  expect not is_allowed(each("ann", "lead"), db => force_cover(edit db, 7, "ann", "bo"))
  expect not is_allowed("cy", db => force_cover(edit db, 7, "ann", "cy"))   // Cy is away.
  expect not is_allowed("cy", db => force_cover(edit db, 10, "ann", "cy"))  // Bo was first.
  expect not is_allowed("bo", db => force_cover(edit db, 13, "ann", "bo"))  // It isn't open.
  expect not is_allowed("bo", db => force_cover(edit db, 4, "ann", "bo"))   // It's over.
  expect not is_allowed(each("ann", "bo", "lead"), db => db.covers.remove(march(10)))
}

test "a cover is owed by the person whose turn it is" {
  rule = "a cover is owed by the person whose turn it is"
  expect broken_rule("bo", db => force_cover(edit db, 7, "cy", "bo")) == rule

  // The 7th is a Sunday, so this would be a point short.
  expect broken_rule("bo", db => db.covers.put(march(7), cover_of(db, 4, "ann", "bo"))) == rule
}

test "a new order leaves no cover on a turn that has moved" {
  expect broken_rule("lead", db => give_every_turn(edit db, "cy", 8))
    == "a new order leaves no cover on a turn that has moved"
  expect is_allowed("lead", db => {
    give_every_turn(edit db, "cy", 8)
    db.covers.remove(march(10))
  })
}

// ## The history

// A visitor's change has no caller either.
test "only a round acts in the app's name" {
  expect broken_by_app("03-07T08:00", db => ask_bo_for_ann(edit db, app_id))
    == "only a round acts in the app's name"
}

test "the history is only added to, in your own name" {
  rule = "the history is only added to, in your own name"
  adding = broken_by_change("bo", is_recorded: false, change: (db, tx) => {
    give_day_off(edit db, "bo", 9)
    record(edit db, tx)
  })

  expect adding is none
  expect broken_rule("lead", db => put_entry(edit db, "2", "bo")) == rule
  expect broken_rule("bo", db => put_entry(edit db, "1", "bo", day: 13)) == rule
  expect broken_rule("lead", db => db.history.remove("1")) == rule
}

test "the app doesn't act in a person's name" {
  expect broken_by_round(db => ask_bo_for_ann(edit db, id_of(db, "ann")))
    == "a new ask names who really asked"
  expect broken_by_round(db => put_entry(edit db, "2", "ann"))
    == "the history is only added to, in your own name"
}

// Events of each kind, none of which has happened.
fn made_up_events(db: State) -> List<Event> {
  (ann, bo, day) = (id_of(db, "ann"), id_of(db, "bo"), march(7))
  [
    :set_order(Order { starts: day, people: [bo] }),
    :set_zone("Asia/Tokyo"),
    :set_handover(9),
    :posted(Span { person_id: ann, first: day, last: march(8) }),
    :withdrew(Span { person_id: ann, first: day, last: march(8) }),
    :asked(day, ann, bo),
    :declined(day, ann),
    :took(day, ann),
    :canceled_cover(cover_of(db, 10, "ann", "bo")),
    :disabled(ann),
    :enabled(ann),
    :disabled(id_of(db, "di")),
    :enabled(id_of(db, "di")),
  ]
}

test "the history can't say that something happened when it didn't" {
  (rule, kind) = ("a new entry in the history is true", each(0..13))
  made_up = broken_by_change("bo", (db, tx) => {
    event = copy made_up_events(db)[kind]
    db.history.put("2", Entry { at: tx.now, actor_id: tx.user_id, event })
  })

  backdated = broken_by_change("bo", (db, tx) => {
    db.history.put("2", Entry { at: tx.now - 1h, actor_id: tx.user_id, event: :set_zone("UTC") })
  })

  expect made_up == rule and backdated == rule
}

type Part = order | zone | handover | day_off | cover | ask

test "a change to the schedule adds to the history" {
  part = each(Part.order, :zone, :handover, :day_off, :cover, :ask)
  name = if part is :cover { "bo" } else { "lead" }
  broken = broken_by_change(
    name,
    is_recorded: false,
    setting: Setting { at: "03-07T09:00" },
    change: (db, _) => match part {
      :order => give_every_turn(edit db, "bo", 20)
      :zone => db.zone = "Asia/Tokyo"
      :handover => db.handover = 9
      :day_off => give_day_off(edit db, "bo", 8)
      :cover => force_cover(edit db, 7, "ann", "bo")
      :ask => ask_bo_for_ann(edit db, id_of(db, name))
    },
  )

  expect broken == "a change to the schedule adds to the history"
}

test "nothing is recorded unless something has changed" {
  posting_again = broken_by_change("ann", (db, tx) => {
    give_day_off(edit db, "ann", 7)
    span = Span { person_id: tx.user_id, first: march(7), last: march(7) }
    add_entry(edit db, tx, :posted(span))
  })

  reordering_alike = broken_by_change("lead", (db, tx) => {
    add_order(edit db, ["bo", "cy", "ann"], 8)
    add_entry(edit db, tx, :set_order(copy db.rotation.orders[1]))
  })

  rule = "nothing is recorded unless something has changed"
  expect posting_again == rule and reordering_alike == rule
}

test "each disabling and enabling is in the history" {
  left_out = each(none, some(0), some(1))
  broken = broken_by_change("lead", (db, tx) => {
    events = swap_ann_for_di(edit db, edit tx)
    for i, event in events {
      if left_out != i { add_entry(edit db, tx, event) }
    }
  })

  expect broken == left_out.map(_ => Text("each disabling and enabling is in the history"))
}

// ## Asks

test "only you, a lead or a round can ask for you" {
  name = each("ann", "lead")
  expect is_allowed(name, db => ask_bo_for_ann(edit db, id_of(db, name)))
  expect broken_rule("cy", db => ask_bo_for_ann(edit db, id_of(db, "cy")))
    == "only you, a lead or a round can ask for you"
}

test "a new ask names who really asked" {
  rule = "a new ask names who really asked"
  expect broken_rule("lead", db => ask_bo_for_ann(edit db, id_of(db, "ann"))) == rule
  expect broken_rule("lead", db => ask_bo_for_ann(edit db, none)) == rule
}

test "an ask ends when its day closes or changes hands" {
  rule = "an ask ends when its day closes or changes hands"
  closing = broken_rule("ann", db => {
    ask_bo_for_ann(edit db, id_of(db, "ann"))
    db.days_off.remove((march(7), id_of(db, "ann")))
  })

  moving = broken_rule("lead", db => {
    ask_bo_for_ann(edit db, id_of(db, "lead"))
    add_order(edit db, ["bo", "ann"], 7)
  })

  expect closing == rule and moving == rule
}

test "only a free teammate is asked, for an open day" {
  (name, day) = each(("cy", 7), ("di", 7), ("lead", 7), ("bo", 4))
  broken = broken_by_round(db => {
    db.asks.put((march(day), id_of(db, name)), Ask {
      asker_id: id_of(db, "ann"),
      sender_id: app_id,
    })
  })

  expect broken == "only a free teammate is asked, for an open day"
}

test "whatever opens today or tomorrow asks everyone who is free" {
  rule = "whatever opens today or tomorrow asks everyone who is free"
  expect broken_rule("bo", db => give_day_off(edit db, "bo", 8)) == rule
  expect is_allowed("cy", db => give_day_off(edit db, "cy", 9))

  // Today goes from Ann to Cy, who is away too. Only Bo is free.
  is_asked = each(false, true)
  moving = broken_rule("lead", db => {
    add_order(edit db, ["cy", "bo", "ann"], 7)
    db.covers.remove(march(10))
    ask = Ask { asker_id: id_of(db, "cy"), sender_id: id_of(db, "lead") }
    if is_asked { db.asks.put((march(7), id_of(db, "bo")), ask) }
  })

  expect moving == if is_asked { none } else { some(Text(rule)) }
}

// ## The saved rows

test "an order names nobody twice" {
  expect broken_rule("lead", db => add_order(edit db, ["ann", "bo", "ann"], 20))
    == "an order names nobody twice, and nobody who has no profile"
}

test "everyone who has been in an order keeps a profile, even once it's been replaced" {
  expect broken_by_change("lead", (db, tx) => remove_person(edit db, edit tx, "di")) is none
  name = each("ann", "bo", "cy")

  // Once the rotation has started, removing someone could also open tomorrow.
  setting = Setting { at: "02-20T00:00" }
  expect broken_by_change(
    "lead",
    (db, tx) => remove_person(edit db, edit tx, name),
    setting: setting,
  ) == "everyone who has been in an order keeps a profile"

  with_new_order = broken_by_change("lead", setting: setting, change: (db, tx) => {
    give_every_turn(edit db, "lead", 20)
    remove_person(edit db, edit tx, name)
  })

  expect with_new_order == "an order names nobody twice, and nobody who has no profile"
}

// No change gets this far, but rows from another release could.
test "a saved cover is refused if its day, its owner or its taker is wrong" {
  var tx = saved_state.fake_tx("", utc("03-07T00:00"), Role.lead.rank())
  var db = sample_state(edit tx)
  force_cover(edit db, 4, "ann", "cy")
  expect row_rules.covers_pass(db)
  (day, owner, taker) = each((7, "ann", "cy"), (4, "bo", "cy"), (4, "ann", "lead"))
  db.covers.put(march(4), cover_of(db, day, owner, taker))
  expect not row_rules.covers_pass(db)
}

test "the time zone is a known one, even before there's an order" {
  expect broken_rule("lead", db => { db.zone = "Mars" }, Setting { has_order: false })
    == "the time zone is a known one"
}
