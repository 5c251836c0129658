// How the saved rows agree with one another. These are `State.invariants`, which keep parts of
// rules 7 and 11.
import time { Date }
import tzdata
import server/saved_state { Checks }
import ../state { State }

pub fn check(before: State, after: State, edit checks: Checks) {
  State { profiles, rotation, zone, covers, .. } = after
  has_same_orders = rotation == before.rotation

  checks.guard_rule(
    "an order names nobody twice, and nobody who has no profile",
    has_same_orders or orders_pass(after),
  )

  covers_are_sound = if has_same_orders {
    covers.all_changes(before.covers, (day, _, _) => cover_passes(after, day))
  } else {
    covers_pass(after)
  }

  checks.guard_rule(
    "a cover is of its day's turn, by someone who has been in an order",
    covers_are_sound,
  )

  checks.guard_rule(
    "everyone who has been in an order keeps a profile",
    profiles.all_changes(
      before.profiles,
      (id, _, _) => profiles.has(id) or not rotation.has_named(id),
    ),
  )

  // Every query and change would panic otherwise, including the one that could put it right.
  kept_zone = checks.keeps_rule(
    "the time zone is a known one",
    zone == before.zone or tzdata.load(zone) is not none,
  )
  proved require kept_zone
}

// This is true of every State that the server runs on, so a claim about a query may assume it.
pub spec fn is_valid(db: State) -> Bool {
  has_valid_orders(db) and every day: Date { has_valid_cover(db, day) }
}

pub spec fn has_valid_orders(db: State) -> Bool {
  every order in db.rotation.orders {
    order.people.all_distinct(id => id)
      and every id in order.people { db.profiles.row(id) is not none }
  }
}

pub spec fn has_valid_cover(db: State, day: Date) -> Bool {
  cover = db.covers.row(day) else return true
  cover.day == day
    and db.rotation.turn(day) == cover.owner_id
    and any order in db.rotation.orders { order.people.has(cover.taker_id) }
}

pub proof fn new_state_is_valid() { claim is_valid(State {}) }

// The harm that all this is there to prevent.
pub proof fn no_day_or_point_goes_to_a_stranger(db: State, day: Date) {
  require is_valid(db)
  claim if db.rotation.turn(day) is some(id) { db.profiles.row(id) is not none }
  claim if db.covers.row(day) is some(cover) {
    db.profiles.row(cover.owner_id) is not none and db.profiles.row(cover.taker_id) is not none
  }
}

fn orders_pass(db: State) -> Bool {
  claim result == has_valid_orders(db)

  db.rotation.orders.all(order => {
    not order.has_repeats() and order.people.all(id => db.profiles.has(id))
  })
}

fn cover_passes(db: State, day: Date) -> Bool {
  claim result == has_valid_cover(db, day)

  cover = db.covers.get(day) else return true
  cover.day == day
    and db.rotation.turn(day) == cover.owner_id
    and db.rotation.has_named(cover.taker_id)
}

pub fn covers_pass(db: State) -> Bool {
  claim result == every day: Date { has_valid_cover(db, day) }

  db.covers.all().keys().all(day => cover_passes(db, day))
}
