// How the order, the time zone and the handover may change.
import time { Date }
import server/saved_state { Tx }
import ../../share/rotation { Rotation }
import ../state { State }

pub fn check(before: State, after: State, edit tx: Tx, today: Date, is_lead: Bool) {
  has_same_orders = after.rotation == before.rotation
  has_same_clock = after.zone == before.zone and after.handover == before.handover

  // Rule 5.
  kept_authority = tx.keeps_rule(
    "only a lead sets the order, the time zone or the handover",
    is_lead or (has_same_orders and has_same_clock),
  )
  proved require kept_authority

  // Rule 6.
  kept_past_turns = tx.keeps_rule(
    "a new order leaves the days that are over",
    only_adds_order(before.rotation, after.rotation, today),
  )
  proved require kept_past_turns

  kept_date = tx.keeps_rule(
    "by a new time zone or handover it's today or tomorrow",
    has_same_clock
      or after.rotation.orders.is_empty()
      or 0 <= time.days_between(today, after.today(tx.now)) <= 1,
  )
  proved require kept_date

  // Rule 7, whose other parts are in row_rules.stet.
  kept_lineup = tx.keeps_rule(
    "a new order names only people who are on the team",
    has_same_orders or newest_order_has_no_leavers(after),
  )
  proved require kept_lineup
}

// Orders are never edited or removed, and a new one starts today or later.
pub fn only_adds_order(before: Rotation, after: Rotation, today: Date) -> Bool {
  if after == before { return true }
  newest = after.orders.last() else return false
  after.orders[..after.orders.size - 1] == before.orders and newest.starts >= today
}

// The harm that the rule above is there to prevent.
pub proof fn no_turn_is_lost_or_rewritten(
  before: Rotation,
  after: Rotation,
  today: Date,
  day: Date,
) {
  require only_adds_order(before, after, today)
  claim if day < today { after.turn(day) == before.turn(day) }
  claim if before.turn(day) is not none { after.turn(day) is not none }
}

fn newest_order_has_no_leavers(db: State) -> Bool {
  newest = db.rotation.orders.last() else return true
  newest.people.all(id => db.profiles.get(id) is some(profile) and not profile.has_left)
}
