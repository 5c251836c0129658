// The longer tests that `State.rules` puts each change to.
import time { Date }
import ../share/rotation { Rotation }

// Orders are never edited or removed, and a new one starts today or later.
pub fn only_adds_order(before: Rotation, after: Rotation, today: Date) -> Bool {
  if after == before { return true }
  newest = after.orders.last() else return false
  after.orders[..after.orders.size - 1] == before.orders and newest.starts >= today
}
