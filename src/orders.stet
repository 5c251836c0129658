// Reading and setting the order in which people take their turns.
import calls { Seen }
import server/backend { Staff, Tx, User }
import ../share/rotation { Order, Rotation }
import ./access
import ./state { State }
import ./team { Teammate }

// `people` includes those who have left, since an order may still name them.
pub data Plan { rotation: Rotation, people: List<Teammate> }

export query plan(_user: User, db: State) -> Plan {
  Plan { rotation: db.rotation, people: db.profiles.all().keys().map(id => team.teammate(db, id)) }
}

// `order_count` is how many orders the lead saw, so they can't replace another lead's unread.
export mutation set(_: Staff, edit db: State, edit tx: Tx, order: Order, order_count: Seen<Int>) {
  order_count.check_unchanged(
    db.rotation.orders.size,
    message: "Another lead has just changed the order. Look at theirs before you save yours.",
  )
  access.check_plannable(order.starts, db.today(tx.now))
  check_people(db, order)
  db.rotation.orders.push(order)
}

fn check_people(db: State, order: Order) {
  if order.has_repeats() { fail calls.invalid("Nobody can be in the order twice.") }
  if not order.people.all(id => team.is_on_team(db, id)) {
    fail calls.invalid("Someone in that order is no longer on the team.")
  }
}
