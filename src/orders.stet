// Reading and setting the order in which people take their turns.
import calls { Seen }
import time { Date }
import server/backend { Staff, Tx, User }
import ../share/rotation { Order, Rotation }
import ./access
import ./asks
import ./history
import ./rules/row_rules { is_valid }
import ./state { State }
import ./team { Teammate }

// `people` includes those who have left, since an order may still name them.
pub data Plan { rotation: Rotation, people: List<Teammate> }

export query plan(_user: User, db: State) -> Plan {
  Plan { rotation: db.rotation, people: db.profiles.all().keys().map(id => team.teammate(db, id)) }
}

// The lead passes how many orders they saw, and the days whose covers they agreed to cancel. So
// they can't replace another lead's order unread, or cancel a cover that was taken a moment ago.
// Returns whether anything has changed.
export mutation set(
  _: Staff,
  edit db: State,
  edit tx: Tx,
  order: Order,
  order_count: Seen<Int>,
  canceling: List<Date>,
) -> Bool {
  claim if succeeds {
    result == any day: Date {
      day >= order.starts and not (old db).rotation.agrees_on(day, order)
    }
  }

  claim if succeeds and not result { identical(db, old db) and identical(tx, old tx) }
  claim if succeeds and result { db.rotation.orders.last() == order }

  order_count.check_unchanged(
    db.rotation.orders.size,
    message: "Another lead has just changed the order. Look at theirs before you save yours.",
  )
  today = db.today(tx.now)
  access.check_plannable(order.starts, today)
  check_people(db, order)
  if not db.rotation.is_changed_by(order) { return false }

  already_open = asks.open_soon(db, today)
  db.rotation.orders.push(order)

  needless = needless_covers(db, today)
  if needless.has(today) {
    fail calls.invalid("That would cancel today's cover, which has begun. Start tomorrow instead.")
  }

  if needless != canceling {
    fail calls.invalid(
      "The covers have just changed. Check which ones this cancels, and save again."
    )
  }

  history.record(edit db, edit tx, :set_order(order))
  cancel_covers(edit db, edit tx, needless)
  asks.catch_up(edit db, edit tx, today, already_open)

  // These two steps keep the proofs of the rules short.
  prove if is_valid(old db) { is_valid(db) }
  prove every id: Text {
    if (old db).history.row(id) is none and db.history.row(id) is some(entry) {
      if entry.event is :asked(day, _, teammate_id) {
        db.asks.row((day, teammate_id)) != (old db).asks.row((day, teammate_id))
      }
    }
  }

  true
}

fn cancel_covers(edit db: State, edit tx: Tx, days: [Date]) {
  for done, day in days {
    invariant every other: Date {
      if days[..done].has(other) {
        db.covers.row(other) is none
      } else {
        identical(db.covers.row(other), (old db).covers.row(other))
      }
    }

    invariant every id: Text {
      identical(db.history.row(id), (old db).history.row(id))
        or ((old db).history.row(id) is none
          and db.history.row(id) is some(entry)
          and (entry.at, entry.actor_id) == (tx.now, tx.user_id)
          and entry.event is :canceled_cover(cover)
          and any other in days[..done] { (old db).covers.row(other) == cover })
    }

    if db.covers.get(day) is some(cover) {
      history.record(edit db, edit tx, :canceled_cover(cover))
    }

    db.covers.remove(day)
  }
}

// A cover is no longer a favor to its owner once the day isn't their turn.
fn needless_covers(db: State, today: Date) -> List<Date> {
  claim every day: Date {
    result.has(day)
      == (day >= today
        and db.covers.row(day) is some(cover)
        and db.rotation.turn(day) != cover.owner_id)
  }

  db.covers.all().keys().filter(day => {
    day >= today and db.covers.get(day)?.owner_id != db.rotation.turn(day)
  })
}

fn check_people(db: State, order: Order) {
  if order.has_repeats() { fail calls.invalid("Nobody can be in the order twice.") }
  if not order.people.all(id => team.is_on_team(db, id)) {
    fail calls.invalid("Someone in that order is no longer on the team.")
  }
}
