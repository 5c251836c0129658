// Whose turn it is on each day, before any covers. The page uses this too, to preview a new order.
import json { Json }
import time { Date }

// The people take a day each, from the first on `starts`, and then go round again.
pub data Order { starts: Date, people: List<Text> }
  where people.size > 0, "Put at least one person in the order."

pub Order is Json

pub fn Order.position(self, day: Date) -> Int {
  claim 0 <= result < @people.size

  time.days_between(@starts, day).floor_mod(@people.size)
}

pub proof fn turns_go_round(order: Order, day: Date, next: Date) {
  require time.days_between(day, next) == 1
  claim order.position(order.starts) == 0
  claim order.position(next) == (order.position(day) + 1) % order.people.size
}

pub fn Order.turn(self, day: Date) -> Text {
  claim if day >= @starts {
    result == @people[time.days_between(@starts, day) % @people.size]
  }

  @people[@position(day)]
}

pub fn Order.has_repeats(self) -> Bool {
  claim result != @people.all_distinct(id => id)

  Set.of(@people).size < @people.size
}

// Every order that has been set, oldest first. Each overrides the earlier ones from the day that it
// starts, and leaves the days before that as they were.
pub data Rotation { orders: List<Order> = [] }

pub Rotation is Json

// Returns none for a day before the rotation starts.
pub fn Rotation.order_on(self, day: Date) -> Order? {
  claim (result is none) == (every order in @orders { day < order.starts })

  // It has started, and none that was set after it has.
  claim every i, order in @orders {
    if order.starts <= day and (every later in @orders[i + 1..] { day < later.starts }) {
      result == order
    }
  }

  @orders.last_where(order => order.starts <= day)
}

pub fn Rotation.turn(self, day: Date) -> Text? {
  claim match @order_on(day) {
    none => result is none
    some(order) => result == order.turn(day)
  }

  @order_on(day)?.turn(day)
}

// Whether they're in any order, even one that has been replaced.
pub fn Rotation.has_named(self, id: Str) -> Bool { @orders.any(order => order.people.has(id)) }

// The order that applies today, if there is one, and then those that will follow it.
pub fn Rotation.current_and_planned(self, today: Date) -> List<Order> {
  var kept = List<Order>()
  for order in @orders {
    kept.retain(earlier => max(earlier.starts, today) < order.starts)
    kept.push(order)
  }

  kept
}

// The people in the order that they come up from `day` on. Starting that as a new order on `day`
// would move nobody's turn, so it's where the editor begins.
pub fn Rotation.lineup_from(self, day: Date) -> List<Text> {
  order = @order_on(day) else return []
  first = order.position(day)
  order.people[first..] + order.people[..first]
}
