// Whose turn it is on each day, before any covers. The page uses this too, to preview a new order.
import json { Json }
import time { Date }
import ./days

// The people take a day each, from the first on `starts`, and then go round again.
pub data Order { starts: Date, people: List<Text> }
  where people.size > 0, "Put at least one person in the order."

pub Order is Json

pub fn Order.position(self, day: Date) -> Int {
  claim 0 <= result < @people.size

  time.days_between(@starts, day).floor_mod(@people.size)
}

pub proof fn turns_go_round(order: Order, day: Date, next: Date) {
  require time.days_between(day, next) == 1
  claim order.position(order.starts) == 0
  claim order.position(next) == (order.position(day) + 1) % order.people.size
}

pub fn Order.turn(self, day: Date) -> Text {
  claim if day >= @starts {
    result == @people[time.days_between(@starts, day) % @people.size]
  }

  @people[@position(day)]
}

proof fn turn_comes_back(order: Order, day: Date, later: Date) {
  require order.starts <= day and time.days_between(day, later) == order.people.size
  claim order.turn(later) == order.turn(day)

  (count, size) = (time.days_between(order.starts, day), order.people.size)
  division_is_unique(count + size, size, count / size + 1, count % size)
}

pub fn Order.has_repeats(self) -> Bool {
  claim result != @people.all_distinct(id => id)

  Set.of(@people).size < @people.size
}

// Every order that has been set, oldest first. Each overrides the earlier ones from the day that it
// starts, and leaves the days before that as they were.
pub data Rotation { orders: List<Order> = [] }

pub Rotation is Json

// Returns none for a day before the rotation starts.
pub fn Rotation.order_on(self, day: Date) -> Order? {
  claim (result is none) == (every order in @orders { day < order.starts })

  // It has started, and none that was set after it has.
  claim every i, order in @orders {
    if order.starts <= day and (every later in @orders[i + 1..] { day < later.starts }) {
      result == order
    }
  }

  @orders.last_where(order => order.starts <= day)
}

pub fn Rotation.turn(self, day: Date) -> Text? {
  claim match @order_on(day) {
    none => result is none
    some(order) => result == order.turn(day)
  }

  @order_on(day)?.turn(day)
}

// Whether setting this order would change whose turn any day is, or who is in any day's order.
pub fn Rotation.is_changed_by(self, order: Order) -> Bool {
  claim result == any day: Date { day >= order.starts and not @agrees_on(day, order) }

  // Once both have started they only go round, so one more round settles it.
  newest = @orders.last() else return true
  settled = max(order.starts, newest.starts)
  last = days.plus(settled, order.people.size - 1)
  prove every day: Date {
    if day > last {
      any near: Date {
        settled <= near <= last and @agrees_on(near, order) == @agrees_on(day, order)
      }
    }
  } by {
    repeats_in_first_round(self, order, settled, day)
  }

  order.starts.through(last).any(day => not @agrees_on(day, order))
}

pub fn Rotation.agrees_on(self, day: Date, order: Order) -> Bool {
  claim result
    == (@turn(day) == order.turn(day)
      and @order_on(day) is some(it)
      and is_permutation(it.people, order.people))

  current = @order_on(day) else return false
  current.turn(day) == order.turn(day) and current.people.sorted() == order.people.sorted()
}

proof fn repeats_in_first_round(rotation: Rotation, order: Order, settled: Date, day: Date) {
  require rotation.orders.last() is some(newest) and newest.starts <= settled
  require order.starts <= settled <= day
  decreases time.days_between(settled, day)
  claim any near: Date {
    0 <= time.days_between(settled, near) < order.people.size
      and rotation.agrees_on(near, order) == rotation.agrees_on(day, order)
  }

  if time.days_between(settled, day) >= order.people.size {
    earlier = day.plus_days(-order.people.size) else never
    newest = rotation.orders.last() else never
    prove rotation.order_on(earlier) == newest and rotation.order_on(day) == newest
    turn_comes_back(order, earlier, day)
    if newest.people.size == order.people.size { turn_comes_back(newest, earlier, day) }
    prove rotation.agrees_on(earlier, order) == rotation.agrees_on(day, order)
    repeats_in_first_round(rotation, order, settled, earlier)
  }
}

// Whether they're in any order, even one that has been replaced.
pub fn Rotation.has_named(self, id: Str) -> Bool { @orders.any(order => order.people.has(id)) }

// The order that applies today, if there is one, and then those that will follow it.
pub fn Rotation.current_and_planned(self, today: Date) -> List<Order> {
  var kept = List<Order>()
  for order in @orders {
    kept.retain(earlier => max(earlier.starts, today) < order.starts)
    kept.push(order)
  }

  kept
}

// The people in the order that they come up from `day` on. Starting that as a new order on `day`
// would move nobody's turn, so it's where the editor begins.
pub fn Rotation.lineup_from(self, day: Date) -> List<Text> {
  order = @order_on(day) else return []
  first = order.position(day)
  order.people[first..] + order.people[..first]
}
