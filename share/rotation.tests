import ./days { march }

fn order_from(day: Int, names: Str) -> Order {
  Order { starts: march(day), people: names.split(' ').list().map(name => Text(name)) }
}

fn first_days(rotation: Rotation) -> Text {
  march(1).through(march(8)).map(day => rotation.turn(day) else "-").join(" ")
}

test "turns go round from the day that the order starts" {
  expect first_days(Rotation {}) == "- - - - - - - -"
  expect first_days(Rotation { orders: [order_from(2, "a b c")] }) == "- a b c a b c a"
  expect first_days(Rotation { orders: [order_from(1, "a")] }) == "a a a a a a a a"
}

test "a new order leaves the days before it, and replaces one that was to start later" {
  var rotation = Rotation { orders: [order_from(1, "a b c"), order_from(6, "x y")] }
  expect first_days(rotation) == "a b c a b x y x"
  rotation.orders.push(order_from(4, "p q"))
  expect first_days(rotation) == "a b c p q p q p"
  expect rotation.current_and_planned(march(3)) == [order_from(1, "a b c"), order_from(4, "p q")]
  expect rotation.current_and_planned(march(4)) == [order_from(4, "p q")]
}

test "starting the lineup as a new order moves nobody's turn" {
  var rotation = Rotation { orders: [order_from(1, "a b c")] }
  starts = march(each(1..=7))
  rotation.orders.push(Order { starts, people: rotation.lineup_from(starts) })
  expect first_days(rotation) == "a b c a b c a b"
}

test "an order is a change if it moves a turn, or has other people, on any day from its start" {
  rotation = Rotation { orders: [order_from(1, "a b c")] }
  expect not rotation.is_changed_by(each(order_from(1, "a b c"), order_from(300, "c a b")))
  expect rotation.is_changed_by(each(order_from(2, "b a c"), order_from(0, "c a b")))
  expect (Rotation {}).is_changed_by(order_from(1, "a"))

  // The turns are the same either way, but C could take a day in only one.
  with_c = Rotation { orders: [order_from(1, "b a c"), order_from(3, "b a")] }
  expect with_c.is_changed_by(order_from(1, "b a"))
    and not with_c.is_changed_by(order_from(3, "b a"))

  // An order that's replaced before it can differ isn't changed, and one that's planned may be.
  brief = Rotation { orders: [order_from(1, "a c b"), order_from(2, "b c a")] }
  expect not brief.is_changed_by(order_from(1, "a b c"))
  planned = Rotation { orders: [order_from(1, "a b c"), order_from(361, "a c b")] }
  expect planned.is_changed_by(order_from(2, "b c a"))
}
