import ./days { march }

fn order_from(day: Int, names: Str) -> Order {
  Order { starts: march(day), people: names.split(' ').list().map(name => Text(name)) }
}

fn first_days(rotation: Rotation) -> Text {
  march(1).through(march(8)).map(day => rotation.turn(day) else "-").join(" ")
}

test "turns go round from the day that the order starts" {
  expect first_days(Rotation {}) == "- - - - - - - -"
  expect first_days(Rotation { orders: [order_from(2, "a b c")] }) == "- a b c a b c a"
  expect first_days(Rotation { orders: [order_from(1, "a")] }) == "a a a a a a a a"
}

test "a new order leaves the days before it, and replaces one that was to start later" {
  var rotation = Rotation { orders: [order_from(1, "a b c"), order_from(6, "x y")] }
  expect first_days(rotation) == "a b c a b x y x"
  rotation.orders.push(order_from(4, "p q"))
  expect first_days(rotation) == "a b c p q p q p"
  expect rotation.current_and_planned(march(3)) == [order_from(1, "a b c"), order_from(4, "p q")]
  expect rotation.current_and_planned(march(4)) == [order_from(4, "p q")]
}

test "starting the lineup as a new order moves nobody's turn" {
  var rotation = Rotation { orders: [order_from(1, "a b c")] }
  starts = march(each(1..=7))
  rotation.orders.push(Order { starts, people: rotation.lineup_from(starts) })
  expect first_days(rotation) == "a b c a b c a b"
}
