const unlimited = Trip { origin: 0, destination: 1, tank: 20, start_level: 0 }

fn offering(cost: Amount, price: Amount, top_level: Amount, stops: Size = 1) -> Label {
  Label { node: 0, stops, level: 0, cost, top_level, price }
}

test "two labels can together cover one that neither covers alone" {
  label = offering(cost: 10, price: 3, top_level: 20)
  low = offering(cost: 0, price: 1, top_level: 8)
  high = offering(cost: 25, price: 1, top_level: 20)
  expect label.first_useful_level(0, [low], unlimited) == 9
  expect label.first_useful_level(0, [high], unlimited) == 0
  expect label.first_useful_level(0, [low, high], unlimited) is none
  expect label.first_useful_level(9, [high], unlimited) is none
}

test "a label with fewer stops is kept if it ties, or if stops are limited" {
  label = offering(cost: 10, price: 3, top_level: 20)
  cheaper = Label { ..label, cost: 9, stops: 2 }
  expect label.first_useful_level(0, [cheaper], unlimited) is none
  expect label.first_useful_level(0, [cheaper], Trip { ..unlimited, max_stops: 5 }) == 0
  expect label.first_useful_level(0, [Label { ..label, stops: 2 }], unlimited) == 0
}

test "a higher label can cover the levels that a lower one leaves" {
  label = offering(cost: 10, price: 3, top_level: 20)
  dear = offering(cost: 50, price: 1, top_level: 5)
  cheap = offering(cost: 0, price: 1, top_level: 12)
  expect label.first_useful_level(0, [dear, cheap], unlimited) == 13
  expect label.first_useful_level(13, [dear, cheap], unlimited) == 13
}
