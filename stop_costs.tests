// The cheap station is on a side road, and the dear one is on the way.
fn two_stations(toll: Int) -> Network {
  var roads = Network(4)
  roads.add_road(0, 1, 10, toll)
  roads.add_road(1, 2, 2)
  roads.add_road(0, 3, 5)
  roads.set_station(1, price: 9, fee: 4)
  roads.set_station(3, price: 1)
  roads
}

const to_end_high = Trip { origin: 0, destination: 2, tank: 30, start_level: 22, end_level: 20 }

fn costs_of(toll: Int, trip: Trip) -> StopCosts? {
  roads = two_stations(toll)
  StopCosts.of(roads, Bounds(roads, 2), trip)
}

test "the last stop is near enough to leave the end level, and the cheapest may be further" {
  costs = costs_of(toll: 3, to_end_high) else panic("there should be costs")
  expect costs.by_last_stop == [19, 6, 8, 24]

  // From the origin, the side road adds 10 to a shortage of 10, where the dear fuel would add 80.
  expect costs.marked_up_units == 10 and costs.markups == [1, 3, 3, 0]
  expect costs.cost_by_stopping(1, 4) == 6 + 3 * 4 and costs.cost_by_stopping(1, 25) == 6 + 3 * 10
}

test "a reserve counts as an end level does, and a trip with neither has stop costs too" {
  by_reserve = Trip { ..to_end_high, reserve: 20, end_level: 0 }
  by_neither = Trip { ..to_end_high, tank: 10, start_level: 2, end_level: 0 }
  expect costs_of(toll: 3, each(by_reserve, by_neither)) == costs_of(toll: 3, to_end_high)
}

test "a trip with no road fees has none to work out" {
  expect costs_of(toll: 0, to_end_high) is none
}
