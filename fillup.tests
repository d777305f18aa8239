import ./tests/examples { amounts, most, planned }

// Each road is (from, to, consumption) and goes both ways. Each station is (node, price, fee).
fn network_of(roads: [(Int, Int, Int)], stations: [(Int, Int, Int)]) -> Network {
  var network = Network(6)
  for (from, to, consumption) in roads { network.add_road(from, to, consumption) }
  for (node, price, fee) in stations { network.set_station(node, price, fee) }
  network
}

const line: List<(Int, Int, Int)> = [(0, 1, 4), (1, 2, 4), (2, 3, 4)]
const along_line = Trip { origin: 0, destination: 3, tank: 10, start_level: 0 }

test "it fills up before dearer fuel, and buys just enough before cheaper" {
  rising = planned(network_of(line, [(0, 1, 0), (2, 5, 0)]), along_line)
  expect amounts(rising) == [(0, 10), (2, 2)] and rising.total == 20

  falling = planned(network_of(line, [(0, 5, 0), (1, 1, 0)]), along_line)
  expect amounts(falling) == [(0, 4), (1, 8)] and falling.total == 28
}

test "the reserve is never used, even to finish" {
  network = network_of(line, [(0, 1, 0), (2, 5, 0)])
  plan = planned(network, Trip { ..along_line, reserve: 2, start_level: 3 })
  expect plan.purchases() == [
    Purchase { node: 0, arrival_level: 3, amount: 7, price: 1, fee: 0 },
    Purchase { node: 2, arrival_level: 2, amount: 4, price: 5, fee: 0 },
  ]
}

test "it goes down a dead end for cheap fuel, unless the fee spoils that" {
  roads = line + [(1, 4, 1)]
  trip = Trip { ..along_line, start_level: 5 }
  detour = planned(network_of(roads, [(1, 9, 0), (4, 2, 44)]), trip)
  expect detour.route() == [0, 1, 4, 1, 2, 3] and detour.total == 62

  direct = planned(network_of(roads, [(1, 9, 0), (4, 2, 46)]), trip)
  expect direct.route() == [0, 1, 2, 3] and direct.total == 63
}

test "with enough in the tank, it takes the shortest road and buys nothing" {
  network = network_of(line + [(0, 3, 13), (1, 2, 3)], [(0, 0, 0)])
  plan = planned(network, Trip { ..along_line, tank: 50, start_level: 20 })
  expect plan.total == 0
    and plan.steps == [
      :drive(Road { from: 0, to: 1, consumption: 4 }),
      :drive(Road { from: 1, to: 2, consumption: 3 }),
      :drive(Road { from: 2, to: 3, consumption: 4 }),
    ]
}

test "the route starts at the origin, and has the roads that use nothing" {
  network = network_of([(4, 2, 0), (2, 5, 3), (5, 1, 0)], [(2, 1, 0)])
  expect planned(network, Trip { ..along_line, origin: 4, destination: 1 }).route() == [4, 2, 5, 1]
}

test "it makes no stop that saves nothing" {
  plan =
    planned(network_of(line, [(0, 2, 0), (1, 2, 0), (2, 2, 0)]), Trip { ..along_line, tank: 12 })
  expect amounts(plan) == [(0, 12)]
}

test "a tighter stop limit costs more, and a purchase at the origin counts" {
  network = network_of(line, [(0, 5, 0), (1, 3, 0), (2, 1, 0)])
  trip = Trip { ..along_line, tank: 12 }
  expect amounts(planned(network, Trip { ..trip, max_stops: 3 })) == [(0, 4), (1, 4), (2, 4)]
  expect planned(network, Trip { ..trip, max_stops: 2 }).total == 44
  expect amounts(planned(network, Trip { ..trip, max_stops: 1 })) == [(0, 12)]
  expect plan_trip(network, Trip { ..trip, max_stops: 0 }) == :impossible
}

test "a plan may stop twice at one station" {
  network = network_of([(0, 1, 4), (1, 2, 10), (1, 3, 1)], [(1, 9, 0), (3, 1, 0)])
  trip = Trip { origin: 0, destination: 2, tank: 10, start_level: 4 }
  twice = planned(network, trip)
  expect twice.route() == [0, 1, 3, 1, 2] and twice.total == 28
  expect amounts(twice) == [(1, 1), (3, 10), (1, 1)]

  once = planned(network, Trip { ..trip, max_stops: 2 })
  expect once.route() == [0, 1, 2] and amounts(once) == [(1, 10)] and once.total == 90
}

test "a trip of many stops costs more under each tighter limit, and then needs a larger tank" {
  var network = Network(21)
  for node in 0..20 {
    network.add_road(node, node + 1, 2)
    network.set_station(node, price: 20 - node)
  }

  trip = Trip { origin: 0, destination: 20, tank: 4, start_level: 0 }
  (max_stops, total, stops) = each((none, 420, 20), (some(12), 436, 12), (some(10), 440, 10))
  plan = planned(network, Trip { ..trip, max_stops })
  expect plan.total == total and plan.purchases().size == stops
  expect plan_trip(network, Trip { ..trip, max_stops: 9 }) == :needs_tank(6)
}

test "a trip to its own origin has no steps" {
  plan = planned(Network(1), Trip { origin: 0, destination: 0, tank: 0, start_level: 0 })
  expect plan.steps.is_empty() and plan.route() == [0] and plan.total == 0
}

test "the smallest tank allows for the reserve and the stop limit" {
  network = network_of(line, [(0, 5, 0), (1, 3, 0), (2, 1, 0)])
  trip = Trip { ..along_line, tank: 3, start_level: 1, reserve: 1 }
  expect plan_trip(network, trip) == :needs_tank(5)
  expect plan_trip(network, Trip { ..trip, max_stops: 2 }) == :needs_tank(9)
  expect plan_trip(network, Trip { ..trip, max_stops: 1 }) == :needs_tank(13)
}

test "the smallest tank is for the same start" {
  trip = Trip { origin: 0, destination: 1, tank: 50, start_level: 50 }
  expect plan_trip(network_of([(0, 1, 60)], []), trip) == :impossible

  with_station = network_of([(0, 1, 60)], [(0, 2, 0)])
  expect plan_trip(with_station, trip) == :needs_tank(60)

  too_low = Trip { ..trip, tank: 70, reserve: 5, start_level: 4 }
  expect plan_trip(with_station, too_low) fails :starts_below_reserve
}

test "no tank is enough without a road, or a station in reach" {
  expect plan_trip(network_of(line, [(0, 1, 0)]), Trip { ..along_line, destination: 5 })
    == :impossible
  expect plan_trip(network_of(line, [(1, 1, 0)]), Trip { ..along_line, start_level: 3 })
    == :impossible
}

test "a network may have roads that lead nowhere, a road twice, or no nodes" {
  var network = network_of([(0, 0, 0), (1, 1, 0), (1, 2, 3)], [])
  for _ in 0..2 { network.add_road(0, 1, 3, toll: 2) }
  trip = Trip { origin: 0, destination: 2, tank: 6, start_level: 6 }
  plan = planned(network, trip)
  expect plan.route() == [0, 1, 2] and plan.total == 2
  expect plan_trip(Network(0), Trip { ..trip, destination: 0 }) fails :unknown_node(0)
}

test "a route can be very long" {
  var network = Network(100_001)
  for node in 0..100_000 {
    network.add_road(node, node + 1, 1)
    if node % 5 == 0 { network.set_station(node, price: 2, fee: 1) }
  }

  plan = planned(network, Trip { ..along_line, destination: 100_000 })
  expect plan.route().size == 100_001 and plan.purchases().size == 10_000 and plan.total == 210_000
}

test "amounts and totals can be as large as an Int" {
  network = network_of([(0, 3, most)], [(0, 1, 0)])
  expect plan_trip(network, along_line) == :needs_tank(most)
  expect planned(network, Trip { ..along_line, tank: most, max_stops: most }).total == most
  expect plan_trip(network, Trip { ..along_line, start_level: 1, reserve: 1 }) == :impossible
}

test "a total that's too large is refused, but only if there's no cheaper plan" {
  trip = Trip { ..along_line, tank: most }
  expect plan_trip(network_of([(0, 3, most)], [(0, 1, 1)]), trip) fails TotalTooLarge {}
  expect plan_trip(network_of(line, [(0, most, most)]), trip) fails TotalTooLarge {}
  expect planned(network_of(line, [(0, 2, 0), (1, most, most)]), trip).total == 24
}

test "a trip that makes no sense is refused" {
  network = network_of(line, [])
  expect plan_trip(network, Trip { ..along_line, origin: -1 }) fails :unknown_node(-1)
  expect plan_trip(network, Trip { ..along_line, destination: 6 }) fails :unknown_node(6)
  expect plan_trip(network, Trip { ..along_line, reserve: -1 }) fails :negative_reserve(-1)
  expect plan_trip(network, Trip { ..along_line, reserve: 1 }) fails :starts_below_reserve
  expect plan_trip(network, Trip { ..along_line, start_level: 11 }) fails :starts_above_tank
  expect plan_trip(network, Trip { ..along_line, max_stops: -1 }) fails :negative_stop_limit(-1)
  expect plan_trip(network, Trip { ..along_line, time_price: -1 }) fails :negative_time_price(-1)
  expect plan_trip(network, Trip { ..along_line, end_level: -1 }) fails :negative_end_level(-1)
}

// Each station is cheaper than the last, so each stop that the limit takes away costs one unit
// more.
test "a limit with stops to spare may make the total too large" {
  unit = most / 57
  var network = Network(11)
  for node in 0..10 {
    network.add_road(node, node + 1, 1)
    network.set_station(node, price: (10 - node) * unit)
  }

  trip = Trip { ..along_line, destination: 10 }
  expect planned(network, trip).total == 55 * unit
  expect planned(network, Trip { ..trip, max_stops: 8 }).total == 57 * unit
  expect plan_trip(network, Trip { ..trip, max_stops: 7 }) fails TotalTooLarge {}
}
