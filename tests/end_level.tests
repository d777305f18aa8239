// Worked examples of trips that have to end with some level.
import fillup { Network, Road, TotalTooLarge, Trip, plan_trip }
import ./examples { amounts, most, past_side_road, planned, side_road }

test "the last stop buys just enough for the end level, or for the reserve if that's more" {
  usual = planned(side_road(), past_side_road)
  expect usual.route() == [0, 1, 3, 1, 2] and amounts(usual) == [(3, 31)] and usual.total == 4440
  expect planned(side_road(), Trip { ..past_side_road, end_level: each(0..=5) }) == usual

  more = planned(side_road(), Trip { ..past_side_road, end_level: 12 })
  expect more.route() == [0, 1, 3, 1, 2] and amounts(more) == [(3, 38)] and more.total == 5420
}

test "a high end level takes another stop, a dearer one or a larger tank" {
  trip = Trip { ..past_side_road, end_level: 20 }
  twice = planned(side_road(), trip)
  expect twice.route() == [0, 1, 3, 1, 2] and twice.total == 6640
  expect amounts(twice) == [(3, 44), (1, 2)]

  once = planned(side_road(), Trip { ..trip, max_stops: 1 })
  expect once.route() == [0, 1, 2] and amounts(once) == [(1, 42)] and once.total == 7980

  expect plan_trip(side_road(), Trip { ..trip, max_stops: 0 }) == :impossible
  expect plan_trip(side_road(), Trip { ..trip, end_level: 21 }) == :needs_tank(51)
}

test "a purchase at the destination is a stop like any other" {
  var network = Network(2)
  network.add_road(0, 1, 10)
  network.set_station(0, price: 5)
  network.set_station(1, price: 2, fee: 4)
  trip = Trip { origin: 0, destination: 1, tank: 20, start_level: 4, end_level: 15 }
  plan = planned(network, trip)
  expect amounts(plan) == [(0, 6), (1, 15)] and plan.total == 64
  expect plan_trip(network, Trip { ..trip, max_stops: 1 }) == :needs_tank(25)

  once = planned(network, Trip { ..trip, max_stops: 1, tank: 30 })
  expect amounts(once) == [(0, 21)] and once.total == 105
}

test "it passes the destination to buy, and comes back" {
  var network = Network(3)
  network.add_road(0, 1, 10)
  network.add_road(1, 2, 3)
  network.set_station(2, price: 2)
  trip = Trip { origin: 0, destination: 1, tank: 20, start_level: 14, end_level: 9 }
  direct = planned(network, Trip { ..trip, end_level: 4 })
  expect direct.route() == [0, 1] and direct.total == 0

  beyond = planned(network, trip)
  expect beyond.route() == [0, 1, 2, 1] and amounts(beyond) == [(2, 11)] and beyond.total == 22
  expect plan_trip(network, Trip { ..trip, start_level: 12 }) == :impossible
}

test "a station beyond the destination needs a way back" {
  var network = Network(3)
  network.add_one_way_road(0, 1, 4)
  network.add_one_way_road(1, 2, 1)
  network.set_station(2, price: 1)
  trip = Trip { origin: 0, destination: 1, tank: 10, start_level: 6, end_level: 3 }
  expect plan_trip(network, trip) == :impossible

  network.add_one_way_road(2, 1, 3)
  plan = planned(network, trip)
  expect plan.route() == [0, 1, 2, 1] and amounts(plan) == [(2, 5)] and plan.total == 5
  expect plan_trip(network, Trip { ..trip, end_level: 8 }) == :needs_tank(11)
}

test "it pays a toll to end with enough" {
  var network = Network(2)
  network.add_road(0, 1, 5, toll: 7)
  network.add_road(0, 1, 9)
  trip = Trip { origin: 0, destination: 1, tank: 10, start_level: 10 }
  free = planned(network, Trip { ..trip, end_level: 1 })
  expect free.steps == [:drive(Road { from: 0, to: 1, consumption: 9 })] and free.total == 0

  short = planned(network, Trip { ..trip, end_level: 2 })
  expect short.steps == [:drive(Road { from: 0, to: 1, consumption: 5, toll: 7 })]
  expect short.total == 7
  expect plan_trip(network, Trip { ..trip, end_level: 6 }) == :impossible
}

test "a trip to its own origin stays put, buys there, or goes out and comes back" {
  var network = Network(2)
  network.add_road(0, 1, 2, time: 5)
  network.set_station(0, price: 9)
  network.set_station(1, price: 3)
  trip = Trip { origin: 0, destination: 0, tank: 20, start_level: 6, end_level: 16 }
  staying = planned(network, Trip { ..trip, end_level: 6 })
  expect staying.steps.is_empty() and staying.total == 0

  out = planned(network, trip)
  expect out.route() == [0, 1, 0] and amounts(out) == [(1, 14)]
  expect out.total == 42 and out.duration() == 10

  hurried = planned(network, Trip { ..trip, time_price: 5 })
  expect hurried.route() == [0] and amounts(hurried) == [(0, 10)]
  expect hurried.total == 90 and hurried.duration() == 0
}

test "an end level can be above the tank's size, and as large as an Int" {
  var network = Network(2)
  network.add_road(0, 1, 3)
  network.set_station(0, price: 1)
  trip = Trip { origin: 0, destination: 0, tank: 20, start_level: 0, end_level: most }
  expect plan_trip(network, Trip { ..trip, end_level: 21 }) == :needs_tank(21)
  expect plan_trip(network, trip) == :needs_tank(most)
  expect planned(network, Trip { ..trip, tank: most }).total == most
  expect plan_trip(network, Trip { ..trip, destination: 1 }) == :impossible

  network.set_station(1, price: 2)
  expect plan_trip(network, Trip { ..trip, destination: 1, tank: most }) fails TotalTooLarge {}
}

test "a way to end that costs more than an Int can hold doesn't hide a cheaper one" {
  var network = Network(3)
  network.add_road(0, 1, 1)
  network.set_station(0, price: most)
  network.set_station(1, price: 1, fee: 50)
  plan = planned(network, Trip { origin: 0, destination: 0, tank: 9, start_level: 1, end_level: 8 })
  expect plan.route() == [0, 1, 0] and amounts(plan) == [(1, 9)] and plan.total == 59
}
