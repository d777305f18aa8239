// Worked examples of trips on which tolls and time count.
import fillup {
  Bill, DurationTooLarge, Network, Plan, Purchase, Road, Step, TotalTooLarge, Trip, plan_trip,
}
import ./examples { amounts, most, past_side_road, planned, side_road }

fn bypass(toll: Int) -> Network {
  var network = Network(3)
  network.add_road(0, 2, 10, toll)
  network.add_road(0, 1, 8)
  network.add_road(1, 2, 8)
  network.set_station(1, price: 3, fee: 5)
  network
}

test "it buys fuel to avoid a toll, unless that saves nothing or no stop is allowed" {
  trip = Trip { origin: 0, destination: 2, tank: 20, start_level: 10 }
  around = planned(bypass(toll: 50), trip)
  expect around.route() == [0, 1, 2] and amounts(around) == [(1, 6)] and around.total == 23
  expect around.bill() == Bill { fuel: 18, stop_fees: 5, tolls: 0, time: 0 }

  nonstop = planned(bypass(toll: 50), Trip { ..trip, max_stops: 0 })
  expect nonstop.route() == [0, 2] and nonstop.total == 50

  tied = planned(bypass(toll: 23), trip)
  expect tied.route() == [0, 2] and tied.total == 23
}

const with_two_stops = Trip { ..past_side_road, max_stops: 2 }

test "a detour for cheap fuel has to be worth its time" {
  detour = planned(side_road(is_timed: true), Trip { ..with_two_stops, time_price: 20 })
  expect detour.route() == [0, 1, 3, 1, 2] and amounts(detour) == [(3, 31)] and detour.total == 6040
  expect detour.duration() == 80
  expect detour.bill() == Bill { fuel: 4340, stop_fees: 100, tolls: 0, time: 1600 }

  direct = planned(side_road(is_timed: true), Trip { ..with_two_stops, time_price: 30 })
  expect direct.route() == [0, 1, 2] and amounts(direct) == [(1, 27)] and direct.total == 6630
  expect direct.duration() == 50
}

test "a toll is paid each time that its road is driven" {
  detour = planned(side_road(toll: 300, is_timed: true), with_two_stops)
  expect amounts(detour) == [(3, 31)] and detour.total == 5040
  expect detour.bill().tolls == 600 and detour.duration() == 80

  direct = planned(side_road(toll: 400, is_timed: true), with_two_stops)
  expect amounts(direct) == [(1, 27)] and direct.total == 5130
  expect direct.bill().tolls == 0 and direct.duration() == 50
}

fn slow_and_fast() -> Network {
  var network = Network(3)
  network.add_road(0, 1, 10, time: 10)
  network.add_road(1, 2, 10, time: 10)
  network.set_station(0, price: 1, unit_time: 5)
  network.set_station(1, price: 4, stop_time: 2, unit_time: 1)
  network
}

const from_empty = Trip { origin: 0, destination: 2, tank: 20, start_level: 0 }

test "a slow, cheap station is one to buy just enough at, if time has a price" {
  unhurried = planned(slow_and_fast(), from_empty)
  expect amounts(unhurried) == [(0, 20)] and unhurried.total == 20 and unhurried.duration() == 120

  hurried = planned(slow_and_fast(), Trip { ..from_empty, time_price: 2 })
  expect hurried.total == 214 and hurried.duration() == 82
  expect hurried.bill() == Bill { fuel: 50, stop_fees: 0, tolls: 0, time: 164 }
  expect hurried.purchases() == [
    Purchase { node: 0, arrival_level: 0, amount: 10, price: 1, fee: 0, time: 50 },
    Purchase { node: 1, arrival_level: 0, amount: 10, price: 4, fee: 0, time: 12 },
  ]
}

test "a station that's listed again without times takes none" {
  var network = slow_and_fast()
  network.set_station(0, price: 1)
  plan = planned(network, Trip { ..from_empty, time_price: 2 })
  expect amounts(plan) == [(0, 20)] and plan.total == 60 and plan.duration() == 20
}

test "a station whose time costs too much still makes the trip possible" {
  var network = Network(3)
  network.add_road(0, 2, 10)
  (stop_time, unit_time) = each((most, 0), (0, most), (most, most))
  network.set_station(0, price: 1, fee: 0, stop_time, unit_time)
  trip = Trip { ..from_empty, time_price: each(2, most) }
  expect plan_trip(network, trip) fails TotalTooLarge {}
  expect plan_trip(network, Trip { ..trip, tank: 9 }) == :needs_tank(10)
}

test "of several roads between two nodes it takes the cheapest, and then the one that uses least" {
  a = Road { from: 0, to: 1, consumption: 5, toll: 7, time: 1 }
  b = Road { from: 0, to: 1, consumption: 5, toll: 0, time: 4 }
  c = Road { from: 0, to: 1, consumption: 9, toll: 1, time: 3 }
  var network = Network(2)
  for road in each([a, b, c], [c, b, a]) {
    network.add_road(0, 1, road.consumption, road.toll, road.time)
  }

  (start_level, time_price, taken, total) =
    each((10, 4, a, 11), (10, 2, c, 7), (10, 1, b, 4), (8, 2, b, 8))
  plan = planned(network, Trip { origin: 0, destination: 1, tank: 10, start_level, time_price })
  expect plan.steps == [:drive(taken)] and plan.total == total
}

test "time that has no price breaks no tie" {
  var network = Network(2)
  network.add_road(0, 1, 6, time: 1)
  network.add_road(0, 1, 5, time: 100)
  trip = Trip { origin: 0, destination: 1, tank: 10, start_level: 10 }
  unhurried = planned(network, trip)
  expect unhurried.steps == [:drive(Road { from: 0, to: 1, consumption: 5, time: 100 })]
  expect unhurried.total == 0 and unhurried.duration() == 100

  hurried = planned(network, Trip { ..trip, time_price: 1 })
  expect hurried.steps == [:drive(Road { from: 0, to: 1, consumption: 6, time: 1 })]
  expect hurried.total == 1
}

test "the smallest tank takes no notice of tolls or times" {
  var network = Network(2)
  network.add_road(0, 1, 30, toll: 1000, time: 500)
  network.add_road(0, 1, 40)
  network.set_station(0, price: 1)
  trip = Trip { origin: 0, destination: 1, tank: 20, start_level: 20, time_price: 9 }
  expect plan_trip(network, trip) == :needs_tank(30)
  expect plan_trip(network, Trip { ..trip, time_price: most }) == :needs_tank(30)
  expect planned(network, Trip { ..trip, tank: 30 }).total == 5510
  expect planned(network, Trip { ..trip, tank: 40 }).total == 20

  staying = planned(network, Trip { ..trip, destination: 0 })
  expect staying.steps.is_empty() and staying.total == 0 and staying.duration() == 0
}

test "tolls and time may make a total too large, but only the cheapest plan's counts" {
  var network = Network(2)
  network.add_road(0, 1, 1, toll: most, time: 1)
  trip = Trip { origin: 0, destination: 1, tank: 5, start_level: 5, time_price: 2 }
  expect planned(network, Trip { ..trip, time_price: 0 }).total == most
  expect plan_trip(network, trip) fails TotalTooLarge {}

  network.add_road(0, 1, 2, time: 3)
  network.set_station(0, price: 1, unit_time: most)
  plan = planned(network, trip)
  expect plan.steps == [:drive(Road { from: 0, to: 1, consumption: 2, time: 3 })]
    and plan.total == 6
}

test "a duration that's too large is refused, and the plan is still given" {
  var network = Network(3)
  network.add_road(0, 1, 1, time: most)
  network.add_road(1, 2, 1, toll: 7, time: 1)
  trip = Trip { origin: 0, destination: 2, tank: 5, start_level: 5 }
  expect planned(network, Trip { ..trip, destination: 1 }).duration() == most

  plan = planned(network, trip)
  expect plan.duration() fails DurationTooLarge {}
  expect plan.total == 7 and plan.bill() == Bill { fuel: 0, stop_fees: 0, tolls: 7, time: 0 }
  expect plan_trip(network, Trip { ..trip, time_price: 1 }) fails TotalTooLarge {}
}

test "a stop's time is exact, however long it is" {
  var network = Network(4)
  for node in 0..3 {
    network.add_road(node, node + 1, most)
    network.set_station(node, price: 0, stop_time: most, unit_time: most)
  }

  plan = planned(network, Trip { origin: 0, destination: 3, tank: most, start_level: 0 })
  expect plan.purchases().size == 3 and plan.total == 0
  expect plan.purchases().all(purchase => purchase.time == i128(most) * most + most)
  expect plan.duration() fails DurationTooLarge {}
}

test "a plan that a caller has made up may be too dear to have a bill" {
  road = Road { from: 0, to: 0, consumption: 0, toll: each(0, most), time: most }
  plan = Plan { origin: 0, steps: [:drive(road), :drive(road)], total: 0, time_price: 1 }
  expect plan.bill() fails TotalTooLarge {}
}

test "a car that's a little short pays a toll to use less, or stops, whichever is cheaper" {
  var network = Network(3)
  network.add_road(0, 2, 10, time: 10)
  network.add_road(0, 2, 8, toll: 30, time: 10)
  network.add_road(0, 1, 4, time: 5)
  network.add_road(1, 2, 6, time: 5)
  network.set_station(1, price: 2, stop_time: 20)
  trip = Trip { origin: 0, destination: 2, tank: 9, start_level: 9, time_price: 1 }
  by_toll_road = [Step.drive(Road { from: 0, to: 2, consumption: 8, toll: 30, time: 10 })]

  stopping = planned(network, trip)
  expect stopping.route() == [0, 1, 2] and amounts(stopping) == [(1, 1)] and stopping.total == 32

  nonstop = planned(network, Trip { ..trip, max_stops: 0 })
  expect nonstop.steps == by_toll_road and nonstop.total == 40

  hurried = planned(network, Trip { ..trip, time_price: 2 })
  expect hurried.steps == by_toll_road and hurried.total == 50

  with_spare = planned(network, Trip { ..trip, time_price: 2, end_level: 2 })
  expect amounts(with_spare) == [(1, 3)] and with_spare.total == 66
}
