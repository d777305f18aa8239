// Compares the package with the slow model, on random networks.
import fillup { Network, Plan, Trip }
import random
import ./model { Edge, Listing, Score, World }

// Most roads join nearby nodes, so that trips are long. With few prices, many plans tie.
fn random_world(edit rng: random.Rng) -> World {
  node_count = 1 + rng.below(12)
  var edges = List<Edge>(), listings = Map<Int, Listing>()
  (prices, fees) = (1 + rng.below(9), 1 + rng.below(3) * 4)
  lowest_price = rng.below(3)
  for from in 0..node_count {
    for to in [from + 1, from + 1 + rng.below(2), rng.below(from + 1)] {
      if to >= node_count or rng.below(12) == 0 { continue }
      consumption = rng.below(8)
      edges.push(Edge { from, to, consumption })
      if to > from and rng.below(2) == 0 { edges.push(Edge { from: to, to: from, consumption }) }
    }

    if rng.below(4) > 0 {
      listings[from] = Listing { price: lowest_price + rng.below(prices), fee: rng.below(fees) }
    }
  }

  World { node_count, edges, listings }
}

fn random_trip(edit rng: random.Rng, world: World) -> Trip {
  (reserve, usable) = (rng.below(3), rng.below(13))
  is_end_to_end = rng.below(4) > 0
  Trip {
    origin: if is_end_to_end { 0 } else { rng.below(world.node_count) },
    destination: if is_end_to_end { world.node_count - 1 } else { rng.below(world.node_count) },
    tank: reserve + usable,
    start_level: reserve + rng.below(usable + 1),
    reserve,
    max_stops: if rng.below(3) == 0 { none } else { rng.below(5) },
  }
}

fn network_of(world: World) -> Network {
  var network = Network(world.node_count)
  for edge in world.edges {
    network.add_one_way_road(edge.from, edge.to, edge.consumption, edge.toll, edge.time)
  }

  for node, listing in world.listings {
    network.set_station(node, listing.price, listing.fee, listing.stop_time, listing.unit_time)
  }

  network
}

// Whether each stop fills the tank, or buys just enough to reach the next stop or the end.
fn fills_up_or_buys_just_enough(plan: Plan, trip: Trip) -> Bool {
  var level = trip.start_level, may_have_spare = true
  for step in plan.steps {
    match step {
      :drive(road) => level -= road.consumption
      :buy(purchase) => {
        if purchase.amount == 0 or (level > trip.reserve and not may_have_spare) { return false }
        level += purchase.amount
        may_have_spare = level == trip.tank
      }
    }
  }

  may_have_spare or level == max(trip.reserve, trip.end_level)
}

fn compare_with_model(world: World, trip: Trip) {
  best = model.best_score(world, trip)
  match fillup.plan_trip(network_of(world), trip) {
    :planned(plan) => {
      expect model.broken_rule(world, trip, plan) is none
      expect best == Score { total: plan.total, stops: plan.purchases().size }
      expect fills_up_or_buys_just_enough(plan, trip)
      if plan.purchases().is_empty() {
        used = plan.steps.sum(step => if step is :drive(road) { Int(road.consumption) } else { 0 })
        expect model.least_use_without_stops(world, trip) == used
        if world.edges.all(edge => edge.toll == 0 and edge.time == 0) {
          expect model.distances_to(world, trip.destination).get(trip.origin) == used
        }
      }
    }
    :needs_tank(tank) => {
      expect best is none and tank > trip.tank
      expect model.best_score(world, Trip { ..trip, tank }) is not none
      expect model.best_score(world, Trip { ..trip, tank: tank - 1 }) is none
    }
    :impossible => {
      // This tank holds enough to drive every road without another stop, and end with enough.
      tank = trip.tank + trip.end_level + world.edges.sum(edge => edge.consumption)
      expect best is none and model.best_score(world, Trip { ..trip, tank }) is none
    }
  }
}

fn try_random_trip(seed: Int) {
  var rng = random.new(u64.wrap(seed))
  world = random_world(edit rng)
  compare_with_model(world, random_trip(edit rng, world))
}

test "it agrees with the model on a fixed set of trips" { try_random_trip(each(0..3000)) }

test "it agrees with the model on any trip" (seed: Int) { try_random_trip(seed) }

// Two long roads side by side, with a station at every node, so that a trip makes many stops.
fn random_ladder(edit rng: random.Rng) -> World {
  var edges = List<Edge>(), listings = Map<Int, Listing>()
  slope = rng.below(3)
  for from in 0..24 {
    listings[from] = Listing { price: 3 + slope * from / 2 + rng.below(6), fee: rng.below(6) }
    for to in [from + 2, from ^ 1] {
      if to < 24 { edges.push(Edge { from, to, consumption: 1 + rng.below(5) }) }
    }
  }

  World { node_count: 24, edges, listings }
}

const along_ladder = Trip { origin: 0, destination: 23, tank: 12, start_level: 2, reserve: 1 }

test "it agrees with the model on long trips, under each stop limit" {
  var rng = random.new(u64(each(0..40)))
  compare_with_model(random_ladder(edit rng), Trip {
    ..along_ladder,
    max_stops: each(none, 2, 3, 4, 5),
  })
}

// Prices fall along a road, so the cheapest plan of all stops far more often than it has to.
fn random_slope(edit rng: random.Rng) -> World {
  var edges = List<Edge>(), listings = Map<Int, Listing>()
  for from in 0..16 {
    listings[from] = Listing { price: 5 * (16 - from) + rng.below(8), fee: rng.below(4) }
    if from < 15 {
      edges.push(Edge { from, to: from + 1, consumption: 1 + rng.below(2) })
    }
  }

  World { node_count: 16, edges, listings }
}

test "it agrees with the model when a limit leaves many stops to spare" {
  var rng = random.new(u64(each(0..25)))
  compare_with_model(random_slope(edit rng), Trip {
    ..along_ladder,
    destination: 15,
    max_stops: each(6..12),
  })
}

// A search that went through the levels one by one would never finish this.
test "units that are a trillion times finer give the same total" {
  var rng = random.new(u64(each(0..40)))
  world = random_ladder(edit rng)
  trip = Trip { ..along_ladder, max_stops: each(none, 5) }
  scale = 1_000_000_000_000
  var finer = copy world
  for edit edge in finer.edges { edge.consumption *= scale }
  for node, listing in world.listings { finer.listings[node].fee = listing.fee * scale }
  finer_trip = Trip {
    ..trip,
    tank: trip.tank * scale,
    start_level: trip.start_level * scale,
    reserve: trip.reserve * scale,
  }

  :planned(plan) =
    fillup.plan_trip(network_of(finer), finer_trip) else panic("there should be a plan")
  expect model.broken_rule(finer, finer_trip, plan) is none
  expect model.best_score(world, trip)?.total == plan.total / scale and plan.total % scale == 0
}

// Gives some roads a twin that differs only in its toll or time. The numbers are small, so that
// many plans tie.
fn with_tolls_and_times(edit rng: random.Rng, take world: World) -> World {
  (tolls, times) = (1 + rng.below(3) * 6, 1 + rng.below(5))
  world.edges += world.edges.filter(_ => rng.below(4) == 0)
  for edit edge in world.edges {
    if rng.below(3) == 0 { edge.toll = rng.below(tolls) }
    edge.time = rng.below(times)
  }

  (stop_times, unit_times) = (1 + rng.below(4), 1 + rng.below(3))
  for node in world.listings.keys() {
    world.listings[node].stop_time = rng.below(stop_times)
    world.listings[node].unit_time = rng.below(unit_times)
  }

  world
}

fn try_random_timed_trip(seed: Int) {
  var rng = random.new(u64.wrap(seed))
  plain = random_world(edit rng)
  world = with_tolls_and_times(edit rng, plain)
  trip = random_trip(edit rng, world)
  compare_with_model(world, Trip { ..trip, time_price: rng.below(4) })
}

test "it agrees with the model on a fixed set of trips with tolls and times" {
  try_random_timed_trip(each(0..3000))
}

test "it agrees with the model on any trip with tolls and times" (seed: Int) {
  try_random_timed_trip(seed)
}

test "it agrees with the model on long trips with tolls and times" {
  var rng = random.new(u64(each(0..30)))
  ladder = random_ladder(edit rng)
  world = with_tolls_and_times(edit rng, ladder)
  compare_with_model(world, Trip { ..along_ladder, max_stops: each(none, 3, 5), time_price: 2 })

  // This tank needs no stop, but may not be enough for the cheapest roads.
  compare_with_model(
    World { ..world, listings: Map() },
    Trip { ..along_ladder, tank: 32, start_level: 32, time_price: 1 },
  )
}

test "it agrees with the model when there are tolls and times, and many stops to spare" {
  var rng = random.new(u64(each(0..25)))
  slope = random_slope(edit rng)
  compare_with_model(with_tolls_and_times(edit rng, slope), Trip {
    ..along_ladder,
    destination: 15,
    max_stops: each(6, 8, 10),
    time_price: 1,
  })
}

// The end level may be below the reserve, or above the tank's size.
fn try_random_end_level(seed: Int) {
  var rng = random.new(u64.wrap(seed))
  var world = random_world(edit rng)
  if rng.below(2) == 0 { world = with_tolls_and_times(edit rng, world) }
  trip = random_trip(edit rng, world)
  compare_with_model(world, Trip {
    ..trip,
    destination: rng.below(world.node_count),
    time_price: rng.below(3),
    end_level: rng.below(trip.tank + 3),
  })
}

test "it agrees with the model on a fixed set of trips with an end level" {
  try_random_end_level(each(0..4000))
}

test "it agrees with the model on any trip with an end level" (seed: Int) {
  try_random_end_level(seed)
}

test "it agrees with the model when there's an end level, and many stops to spare" {
  var rng = random.new(u64(each(0..25)))
  var world = random_slope(edit rng)
  world.edges += world.edges.map(edge => Edge { ..edge, from: edge.to, to: edge.from })
  if rng.below(2) == 0 { world = with_tolls_and_times(edit rng, world) }
  compare_with_model(world, Trip {
    ..along_ladder,
    destination: 13 + rng.below(3),
    max_stops: each(7, 8, 10),
    time_price: 1,
    end_level: each(5, 12),
  })
}

// The tank is so small that every plan has many stops.
test "it agrees with the model on trips of many stops, under each limit that matters" {
  var rng = random.new(u64(each(0..20)))
  var edges = List<Edge>(), listings = Map<Int, Listing>()
  for from in 0..32 {
    listings[from] = Listing { price: 1 + rng.below(9), fee: rng.below(3) }
    for to in [from + 1, from + 2, from - 1] {
      if not 0 <= to < 32 { continue }
      edges.push(Edge { from, to, consumption: (to - from).abs() + rng.below(2) })
    }
  }

  compare_with_model(
    World { node_count: 32, edges, listings },
    Trip {
      origin: 0,
      destination: 31,
      tank: 5,
      start_level: 2,
      reserve: 1,
      max_stops: each(9..15),
      end_level: rng.below(5),
    },
  )
}
