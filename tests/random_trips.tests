// Compares the package with the slow model, on random networks.
import fillup { Network, Plan, Trip }
import random
import ./model { Edge, Score, World }
import ./random_worlds {
  along_ladder, random_ladder, random_row, random_slope, random_trip, random_world,
  with_tolls_and_times,
}

fn network_of(world: World) -> Network {
  var network = Network(world.node_count)
  for edge in world.edges {
    network.add_one_way_road(edge.from, edge.to, edge.consumption, edge.toll, edge.time)
  }

  for node, listing in world.listings {
    network.set_station(node, listing.price, listing.fee, listing.stop_time, listing.unit_time)
  }

  network
}

// Whether each stop fills the tank, or buys just enough to reach the next stop or the end.
fn fills_up_or_buys_just_enough(plan: Plan, trip: Trip) -> Bool {
  var level = trip.start_level, may_have_spare = true
  for step in plan.steps {
    match step {
      :drive(road) => level -= road.consumption
      :buy(purchase) => {
        if purchase.amount == 0 or (level > trip.reserve and not may_have_spare) { return false }
        level += purchase.amount
        may_have_spare = level == trip.tank
      }
    }
  }

  may_have_spare or level == max(trip.reserve, trip.end_level)
}

fn compare_with_model(world: World, trip: Trip) {
  best = model.best_score(world, trip)
  match fillup.plan_trip(network_of(world), trip) {
    :planned(plan) => {
      expect model.broken_rule(world, trip, plan) is none
      expect best == Score { total: plan.total, stops: plan.purchases().size }
      expect fills_up_or_buys_just_enough(plan, trip)
      if plan.purchases().is_empty() {
        used = plan.steps.sum(step => if step is :drive(road) { Int(road.consumption) } else { 0 })
        expect model.least_use_without_stops(world, trip) == used
        if world.edges.all(edge => edge.toll == 0 and edge.time == 0) {
          expect model.distances_to(world, trip.destination).get(trip.origin) == used
        }
      }
    }
    :needs_tank(tank) => {
      expect best is none and tank > trip.tank
      expect model.best_score(world, Trip { ..trip, tank }) is not none
      expect model.best_score(world, Trip { ..trip, tank: tank - 1 }) is none
    }
    :impossible => {
      // This tank holds enough to drive every road without another stop, and end with enough.
      tank = trip.tank + trip.end_level + world.edges.sum(edge => edge.consumption)
      expect best is none and model.best_score(world, Trip { ..trip, tank }) is none
    }
  }
}

fn try_random_trip(seed: Int) {
  var rng = random.new(u64.wrap(seed))
  world = random_world(edit rng)
  compare_with_model(world, random_trip(edit rng, world))
}

fn try_random_timed_trip(seed: Int) {
  var rng = random.new(u64.wrap(seed))
  plain = random_world(edit rng)
  world = with_tolls_and_times(edit rng, plain)
  trip = random_trip(edit rng, world)
  compare_with_model(world, Trip { ..trip, time_price: rng.below(4) })
}

// The end level may be below the reserve, or above the tank's size.
fn try_random_end_level(seed: Int) {
  var rng = random.new(u64.wrap(seed))
  var world = random_world(edit rng)
  if rng.below(2) == 0 { world = with_tolls_and_times(edit rng, world) }
  trip = random_trip(edit rng, world)
  compare_with_model(world, Trip {
    ..trip,
    destination: rng.below(world.node_count),
    time_price: rng.below(3),
    end_level: rng.below(trip.tank + 3),
  })
}

test "it agrees with the model on a fixed set of trips" { try_random_trip(each(0..3000)) }

test "it agrees with the model on any trip" (seed: Int) { try_random_trip(seed) }

test "it agrees with the model on a fixed set of trips with tolls and times" {
  try_random_timed_trip(each(0..3000))
}

test "it agrees with the model on any trip with tolls and times" (seed: Int) {
  try_random_timed_trip(seed)
}

test "it agrees with the model on a fixed set of trips with an end level" {
  try_random_end_level(each(0..4000))
}

test "it agrees with the model on any trip with an end level" (seed: Int) {
  try_random_end_level(seed)
}

test "it agrees with the model on long trips, under each stop limit" {
  var rng = random.new(u64(each(0..40)))
  compare_with_model(random_ladder(edit rng), Trip {
    ..along_ladder,
    max_stops: each(none, 2, 3, 4, 5),
  })
}

test "it agrees with the model on long trips with tolls and times" {
  var rng = random.new(u64(each(0..30)))
  ladder = random_ladder(edit rng)
  world = with_tolls_and_times(edit rng, ladder)
  compare_with_model(world, Trip { ..along_ladder, max_stops: each(none, 3, 5), time_price: 2 })

  // This tank needs no stop, but may not be enough for the cheapest roads.
  compare_with_model(
    World { ..world, listings: Map() },
    Trip { ..along_ladder, tank: 32, start_level: 32, time_price: 1 },
  )
}

// The tank is so small that every plan has many stops.
test "it agrees with the model on trips of many stops, under each limit that matters" {
  var rng = random.new(u64(each(0..20)))
  compare_with_model(random_row(edit rng), Trip {
    origin: 0,
    destination: 31,
    tank: 5,
    start_level: 2,
    reserve: 1,
    max_stops: each(9..15),
    end_level: rng.below(5),
  })
}

test "it agrees with the model when a limit leaves many stops to spare" {
  var rng = random.new(u64(each(0..25)))
  compare_with_model(random_slope(edit rng), Trip {
    ..along_ladder,
    destination: 15,
    max_stops: each(6..12),
  })
}

test "it agrees with the model when there are tolls and times, and many stops to spare" {
  var rng = random.new(u64(each(0..25)))
  slope = random_slope(edit rng)
  compare_with_model(with_tolls_and_times(edit rng, slope), Trip {
    ..along_ladder,
    destination: 15,
    max_stops: each(6, 8, 10),
    time_price: 1,
  })
}

test "it agrees with the model when there's an end level, and many stops to spare" {
  var rng = random.new(u64(each(0..25)))
  var world = random_slope(edit rng)
  world.edges += world.edges.map(edge => Edge { ..edge, from: edge.to, to: edge.from })
  if rng.below(2) == 0 { world = with_tolls_and_times(edit rng, world) }
  compare_with_model(world, Trip {
    ..along_ladder,
    destination: 13 + rng.below(3),
    max_stops: each(7, 8, 10),
    time_price: 1,
    end_level: each(5, 12),
  })
}

// A search that went through the levels one by one would never finish this.
test "units that are a trillion times finer give the same total" {
  var rng = random.new(u64(each(0..40)))
  world = random_ladder(edit rng)
  trip = Trip { ..along_ladder, max_stops: each(none, 5) }
  scale = 1_000_000_000_000
  var finer = copy world
  for edit edge in finer.edges { edge.consumption *= scale }
  for node, listing in world.listings { finer.listings[node].fee = listing.fee * scale }
  finer_trip = Trip {
    ..trip,
    tank: trip.tank * scale,
    start_level: trip.start_level * scale,
    reserve: trip.reserve * scale,
  }

  :planned(plan) =
    fillup.plan_trip(network_of(finer), finer_trip) else panic("there should be a plan")
  expect model.broken_rule(finer, finer_trip, plan) is none
  expect model.best_score(world, trip)?.total == plan.total / scale and plan.total % scale == 0
}
