// Draws the networks and the trips that random_trips.tests tries.
import fillup { Trip }
import random
import ./model { Edge, Listing, World }

// Most roads join nearby nodes, so that trips are long. With few prices, many plans tie.
pub fn random_world(edit rng: random.Rng) -> World {
  node_count = 1 + rng.below(12)
  var edges = List<Edge>(), listings = Map<Int, Listing>()
  (prices, fees) = (1 + rng.below(9), 1 + rng.below(3) * 4)
  lowest_price = rng.below(3)
  for from in 0..node_count {
    for to in [from + 1, from + 1 + rng.below(2), rng.below(from + 1)] {
      if to >= node_count or rng.below(12) == 0 { continue }
      consumption = rng.below(8)
      edges.push(Edge { from, to, consumption })
      if to > from and rng.below(2) == 0 { edges.push(Edge { from: to, to: from, consumption }) }
    }

    if rng.below(4) > 0 {
      listings[from] = Listing { price: lowest_price + rng.below(prices), fee: rng.below(fees) }
    }
  }

  World { node_count, edges, listings }
}

pub fn random_trip(edit rng: random.Rng, world: World) -> Trip {
  (reserve, usable) = (rng.below(3), rng.below(13))
  is_end_to_end = rng.below(4) > 0
  Trip {
    origin: if is_end_to_end { 0 } else { rng.below(world.node_count) },
    destination: if is_end_to_end { world.node_count - 1 } else { rng.below(world.node_count) },
    tank: reserve + usable,
    start_level: reserve + rng.below(usable + 1),
    reserve,
    max_stops: if rng.below(3) == 0 { none } else { rng.below(5) },
  }
}

// Two long roads side by side, with a station at every node, so that a trip makes many stops.
pub fn random_ladder(edit rng: random.Rng) -> World {
  var edges = List<Edge>(), listings = Map<Int, Listing>()
  slope = rng.below(3)
  for from in 0..24 {
    listings[from] = Listing { price: 3 + slope * from / 2 + rng.below(6), fee: rng.below(6) }
    for to in [from + 2, from ^ 1] {
      if to < 24 { edges.push(Edge { from, to, consumption: 1 + rng.below(5) }) }
    }
  }

  World { node_count: 24, edges, listings }
}

pub const along_ladder = Trip { origin: 0, destination: 23, tank: 12, start_level: 2, reserve: 1 }

// Prices fall along a road, so the cheapest plan of all stops far more often than it has to.
pub fn random_slope(edit rng: random.Rng) -> World {
  var edges = List<Edge>(), listings = Map<Int, Listing>()
  for from in 0..16 {
    listings[from] = Listing { price: 5 * (16 - from) + rng.below(8), fee: rng.below(4) }
    if from < 15 {
      edges.push(Edge { from, to: from + 1, consumption: 1 + rng.below(2) })
    }
  }

  World { node_count: 16, edges, listings }
}

// One long row of stations, with short roads that skip one or lead back.
pub fn random_row(edit rng: random.Rng) -> World {
  var edges = List<Edge>(), listings = Map<Int, Listing>()
  for from in 0..32 {
    listings[from] = Listing { price: 1 + rng.below(9), fee: rng.below(3) }
    for to in [from + 1, from + 2, from - 1] {
      if not 0 <= to < 32 { continue }
      edges.push(Edge { from, to, consumption: (to - from).abs() + rng.below(2) })
    }
  }

  World { node_count: 32, edges, listings }
}

// Gives some roads a twin that differs only in its toll or time. The numbers are small, so that
// many plans tie.
pub fn with_tolls_and_times(edit rng: random.Rng, take world: World) -> World {
  (tolls, times) = (1 + rng.below(3) * 6, 1 + rng.below(5))
  world.edges += world.edges.filter(_ => rng.below(4) == 0)
  for edit edge in world.edges {
    if rng.below(3) == 0 { edge.toll = rng.below(tolls) }
    edge.time = rng.below(times)
  }

  (stop_times, unit_times) = (1 + rng.below(4), 1 + rng.below(3))
  for node in world.listings.keys() {
    world.listings[node].stop_time = rng.below(stop_times)
    world.listings[node].unit_time = rng.below(unit_times)
  }

  world
}
