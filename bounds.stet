// What's known about the rest of a trip before any search, which steers one toward the destination.
import ./network { Amount, Network, Road }
import ./rules { total_cost }
import ./trip { Step, Trip }

pub data Bounds {
  // The least consumption from each node to the destination. It's the largest Int where that's
  // more, or where no road leads there.
  distances: List<Amount>,
  // The lowest price at any station, with the time that a unit takes there.
  lowest_price: Amount,
  // It's none if no road has a fee, so that such a trip takes no longer to prepare.
  road_costs: RoadCosts? = none,
}

// The least that the roads from each node to the destination cost. As with a distance, it's the
// largest Int where that's more.
pub data RoadCosts {
  fees: List<Amount>,
  // This counts their fuel too, at the lowest price. It's usually more than the fees and the
  // distance would add up to, since no one route is best for both.
  with_fuel: List<Amount>,
}

// What a road adds to the length of a route.
pub type Measure = consumption | cost(Prices)

pub data Prices { fuel: Amount, time: Amount }

inline fn Measure.length(self, road: Road) -> i128 {
  claim result == @length_of(road)

  :cost(prices) = self else return road.consumption
  road.fee(prices.time) + i128(prices.fuel) * road.consumption
}

spec fn Measure.length_of(self, road: Road) -> Int {
  claim result >= 0

  :cost(prices) = self else return road.consumption
  road.toll + prices.time * road.time + prices.fuel * road.consumption
}

// Whether the bounds never overestimate, which is all that the answers rely on.
pub spec fn Bounds.is_sound(self, network: Network, destination: Int, time_price: Int) -> Bool {
  time = Amount.of(time_price) else return false
  are_lower_bounds(@distances, network, destination, :consumption)
    and is_price_floor(@lowest_price, network, time)
    and if @road_costs is some(costs) {
      are_lower_bounds(costs.fees, network, destination, :cost(Prices { fuel: 0, time }))
        and are_lower_bounds(costs.with_fuel, network, destination, :cost(Prices {
          fuel: @lowest_price,
          time,
        }))
    } else {
      true
    }
}

// What some steps cost, if the level that they start with is paid for too, at the lowest price.
pub spec fn full_cost(level: Int, steps: [Step], bounds: Bounds, trip: Trip) -> Int {
  total_cost(steps, trip.time_price) + bounds.lowest_price * (level - trip.last_level())
}

pub fn Bounds.new(network: Network, destination: Size, time_price: Amount = 0) -> Bounds {
  proved require destination < network.node_count()
  claim result.is_sound(network, destination, time_price)

  Bounds.at_price(network, destination, time_price, lowest_price(network, time_price))
}

// For a network whose lowest price is already known.
pub fn Bounds.at_price(
  network: Network,
  destination: Size,
  time_price: Amount,
  fuel: Amount,
) -> Bounds {
  proved require destination < network.node_count() and is_price_floor(fuel, network, time_price)
  claim result.is_sound(network, destination, time_price) and result.lowest_price == fuel

  distances = distances_to(network, destination, :consumption)
  if not has_road_fees(network, time_price) { return Bounds { distances, lowest_price: fuel } }
  road_costs = RoadCosts {
    fees: distances_to(network, destination, :cost(Prices { fuel: 0, time: time_price })),
    with_fuel: distances_to(network, destination, :cost(Prices { fuel, time: time_price })),
  }

  Bounds { distances, lowest_price: fuel, road_costs }
}

fn has_road_fees(network: Network, time_price: Amount) -> Bool {
  for node in 0..network.node_count() {
    if network.roads_from(node).any(road => road.fee(time_price) > 0) { return true }
  }

  false
}

data Visit { distance: Amount, node: Size }

fn is_nearer(a: Visit, b: Visit) -> Bool { a.distance < b.distance }

pub fn distances_to(network: Network, destination: Size, measure: Measure) -> List<Amount> {
  proved require destination < network.node_count()
  claim are_lower_bounds(result, network, destination, measure)

  var distances = List<Amount>.filled(network.node_count(), Int.max_value())
  distances[destination] = 0
  shortened(network, distances, measure)
}

// Lowers each node's distance to the least of going by any other node. This is Dijkstra's
// algorithm, backward along the roads.
pub fn shortened(network: Network, take distances: List<Amount>, measure: Measure) -> List<Amount> {
  proved require distances.size == network.node_count()
  claim terminates
  claim result.size == network.node_count() and are_all_relaxed(result, network, measure)
  claim every node in 0..result.size { result[node] <= (old distances)[node] }

  var queue = Heap<Visit>()
  for node, distance in distances {
    invariant every done in 0..node {
      distances[done] == Int.max_value()
        or queue.items().has(Visit { distance: distances[done], node: done })
    }

    if distance < Int.max_value() { queue.push(Visit { distance, node }, is_nearer) }
  }

  while queue.pop(is_nearer) is some(visit) {
    // A node is only queued when its distance falls.
    decreases distances.sum() + queue.size
    invariant every waiting in queue.items() {
      waiting.node < distances.size and distances[waiting.node] <= waiting.distance
    }

    invariant every road: Road {
      if network.has_road(road) {
        is_relaxed_or_queued(road, distances, queue.items(), measure)
      }
    }

    if visit.distance > distances[visit.node] { continue }
    roads = network.roads_to(visit.node)
    spec work_left = distances.sum() + queue.size
    for at, road in roads {
      invariant distances[visit.node] == visit.distance
      invariant distances.sum() + queue.size <= work_left

      invariant every other: Road {
        if network.has_road(other) {
          is_relaxed_or_queued(other, distances, queue.items(), measure)
            or (other.to == visit.node and roads[at..].has(other))
        }
      }

      length = measure.length(road)
      if length < distances[road.from] - visit.distance {
        distance = visit.distance + Int(length)
        distances[road.from] = distance
        queue.push(Visit { distance, node: road.from }, is_nearer)
      }
    }
  }

  distances
}

// It's the largest Int if that's more, or with no stations.
fn lowest_price(network: Network, time_price: Amount) -> Amount {
  claim is_price_floor(result, network, time_price)

  var lowest: Amount = Int.max_value()
  for node in 0..network.node_count() {
    if network.station(node) is some(station) and station.full_price(time_price) < lowest {
      lowest = Int(station.full_price(time_price))
    }
  }

  lowest
}

pub spec fn are_lower_bounds(
  distances: [Amount],
  network: Network,
  destination: Int,
  measure: Measure,
) -> Bool {
  distances.size == network.node_count()
    and distances.get(destination) == 0
    and are_all_relaxed(distances, network, measure)
}

pub spec fn are_all_relaxed(distances: [Amount], network: Network, measure: Measure) -> Bool {
  every road: Road {
    if network.has_road(road) { is_relaxed(road, distances, measure) }
  }
}

// Whether a road offers no shorter way from its start than the one that's known.
spec fn is_relaxed(road: Road, distances: [Amount], measure: Measure) -> Bool {
  road.from < distances.size
    and road.to < distances.size
    and distances[road.from] <= measure.length_of(road) + distances[road.to]
}

spec fn is_relaxed_or_queued(
  road: Road,
  distances: [Amount],
  queue: [Visit],
  measure: Measure,
) -> Bool {
  road.to < distances.size
    and (is_relaxed(road, distances, measure)
      or queue.has(Visit { distance: distances[road.to], node: road.to }))
}

pub spec fn is_price_floor(price: Amount, network: Network, time_price: Amount) -> Bool {
  every node in 0..network.node_count() {
    if network.station(node) is some(station) {
      price <= station.price + time_price * station.unit_time
    }
  }
}
