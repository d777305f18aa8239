// What's known about the rest of a trip before any search, which steers one toward the destination.
import ./network { Amount, Network, Road }

pub data Bounds {
  // The least consumption from each node to the destination. It's the largest Int where that's
  // more, or where no road leads there.
  distances: List<Amount>,
  lowest_price: Amount,
}

// Whether the bounds never overestimate, which is all that the answers rely on.
pub spec fn Bounds.is_sound(self, network: Network, destination: Int) -> Bool {
  are_lower_bounds(@distances, network, destination) and is_price_floor(@lowest_price, network)
}

pub fn Bounds.new(network: Network, destination: Size) -> Bounds {
  proved require destination < network.node_count()
  claim result.is_sound(network, destination)

  Bounds { distances: distances_to(network, destination), lowest_price: lowest_price(network) }
}

data Visit { distance: Amount, node: Size }

fn is_nearer(a: Visit, b: Visit) -> Bool { a.distance < b.distance }

// Dijkstra's algorithm, backward along the roads.
fn distances_to(network: Network, destination: Size) -> List<Amount> {
  proved require destination < network.node_count()
  claim terminates
  claim are_lower_bounds(result, network, destination)

  var distances = List<Amount>.filled(network.node_count(), Int.max_value()), queue = Heap<Visit>()
  distances[destination] = 0
  queue.push(Visit { distance: 0, node: destination }, is_nearer)
  while queue.pop(is_nearer) is some(visit) {
    // A node is only queued when its distance falls.
    decreases distances.sum() + queue.size
    invariant distances.size == network.node_count() and distances[destination] == 0
    invariant every waiting in queue.items() {
      waiting.node < distances.size and distances[waiting.node] <= waiting.distance
    }

    invariant every road: Road {
      if network.has_road(road) { is_relaxed_or_queued(road, distances, queue.items()) }
    }

    if visit.distance > distances[visit.node] { continue }
    roads = network.roads_to(visit.node)
    spec work_left = distances.sum() + queue.size
    for at, road in roads {
      invariant distances[visit.node] == visit.distance
      invariant distances.sum() + queue.size <= work_left

      invariant every other: Road {
        if network.has_road(other) {
          is_relaxed_or_queued(other, distances, queue.items())
            or (other.to == visit.node and roads[at..].has(other))
        }
      }

      if road.consumption < distances[road.from] - visit.distance {
        distance = visit.distance + road.consumption
        distances[road.from] = distance
        queue.push(Visit { distance, node: road.from }, is_nearer)
      }
    }
  }

  distances
}

// With no stations, it's the largest Int.
fn lowest_price(network: Network) -> Amount {
  claim is_price_floor(result, network)

  var lowest: Amount = Int.max_value()
  for node in 0..network.node_count() {
    if network.station(node) is some(station) { lowest = min(lowest, station.price) }
  }

  lowest
}

spec fn are_lower_bounds(distances: [Amount], network: Network, destination: Int) -> Bool {
  distances.size == network.node_count() and distances.get(destination) == 0 and every road: Road {
    if network.has_road(road) { is_relaxed(road, distances) }
  }
}

// Whether a road offers no shorter way from its start than the one that's known.
spec fn is_relaxed(road: Road, distances: [Amount]) -> Bool {
  road.from < distances.size
    and road.to < distances.size
    and distances[road.from] <= road.consumption + distances[road.to]
}

spec fn is_relaxed_or_queued(road: Road, distances: [Amount], queue: [Visit]) -> Bool {
  road.to < distances.size
    and (is_relaxed(road, distances)
      or queue.has(Visit { distance: distances[road.to], node: road.to }))
}

spec fn is_price_floor(price: Amount, network: Network) -> Bool {
  every node in 0..network.node_count() {
    if network.station(node) is some(station) { price <= station.price }
  }
}
