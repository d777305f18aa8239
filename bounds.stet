// What's known about the rest of a trip before any search, which steers one toward the destination.
import ./network { Amount, Network }

pub data Bounds {
  // The least consumption from each node to the destination. It's the largest Int where that's
  // more, or where no road leads there.
  distances: List<Amount>,
  lowest_price: Amount,
}

pub fn Bounds.new(network: Network, destination: Size) -> Bounds {
  Bounds { distances: distances_to(network, destination), lowest_price: lowest_price(network) }
}

data Visit { distance: Amount, node: Size }

fn is_nearer(a: Visit, b: Visit) -> Bool { a.distance < b.distance }

// Dijkstra's algorithm, backward along the roads.
fn distances_to(network: Network, destination: Size) -> List<Amount> {
  var distances = List<Amount>.filled(network.node_count(), Int.max_value()), queue = Heap<Visit>()
  distances[destination] = 0
  queue.push(Visit { distance: 0, node: destination }, is_nearer)
  while queue.pop(is_nearer) is some(visit) {
    if visit.distance > distances[visit.node] { continue }
    for road in network.roads_to(visit.node) {
      if road.consumption < distances[road.from] - visit.distance {
        distance = visit.distance + road.consumption
        distances[road.from] = distance
        queue.push(Visit { distance, node: road.from }, is_nearer)
      }
    }
  }

  distances
}

// With no stations, it's the largest Int.
fn lowest_price(network: Network) -> Amount {
  var lowest: Amount = Int.max_value()
  for node in 0..network.node_count() {
    if network.station(node) is some(station) { lowest = min(lowest, station.price) }
  }

  lowest
}
