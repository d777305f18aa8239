// Finds the cheapest plan by Dijkstra's algorithm, with several labels for each node.
import ./frontier { Frontier }
import ./label { Label }
import ./network { Network }
import ./trail { Link, steps_to }
import ./trip { Plan, Trip }

// Returns none if there's no plan whose total an Int can hold.
pub fn best_plan(network: Network, trip: Trip) -> Plan? {
  // A limit multiplies the labels, since each count of stops needs its own. So first see whether
  // the best plan of all keeps to it anyway.
  unlimited = try search(network, Trip { ..trip, max_stops: none })
  if trip.allows_stops(unlimited.purchases().size) { unlimited } else { search(network, trip) }
}

fn search(network: Network, trip: Trip) -> Plan? {
  var frontier = Frontier(network.node_count()), trail = List<Link>()
  frontier.offer(Link { label: Label.at_origin(trip), previous: none }, trip)
  while frontier.settle_next(trip) is some(link) {
    if link.label.node == trip.destination {
      return Plan {
        origin: trip.origin,
        steps: steps_to(link, trail, network),
        total: link.label.cost,
      }
    }

    offer_next_steps(edit frontier, network, trip, link.label, trail.size)
    trail.push(link)
  }

  none
}

fn offer_next_steps(
  edit frontier: Frontier,
  network: Network,
  trip: Trip,
  label: Label,
  position: Size,
) {
  for road in network.roads_from(label.node) {
    if label.after_driving(road, trip) is some(next) {
      frontier.offer(Link { label: next, previous: position }, trip)
    }
  }

  station = network.station(label.node) else return
  if label.after_stopping(station, trip) is some(next) {
    frontier.offer(Link { label: next, previous: position }, trip)
  }
}
