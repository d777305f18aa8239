// Finds the best plan by an A* search, with several labels for each node.
import ./frontier { Frontier }
import ./label { Label }
import ./query { Query }
import ./trail { Link, steps_to }
import ./trip { Plan }

// Returns none if there's no plan whose total an Int can hold. Its total is what the query counts.
pub fn best_plan(query: Query) -> Plan? {
  trip = query.trip
  var frontier = Frontier(query.network.node_count()), trail = List<Link>()
  frontier.offer(Link { label: Label.at_origin(trip), previous: none }, query)
  while frontier.settle_next(query) is some(link) {
    if link.label.node == trip.destination {
      steps = steps_to(link, trail, query.network)
      return Plan { origin: trip.origin, steps, total: link.label.cost }
    }

    offer_next_steps(edit frontier, query, link.label, trail.size)
    trail.push(link)
  }

  none
}

fn offer_next_steps(edit frontier: Frontier, query: Query, label: Label, position: Size) {
  for road in query.network.roads_from(label.node) {
    if label.after_driving(road, query.trip) is some(next) {
      frontier.offer(Link { label: next, previous: position }, query)
    }
  }

  station = query.station(label.node) else return
  if label.after_stopping(station, query.trip) is some(next) {
    frontier.offer(Link { label: next, previous: position }, query)
  }
}
