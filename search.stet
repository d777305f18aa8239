// Finds the best plan by an A* search, with several labels for each node.
import ./frontier { Frontier }
import ./label { Label }
import ./query { Query }
import ./rules { is_valid_plan }
import ./trail { Link, is_true_link, is_true_trail, steps_to }
import ./trip { Plan }

// Returns none if there's no plan whose total an Int can hold. Its total is what the query counts.
pub fn best_plan(query: Query) -> Plan? {
  proved require query.is_sound()
  claim if result is some(plan) {
    is_valid_plan(query.network, query.trip, plan.steps)
      and plan.origin == query.trip.origin
      and plan.total == query.cost_of(plan.steps)
  }

  trip = query.trip
  var frontier = Frontier(query.network.node_count()), trail = List<Link>()
  frontier.offer(Link { label: Label.at_origin(trip), previous: none }, query)
  while frontier.settle_next(query) is some(link) {
    invariant is_true_trail(trail, query) and has_true_links(frontier, trail, query)

    if link.label.node == trip.destination {
      steps = steps_to(link, trail, query)
      return Plan { origin: trip.origin, steps, total: link.label.cost }
    }

    trail.push(link)
    offer_next_steps(edit frontier, trail, query)
  }

  none
}

// Offers each label that one road or one stop leads to, from the last in the trail.
fn offer_next_steps(edit frontier: Frontier, trail: [Link], query: Query) {
  proved require query.is_sound() and trail.size > 0 and query.admits(trail[trail.size - 1].label)
  proved require has_true_links(frontier, trail, query)
  claim has_true_links(frontier, trail, query)

  position = trail.size - 1
  label = trail[position].label
  for road in query.network.roads_from(label.node) {
    invariant has_true_links(frontier, trail, query)

    if label.after_driving(road, query.trip) is some(next) {
      frontier.offer(Link { label: next, previous: position }, query)
    }
  }

  station = query.station(label.node) else return
  if label.after_stopping(station, query.trip) is some(next) {
    frontier.offer(Link { label: next, previous: position }, query)
  }
}

spec fn has_true_links(frontier: Frontier, trail: [Link], query: Query) -> Bool {
  every link: Link {
    if frontier.holds(link) { is_true_link(link, trail, query) }
  }
}
