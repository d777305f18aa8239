// Finds the best plan by an A* search, with several labels for each node.
import ./ending { all_numbers, crossed_off, has_open_labels, settling_crosses_one_off }
import ./finish { Finish }
import ./forecast { Forecast }
import ./frontier { Frontier, is_covered }
import ./label { Label }
import ./optimality {
  is_closed, labels_make_forecast, no_plan_beats, no_road_is_shorter, stations_count_time,
  tracks_next_steps,
}
import ./position { Position }
import ./query { Query }
import ./rules {
  has_no_odd_amounts, is_done_at_start, is_most_direct, is_no_worse, is_valid_plan, stop_count,
}
import ./trail { Link, is_true_link, is_true_trail, steps_to }
import ./trip { Plan, Step }

// A plan, whose total is what the query counts, and the labels that were settled at each node.
pub data Found { plan: Plan, labels: List<List<Label>> }

// Returns none if there's no plan within the budget.
pub fn best_plan(query: Query) -> Found? {
  proved require query.is_sound()
  claim terminates
  claim if result is some(Found { plan, .. }) {
    is_valid_plan(query.network, query.trip, plan.steps)
      and plan.origin == query.trip.origin
      and plan.time_price == query.trip.time_price
      and plan.total == query.cost_of(plan.steps)
      and plan.total <= query.budget
      and has_no_odd_amounts(query.trip, plan.steps)
      and (query.goal is not :cheapest_plan or is_most_direct(query.network, query.trip, plan))
  }

  claim every rival: List<Step> {
    if is_valid_plan(query.network, query.trip, rival) and query.cost_of(rival) <= query.budget {
      result is some(Found { plan, .. })
        and is_no_worse(plan.total, stop_count(plan.steps), query.cost_of(rival), stop_count(rival))
    }
  }

  claim if result is some(Found { plan, labels })
      and query.is_unrestricted()
      and query.goal is :surcharged(surcharge) {
    Forecast { surcharge, total: plan.total, labels }.is_sound(query.network, query.trip)
  }

  trip = query.trip
  var frontier = Frontier(query.network.node_count()), trail = List<Link>()
  frontier.offer(Link { label: Label.at_origin(trip), previous: none }, query)
  var best: Finish? = none
  spec var open = all_numbers()
  loop {
    // ending.stet says what these numbers are.
    decreases open.size

    // Each label that could still be settled has its number left.
    invariant has_open_labels(open, frontier)

    invariant is_true_trail(trail, query) and has_true_links(frontier, trail, query)

    invariant if best is some(leader) {
      leader.is_true(query) and is_true_link(leader.link, trail, query)
    }

    invariant if is_done_at_start(trip) and trail.size > 0 {
      best is some(leader) and leader.link.previous is none
    }

    // This is what the proof in optimality.stet rests on.
    invariant is_closed(frontier, best, query)

    if best is some(leader) and not frontier.may_beat(leader, query) { break }
    spec before = frontier
    link = frontier.settle_next(query) else break
    proof settling_crosses_one_off(open, before, frontier, link.label)
    spec open = crossed_off(open, link.label)
    best = finish.better_of(best, link, query)
    trail.push(link)
    offer_next_steps(edit frontier, trail, query)
  }

  proof no_plan_beats(best, frontier, query)
  last = try best
  proof no_road_is_shorter(last, frontier, query)
  proof if query.is_unrestricted() and query.goal is :surcharged(surcharge) {
    labels_make_forecast(
      Forecast { surcharge, total: last.total, labels: frontier.settled },
      last,
      frontier,
      query,
    )
  }

  steps = steps_to(last.link, trail, query)
  plan = Plan { origin: trip.origin, steps, total: last.total, time_price: trip.time_price }
  Found { plan, labels: frontier.into_labels() }
}

// Offers each label that one road or one stop leads to, from the last in the trail.
fn offer_next_steps(edit frontier: Frontier, trail: [Link], query: Query) {
  proved require frontier.serves(query) and trail.size > 0
  proved require query.admits(trail[trail.size - 1].label)
    and trail[trail.size - 1].label.stops < trail.size
  proved require has_true_links(frontier, trail, query)
  proved require every rival: Position {
    if is_covered(rival, trail[trail.size - 1].label, query) { frontier.is_settled(rival, query) }
  }

  claim frontier.serves(query)
  claim has_true_links(frontier, trail, query) and frontier.extends(old frontier, query)
  claim every rival: Position {
    if is_covered(rival, trail[trail.size - 1].label, query) {
      tracks_next_steps(frontier, rival, query)
    }
  }

  position = trail.size - 1
  label = trail[position].label
  roads = query.network.roads_from(label.node)
  for at, road in roads {
    invariant every rival: Position {
      every done in roads[..at] {
        if is_covered(rival, label, query)
            and rival.level - done.consumption >= query.trip.reserve {
          frontier.tracks(rival.after_driving(done, query.fee_of(done)), query)
        }
      }
    }

    fee = query.road_fee(road) else continue
    if label.after_driving(road, fee, query.trip) is some(next) {
      frontier.offer(Link { label: next, previous: position }, query)
    }
  }

  proof stations_count_time(query, label.node)
  station = query.station(label.node) else return
  if label.after_stopping(station, query.trip) is some(next) {
    frontier.offer(Link { label: next, previous: position }, query)
  }
}

spec fn has_true_links(frontier: Frontier, trail: [Link], query: Query) -> Bool {
  every link: Link {
    if frontier.holds(link) { is_true_link(link, trail, query) }
  }
}
