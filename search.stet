// Finds the best plan by an A* search, with several labels for each node.
import ./termination { all_numbers, crossed_off, has_open_labels, settling_crosses_one_off }
import ./finish { Finish }
import ./forecast { Forecast }
import ./frontier { Frontier }
import ./hints { Hints }
import ./label { Label }
import ./lookahead { Lookahead, looks_back, paused_search_looks_ahead }
import ./optimality {
  is_closed, labels_make_forecast, no_plan_beats, no_road_is_shorter, stations_count_time,
  tracks_next_steps,
}
import ./position { Position, is_covered }
import ./query { Query }
import ./rules {
  has_no_odd_amounts, is_done_at_start, is_most_direct, is_no_worse, is_valid_plan, stop_count,
}
import ./trail { Link, is_true_link, is_true_trail, steps_to }
import ./trip { Plan, Step }

// A plan, whose total is what the query counts, and the labels that were settled at each node.
pub data Found { plan: Plan, labels: List<List<Label>> }

// A search that can be paused. Each of its calls has to be given the same query.
pub type Search { frontier: Frontier, trail: List<Link>, best: Finish? }

pub fn Search.new(query: Query) -> Search {
  proved require query.is_sound()
  claim result.serves(query)

  var frontier = Frontier(query.network.node_count())
  frontier.offer(Link { label: Label.at_origin(query.trip), previous: none }, query, Hints {})
  Search { frontier, trail: [], best: none }
}

// Goes on until it has settled this many labels in all. Returns true if it's over before that.
pub fn Search.advance(edit self, query: Query, hints: Hints, work: Int = Int.max_value()) -> Bool {
  proved require @serves(query) and hints.suit(query)
  claim terminates
  claim @serves(query) and if result { @is_over(query) } else { work < Int.max_value() }

  spec var open = all_numbers()
  while @trail.size < work {
    // termination.stet says what these numbers are.
    decreases open.size

    // Each label that could still be settled has its number left.
    invariant has_open_labels(open, @frontier)
    invariant @serves(query)

    if @best is some(leader) and not @frontier.may_beat(leader, query) { return true }
    spec before = @frontier
    link = @frontier.settle_next(query, hints) else return true
    proof settling_crosses_one_off(open, before, @frontier, link.label)
    spec open = crossed_off(open, link.label)
    @best = finish.better_of(@best, link, query)
    @trail.push(link)
    offer_next_steps(edit @frontier, @trail, query, hints)
  }

  false
}

// The stops of the best plan so far.
pub fn Search.best_stops(self) -> Size? { @best?.link.label.stops }

// What a search of a reversed trip has found out so far.
pub fn Search.lookahead(self, backward: Query) -> Lookahead {
  proved require @serves(backward)
  claim identical(result.backward, backward)
  claim every query: Query {
    if query.is_sound() and looks_back(backward, query) { result.is_sound(query) }
  } by {
    paused_search_looks_ahead(result, @frontier, @best, query)
  }

  Lookahead { backward, labels: @frontier.settled, reach: @frontier.reach(backward) }
}

// Returns none if there's no plan within the budget.
pub fn Search.into_found(take self, query: Query) -> Found? {
  proved require @serves(query) and @is_over(query)
  claim is_answer(result, query)

  Search { frontier, trail, best } = take self
  proof no_plan_beats(best, frontier, query)
  last = try best
  proof no_road_is_shorter(last, frontier, query)
  proof if query.is_unrestricted() and query.goal is :surcharged(surcharge) {
    labels_make_forecast(
      Forecast { surcharge, total: last.total, labels: frontier.settled },
      last,
      frontier,
      query,
    )
  }

  trip = query.trip
  steps = steps_to(last.link, trail, query)
  plan = Plan { origin: trip.origin, steps, total: last.total, time_price: trip.time_price }
  Found { plan, labels: frontier.into_labels() }
}

// Offers each label that one road or one stop leads to, from the last in the trail.
fn offer_next_steps(edit frontier: Frontier, trail: [Link], query: Query, hints: Hints) {
  proved require frontier.serves(query) and hints.suit(query) and trail.size > 0
  proved require query.admits(trail[trail.size - 1].label)
    and trail[trail.size - 1].label.stops < trail.size
  proved require has_true_links(frontier, trail, query)
  proved require every rival: Position {
    if is_covered(rival, trail[trail.size - 1].label, query.trip) {
      frontier.is_settled(rival, query)
    }
  }

  claim frontier.serves(query)
  claim has_true_links(frontier, trail, query) and frontier.extends(old frontier, query)
  claim every rival: Position {
    if is_covered(rival, trail[trail.size - 1].label, query.trip) {
      tracks_next_steps(frontier, rival, query)
    }
  }

  position = trail.size - 1
  label = trail[position].label
  roads = query.network.roads_from(label.node)
  for at, road in roads {
    invariant every rival: Position {
      every done in roads[..at] {
        if is_covered(rival, label, query.trip)
            and rival.level - done.consumption >= query.trip.reserve {
          frontier.tracks(rival.after_driving(done, query.fee_of(done)), query)
        }
      }
    }

    fee = query.road_fee(road) else continue
    if label.after_driving(road, fee, query.trip) is some(next) {
      frontier.offer(Link { label: next, previous: position }, query, hints)
    }
  }

  proof stations_count_time(query, label.node)
  station = query.station(label.node) else return
  if label.after_stopping(station, query.trip) is some(next) {
    frontier.offer(Link { label: next, previous: position }, query, hints)
  }
}

pub spec fn Search.serves(self, query: Query) -> Bool {
  @frontier.serves(query)
    and is_true_trail(@trail, query)
    and has_true_links(@frontier, @trail, query)
    and if @best is some(leader) {
      leader.is_true(query) and is_true_link(leader.link, @trail, query)
    } else {
      true
    }
    and if is_done_at_start(query.trip) and @trail.size > 0 {
      @best is some(leader) and leader.link.previous is none
    } else {
      true
    }
    // This is what the proof in optimality.stet rests on.
    and is_closed(@frontier, @best, query)
}

pub spec fn Search.is_over(self, query: Query) -> Bool { @frontier.is_led_by(@best, query) }

// Whether this is the best plan within the query's budget, or none because there's no such plan.
pub spec fn is_answer(found: Found?, query: Query) -> Bool {
  Found { plan, labels } = found
    else return every rival: List<Step> { not is_allowed(rival, query) }

  is_allowed(plan.steps, query)
    and plan.origin == query.trip.origin
    and plan.time_price == query.trip.time_price
    and plan.total == query.cost_of(plan.steps)
    and has_no_odd_amounts(query.trip, plan.steps)
    and (query.goal is not :cheapest_plan or is_most_direct(query.network, query.trip, plan))
    and if query.is_unrestricted() and query.goal is :surcharged(surcharge) {
      Forecast { surcharge, total: plan.total, labels }.is_sound(query.network, query.trip)
    } else {
      true
    }
    and every rival: List<Step> {
      if is_allowed(rival, query) {
        is_no_worse(plan.total, stop_count(plan.steps), query.cost_of(rival), stop_count(rival))
      }
    }
}

spec fn is_allowed(steps: [Step], query: Query) -> Bool {
  is_valid_plan(query.network, query.trip, steps) and query.cost_of(steps) <= query.budget
}

spec fn has_true_links(frontier: Frontier, trail: [Link], query: Query) -> Bool {
  every link: Link {
    if frontier.holds(link) { is_true_link(link, trail, query) }
  }
}
