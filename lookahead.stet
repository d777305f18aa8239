// Says what the rest of a trip has to cost, from a search that went backward from its destination.
//
// That search may have been paused at any point. Any way of finishing is then either covered by one
// of its labels, or lies beyond its reach. So it costs at least that label's cost, or the reach
// less the search's estimate for getting back to the origin. A search for any plan says the same
// of the number of stops.
import ./finish { Finish }
import ./frontier { Frontier, Reach }
import ./label { Label, are_in_order }
import ./network { Amount }
import ./optimality { after_next_step, after_step, is_closed, may_take, one_step_keeps_bounds }
import ./position { Position, can_get, covers }
import ./query { Query }
import ./rules { is_within_limit, stop_count }
import ./trip { Purchase, Step, Trip }

// The query is for the reversed trip, and the labels are those that it settled at each node.
pub data Lookahead { backward: Query, labels: read List<List<Label>>, reach: Reach }

// The least that a plan can cost if it's at a label's node with this level or more.
pub fn Lookahead.least_total(self, label: Label, level: Amount, query: Query) -> i128 {
  proved require query.is_sound() and query.admits(label) and @has_costs_for(query)
  proved require label.level <= level <= label.top_level
  claim every rival: Position {
    if query.has_rival(label, level, rival) { query.is_floor(result, label, rival) }
  }

  trip = @backward.trip
  if not @could_be_reached(label, query) { return 0 }
  way_back = @backward.least_rest(label.node, trip.reversed_level(level))
  var least = label.cost_at(level) + @reach.total - way_back
  others = @labels[label.node]
  spec unreached = least
  for at, other in reverse others {
    // It's the least of going beyond the reach, and of meeting each label that's been tried.
    invariant least <= unreached
      and every done in others[at..] { is_no_dearer(least, label, level, done, trip) }

    low = max(trip.reversed_level(other.top_level), level)
    if low > label.top_level { break }
    if trip.max_stops is some(limit) and label.stops + other.stops > limit { continue }
    least = min(least, least_together(label, other, low, trip))
  }

  prove every rival: Position {
    if query.has_rival(label, level, rival) { query.is_floor(least, label, rival) }
  } by {
    if query.has_rival(label, level, rival) { least_holds(self, least, label, level, query, rival) }
  }

  least
}

// Whether a label may get there in the stops that it has left, if it fills up at its last one.
pub fn Lookahead.has_stops_enough(self, label: Label, query: Query) -> Bool {
  proved require query.is_sound() and query.admits(label) and @has_stops_for(query)
  claim every rival: Position {
    if query.has_rival(label, label.level, rival) { result }
  }

  limit = query.trip.max_stops else return true
  left = limit - label.stops
  room = @backward.trip.reversed_level(label.top_level)
  @reach.stops <= left
    or @labels[label.node].any(other => other.top_level >= room and other.stops <= left)
}

// What a label and one of the backward search's cost, if they meet at this level or above. As at a
// stop, it pays to buy as much as possible on the side that's cheaper.
inline fn least_together(label: Label, other: Label, low: Amount, trip: Trip) -> i128 {
  proved require 0 <= trip.reserve <= label.level <= low <= label.top_level <= trip.tank
  proved require trip.reserve <= other.level <= trip.tank
  claim every level in low..=label.top_level {
    result <= label.exact_cost_at(level) + other.exact_cost_at(trip.tank - level + trip.reserve)
  }

  most = min(max(trip.reversed_level(other.level), low), label.top_level)
  level = if label.price < other.price { most } else { low }
  label.cost_at(level) + other.cost_at(trip.reversed_level(level))
}

// The backward search drops what's too far from the origin for the stops that are left. No label is
// that far, but it's simpler to test that than to prove it.
inline fn Lookahead.could_be_reached(self, label: Label, query: Query) -> Bool {
  proved require query.is_sound() and query.admits(label) and @is_sound(query)

  trip = @backward.trip
  bought = i128(label.stops) * (trip.tank - trip.reserve)
  trip.reversed_level(label.top_level) + bought >= @backward.level_to_finish(label.node)
}

pub spec fn Lookahead.has_costs_for(self, query: Query) -> Bool {
  @is_sound(query)
    and query.goal is :cheapest_plan
    and @backward.goal is :cheapest_plan
    and @backward.bounds.lowest_price == query.bounds.lowest_price
}

pub spec fn Lookahead.has_stops_for(self, query: Query) -> Bool {
  @is_sound(query) and @backward.goal is :any_plan and @backward.trip.max_stops is none
}

// Whether it accounts for every way of finishing the query's trip.
pub spec fn Lookahead.is_sound(self, query: Query) -> Bool {
  looks_back(@backward, query)
    and @labels.size == query.network.node_count()
    and (every labels in @labels {
      are_in_order(labels) and every label in labels { @backward.admits(label) }
    })
    and every rival: Position {
      if rival.can_finish(query.network, query.trip) {
        @accounts_for(reversed_position(rival, @backward))
      }
    }
}

// Whether one query is the reverse of another, with the same stop limit or none.
pub spec fn looks_back(backward: Query, query: Query) -> Bool {
  (trip, reversed) = (query.trip, backward.trip)
  backward.is_sound()
    and query.direction is :forward
    and backward.direction is :backward
    and backward.budget == Int.max_value()
    and backward.network.is_reverse_of(query.network)
    and reversed.origin == trip.destination
    and reversed.tank == trip.tank
    and reversed.reserve == trip.reserve
    and reversed.time_price == trip.time_price
    and reversed.start_level == trip.tank - trip.last_level() + trip.reserve
    and (reversed.max_stops is none or reversed.max_stops == trip.max_stops)
}

spec fn Lookahead.accounts_for(self, rival: Position) -> Bool {
  0 <= rival.node < @labels.size
    and (@backward.is_beyond(rival, @reach)
      or any label in @labels[rival.node] { covers(label, rival, @backward.trip) })
}

// Where the backward search's rival is, once it has taken the rest of this one's steps in reverse.
spec fn reversed_position(rival: Position, backward: Query) -> Position {
  Position {
    node: rival.node,
    level: backward.trip.tank - rival.level + backward.trip.reserve,
    stops: stop_count(rival.rest),
    paid: backward.cost_of(rival.rest),
    rest: [],
  }
}

// Whether a total is no more than two labels cost together, wherever they can meet from a level up.
spec fn is_no_dearer(total: Int, label: Label, from: Int, other: Label, trip: Trip) -> Bool {
  every level in from..=label.top_level {
    room = trip.tank - level + trip.reserve
    if room <= other.top_level and is_within_limit(trip, label.stops + other.stops) {
      total <= label.exact_cost_at(level) + other.exact_cost_at(room)
    }
  }
}

// The rest of a rival's plan is covered by a label that was tried, or is beyond the search's reach.
proof fn least_holds(
  lookahead: Lookahead,
  total: Int,
  label: Label,
  level: Int,
  query: Query,
  rival: Position,
) {
  spec backward = lookahead.backward
  spec trip = backward.trip
  spec room = trip.tank - level + trip.reserve

  require query.is_sound() and query.admits(label) and lookahead.has_costs_for(query)
  require label.level <= level <= label.top_level and query.has_rival(label, level, rival)
  require lookahead.could_be_reached(label, query)
  require total
    <= label.exact_cost_at(level) + lookahead.reach.total - backward.least_rest_of(label.node, room)
  require every other in lookahead.labels[label.node] {
    is_no_dearer(total, label, level, other, trip)
  }

  claim query.is_floor(total, label, rival)

  spec reversed = reversed_position(rival, backward)
  spec meeting = max(rival.level, label.level)
  if backward.is_beyond(reversed, lookahead.reach) {
    spec needed = backward.level_needed(label.node)
    earlier_stops_get_enough(trip, reversed.level, reversed.stops, label.stops, needed)
    prove backward.least_rest_of(label.node, reversed.level)
      <= backward.least_rest_of(label.node, room) + backward.lowest_price() * (meeting - level)
    prove label.exact_cost_at(meeting) - label.exact_cost_at(level)
      == label.price * (meeting - level)
    prove label.price * (meeting - level) >= backward.lowest_price() * (meeting - level)
  } else {
    prove every other in lookahead.labels[label.node] {
      if covers(other, reversed, trip) { query.is_floor(total, label, rival) }
    }
  }
}

proof fn earlier_stops_get_enough(trip: Trip, level: Int, stops: Int, earlier: Int, needed: Int) {
  require trip.reserve <= trip.tank and is_within_limit(trip, stops + earlier)
  require level + earlier * (trip.tank - trip.reserve) >= needed
  claim can_get(trip, level, stops, needed)
}

// A search of the reversed trip gives a sound lookahead, wherever it was paused.
pub proof fn paused_search_looks_ahead(
  lookahead: Lookahead,
  frontier: Frontier,
  best: Finish?,
  query: Query,
) {
  require query.is_sound() and looks_back(lookahead.backward, query)
  require lookahead.is_view_of(frontier) and is_closed(frontier, best, lookahead.backward)
  claim lookahead.is_sound(query)

  prove every rival: Position {
    if rival.can_finish(query.network, query.trip) {
      lookahead.accounts_for(reversed_position(rival, lookahead.backward))
    }
  } by {
    rival_is_accounted_for(lookahead, frontier, best, query, rival)
  }
}

// The backward search has tracked the rest of any rival's plan in reverse, as far as it has got.
proof fn rival_is_accounted_for(
  lookahead: Lookahead,
  frontier: Frontier,
  best: Finish?,
  query: Query,
  rival: Position,
) {
  spec backward = lookahead.backward

  require query.is_sound() and looks_back(backward, query) and lookahead.is_view_of(frontier)
  require is_closed(frontier, best, backward) and rival.can_finish(query.network, query.trip)

  claim lookahead.accounts_for(reversed_position(rival, backward))

  decreases rival.rest.size

  if rival.rest.first() is some(step) {
    spec moved = after_next_step(rival, query)
    spec later = reversed_position(moved, backward)
    rival_is_accounted_for(lookahead, frontier, best, query, moved)
    steps_can_be_undone(backward, query, rival)
    if backward.is_beyond(later, lookahead.reach) {
      going_on_stays_beyond(backward, later, reversed_step(step, later), lookahead.reach)
    }
  }
}

pub spec fn Lookahead.is_view_of(self, frontier: Frontier) -> Bool {
  @labels == frontier.settled and frontier.serves(@backward) and every rival: Position {
    if frontier.tracks(rival, @backward) {
      frontier.is_settled(rival, @backward) or @backward.is_beyond(rival, @reach)
    }
  }
}

spec fn reversed_step(step: Step, from: Position) -> Step {
  match step {
    :drive(road) => :drive(road.reversed())
    :buy(purchase) => :buy(Purchase { ..purchase, arrival_level: Amount.of(from.level) else 0 })
  }
}

proof fn steps_can_be_undone(backward: Query, query: Query, rival: Position) {
  require query.is_sound() and looks_back(backward, query) and rival.rest.size > 0
  require rival.can_finish(query.network, query.trip)

  spec later = reversed_position(after_next_step(rival, query), backward)
  spec undoing = reversed_step(rival.rest[0], later)
  claim may_take(later, undoing, backward) and 0 <= rival.node < backward.network.node_count()
  claim after_step(later, undoing, backward) == reversed_position(rival, backward)
}

proof fn going_on_stays_beyond(query: Query, rival: Position, step: Step, reach: Reach) {
  require query.is_sound() and query.direction is :backward and may_take(rival, step, query)
  require rival.level >= query.trip.reserve and query.is_beyond(rival, reach)
  claim query.is_beyond(after_step(rival, step, query), reach)

  one_step_keeps_bounds(query, rival, step)
}
