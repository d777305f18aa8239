// Says what the rest of a trip has to cost, from a search that went backward from its destination.
//
// That search may have been paused at any point. Any way of finishing is then either covered by one
// of its labels, or lies beyond its reach. So it costs at least that label's cost, or the reach
// less the search's estimate for getting back to the origin. A search for any plan says the same
// of the number of stops.
import ./forecast { Ending }
import ./frontier { Reach }
import ./label { Label, are_in_order }
import ./network { Amount }
import ./position { Position, covers }
import ./query { Query }
import ./rules { can_finish, stop_count }
import ./trip { Step, Trip }

// The query is for the reversed trip, and the labels are those that it settled at each node.
pub data Lookahead { backward: Query, labels: read List<List<Label>>, reach: Reach }

// The least that a plan can cost if it's at a label's node with this level or more.
pub fn Lookahead.least_total(self, label: Label, level: Amount, query: Query) -> i128 {
  proved require query.is_sound() and query.admits(label) and @has_costs_for(query)
  proved require label.level <= level <= label.top_level
  claim every rival: Position {
    if query.has_rival(label, level, rival) { query.is_floor(result, label, rival) }
  }

  trip = @backward.trip
  if not @could_be_reached(label, query) { return 0 }
  way_back = @backward.least_rest(label.node, trip.reversed_level(level))
  var least = label.cost_at(level) + @reach.total - way_back
  for other in reverse @labels[label.node] {
    low = max(trip.reversed_level(other.top_level), level)
    if low > label.top_level { break }
    if trip.max_stops is some(limit) and label.stops + other.stops > limit { continue }
    least = min(least, least_together(label, other, low, trip))
  }

  least
}

// Whether a label may get there in the stops that it has left, if it fills up at its last one.
pub fn Lookahead.has_stops_enough(self, label: Label, query: Query) -> Bool {
  proved require query.is_sound() and query.admits(label) and @has_stops_for(query)
  claim every rival: Position {
    if query.has_rival(label, label.level, rival) { result }
  }

  limit = query.trip.max_stops else return true
  left = limit - label.stops
  room = @backward.trip.reversed_level(label.top_level)
  @reach.stops <= left
    or @labels[label.node].any(other => other.top_level >= room and other.stops <= left)
}

// What a label and one of the backward search's cost, if they meet at this level or above. As at a
// stop, it pays to buy as much as possible on the side that's cheaper.
inline fn least_together(label: Label, other: Label, low: Amount, trip: Trip) -> i128 {
  proved require 0 <= trip.reserve <= label.level <= low <= label.top_level <= trip.tank
  proved require trip.reserve <= other.level <= trip.tank
  claim every level in low..=label.top_level {
    result <= label.exact_cost_at(level) + other.exact_cost_at(trip.tank - level + trip.reserve)
  }

  most = min(max(trip.reversed_level(other.level), low), label.top_level)
  level = if label.price < other.price { most } else { low }
  label.cost_at(level) + other.cost_at(trip.reversed_level(level))
}

// The backward search drops what's too far from the origin for the stops that are left. No label is
// that far, but it's simpler to test that than to prove it.
inline fn Lookahead.could_be_reached(self, label: Label, query: Query) -> Bool {
  proved require query.is_sound() and query.admits(label) and @is_sound(query)

  trip = @backward.trip
  bought = i128(label.stops) * (trip.tank - trip.reserve)
  trip.reversed_level(label.top_level) + bought >= @backward.level_to_finish(label.node)
}

pub spec fn Lookahead.has_costs_for(self, query: Query) -> Bool {
  @is_sound(query)
    and query.goal is :cheapest_plan
    and @backward.goal is :cheapest_plan
    and @backward.bounds.lowest_price == query.bounds.lowest_price
}

pub spec fn Lookahead.has_stops_for(self, query: Query) -> Bool {
  @is_sound(query) and @backward.goal is :any_plan and @backward.trip.max_stops is none
}

// Whether it accounts for every way of finishing the query's trip.
pub spec fn Lookahead.is_sound(self, query: Query) -> Bool {
  looks_back(@backward, query)
    and @labels.size == query.network.node_count()
    and (every labels in @labels {
      are_in_order(labels) and every label in labels { @backward.admits(label) }
    })
    and every ending: Ending {
      if can_finish(query.network, query.trip, ending.node, ending.level, ending.steps) {
        @accounts_for(reversed_position(ending.node, ending.level, ending.steps, @backward))
      }
    }
}

// Whether one query is the reverse of another, with the same stop limit or none.
pub spec fn looks_back(backward: Query, query: Query) -> Bool {
  (trip, reversed) = (query.trip, backward.trip)
  backward.is_sound()
    and query.takes_hints
    and not backward.takes_hints
    and backward.budget == Int.max_value()
    and backward.network.is_reverse_of(query.network)
    and reversed.origin == trip.destination
    and reversed.tank == trip.tank
    and reversed.reserve == trip.reserve
    and reversed.time_price == trip.time_price
    and reversed.start_level == trip.tank - trip.last_level() + trip.reserve
    and (reversed.max_stops is none or reversed.max_stops == trip.max_stops)
}

spec fn Lookahead.accounts_for(self, rival: Position) -> Bool {
  0 <= rival.node < @labels.size
    and (@backward.is_beyond(rival, @reach)
      or any label in @labels[rival.node] { covers(label, rival, @backward.trip) })
}

// Where the backward search's rival is, once it has taken all of some steps in reverse.
spec fn reversed_position(node: Int, level: Int, steps: [Step], backward: Query) -> Position {
  Position {
    node,
    level: backward.trip.tank - level + backward.trip.reserve,
    stops: stop_count(steps),
    paid: backward.cost_of(steps),
    rest: [],
  }
}
