// What one run of the search looks for.
import ./bounds { Bounds }
import ./frontier { Reach }
import ./label { Label }
import ./network { Amount, Network, Road, Station }
import ./position {
  Position, being_ahead_gets_more, buying_early_saves_nothing, can_get, is_covered,
}
import ./rules { is_no_worse, is_within_limit, stop_count, total_cost }
import ./trip { Step, Trip }

pub type Goal =
  | cheapest_plan
  // The search takes everything to be free. That leaves it far fewer labels.
  | any_plan
  // The search adds this to each fee, so that it finds a plan with fewer stops.
  | surcharged(Amount)

pub type Direction =
  // The search is for a plan, so it only has to track rivals that can really finish. Hints say what
  // finishing takes, and may rule out any others.
  | forward
  // The search is of a reversed trip, to give a forward one hints (backward.stet). It has to
  // account for every way from a node to the real destination, whether or not that can be joined to
  // the origin. So its rivals have no rest to be judged by, and it takes no hints.
  | backward

pub data Query {
  network: read Network,
  bounds: read Bounds,
  trip: Trip,
  goal: Goal,
  // The search ignores plans that cost more than this. A forecast lets it drop them early.
  budget: Amount = Int.max_value(),
  direction: Direction = :forward,
}

// A node's station, with the price and the fee that the search counts, which include its times.
// It's none too if no Int can hold one of them, since no plan that buys there could be returned.
pub fn Query.station(self, node: Size) -> Station? {
  proved require @trip.time_price >= 0

  listed = try @network.station(node)
  if @goal is :any_plan { return Station { price: 0, fee: 0 } }
  surcharge = if @goal is :surcharged(extra) { extra } else { 0 }
  Station {
    price: try Amount.of(listed.full_price(@trip.time_price)),
    fee: try Amount.of(listed.full_fee(@trip.time_price) + surcharge),
  }
}

// What the search counts for driving a road, apart from the fuel. It's none if no Int can hold
// that, since no plan that takes the road could be returned.
pub inline fn Query.road_fee(self, road: Road) -> Amount? {
  proved require @trip.time_price >= 0
  claim result == Amount.of(@fee_of(road))

  if @goal is :any_plan { 0 } else { Amount.of(road.fee(@trip.time_price)) }
}

// The least that the bounds allow a plan to cost, if it's at a label's node with this level or
// more. It's none if there's no such plan, or none whose total an Int can hold.
pub inline fn Query.least_total(self, label: Label, level: Amount) -> Amount? {
  proved require @is_sound() and @admits(label) and label.level <= level <= label.top_level
  claim every rival: Position {
    if @has_rival(label, level, rival) {
      result is some(total) and @is_ahead_of(rival, total, label.stops)
    }
  } by {
    estimate_holds(self, label, level, rival)
  }

  if not @can_still_get(label, @level_to_finish(label.node)) { return none }
  paid = try Amount.of(label.cost_at(level))
  Amount.of(paid + @least_rest(label.node, level))
}

// It takes at least this level to finish from a node without another stop.
pub inline fn Query.level_to_finish(self, node: Size) -> i128 {
  proved require @is_sound() and node < @network.node_count()
  claim result == @level_needed(node)

  i128(@bounds.distances[node]) + @trip.last_level()
}

// The least that's still to pay, from a node with this level.
pub inline fn Query.least_rest(self, node: Size, level: Amount) -> i128 {
  proved require @is_sound() and node < @network.node_count() and level >= @trip.reserve
  claim result == @least_rest_of(node, level)

  spare = level - @trip.last_level()
  fuel = @lowest_price() * max(i128(@bounds.distances[node]) - spare, 0)
  if @goal is :any_plan { return fuel }
  costs = @bounds.road_costs else return fuel
  max(fuel + costs.fees[node], costs.with_fuel[node] - i128(@lowest_price()) * spare)
}

// Whether a label would get this much in all, if it bought a whole tank at each stop that it has
// left.
fn Query.can_still_get(self, label: Label, needed: i128) -> Bool {
  proved require @is_sound() and @admits(label)
  claim never panics
  claim result == can_get(@trip, label.top_level, label.stops, needed)

  limit = @trip.max_stops else return true
  label.top_level + i128(limit - label.stops) * (@trip.tank - @trip.reserve) >= needed
}

// How far from the destination a label's highest level would run out. It's negative if that gets
// there with some to spare.
pub fn Query.distance_left(self, label: Label) -> Int {
  proved require @is_sound() and @admits(label)
  claim result == @distance_left_of(label)

  @bounds.distances[label.node] - (label.top_level - @trip.reserve)
}

pub fn Query.lowest_price(self) -> Amount {
  if @goal is :any_plan { 0 } else { @bounds.lowest_price }
}

pub spec fn Query.is_sound(self) -> Bool {
  @trip.makes_sense(@network) and @bounds.is_sound(@network, @trip.destination, @trip.time_price)
}

pub spec fn Query.is_unrestricted(self) -> Bool {
  @trip.max_stops is none and @budget == Int.max_value()
}

// What the search counts some steps as costing.
pub spec fn Query.cost_of(self, steps: [Step]) -> Int {
  match @goal {
    :cheapest_plan => total_cost(steps, @trip.time_price)
    :any_plan => 0
    :surcharged(extra) => total_cost(steps, @trip.time_price) + extra * stop_count(steps)
  }
}

pub spec fn Query.fee_of(self, road: Road) -> Int {
  if @goal is :any_plan { 0 } else { road.toll + @trip.time_price * road.time }
}

// Whether a label keeps within the network and the trip's limits.
pub spec fn Query.admits(self, label: Label) -> Bool {
  label.node < @network.node_count()
    and @trip.reserve <= label.level <= label.top_level <= @trip.tank
    and is_within_limit(@trip, label.stops)
    and (label.price >= @lowest_price() or label.level == label.top_level)
    and (label.stops > 0 or label.top_level <= @trip.start_level)
}

pub spec fn Query.distance_from(self, node: Int) -> Int { @bounds.distances.get(node) else 0 }

pub spec fn Query.level_needed(self, node: Int) -> Int { @distance_from(node) + @trip.last_level() }

pub spec fn Query.distance_left_of(self, label: Label) -> Int {
  @distance_from(label.node) - (label.top_level - @trip.reserve)
}

pub spec fn Query.least_rest_of(self, node: Int, level: Int) -> Int {
  fuel = max(@level_needed(node) - level, 0) * @lowest_price()
  if @goal is :any_plan { return fuel }
  costs = @bounds.road_costs else return fuel
  max(
    fuel + (costs.fees.get(node) else 0),
    (costs.with_fuel.get(node) else 0) - (level - @trip.last_level()) * @lowest_price(),
  )
}

// A rival's total is at least this. Going forward, that counts what the rest of its steps really
// cost, which no true hint exceeds. Going backward, it only counts the bounds.
pub spec fn Query.best_case_for(self, rival: Position) -> Int {
  rest = @least_rest_of(rival.node, rival.level)
  rival.paid + if @direction is :forward { max(rest, @cost_of(rival.rest)) } else { rest }
}

// Whether a rival can't finish in the stops that it has left, or within the budget. Going forward,
// it's judged by its own steps too. Going backward, only the bounds can rule it out.
pub spec fn Query.is_hopeless(self, rival: Position) -> Bool {
  @best_case_for(rival) > @budget
    or (@direction is :forward and not @gets_there(rival))
    or not is_within_limit(@trip, rival.stops)
    or not can_get(@trip, rival.level, rival.stops, @level_needed(rival.node))
}

pub spec fn Query.gets_there(self, rival: Position) -> Bool {
  rival.can_finish(@network, @trip) and is_within_limit(@trip, rival.stops + stop_count(rival.rest))
}

// Whether a rival has hope, and a label covers it from this level up.
pub spec fn Query.has_rival(self, label: Label, level: Int, rival: Position) -> Bool {
  is_covered(rival, label, @trip)
    and level <= max(rival.level, label.level)
    and not @is_hopeless(rival)
}

// Whether a label would pay at least this total, if it went on as a rival does.
pub spec fn Query.is_floor(self, total: Int, label: Label, rival: Position) -> Bool {
  total <= label.exact_cost_at(rival.level) + @cost_of(rival.rest)
}

// Whether a rival can't go on to beat a plan with this total and this many stops.
pub spec fn Query.is_ahead_of(self, rival: Position, total: Int, stops: Int) -> Bool {
  is_no_worse(total, stops, @best_case_for(rival), rival.stops)
}

pub spec fn Query.is_beyond(self, rival: Position, reach: Reach) -> Bool {
  @is_hopeless(rival) or @is_ahead_of(rival, reach.total, reach.stops)
}

// Whether a label has no more distance left than a rival that may yet tie with this total, and
// need no stop.
pub spec fn Query.wins_tie(self, label: Label, total: Int, rival: Position) -> Bool {
  if rival.stops == 0 and @best_case_for(rival) <= total {
    @distance_left_of(label) <= @distance_from(rival.node) - (rival.level - @trip.reserve)
  } else {
    true
  }
}

// What's worked out for one of a label's levels holds for the rivals that it covers from there up.
proof fn estimate_holds(query: Query, label: Label, level: Int, rival: Position) {
  spec needed = query.level_needed(label.node)
  spec total = label.exact_cost_at(level) + query.least_rest_of(label.node, level)

  require query.is_sound() and query.admits(label) and label.level <= level

  claim if query.has_rival(label, level, rival) {
    query.is_ahead_of(rival, total, label.stops)
      and can_get(query.trip, label.top_level, label.stops, needed)
  }

  if query.has_rival(label, level, rival) {
    buying_early_saves_nothing(label, level, rival.level, needed, query.lowest_price())
    being_ahead_gets_more(query.trip, label, rival, needed)
  }
}
