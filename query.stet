// What one run of the search looks for.
import ./bounds { Bounds }
import ./forecast { Forecast }
import ./label { Label }
import ./network { Amount, Network, Road, Station }
import ./position { Position, being_ahead_gets_more, buying_early_saves_nothing, can_get, covers }
import ./rules { is_no_worse, is_within_limit, stop_count, total_cost }
import ./stop_costs { StopCosts }
import ./trip { Step, Trip }

pub type Goal =
  | cheapest_plan
  // The search takes everything to be free. That leaves it far fewer labels.
  | any_plan
  // The search adds this to each fee, so that it finds a plan with fewer stops.
  | surcharged(Amount)

pub data Query {
  network: read Network,
  bounds: read Bounds,
  trip: Trip,
  goal: Goal,
  // The search ignores plans that cost more than this. A forecast lets it drop them early.
  budget: Amount = Int.max_value(),
  forecast: read Forecast? = none,
  stop_costs: read StopCosts? = none,
}

// A node's station, with the price and the fee that the search counts, which include its times.
// It's none too if no Int can hold one of them, since no plan that buys there could be returned.
pub fn Query.station(self, node: Size) -> Station? {
  proved require @trip.time_price >= 0

  listed = try @network.station(node)
  if @goal is :any_plan { return Station { price: 0, fee: 0 } }
  surcharge = if @goal is :surcharged(extra) { extra } else { 0 }
  Station {
    price: try Amount.of(listed.full_price(@trip.time_price)),
    fee: try Amount.of(listed.full_fee(@trip.time_price) + surcharge),
  }
}

// What the search counts for driving a road, apart from the fuel. It's none if no Int can hold
// that, since no plan that takes the road could be returned.
pub inline fn Query.road_fee(self, road: Road) -> Amount? {
  proved require @trip.time_price >= 0
  claim result == Amount.of(@fee_of(road))

  if @goal is :any_plan { 0 } else { Amount.of(road.fee(@trip.time_price)) }
}

// The least that a plan can cost if it's at a label's node with this level or more. It's none if
// there's no such plan, or none within the budget.
pub fn Query.least_total(self, label: Label, level: Amount) -> Amount? {
  proved require @is_sound() and @admits(label) and label.level <= level <= label.top_level
  claim if result is some(total) {
    total == @estimate_of(label, level)
  } else {
    @estimate_of(label, level) > @budget
      or not can_get(@trip, label.top_level, label.stops, @level_needed(label.node))
  }

  needed = i128(@bounds.distances[label.node]) + @trip.last_level()
  if not @can_still_get(label, needed) { return none }
  paid = try Amount.of(label.cost_at(level))
  var total = try Amount.of(paid + @least_rest(label.node, level))
  if @stop_costs is some(costs) and level < needed {
    total = try Amount.of(max(@least_total_if_short(label, level, costs), total))
  }

  if total <= @budget { total } else { none }
}

// A label that's short at this level has to stop again, or buy more at its last stop. The total for
// a mix of those only bends downward as the level rises, so the two ends decide.
fn Query.least_total_if_short(self, label: Label, level: Amount, costs: StopCosts) -> i128 {
  proved require @is_sound() and @admits(label) and costs.fits(@network)
  proved require label.level <= level <= label.top_level and level < @level_needed(label.node)
  claim result == @estimate_if_short(label, level, costs)

  needed = i128(@bounds.distances[label.node]) + @trip.last_level()
  top = Int(min(label.top_level, needed))
  by_stopping =
    min(@least_total_by_stop(label, level, costs), @least_total_by_stop(label, top, costs))
  if top < needed { return by_stopping }
  min(by_stopping, label.cost_at(top) + @least_rest(label.node, top))
}

fn Query.least_total_by_stop(self, label: Label, level: Amount, costs: StopCosts) -> i128 {
  proved require @is_sound() and @admits(label) and costs.fits(@network)
  proved require level <= @level_needed(label.node)
  claim result == label.exact_cost_at(level) + @rest_by_stop(label.node, level, costs)

  spare = level - @trip.last_level()
  shortage = i128(@bounds.distances[label.node]) - spare
  label.cost_at(level) + costs.cost_from(label.node, shortage) - i128(@bounds.lowest_price) * spare
}

// The least that's still to pay, from a node with this level.
inline fn Query.least_rest(self, node: Size, level: Amount) -> i128 {
  proved require @is_sound() and node < @network.node_count() and level >= @trip.reserve
  claim result == @least_rest_of(node, level)

  spare = level - @trip.last_level()
  fuel = @lowest_price() * max(i128(@bounds.distances[node]) - spare, 0)
  if @goal is :any_plan { return fuel }
  costs = @bounds.road_costs else return fuel
  max(fuel + costs.fees[node], costs.with_fuel[node] - i128(@lowest_price()) * spare)
}

// The lowest of a label's levels that the forecast doesn't rule out.
pub fn Query.first_hopeful_level(self, label: Label) -> Amount? {
  proved require @is_sound() and @admits(label)
  claim if result is some(level) { label.level <= level <= label.top_level }
  claim every rival: Position {
    if rival.node == label.node and covers(label, rival, @trip) {
      @is_hopeless(rival) or (result is some(level) and level <= max(rival.level, label.level))
    }
  }

  forecast = @forecast else return label.level
  forecast.first_hopeful_level(label, @trip, @budget)
}

// Whether a label would get this much in all, if it bought a whole tank at each stop that it has
// left.
fn Query.can_still_get(self, label: Label, needed: i128) -> Bool {
  proved require @is_sound() and @admits(label)
  claim never panics
  claim result == can_get(@trip, label.top_level, label.stops, needed)

  limit = @trip.max_stops else return true
  label.top_level + i128(limit - label.stops) * (@trip.tank - @trip.reserve) >= needed
}

// How far short of the destination a label's highest level would leave the vehicle.
pub fn Query.shortfall(self, label: Label) -> Int {
  proved require @is_sound() and @admits(label)
  claim result == @shortfall_of(label)

  @bounds.distances[label.node] - (label.top_level - @trip.reserve)
}

pub fn Query.lowest_price(self) -> Amount {
  if @goal is :any_plan { 0 } else { @bounds.lowest_price }
}

pub spec fn Query.is_sound(self) -> Bool {
  @trip.makes_sense(@network)
    and @bounds.is_sound(@network, @trip.destination, @trip.time_price)
    and if @forecast is some(forecast) {
      @goal is :cheapest_plan and forecast.is_sound(@network, @trip)
    } else {
      true
    }
    and if @stop_costs is some(costs) {
      @goal is not :any_plan and costs.is_sound(@network, @bounds, @trip)
    } else {
      true
    }
}

pub spec fn Query.is_unrestricted(self) -> Bool {
  @trip.max_stops is none and @budget == Int.max_value()
}

// What the search counts some steps as costing.
pub spec fn Query.cost_of(self, steps: [Step]) -> Int {
  match @goal {
    :cheapest_plan => total_cost(steps, @trip.time_price)
    :any_plan => 0
    :surcharged(extra) => total_cost(steps, @trip.time_price) + extra * stop_count(steps)
  }
}

pub spec fn Query.fee_of(self, road: Road) -> Int {
  if @goal is :any_plan { 0 } else { road.toll + @trip.time_price * road.time }
}

// Whether a label keeps within the network and the trip's limits.
pub spec fn Query.admits(self, label: Label) -> Bool {
  label.node < @network.node_count()
    and @trip.reserve <= label.level <= label.top_level <= @trip.tank
    and is_within_limit(@trip, label.stops)
    and (label.price >= @lowest_price() or label.level == label.top_level)
    and (label.stops > 0 or label.top_level <= @trip.start_level)
}

pub spec fn Query.distance_from(self, node: Int) -> Int { @bounds.distances.get(node) else 0 }

// The level that it takes to finish from a node without another stop is at least this.
pub spec fn Query.level_needed(self, node: Int) -> Int { @distance_from(node) + @trip.last_level() }

pub spec fn Query.shortfall_of(self, label: Label) -> Int {
  @distance_from(label.node) - (label.top_level - @trip.reserve)
}

pub spec fn Query.estimate_of(self, label: Label, level: Int) -> Int {
  total = label.exact_cost_at(level) + @least_rest_of(label.node, level)
  if @stop_costs is some(costs) and level < @level_needed(label.node) {
    max(total, @estimate_if_short(label, level, costs))
  } else {
    total
  }
}

spec fn Query.estimate_if_short(self, label: Label, level: Int, costs: StopCosts) -> Int {
  top = min(label.top_level, @level_needed(label.node))
  by_stopping = min(
    label.exact_cost_at(level) + @rest_by_stop(label.node, level, costs),
    label.exact_cost_at(top) + @rest_by_stop(label.node, top, costs),
  )

  if top < @level_needed(label.node) { return by_stopping }
  min(by_stopping, label.exact_cost_at(top) + @least_rest_of(label.node, top))
}

spec fn Query.rest_by_stop(self, node: Int, level: Int, costs: StopCosts) -> Int {
  costs.exact_cost_from(node, @level_needed(node) - level)
    - @bounds.lowest_price * (level - @trip.last_level())
}

pub spec fn Query.least_rest_of(self, node: Int, level: Int) -> Int {
  fuel = max(@level_needed(node) - level, 0) * @lowest_price()
  if @goal is :any_plan { return fuel }
  costs = @bounds.road_costs else return fuel
  max(
    fuel + (costs.fees.get(node) else 0),
    (costs.with_fuel.get(node) else 0) - (level - @trip.last_level()) * @lowest_price(),
  )
}

// However a rival goes on, its total is at least this.
pub spec fn Query.least_total_of(self, rival: Position) -> Int {
  rest = @least_rest_of(rival.node, rival.level)
  if @stop_costs is some(costs) and rival.level < @level_needed(rival.node) {
    rival.paid + max(rest, @rest_by_stop(rival.node, rival.level, costs))
  } else {
    rival.paid + rest
  }
}

// Whether a rival can't finish in the stops that it has left, or within the budget.
pub spec fn Query.is_hopeless(self, rival: Position) -> Bool {
  @least_total_of(rival) > @budget
    or (@forecast is some(forecast) and forecast.rules_out(rival, @trip, @budget))
    or not is_within_limit(@trip, rival.stops)
    or not can_get(@trip, rival.level, rival.stops, @level_needed(rival.node))
}

// Whether a rival can't go on to beat a plan with this total and this many stops.
pub spec fn Query.is_ahead_of(self, rival: Position, total: Int, stops: Int) -> Bool {
  is_no_worse(total, stops, @least_total_of(rival), rival.stops)
}

// Whether a label is no further short of the destination than a rival that may yet tie with this
// total, and need no stop.
pub spec fn Query.wins_tie(self, label: Label, total: Int, rival: Position) -> Bool {
  if rival.stops == 0 and @least_total_of(rival) <= total {
    @shortfall_of(label) <= @distance_from(rival.node) - (rival.level - @trip.reserve)
  } else {
    true
  }
}

// What's worked out for one of a label's levels holds for the rivals that it covers from there up.
pub proof fn estimate_holds(query: Query, label: Label, level: Int, rival: Position) {
  require query.is_sound() and query.admits(label)
  require rival.node == label.node and covers(label, rival, query.trip)
  require label.level <= level <= max(rival.level, label.level)
  claim query.is_ahead_of(rival, query.estimate_of(label, level), label.stops)
  claim query.is_hopeless(rival)
    or can_get(query.trip, label.top_level, label.stops, query.level_needed(label.node))

  needed = query.level_needed(label.node)

  // This gives the first claim.
  buying_early_saves_nothing(label, level, rival.level, needed, query.lowest_price())
  if query.stop_costs is some(costs) and level < needed {
    estimate_holds_if_short(query, label, level, rival, costs)
  }

  // This gives the second.
  being_ahead_gets_more(query.trip, label, rival, needed)
}

proof fn estimate_holds_if_short(
  query: Query,
  label: Label,
  level: Int,
  rival: Position,
  costs: StopCosts,
) {
  require query.is_sound() and query.admits(label) and query.stop_costs == costs
  require rival.node == label.node and rival.level <= label.top_level
  require label.level <= level <= max(rival.level, label.level)
    and level < query.level_needed(label.node)
  claim query.estimate_if_short(label, level, costs) + rival.paid - label.exact_cost_at(rival.level)
    <= query.least_total_of(rival)

  needed = query.level_needed(label.node)
  if rival.level >= needed {
    buying_early_saves_nothing(label, needed, rival.level, needed, query.lowest_price())
  } else if rival.level >= level {
    least_is_at_an_end(
      label.price - query.bounds.lowest_price,
      costs.markups[label.node],
      costs.shortage,
      needed - min(label.top_level, needed),
      needed - rival.level,
      needed - level,
    )
  }
}

// A shortage costs a markup up to some size, and saves what the last stop would have charged.
proof fn least_is_at_an_end(
  saving: Int,
  markup: Int,
  size: Int,
  low: Int,
  shortage: Int,
  high: Int,
) {
  require markup >= 0 and low <= shortage <= high
  claim markup * min(shortage, size) - saving * shortage
    >= min(markup * min(low, size) - saving * low, markup * min(high, size) - saving * high)
}
