// Answers each question about a trip by one or more searches.
import ./bounds { Bounds }
import ./forecast { Forecast }
import ./network { Amount, Network }
import ./query { Goal, Query }
import ./rules {
  can_finish, has_plan, is_best_plan, is_every_total_too_large, is_most_direct, is_right_plan,
  is_smallest_tank,
}
import ./search { Found }
import ./steering
import ./trip { Plan, Step, Trip }

// A search's work grows with the square of the stops that the limit leaves to spare. From this
// many, it's quicker to make a forecast first, which takes about ten searches with no limit.
const many_spare_stops = 4

// With fewer stops than this, a limit adds too few labels to pay for a search from the destination.
const many_stops = 8

// A limit that's this far above the fewest stops either doesn't matter, or needs a forecast.
const loose_limit = 12

// What a plan costs, without any surcharge, and its number of stops.
data Score { total: Amount, stops: Size }

// It's for the destination and the time price of the trip that it was made with.
pub type Planner { pub readonly network: read Network, bounds: Bounds }

pub fn Planner.new(network: Network, trip: Trip) -> Planner {
  proved require trip.makes_sense(network)
  claim result.serves(trip) and identical(result.network, network)

  Planner { network, bounds: Bounds(network, trip.destination, trip.time_price) }
}

// Returns none if the trip has no plan.
pub fn Planner.fewest_stops(self, trip: Trip) -> Size? {
  proved require @serves(trip)
  claim (result is not none) == has_plan(@network, trip)

  plan = try @search_for(trip, :any_plan)
  plan.purchases().size
}

// Returns none if there's no plan whose total an Int can hold. The fewest stops that any plan has
// only decide how to search.
//
// A stop limit multiplies the labels, since each count of stops needs its own. So there are three
// shortcuts to try before a plain search. Each gives a best plan, or leaves the trip to the next.
pub fn Planner.cheapest_plan(self, trip: Trip, fewest_stops: Size) -> Plan? {
  proved require @serves(trip)
  claim is_cheapest_or_none(@network, trip, result)

  limit = trip.max_stops else return @search_for(trip, :cheapest_plan)

  // 1. On a long trip under a tight limit, searches from the destination rule most counts out.
  if @is_long_and_tight(limit, fewest_stops)
      and steering.try_from_the_end(@query(trip, :cheapest_plan)) is some(found) {
    return found.plan
  }

  // 2. If the best plan of all keeps to the limit anyway, the stops don't have to be counted.
  unlimited = try @search_for(Trip { ..trip, max_stops: none }, :cheapest_plan)
  score = Score { total: unlimited.total, stops: unlimited.purchases().size }
  if score.stops <= limit { return unlimited }

  // 3. If the limit leaves many stops to spare, a forecast rules most counts out.
  if @has_many_spare_stops(trip, limit) and @best_forecast(trip, limit, score) is some(forecast) {
    return @cheapest_plan_by(forecast, trip, limit)
  }

  // With few to spare, each node only has a few counts to try.
  @search_for(trip, :cheapest_plan)
}

// For a trip whose own tank is too small. Returns none if no tank is enough.
pub fn Planner.smallest_tank(self, trip: Trip) -> Amount? {
  proved require @serves(trip) and not has_plan(@network, trip)
  claim is_smallest_tank(@network, trip, result)

  proof larger_tanks_keep_plans(@network, trip)
  var too_small: Amount = trip.tank, enough: Amount = Int.max_value()
  if @fewest_stops(Trip { ..trip, tank: enough }) is none { return none }
  while enough - too_small > 1 {
    invariant trip.tank <= too_small < enough
    invariant has_plan(@network, Trip { ..trip, tank: enough })
    invariant not has_plan(@network, Trip { ..trip, tank: too_small })

    tank = too_small + (enough - too_small) / 2
    if @fewest_stops(Trip { ..trip, tank }) is none { too_small = tank } else { enough = tank }
  }

  enough
}

// Makes one search, with no budget or forecast.
fn Planner.search_for(self, trip: Trip, goal: Goal) -> Plan? {
  proved require @serves(trip)

  found = try steering.run(@query(trip, goal))
  found.plan
}

// Whether to start with a search from the destination. Where roads have fees, any slow search gets
// help from that end anyway.
fn Planner.is_long_and_tight(self, limit: Amount, fewest_stops: Size) -> Bool {
  @bounds.road_costs is none and fewest_stops >= many_stops and limit - fewest_stops < loose_limit
}

// Whether a whole tank at each stop would cover the shortest route, with many of them left over.
fn Planner.has_many_spare_stops(self, trip: Trip, limit: Amount) -> Bool {
  proved require @serves(trip)

  stops = limit - many_spare_stops
  most = trip.start_level - trip.last_level() + i128(stops) * (trip.tank - trip.reserve)
  stops >= 0 and most >= @bounds.distances[trip.origin]
}

// Raises the budget until there's a plan. The first is the least that the forecast allows, which is
// usually enough. The smaller the budget, the more labels the forecast rules out.
fn Planner.cheapest_plan_by(self, forecast: Forecast, trip: Trip, limit: Amount) -> Plan? {
  proved require @serves(trip) and forecast.is_sound(@network, trip)
  claim is_cheapest_or_none(@network, trip, result)

  var budget = Amount.of(forecast.total - i128(forecast.surcharge) * limit) else 0
  var raise = forecast.surcharge / 256 + 1
  loop {
    decreases Int.max_value() - budget

    query = Query { ..@query(trip, :cheapest_plan), budget }
    if steering.run(query, forecast) is some(found) { return found.plan }
    if budget == Int.max_value() { return none }
    budget = budget.saturating_add(raise)
    raise = raise.saturating_mul(4)
  }
}

// The best forecast is from the surcharge that leads to just as many stops as the limit allows.
// This closes in on that from a plan on either side, by trying the surcharge at which the two would
// tie. Any other only makes the search slower.
fn Planner.best_forecast(self, trip: Trip, limit: Amount, cheapest: Score) -> Forecast? {
  proved require @serves(trip) and cheapest.stops > limit
  claim if result is some(forecast) { forecast.is_sound(@network, trip) }

  // Starting from this makes the first surcharge the largest that leaves a total an Int can hold.
  var within = Score { total: Int.max_value(), stops: 0 }, over = cheapest
  loop {
    decreases over.stops - within.stops

    surcharge = try Amount.of((within.total - over.total) / (over.stops - within.stops))
    (forecast, score) = try @forecast(trip, surcharge)
    if score.stops == limit or not within.stops < score.stops < over.stops { return forecast }
    if score.stops > limit { over = score } else { within = score }
  }
}

// Returns a forecast, and the score of the plan that's best with this surcharge.
fn Planner.forecast(self, trip: Trip, surcharge: Amount) -> (Forecast, Score)? {
  proved require @serves(trip)
  claim if result is some((forecast, _)) { forecast.is_sound(@network, trip) }

  unlimited = Trip { ..trip, max_stops: none }
  Found { plan, labels } = try steering.run(@query(unlimited, :surcharged(surcharge)))
  forecast = Forecast { surcharge, total: plan.total, labels }
  stops = plan.purchases().size
  (forecast, Score { total: plan.total - surcharge * stops, stops })
}

fn Planner.query(self, trip: Trip, goal: Goal) -> Query {
  Query { network: @network, bounds: @bounds, trip, goal }
}

pub spec fn Planner.serves(self, trip: Trip) -> Bool {
  trip.makes_sense(@network) and @bounds.is_sound(@network, trip.destination, trip.time_price)
}

spec fn is_cheapest_or_none(network: Network, trip: Trip, answer: Plan?) -> Bool {
  plan = answer else return is_every_total_too_large(network, trip)
  is_right_plan(network, trip, plan)
    and is_best_plan(network, trip, plan)
    and is_most_direct(network, trip, plan)
}

// Whether the second trip differs only in its stop limit, and in having a tank that's no smaller.
spec fn has_more_room(trip: Trip, other: Trip) -> Bool {
  other.tank >= trip.tank and other == Trip { ..trip, tank: other.tank, max_stops: other.max_stops }
}

proof fn more_room_keeps_steps(
  network: Network,
  trip: Trip,
  other: Trip,
  node: Int,
  level: Int,
  steps: [Step],
) {
  require has_more_room(trip, other) and can_finish(network, trip, node, level, steps)
  claim can_finish(network, other, node, level, steps)
}

proof fn more_room_keeps_plans(network: Network, trip: Trip, other: Trip) {
  require has_more_room(trip, other)
  claim every steps: List<Step> {
    if can_finish(network, trip, trip.origin, trip.start_level, steps) {
      can_finish(network, other, trip.origin, trip.start_level, steps)
    }
  } by {
    more_room_keeps_steps(network, trip, other, trip.origin, trip.start_level, steps)
  }
}

proof fn larger_tanks_keep_plans(network: Network, trip: Trip) {
  claim every small: Int {
    every large: Int {
      if small <= large and has_plan(network, Trip { ..trip, tank: small }) {
        has_plan(network, Trip { ..trip, tank: large })
      }
    }
  } by {
    more_room_keeps_plans(network, Trip { ..trip, tank: small }, Trip { ..trip, tank: large })
  }
}
