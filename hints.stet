// What a search is told about the rest of a trip, beyond its bounds. Hints only save work, so a
// search can be given better ones as it goes on.
import ./forecast { Forecast, forecast_holds }
import ./label { Label }
import ./lookahead { Lookahead }
import ./network { Amount }
import ./optimality { bounds_hold }
import ./position { Position, buying_early_saves_nothing, is_covered }
import ./query { Query }
import ./stop_costs { StopCosts, costs_allow_rival }

pub data Hints {
  forecast: read Forecast? = none,
  stop_costs: read StopCosts? = none,
  costs_ahead: Lookahead? = none,
  stops_ahead: Lookahead? = none,
}

// The lowest of a label's levels that the forecast doesn't rule out.
pub fn Hints.first_hopeful_level(self, label: Label, query: Query) -> Amount? {
  proved require query.is_sound() and @suit(query) and query.admits(label)
  claim if result is some(level) { label.level <= level <= label.top_level }
  claim every rival: Position {
    if is_covered(rival, label, query.trip) {
      query.is_hopeless(rival) or (result is some(level) and level <= max(rival.level, label.level))
    }
  } by {
    // A rival with hope can finish within the budget, so the forecast can't rule it out.
    if @forecast is some(forecast) and not query.is_hopeless(rival) {
      forecast_holds(forecast, query.network, query.trip, query.budget, rival)
    }
  }

  forecast = @forecast else return label.level
  forecast.first_hopeful_level(label, query.trip, query.budget)
}

// The least that a plan can cost if it's at a label's node with this level or more. It's none if
// there's no such plan, or none within the budget.
pub inline fn Hints.least_total(self, label: Label, level: Amount, query: Query) -> Amount? {
  proved require query.is_sound() and @suit(query) and query.admits(label)
  proved require label.level <= level <= label.top_level
  claim every rival: Position {
    if query.has_rival(label, level, rival) {
      result is some(total) and query.is_ahead_of(rival, total, label.stops)
    }
  }

  var total = try query.least_total(label, level)
  if @stops_ahead is some(lookahead) and not lookahead.has_stops_enough(label, query) {
    return none
  }

  if @stop_costs is some(costs) {
    if label.level == label.top_level {
      total = try Amount.of(max(least_total_at_one_level(label, costs, query), total))
    } else if level < query.level_to_finish(label.node) {
      total = try Amount.of(max(least_total_if_short(label, level, costs, query), total))
    }
  }

  if @costs_ahead is some(lookahead) {
    total = try Amount.of(max(lookahead.least_total(label, level, query), total))
  }

  if total <= query.budget { total } else { none }
}

// Until its first stop, a label has only one level.
fn least_total_at_one_level(label: Label, costs: StopCosts, query: Query) -> i128 {
  proved require query.is_sound() and query.admits(label) and are_for(costs, query)
  proved require label.level == label.top_level
  claim every rival: Position {
    if query.has_rival(label, label.level, rival) { query.is_floor(result, label, rival) }
  } by {
    if query.has_rival(label, label.level, rival) {
      costs_allow_rival(costs, query.network, query.bounds, query.trip, rival, label.level)
    }
  }

  spare = label.level - query.trip.last_level()
  rest =
    costs.cost_with_tradeoff(label.node, spare, query.level_to_finish(label.node) - label.level)
  rest - i128(query.bounds.lowest_price) * spare + label.cost
}

// A label that's short at this level has to stop again, or buy more at its last stop. The total for
// a mix of those only bends downward as the level rises, so the two ends decide.
fn least_total_if_short(label: Label, level: Amount, costs: StopCosts, query: Query) -> i128 {
  proved require query.is_sound() and query.admits(label) and are_for(costs, query)
  proved require label.level <= level <= label.top_level and level < query.level_needed(label.node)
  claim every rival: Position {
    if query.has_rival(label, level, rival) { query.is_floor(result, label, rival) }
  } by {
    if query.has_rival(label, level, rival) { ends_decide(label, level, costs, query, rival) }
  }

  needed = query.level_to_finish(label.node)
  top = Int(min(label.top_level, needed))
  by_stopping = min(
    least_total_by_stop(label, level, costs, query),
    least_total_by_stop(label, top, costs, query),
  )

  if top < needed { return by_stopping }
  min(by_stopping, label.cost_at(top) + query.least_rest(label.node, top))
}

fn least_total_by_stop(label: Label, level: Amount, costs: StopCosts, query: Query) -> i128 {
  proved require query.is_sound() and query.admits(label) and costs.fits(query.network)
  proved require level <= query.level_needed(label.node)
  claim result == label.exact_cost_at(level) + rest_by_stop(label.node, level, costs, query)

  spare = level - query.trip.last_level()
  shortage = i128(query.bounds.distances[label.node]) - spare
  label.cost_at(level)
    + costs.cost_by_stopping(label.node, shortage)
    - i128(query.bounds.lowest_price) * spare
}

// Whether each hint is true, and is about what this query looks for.
pub spec fn Hints.suit(self, query: Query) -> Bool {
  (@forecast is none or (@forecast is some(forecast) and is_forecast_for(forecast, query)))
    and (@stop_costs is none or (@stop_costs is some(costs) and are_for(costs, query)))
    and (@costs_ahead is none or (@costs_ahead is some(ahead) and ahead.has_costs_for(query)))
    and (@stops_ahead is none or (@stops_ahead is some(ahead) and ahead.has_stops_for(query)))
}

spec fn is_forecast_for(forecast: Forecast, query: Query) -> Bool {
  query.direction is :forward
    and query.goal is :cheapest_plan
    and forecast.is_sound(query.network, query.trip)
}

spec fn are_for(costs: StopCosts, query: Query) -> Bool {
  query.direction is :forward
    and query.goal is not :any_plan
    and costs.is_sound(query.network, query.bounds, query.trip)
}

spec fn rest_by_stop(node: Int, level: Int, costs: StopCosts, query: Query) -> Int {
  costs.exact_cost_by_stopping(node, query.level_needed(node) - level)
    - query.bounds.lowest_price * (level - query.trip.last_level())
}

// A rival pays no less than the label would by stopping again at one end of its levels, or else by
// buying all that it needs at its last stop.
proof fn ends_decide(label: Label, level: Int, costs: StopCosts, query: Query, rival: Position) {
  spec needed = query.level_needed(label.node)
  spec top = min(label.top_level, needed)
  spec at_level = label.exact_cost_at(level) + rest_by_stop(label.node, level, costs, query)
  spec at_top = label.exact_cost_at(top) + rest_by_stop(label.node, top, costs, query)
  spec with_no_stop = label.exact_cost_at(top) + query.least_rest_of(label.node, top)

  require query.is_sound() and query.admits(label) and are_for(costs, query)
  require query.has_rival(label, level, rival) and label.level <= level < needed

  claim query.is_floor(min(at_level, at_top), label, rival)
    or (top == needed and query.is_floor(with_no_stop, label, rival))

  if rival.level >= needed {
    bounds_hold(query, rival)
    buying_early_saves_nothing(label, needed, rival.level, needed, query.lowest_price())
  } else {
    prove rest_by_stop(rival.node, rival.level, costs, query) <= query.cost_of(rival.rest)
    if rival.level >= level {
      least_is_at_an_end(
        label.price - query.bounds.lowest_price,
        costs.markups[label.node],
        costs.marked_up_units,
        needed - top,
        needed - rival.level,
        needed - level,
      )
    }
  }
}

// A shortage costs a markup up to some size, and saves what the last stop would have charged.
proof fn least_is_at_an_end(
  saving: Int,
  markup: Int,
  size: Int,
  low: Int,
  shortage: Int,
  high: Int,
) {
  require markup >= 0 and low <= shortage <= high
  claim markup * min(shortage, size) - saving * shortage
    >= min(markup * min(low, size) - saving * low, markup * min(high, size) - saving * high)
}
