// Says what the rest of a trip has to cost, if only so many stops are left.
//
// It comes from a search that had no stop limit, but a surcharge on each stop. That found no plan
// for less than its total, so the rest of the way from any of its labels costs at least the total
// less the label's cost. Of that, the surcharges can only account for one at each stop that's left.
import ./label { Label }
import ./network { Amount, Network }
import ./position { Position, is_covered }
import ./rules { is_within_limit, stop_count, total_cost }
import ./trip { Trip }

// The labels are those that the search settled at each node. Their costs include the surcharges, as
// the total does.
pub data Forecast { surcharge: Amount, total: Amount, labels: List<List<Label>> }

// Returns a level below which no plan that keeps to the budget needs this label, or none if that's
// so at every level.
pub fn Forecast.first_hopeful_level(self, label: Label, trip: Trip, budget: Amount) -> Amount? {
  proved require label.node < @labels.size and label.level <= label.top_level
  claim if result is some(level) { label.level <= level <= label.top_level }
  claim @rules_out_below(label, result else label.top_level + 1, trip, budget)

  limit = trip.max_stops else return label.level

  // This is how much more the label may have cost than one of the forecast's.
  allowance = i128(budget) - @total + @surcharge * (i128(limit) - label.stops)
  var level = label.level
  for other in @labels[label.node] {
    invariant label.level <= level <= label.top_level
      and @rules_out_below(label, level, trip, budget)

    // The two ends of a stretch decide, as they do in first_useful_level.
    top = min(other.top_level, label.top_level)
    if level <= top
        and label.cost_at(level) - other.cost_at(level) > allowance
        and label.cost_at(top) - other.cost_at(top) > allowance {
      proof exceeds_on_stretch(label, other, level, top, allowance)
      if top == label.top_level { return none }
      level = top + 1
    }
  }

  level
}

// Whether no way of finishing from one of the labels costs less than the total.
pub spec fn Forecast.is_sound(self, network: Network, trip: Trip) -> Bool {
  @labels.size == network.node_count() and every rival: Position {
    if rival.can_finish(network, trip) { @holds_for(rival, trip.time_price) }
  }
}

pub spec fn Forecast.holds_for(self, rival: Position, time_price: Int) -> Bool {
  if not 0 <= rival.node < @labels.size { return true }
  rest = total_cost(rival.rest, time_price) + @surcharge * stop_count(rival.rest)
  every label in @labels[rival.node] {
    if rival.level <= label.top_level { label.exact_cost_at(rival.level) + rest >= @total }
  }
}

// Whether a rival has paid too much to finish within both the budget and the stop limit.
pub spec fn Forecast.rules_out(self, rival: Position, trip: Trip, budget: Int) -> Bool {
  limit = trip.max_stops else return false
  0 <= rival.node < @labels.size and any other in @labels[rival.node] {
    rest = @total - other.exact_cost_at(rival.level) - @surcharge * (limit - rival.stops)
    rival.level <= other.top_level and rival.paid + rest > budget
  }
}

pub spec fn Forecast.rules_out_below(
  self,
  label: Label,
  level: Int,
  trip: Trip,
  budget: Int,
) -> Bool {
  every rival: Position {
    if is_covered(rival, label, trip) and max(rival.level, label.level) < level {
      @rules_out(rival, trip, budget)
    }
  }
}

// A forecast never rules out a rival that can finish within the budget and the stop limit.
pub proof fn forecast_holds(
  forecast: Forecast,
  network: Network,
  trip: Trip,
  budget: Int,
  rival: Position,
) {
  require forecast.is_sound(network, trip) and rival.can_finish(network, trip)
  require is_within_limit(trip, rival.stops + stop_count(rival.rest))
  require rival.paid + total_cost(rival.rest, trip.time_price) <= budget
  claim not forecast.rules_out(rival, trip, budget)

  // The rest of the rival's plan can't have more stops than are left.
  if trip.max_stops is some(limit) {
    prove forecast.surcharge * stop_count(rival.rest) <= forecast.surcharge * (limit - rival.stops)
  }
}

proof fn exceeds_on_stretch(label: Label, other: Label, low: Int, high: Int, allowance: Int) {
  require label.level <= low <= high
  require label.exact_cost_at(low) - other.exact_cost_at(low) > allowance
  require label.exact_cost_at(high) - other.exact_cost_at(high) > allowance
  claim every level: Int {
    if low <= max(level, label.level) <= high {
      label.exact_cost_at(level) - other.exact_cost_at(level) > allowance
    }
  }
}
