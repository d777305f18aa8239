// Why no plan is better than the one that the search finds.
//
// The search tracks a rival plan at its start, and whenever it settles a label that covers the
// rival, it tracks the rival's next step too. No label is settled at the destination, so somewhere
// along the way the rival is waiting in the queue, behind the label that ends the search.
import ./forecast { Ending, Forecast, forecast_holds }
import ./frontier { Frontier, is_covered }
import ./label { Label }
import ./position { Position, covers }
import ./query { Query }
import ./rules {
  can_finish, can_take, is_no_worse, is_valid_plan, is_within_limit, level_change, step_cost,
  stop_count, total_consumption,
}
import ./trail { Link }
import ./trip { Purchase, Step }

// Whether the search has gone on from everything that it has settled.
pub spec fn is_closed(frontier: Frontier, query: Query) -> Bool {
  frontier.tracks(start_of(query), query) and every rival: Position {
    if frontier.is_settled(rival, query) {
      rival.node != query.trip.destination and tracks_next_steps(frontier, rival, query)
    }
  }
}

pub spec fn tracks_next_steps(frontier: Frontier, rival: Position, query: Query) -> Bool {
  every step: Step {
    if may_take(rival, step, query) { frontier.tracks(after_step(rival, step, query), query) }
  }
}

pub spec fn may_take(rival: Position, step: Step, query: Query) -> Bool {
  can_take(query.network, rival.node, rival.level, step)
    and query.trip.reserve <= rival.level + level_change(step) <= query.trip.tank
}

pub spec fn after_step(rival: Position, step: Step, query: Query) -> Position {
  match step {
    :drive(road) => rival.after_driving(road, query.fee_of(road))
    :buy(purchase) => {
      paid = rival.paid + step_cost(step, query.trip.time_price)
      bought = Position {
        ..rival,
        level: rival.level + purchase.amount,
        stops: rival.stops + 1,
        paid,
      }

      match query.goal {
        :cheapest_plan => bought
        :any_plan => Position { ..bought, paid: rival.paid }
        :surcharged(extra) => Position { ..bought, paid: bought.paid + extra }
      }
    }
  }
}

// The station that the search counts charges a rival just what its purchase costs. If there's none,
// the rival has bought nothing, or paid more than any budget.
pub proof fn stations_count_time(query: Query, node: Size) {
  require query.is_sound()
  claim every rival: Position {
    every purchase: Purchase {
      if rival.node == node and may_take(rival, :buy(purchase), query) {
        moved = after_step(rival, :buy(purchase), query)
        if query.station(node) is some(station) {
          moved == rival.after_buying(purchase.amount, station)
        } else {
          moved.paid >= rival.paid
            and (purchase.amount == 0 or moved.paid - rival.paid > Int.max_value())
        }
      }
    }
  }
}

spec fn start_of(query: Query) -> Position {
  Position { node: query.trip.origin, level: query.trip.start_level, stops: 0, paid: 0 }
}

// If the next link to be settled is at the destination, it's the best. If there's none, no plan is.
pub proof fn no_plan_beats(next: Link?, frontier: Frontier, query: Query) {
  require query.is_sound() and is_closed(frontier, query) and frontier.is_led_by(next, query)
  claim every steps: List<Step> {
    if is_valid_plan(query.network, query.trip, steps) and query.cost_of(steps) <= query.budget {
      next is some(link)
        and is_no_worse(link.label.cost, link.label.stops, query.cost_of(steps), stop_count(steps))
    }
  } by {
    no_ending_beats(next, frontier, query, start_of(query), steps)
  }
}

proof fn no_ending_beats(
  next: Link?,
  frontier: Frontier,
  query: Query,
  rival: Position,
  steps: [Step],
) {
  require query.is_sound() and is_closed(frontier, query) and frontier.is_led_by(next, query)
  require frontier.tracks(rival, query)
  require can_finish(query.network, query.trip, rival.node, rival.level, steps)
  require is_within_limit(query.trip, rival.stops + stop_count(steps))
  require rival.paid + query.cost_of(steps) <= query.budget
  claim next is some(link)
    and is_no_worse(
      link.label.cost,
      link.label.stops,
      rival.paid + query.cost_of(steps),
      rival.stops + stop_count(steps),
    )
  decreases steps.size

  if frontier.is_settled(rival, query) {
    no_ending_beats(next, frontier, query, after_step(rival, steps[0], query), steps[1..])
  } else {
    bounds_hold(query, rival, steps)

    // This rival can finish, so the forecast hasn't ruled it out.
    if query.forecast is some(forecast) {
      forecast_holds(forecast, query.network, query.trip, query.budget, rival, steps)
    }
  }
}

// A search's labels make a sound forecast. Each of them covers a rival that has paid just what it
// has, and that rival can't beat the last link.
pub proof fn labels_make_forecast(forecast: Forecast, last: Link, before: Frontier, query: Query) {
  require query.is_sound() and is_closed(before, query) and before.is_led_by(last, query)
  require query.is_unrestricted() and query.goal == :surcharged(forecast.surcharge)
  require forecast.total == last.label.cost and forecast.labels.size == query.network.node_count()
  require every rival: Position {
    if 0 <= rival.node < forecast.labels.size
        and (any label in forecast.labels[rival.node] { covers(label, rival, query.trip) }) {
      before.is_settled(rival, query) or is_covered(rival, last.label, query)
    }
  }

  claim forecast.is_sound(query.network, query.trip)

  prove every ending: Ending {
    every label: Label {
      if 0 <= ending.node < forecast.labels.size
          and forecast.labels[ending.node].has(label)
          and ending.level <= label.top_level
          and can_finish(query.network, query.trip, ending.node, ending.level, ending.steps) {
        label.exact_cost_at(ending.level) + query.cost_of(ending.steps) >= last.label.cost
      }
    }
  } by {
    spec paid = label.exact_cost_at(ending.level)
    spec rival = Position { node: ending.node, level: ending.level, stops: label.stops, paid }
    if before.is_settled(rival, query) and paid + query.cost_of(ending.steps) <= query.budget {
      no_ending_beats(last, before, query, rival, ending.steps)
    }
  }
}

// If some plan has no stops, and ties with the next link to be settled, that link is on course to
// have as much left as it.
pub proof fn no_road_is_shorter(next: Link, frontier: Frontier, query: Query) {
  require query.is_sound() and is_closed(frontier, query) and frontier.is_led_by(next, query)
  require next.label.cost <= query.budget
  claim every steps: List<Step> {
    if is_valid_plan(query.network, query.trip, steps)
        and stop_count(steps) == 0
        and query.cost_of(steps) == next.label.cost {
      next.label.stops == 0
        and query.shortfall_of(next.label)
          <= query.trip.reserve + total_consumption(steps) - query.trip.start_level
    }
  } by {
    no_ending_is_shorter(next, frontier, query, start_of(query), steps)
  }
}

proof fn no_ending_is_shorter(
  next: Link,
  frontier: Frontier,
  query: Query,
  rival: Position,
  steps: [Step],
) {
  require query.is_sound() and is_closed(frontier, query) and frontier.is_led_by(next, query)
  require frontier.tracks(rival, query)
  require can_finish(query.network, query.trip, rival.node, rival.level, steps)
  require rival.stops == 0 and stop_count(steps) == 0
  require rival.paid + query.cost_of(steps) == next.label.cost <= query.budget
  claim next.label.stops == 0
    and query.shortfall_of(next.label)
      <= query.trip.reserve + total_consumption(steps) - rival.level
  decreases steps.size

  if frontier.is_settled(rival, query) {
    no_ending_is_shorter(next, frontier, query, after_step(rival, steps[0], query), steps[1..])
  } else {
    bounds_hold(query, rival, steps)

    // This rival can finish, so the forecast hasn't ruled it out.
    if query.forecast is some(forecast) {
      forecast_holds(forecast, query.network, query.trip, query.budget, rival, steps)
    }
  }
}

// Any way of finishing costs as much as the estimate, and has enough stops to cover the distance.
proof fn bounds_hold(query: Query, rival: Position, steps: [Step]) {
  require query.is_sound() and can_finish(query.network, query.trip, rival.node, rival.level, steps)
  claim query.least_total_of(rival) <= rival.paid + query.cost_of(steps)
  claim rival.level + stop_count(steps) * (query.trip.tank - query.trip.reserve)
    >= query.level_needed(rival.node)
  claim query.trip.reserve + total_consumption(steps) >= query.level_needed(rival.node)
  decreases steps.size

  if steps.first() is some(step) {
    one_step_keeps_bounds(query, rival, step)
    bounds_hold(query, after_step(rival, step, query), steps[1..])
  }
}

proof fn one_step_keeps_bounds(query: Query, rival: Position, step: Step) {
  require query.is_sound() and may_take(rival, step, query)

  spec moved = after_step(rival, step, query)
  claim query.least_total_of(rival) <= query.least_total_of(moved)
  claim query.level_needed(rival.node)
    <= query.level_needed(moved.node) + max(-level_change(step), 0)
}
