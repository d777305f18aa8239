// Why no plan is better than the one that the search finds.
//
// The search tracks a rival plan at its start, and whenever it settles a label that covers the
// rival, it tracks the rival's next step too. So either the rival is settled all the way, and its
// finish has been tried, or somewhere it's waiting in the queue, behind the best finish.
import ./finish { Finish, beats, has_arrived }
import ./forecast { Forecast }
import ./frontier { Frontier }
import ./label { Label }
import ./position { Position }
import ./query { Query }
import ./rules {
  can_take, is_no_worse, is_valid_plan, level_change, step_cost, stop_count, total_consumption,
}
import ./trip { Purchase, Step }

// Whether the search has gone on from everything that it has settled.
pub spec fn is_closed(frontier: Frontier, best: Finish?, query: Query) -> Bool {
  (every rival: Position {
    if is_at_start(rival, query) { frontier.tracks(rival, query) }
  })
    and every rival: Position {
      if frontier.is_settled(rival, query) {
        tracks_next_steps(frontier, rival, query)
          and (not has_arrived(rival, query) or beats(best, rival, query))
      }
    }
}

pub spec fn tracks_next_steps(frontier: Frontier, rival: Position, query: Query) -> Bool {
  every step: Step {
    if may_take(rival, step, query) { frontier.tracks(after_step(rival, step, query), query) }
  }
}

pub spec fn may_take(rival: Position, step: Step, query: Query) -> Bool {
  can_take(query.network, rival.node, rival.level, step)
    and query.trip.reserve <= rival.level + level_change(step) <= query.trip.tank
}

pub spec fn after_step(rival: Position, step: Step, query: Query) -> Position {
  match step {
    :drive(road) => rival.after_driving(road, query.fee_of(road))
    :buy(purchase) => {
      paid = rival.paid + step_cost(step, query.trip.time_price)
      bought = Position {
        ..rival,
        level: rival.level + purchase.amount,
        stops: rival.stops + 1,
        paid,
      }

      match query.goal {
        :cheapest_plan => bought
        :any_plan => Position { ..bought, paid: rival.paid }
        :surcharged(extra) => Position { ..bought, paid: bought.paid + extra }
      }
    }
  }
}

// Where a rival is once it has taken the first of the steps that it has left, if any.
pub spec fn after_next_step(rival: Position, query: Query) -> Position {
  step = rival.rest.first() else return rival
  after_step(Position { ..rival, rest: rival.rest[1..] }, step, query)
}

// The station that the search counts charges a rival just what its purchase costs. If there's none,
// the rival has bought nothing, or paid more than any budget.
pub proof fn stations_count_time(query: Query, node: Size) {
  require query.is_sound()
  claim every rival: Position {
    every purchase: Purchase {
      if rival.node == node and may_take(rival, :buy(purchase), query) {
        moved = after_step(rival, :buy(purchase), query)
        if query.station(node) is some(station) {
          moved == rival.after_buying(purchase.amount, station)
        } else {
          moved.paid >= rival.paid
            and (purchase.amount == 0 or moved.paid - rival.paid > Int.max_value())
        }
      }
    }
  }
}

spec fn is_at_start(rival: Position, query: Query) -> Bool {
  rival.node == query.trip.origin
    and rival.level <= query.trip.start_level
    and rival.stops == 0
    and rival.paid == 0
}

spec fn start_of(query: Query, rest: [Step]) -> Position {
  Position { node: query.trip.origin, level: query.trip.start_level, stops: 0, paid: 0, rest }
}

// A finish that leads the queue is the best. If there's none, there's no plan.
pub proof fn no_plan_beats(best: Finish?, frontier: Frontier, query: Query) {
  require query.is_sound() and is_closed(frontier, best, query) and frontier.is_led_by(best, query)
  claim every steps: List<Step> {
    if is_valid_plan(query.network, query.trip, steps) and query.cost_of(steps) <= query.budget {
      best is some(Finish { link, total })
        and is_no_worse(total, link.label.stops, query.cost_of(steps), stop_count(steps))
    }
  } by {
    no_rival_beats(best, frontier, query, start_of(query, steps))
  }
}

proof fn no_rival_beats(best: Finish?, frontier: Frontier, query: Query, rival: Position) {
  spec rival_total = rival.paid + query.cost_of(rival.rest)

  require query.is_sound() and is_closed(frontier, best, query) and frontier.is_led_by(best, query)
  require frontier.tracks(rival, query) and query.gets_there(rival) and rival_total <= query.budget

  claim best is some(Finish { link, total })
    and is_no_worse(total, link.label.stops, rival_total, rival.stops + stop_count(rival.rest))

  decreases rival.rest.size

  if frontier.is_settled(rival, query) and not rival.rest.is_empty() {
    no_rival_beats(best, frontier, query, after_next_step(rival, query))
  } else {
    has_hope(query, rival)
  }
}

// A search's labels make a sound forecast. Each of them covers a rival that has paid just what it
// has, and that rival can't beat the best finish.
pub proof fn labels_make_forecast(
  forecast: Forecast,
  best: Finish,
  frontier: Frontier,
  query: Query,
) {
  require query.is_sound() and is_closed(frontier, best, query) and frontier.is_led_by(best, query)
  require query.is_unrestricted() and query.goal == :surcharged(forecast.surcharge)
  require forecast.total == best.total
    and forecast.labels == frontier.settled
    and frontier.serves(query)
  claim forecast.is_sound(query.network, query.trip)

  prove every rival: Position {
    every label: Label {
      if 0 <= rival.node < forecast.labels.size
          and forecast.labels[rival.node].has(label)
          and rival.level <= label.top_level
          and rival.can_finish(query.network, query.trip) {
        label.exact_cost_at(rival.level) + query.cost_of(rival.rest) >= best.total
      }
    }
  } by {
    spec paid = label.exact_cost_at(rival.level)
    if paid + query.cost_of(rival.rest) <= query.budget {
      no_rival_beats(best, frontier, query, Position { ..rival, stops: label.stops, paid })
    }
  }
}

// If some plan has no stops, and ties with the best finish, that finish has as much left as it.
pub proof fn no_road_is_shorter(best: Finish, frontier: Frontier, query: Query) {
  require query.is_sound() and is_closed(frontier, best, query) and frontier.is_led_by(best, query)
  require best.total <= query.budget
  claim every steps: List<Step> {
    if is_valid_plan(query.network, query.trip, steps)
        and stop_count(steps) == 0
        and query.cost_of(steps) == best.total {
      best.link.label.stops == 0
        and query.distance_left_of(best.link.label)
          <= query.trip.reserve + total_consumption(steps) - query.trip.start_level
    }
  } by {
    no_rival_is_shorter(best, frontier, query, start_of(query, steps))
  }
}

proof fn no_rival_is_shorter(best: Finish, frontier: Frontier, query: Query, rival: Position) {
  require query.is_sound() and is_closed(frontier, best, query) and frontier.is_led_by(best, query)
  require frontier.tracks(rival, query) and rival.can_finish(query.network, query.trip)
  require rival.stops == 0 and stop_count(rival.rest) == 0
  require rival.paid + query.cost_of(rival.rest) == best.total <= query.budget
  claim best.link.label.stops == 0
    and query.distance_left_of(best.link.label)
      <= query.trip.reserve + total_consumption(rival.rest) - rival.level
  decreases rival.rest.size

  if frontier.is_settled(rival, query) and not rival.rest.is_empty() {
    no_rival_is_shorter(best, frontier, query, after_next_step(rival, query))
  } else {
    has_hope(query, rival)
  }
}

// No estimate rules out a rival that can finish within the budget and the stop limit.
proof fn has_hope(query: Query, rival: Position) {
  spec rival_total = rival.paid + query.cost_of(rival.rest)

  require query.is_sound() and query.gets_there(rival) and rival_total <= query.budget

  claim not query.is_hopeless(rival) and query.best_case_for(rival) <= rival_total
  claim total_consumption(rival.rest) >= query.distance_from(rival.node)

  bounds_hold(query, rival)
}

// Any way of finishing costs as much as the estimate, and has enough stops to cover the distance.
pub proof fn bounds_hold(query: Query, rival: Position) {
  require query.is_sound() and rival.can_finish(query.network, query.trip)
  claim query.least_rest_of(rival.node, rival.level) <= query.cost_of(rival.rest)
  claim rival.level + stop_count(rival.rest) * (query.trip.tank - query.trip.reserve)
    >= query.level_needed(rival.node)
  claim total_consumption(rival.rest) >= query.distance_from(rival.node)
  decreases rival.rest.size

  if rival.rest.first() is some(step) {
    one_step_keeps_bounds(query, rival, step)
    bounds_hold(query, after_next_step(rival, query))
  }
}

pub proof fn one_step_keeps_bounds(query: Query, rival: Position, step: Step) {
  require query.is_sound() and may_take(rival, step, query)

  spec moved = after_step(rival, step, query)
  claim rival.paid + query.least_rest_of(rival.node, rival.level)
    <= moved.paid + query.least_rest_of(moved.node, moved.level)
  claim query.level_needed(rival.node)
    <= query.level_needed(moved.node) + max(-level_change(step), 0)

  match step {
    :drive(road) => {
      // A road lowers the estimate by no more than its own fee.
      prove query.least_rest_of(rival.node, rival.level)
        <= query.fee_of(road) + query.least_rest_of(road.to, moved.level)
    }
    :buy(purchase) => {
      prove moved.paid - rival.paid >= query.lowest_price() * purchase.amount
    }
  }
}
