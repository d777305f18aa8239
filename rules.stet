// What it means for a plan to be valid, and what one costs. The claims are written in these terms,
// which are never compiled.
import ./network { Network }
import ./trip { Plan, Purchase, Step, Trip }

pub spec fn is_right_plan(network: Network, trip: Trip, plan: Plan) -> Bool {
  is_valid_plan(network, trip, plan.steps)
    and plan.origin == trip.origin
    and plan.time_price == trip.time_price
    and plan.total == total_cost(plan.steps, trip.time_price)
    and has_no_odd_amounts(trip, plan.steps)
}

pub spec fn is_valid_plan(network: Network, trip: Trip, steps: [Step]) -> Bool {
  can_finish(network, trip, trip.origin, trip.start_level, steps)
    and is_within_limit(trip, stop_count(steps))
}

// Whether a vehicle that's at this node, with this level, gets to the destination by these steps,
// and ends with enough.
pub spec fn can_finish(network: Network, trip: Trip, node: Int, level: Int, steps: [Step]) -> Bool {
  if not trip.reserve <= level <= trip.tank { return false }
  step = steps.first() else return node == trip.destination and level >= trip.end_level
  can_take(network, node, level, step)
    and can_finish(network, trip, node_after(step), level + level_change(step), steps[1..])
}

pub spec fn can_take(network: Network, node: Int, level: Int, step: Step) -> Bool {
  is_listed(network, step) and match step {
    :drive(road) => road.from == node
    :buy(purchase) => purchase.node == node and purchase.arrival_level == level
  }
}

// Whether a step uses one of the network's roads, or buys at one of its stations on their terms.
pub spec fn is_listed(network: Network, step: Step) -> Bool {
  match step {
    :drive(road) => network.has_road(road)
    :buy(purchase) => network.station(purchase.node) is some(station)
      and station.price == purchase.price
      and station.fee == purchase.fee
      and station.stop_time + station.unit_time * purchase.amount == purchase.time
  }
}

pub spec fn node_after(step: Step) -> Int {
  match step {
    :drive(road) => road.to
    :buy(purchase) => purchase.node
  }
}

pub spec fn level_change(step: Step) -> Int {
  match step {
    :drive(road) => -road.consumption
    :buy(purchase) => purchase.amount
  }
}

pub spec fn step_cost(step: Step, time_price: Int) -> Int {
  claim if time_price >= 0 { result >= 0 }

  match step {
    :drive(road) => road.toll + time_price * road.time
    :buy(purchase) => purchase.price * purchase.amount + purchase.fee + time_price * purchase.time
  }
}

pub spec fn total_cost(steps: [Step], time_price: Int) -> Int {
  steps.sum(step => step_cost(step, time_price))
}

pub spec fn total_fuel(steps: [Step]) -> Int {
  steps.sum(step => if step is :buy(purchase) { purchase.price * purchase.amount } else { 0 })
}

pub spec fn total_stop_fees(steps: [Step]) -> Int {
  steps.sum(step => if step is :buy(purchase) { Int(purchase.fee) } else { 0 })
}

pub spec fn total_tolls(steps: [Step]) -> Int {
  steps.sum(step => if step is :drive(road) { Int(road.toll) } else { 0 })
}

pub spec fn total_time(steps: [Step]) -> Int {
  steps.sum(step => match step {
    :drive(road) => i128(road.time)
    :buy(purchase) => i128(purchase.time)
  })
}

pub spec fn total_consumption(steps: [Step]) -> Int {
  steps.sum(step => if step is :drive(road) { Int(road.consumption) } else { 0 })
}

pub spec fn total_bought(steps: [Step]) -> Int {
  steps.sum(step => if step is :buy(purchase) { Int(purchase.amount) } else { 0 })
}

pub spec fn stop_count(steps: [Step]) -> Int { steps.count(step => step is :buy(_)) }

// The end of each road that's driven, in order.
pub spec fn nodes_reached(steps: [Step]) -> [Size] {
  steps.flat_map(step => if step is :drive(road) { [road.to] } else { [] })
}

pub spec fn purchases_in(steps: [Step]) -> [Purchase] {
  steps.flat_map(step => if step is :buy(purchase) { [purchase] } else { [] })
}

pub spec fn is_within_limit(trip: Trip, stops: Int) -> Bool {
  if trip.max_stops is some(limit) { stops <= limit } else { true }
}

// Whether each stop buys nothing, fills the tank, or buys just enough to get to the next stop or
// the end. The best plan has no stop of the first kind, as proved.stet shows.
pub spec fn has_no_odd_amounts(trip: Trip, steps: [Step]) -> Bool {
  step = steps.first() else return true
  has_no_odd_amounts(trip, steps[1..])
    and if step is :buy(purchase) {
      level = purchase.arrival_level + purchase.amount
      purchase.amount == 0 or level == trip.tank or level == just_enough(trip, steps[1..])
    } else {
      true
    }
}

// The least that gets a vehicle to the first stop, or if there's none, to the end with enough.
pub spec fn just_enough(trip: Trip, steps: [Step]) -> Int {
  claim result >= trip.reserve

  step = steps.first() else return max(trip.end_level, trip.reserve)
  if step is :drive(road) { road.consumption + just_enough(trip, steps[1..]) } else { trip.reserve }
}

// Plans are ranked by what they cost, and then by their number of stops.
pub spec fn is_no_worse(cost: Int, stops: Int, rival_cost: Int, rival_stops: Int) -> Bool {
  cost < rival_cost or (cost == rival_cost and stops <= rival_stops)
}

// No valid plan costs less than this one, or costs the same with fewer stops.
pub spec fn is_best_plan(network: Network, trip: Trip, plan: Plan) -> Bool {
  every rival: List<Step> {
    if is_valid_plan(network, trip, rival) {
      is_no_worse(
        plan.total,
        stop_count(plan.steps),
        total_cost(rival, trip.time_price),
        stop_count(rival),
      )
    }
  }
}

// No valid plan that has no stops, and ties with this one, uses less. A trip that's done at its
// start has no steps, even where roads use nothing.
pub spec fn is_most_direct(network: Network, trip: Trip, plan: Plan) -> Bool {
  (not is_done_at_start(trip) or plan.steps.is_empty()) and every rival: List<Step> {
    if is_valid_plan(network, trip, rival)
        and stop_count(rival) == 0
        and total_cost(rival, trip.time_price) == plan.total {
      total_consumption(plan.steps) <= total_consumption(rival)
    }
  }
}

pub spec fn is_done_at_start(trip: Trip) -> Bool {
  trip.origin == trip.destination and trip.start_level >= trip.end_level
}

pub spec fn has_plan(network: Network, trip: Trip) -> Bool {
  any steps: List<Step> { is_valid_plan(network, trip, steps) }
}

pub spec fn is_every_total_too_large(network: Network, trip: Trip) -> Bool {
  every steps: List<Step> {
    if is_valid_plan(network, trip, steps) { total_cost(steps, trip.time_price) > Int.max_value() }
  }
}

// Whether the tanks that have a plan are just those of this size or more. With none, no tank has
// one.
pub spec fn is_smallest_tank(network: Network, trip: Trip, size: Int?) -> Bool {
  every tank: Int {
    has_plan(network, Trip { ..trip, tank }) == (size is some(least) and tank >= least)
  }
}

pub proof fn cost_has_four_parts(steps: [Step], time_price: Int) {
  claim total_cost(steps, time_price)
    == total_fuel(steps)
      + total_stop_fees(steps)
      + total_tolls(steps)
      + time_price * total_time(steps)
}
