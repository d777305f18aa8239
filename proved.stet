// What must never happen to a driver. These are worded without the rules in rules.stet, so that a
// slip there would show. This file is only here for its proofs, and users can't import it.
import ./fillup { Network, Plan, Purchase, Road, Step, Trip, plan_trip }
import ./rules

// The tank never runs below its reserve or overflows, at any point of the trip.
pub proof fn the_level_stays_in_range(network: Network, trip: Trip) {
  claim if plan_trip(network, trip) returns :planned(plan) {
    every done in 0..=plan.steps.size {
      trip.reserve <= trip.start_level + gained(plan.steps[..done]) <= trip.tank
    }
  }

  if plan_trip(network, trip) returns :planned(plan) {
    levels_are_in_range(network, trip, trip.origin, trip.start_level, plan.steps)
  }
}

// Nothing is bought where no price is listed, or on other terms than the station's.
pub proof fn purchases_are_listed(network: Network, trip: Trip) {
  claim if plan_trip(network, trip) returns :planned(plan) {
    every purchase in plan.purchases() {
      network.station(purchase.node) is some(station)
        and station.price == purchase.price
        and station.fee == purchase.fee
        and station.stop_time + station.unit_time * purchase.amount == purchase.time
    }
  }

  if plan_trip(network, trip) returns :planned(plan) {
    steps_are_listed(network, trip, trip.origin, trip.start_level, plan.steps)
  }
}

// The driver pays just what their purchases, tolls and time add up to, and stops no more than they
// allowed.
pub proof fn the_bill_adds_up(network: Network, trip: Trip) {
  claim if plan_trip(network, trip) returns :planned(plan) {
    purchases = plan.purchases()
    plan.total
        == purchases.sum(purchase => purchase.price * purchase.amount + purchase.fee)
          + tolls_paid(plan.steps)
          + trip.time_price * time_taken(plan.steps)
      and purchases.size <= (trip.max_stops else purchases.size)
  }

  if plan_trip(network, trip) returns :planned(plan) {
    rules.cost_has_four_parts(plan.steps, trip.time_price)
  }
}

// No stop is for nothing. Each one fills the tank, or else the vehicle is down to its reserve when
// it gets to the next stop or to the destination.
pub proof fn each_stop_fills_up_or_buys_just_enough(network: Network, trip: Trip) {
  claim if plan_trip(network, trip) returns :planned(plan) {
    every purchase in plan.purchases() { purchase.amount > 0 }
  }

  claim if plan_trip(network, trip) returns :planned(plan) {
    leaves_full_or_arrives_low(trip, plan.purchases(), trip.start_level + gained(plan.steps))
  }

  if plan_trip(network, trip) returns :planned(plan) {
    best_plans_buy_something(network, trip, plan)
    amounts_are_natural(network, trip, trip.origin, trip.start_level, plan.steps)
  }
}

// A driver who could get there on what's in the tank is only made to stop, or sent a longer way,
// if that saves money.
pub proof fn no_needless_stop_or_detour(network: Network, trip: Trip, roads: [Road]) {
  spec left = trip.start_level - roads.sum(road => road.consumption)
  spec fees = roads.sum(road => road.toll + trip.time_price * road.time)

  require trip.makes_sense(network) and is_path(network, trip.origin, roads, trip.destination)
  require left >= trip.reserve and fees <= Int.max_value()

  claim plan_trip(network, trip) returns :planned(plan)
    and plan.total <= fees
    and if plan.total == fees {
      plan.purchases().is_empty() and trip.start_level + gained(plan.steps) >= left
    } else {
      true
    }

  paths_are_plans(network, trip, trip.origin, trip.start_level, roads)
  spec rival = roads.map(road => Step.drive(road))

  // This saves the prover a long search for the plan that rules the other outcomes out.
  prove rules.is_valid_plan(network, trip, rival)
    and rules.has_plan(network, Trip { ..trip, tank: trip.tank })
  if plan_trip(network, trip) returns :planned(plan) { gains_without_stops(plan.steps) }
}

// A driver who is already there is told to stay put.
pub proof fn no_trip_in_a_circle(network: Network, trip: Trip) {
  require trip.makes_sense(network) and trip.origin == trip.destination
  claim plan_trip(network, trip) returns :planned(plan)
    and plan.steps.is_empty()
    and plan.total == 0

  no_needless_stop_or_detour(network, trip, [])
}

// A driver who follows the route sets out from the origin, always has a road to its next node,
// passes each station that they're to buy at, and ends up at the destination.
pub proof fn the_route_can_be_driven(network: Network, trip: Trip) {
  claim if plan_trip(network, trip) returns :planned(plan) {
    route = plan.route()
    leads_along_roads(network, route, trip.origin, trip.destination)
      and every purchase in plan.purchases() { route.has(purchase.node) }
  }

  if plan_trip(network, trip) returns :planned(plan) {
    nodes_are_joined(network, trip, plan.origin, trip.start_level, plan.steps)
    stops_are_passed(network, trip, plan.origin, trip.start_level, plan.steps)
  }
}

spec fn leads_along_roads(network: Network, route: [Size], from: Int, to: Int) -> Bool {
  route.first() == from and route.last() == to and every at in 1..route.size {
    any road: Road {
      network.has_road(road) and road.from == route[at - 1] and road.to == route[at]
    }
  }
}

spec fn is_path(network: Network, from: Int, roads: [Road], to: Int) -> Bool {
  road = roads.first() else return from == to
  network.has_road(road) and road.from == from and is_path(network, road.to, roads[1..], to)
}

spec fn leaves_full_or_arrives_low(trip: Trip, purchases: [Purchase], last_level: Int) -> Bool {
  every at, purchase in purchases {
    purchase.arrival_level + purchase.amount == trip.tank
      or next_arrival(purchases[at + 1..], last_level) == trip.reserve
  }
}

spec fn next_arrival(purchases: [Purchase], last_level: Int) -> Int {
  if purchases.first() is some(next) { next.arrival_level } else { last_level }
}

// What was bought, less what was used.
spec fn gained(steps: [Step]) -> Int {
  steps.sum(step => match step {
    :drive(road) => -road.consumption
    :buy(purchase) => Int(purchase.amount)
  })
}

spec fn tolls_paid(steps: [Step]) -> Int {
  steps.sum(step => if step is :drive(road) { Int(road.toll) } else { 0 })
}

spec fn time_taken(steps: [Step]) -> Int {
  steps.sum(step => match step {
    :drive(road) => i128(road.time)
    :buy(purchase) => i128(purchase.time)
  })
}

proof fn levels_are_in_range(network: Network, trip: Trip, node: Int, level: Int, steps: [Step]) {
  require rules.can_finish(network, trip, node, level, steps)
  claim every done in 0..=steps.size { trip.reserve <= level + gained(steps[..done]) <= trip.tank }
}

proof fn steps_are_listed(network: Network, trip: Trip, node: Int, level: Int, steps: [Step]) {
  require rules.can_finish(network, trip, node, level, steps)
  claim every step in steps { rules.is_listed(network, step) }
}

proof fn nodes_are_joined(network: Network, trip: Trip, node: Size, level: Int, steps: [Step]) {
  require rules.can_finish(network, trip, node, level, steps)
  claim leads_along_roads(network, [node] + rules.nodes_reached(steps), node, trip.destination)
}

proof fn stops_are_passed(network: Network, trip: Trip, node: Size, level: Int, steps: [Step]) {
  require rules.can_finish(network, trip, node, level, steps)
  claim every step in steps {
    if step is :buy(purchase) {
      purchase.node == node or rules.nodes_reached(steps).has(purchase.node)
    }
  }
}

// Otherwise the same plan without that stop would be better.
proof fn best_plans_buy_something(network: Network, trip: Trip, plan: Plan) {
  require rules.is_right_plan(network, trip, plan) and rules.is_best_plan(network, trip, plan)
  require trip.time_price >= 0
  claim every at, step in plan.steps {
    if step is :buy(purchase) { purchase.amount > 0 }
  } by {
    empty_stops_can_go(network, trip, trip.origin, trip.start_level, plan.steps, at)
  }
}

proof fn empty_stops_can_go(
  network: Network,
  trip: Trip,
  node: Int,
  level: Int,
  steps: [Step],
  at: Int,
) {
  require rules.can_finish(network, trip, node, level, steps) and 0 <= at < steps.size
  require trip.time_price >= 0
  claim if steps[at] is :buy(purchase) and purchase.amount == 0 {
    rules.can_finish(network, trip, node, level, steps.without(at))
      and rules.total_cost(steps.without(at), trip.time_price)
        <= rules.total_cost(steps, trip.time_price)
      and rules.stop_count(steps.without(at)) < rules.stop_count(steps)
  }

  if at > 0 {
    empty_stops_can_go(
      network,
      trip,
      rules.node_after(steps[0]),
      level + rules.level_change(steps[0]),
      steps[1..],
      at - 1,
    )
  }
}

proof fn amounts_are_natural(network: Network, trip: Trip, node: Int, level: Int, steps: [Step]) {
  require rules.can_finish(network, trip, node, level, steps)
    and rules.has_no_odd_amounts(trip, steps)
  require every step in steps {
    if step is :buy(purchase) { purchase.amount > 0 }
  }

  claim next_arrival(rules.purchases_in(steps), level + gained(steps))
    == level - rules.first_leg(steps)
  claim leaves_full_or_arrives_low(trip, rules.purchases_in(steps), level + gained(steps))

  if steps.first() is some(step) {
    amounts_are_natural(
      network,
      trip,
      rules.node_after(step),
      level + rules.level_change(step),
      steps[1..],
    )
  }
}

proof fn paths_are_plans(network: Network, trip: Trip, node: Int, level: Int, roads: [Road]) {
  require is_path(network, node, roads, trip.destination) and level <= trip.tank

  spec steps = roads.map(road => Step.drive(road))
  spec used = roads.sum(road => road.consumption)
  claim rules.stop_count(steps) == 0
    and rules.total_cost(steps, trip.time_price)
      == roads.sum(road => road.toll + trip.time_price * road.time)
    and rules.total_consumption(steps) == used
  claim if level - used >= trip.reserve { rules.can_finish(network, trip, node, level, steps) }

  if roads.first() is some(road) {
    paths_are_plans(network, trip, road.to, level - road.consumption, roads[1..])
  }
}

proof fn gains_without_stops(steps: [Step]) {
  claim if rules.stop_count(steps) == 0 { gained(steps) == -rules.total_consumption(steps) }
}
