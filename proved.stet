// What must never happen to a driver. These are worded without the rules in rules.stet, so that a
// slip there would show. This file is only here for its proofs, and users can't import it.
import ./fillup { Amount, Network, Plan, Purchase, Road, Step, Trip, plan_trip }
import ./rules

// The tank never runs below its reserve or overflows, at any point of the trip.
pub proof fn the_level_stays_in_range(network: Network, trip: Trip) {
  claim if plan_trip(network, trip) returns :planned(plan) {
    every done in 0..=plan.steps.size {
      trip.reserve <= trip.start_level + gained(plan.steps[..done]) <= trip.tank
    }
  }

  if plan_trip(network, trip) returns :planned(plan) {
    levels_are_in_range(network, trip, trip.origin, trip.start_level, plan.steps)
  }
}

// A driver never ends with less than they asked for.
pub proof fn it_ends_with_enough(network: Network, trip: Trip) {
  claim if plan_trip(network, trip) returns :planned(plan) {
    trip.start_level + gained(plan.steps) >= trip.end_level
  }

  if plan_trip(network, trip) returns :planned(plan) {
    levels_are_in_range(network, trip, trip.origin, trip.start_level, plan.steps)
  }
}

// Nothing is bought where no price is listed, or on other terms than the station's.
pub proof fn purchases_are_listed(network: Network, trip: Trip) {
  claim if plan_trip(network, trip) returns :planned(plan) {
    every purchase in plan.purchases() {
      network.station(purchase.node) is some(station)
        and station.price == purchase.price
        and station.fee == purchase.fee
        and station.stop_time + station.unit_time * purchase.amount == purchase.time
    }
  }

  if plan_trip(network, trip) returns :planned(plan) {
    steps_are_listed(network, trip, trip.origin, trip.start_level, plan.steps)
  }
}

// The driver pays just what their purchases, tolls and time add up to, and stops no more than they
// allowed.
pub proof fn the_bill_adds_up(network: Network, trip: Trip) {
  claim if plan_trip(network, trip) returns :planned(plan) {
    purchases = plan.purchases()
    plan.total
        == purchases.sum(purchase => purchase.price * purchase.amount + purchase.fee)
          + tolls_paid(plan.steps)
          + trip.time_price * time_taken(plan.steps)
      and purchases.size <= (trip.max_stops else purchases.size)
  }

  if plan_trip(network, trip) returns :planned(plan) {
    rules.cost_has_four_parts(plan.steps, trip.time_price)
  }
}

// The driver is always given the four parts of the total, and each is what they really pay.
pub proof fn the_parts_add_up(network: Network, trip: Trip) {
  claim if plan_trip(network, trip) returns :planned(plan) {
    plan.bill() returns bill
      and bill.fuel == plan.purchases().sum(purchase => purchase.price * purchase.amount)
      and bill.stop_fees == plan.purchases().sum(purchase => purchase.fee)
      and bill.tolls == tolls_paid(plan.steps)
      and bill.time == trip.time_price * time_taken(plan.steps)
      and plan.total == bill.fuel + bill.stop_fees + bill.tolls + bill.time
  }

  if plan_trip(network, trip) returns :planned(plan) {
    rules.cost_has_four_parts(plan.steps, trip.time_price)
  }
}

// A duration is never cut short. It's only withheld if no Int can hold it, and time is free.
pub proof fn the_duration_is_exact(network: Network, trip: Trip) {
  claim if plan_trip(network, trip) returns :planned(plan) {
    if plan.duration() returns duration {
      duration == time_taken(plan.steps)
    } else {
      time_taken(plan.steps) > Int.max_value() and trip.time_price == 0
    }
  }

  if plan_trip(network, trip) returns :planned(plan) {
    rules.cost_has_four_parts(plan.steps, trip.time_price)
  }
}

// A driver who is told that a trip needs a larger tank, or is impossible, would be told just the
// same with any other tolls, times and prices.
pub proof fn costs_never_change_the_tank(
  network: Network,
  other: Network,
  trip: Trip,
  time_price: Amount,
) {
  require trip.makes_sense(network) and network.node_count() == other.node_count()
  require offers_all_of(other, network) and offers_all_of(network, other)
  claim if plan_trip(network, trip) returns outcome and outcome is not :planned(_) {
    plan_trip(other, Trip { ..trip, time_price }) returns same and same == outcome
  }

  spec repriced = Trip { ..trip, time_price }
  prove every tank: Int {
    rules.has_plan(network, Trip { ..trip, tank })
      == rules.has_plan(other, Trip { ..repriced, tank })
  } by {
    plans_carry_over(network, other, Trip { ..trip, tank }, time_price)
    plans_carry_over(other, network, Trip { ..repriced, tank }, trip.time_price)
  }

  if plan_trip(network, trip) returns :needs_tank(size) {
    prove rules.has_plan(network, Trip { ..trip, tank: size })
  }

  if plan_trip(other, repriced) returns :needs_tank(size) {
    prove rules.has_plan(other, Trip { ..repriced, tank: size })
  }
}

// No stop is for nothing. Each one fills the tank, or else the vehicle is down to its reserve when
// it gets to the next stop. After the last, it ends with its end level, or its reserve if that's
// more.
pub proof fn each_stop_fills_up_or_buys_just_enough(network: Network, trip: Trip) {
  claim if plan_trip(network, trip) returns :planned(plan) {
    every purchase in plan.purchases() { purchase.amount > 0 }
  }

  claim if plan_trip(network, trip) returns :planned(plan) {
    leaves_full_or_arrives_low(trip, plan.purchases(), trip.start_level + gained(plan.steps))
  }

  if plan_trip(network, trip) returns :planned(plan) {
    best_plans_buy_something(network, trip, plan)
    amounts_are_natural(network, trip, trip.origin, trip.start_level, plan.steps)
  }
}

// A driver who could get there with enough on what's in the tank is only made to stop, or sent a
// longer way, if that saves money.
pub proof fn no_needless_stop_or_detour(network: Network, trip: Trip, roads: [Road]) {
  spec left = trip.start_level - roads.sum(road => road.consumption)
  spec fees = roads.sum(road => road.toll + trip.time_price * road.time)

  require trip.makes_sense(network) and is_path(network, trip.origin, roads, trip.destination)
  require left >= trip.reserve and left >= trip.end_level and fees <= Int.max_value()

  claim plan_trip(network, trip) returns :planned(plan)
    and plan.total <= fees
    and if plan.total == fees {
      plan.purchases().is_empty() and trip.start_level + gained(plan.steps) >= left
    } else {
      true
    }

  paths_are_plans(network, trip, trip.origin, trip.start_level, roads)
  spec rival = roads.map(road => Step.drive(road))

  // This saves the prover a long search for the plan that rules the other outcomes out.
  prove rules.is_valid_plan(network, trip, rival)
    and rules.has_plan(network, Trip { ..trip, tank: trip.tank })
  if plan_trip(network, trip) returns :planned(plan) { gains_without_stops(plan.steps) }
}

// A driver who is already there with enough is told to stay put.
pub proof fn no_trip_in_a_circle(network: Network, trip: Trip) {
  require trip.makes_sense(network) and trip.origin == trip.destination
  require trip.start_level >= trip.end_level
  claim plan_trip(network, trip) returns :planned(plan)
    and plan.steps.is_empty()
    and plan.total == 0

  no_needless_stop_or_detour(network, trip, [])
}

// A driver who follows the route sets out from the origin, always has a road to its next node,
// passes each station that they're to buy at, and ends up at the destination.
pub proof fn the_route_can_be_driven(network: Network, trip: Trip) {
  claim if plan_trip(network, trip) returns :planned(plan) {
    route = plan.route()
    leads_along_roads(network, route, trip.origin, trip.destination)
      and every purchase in plan.purchases() { route.has(purchase.node) }
  }

  if plan_trip(network, trip) returns :planned(plan) {
    nodes_are_joined(network, trip, plan.origin, trip.start_level, plan.steps)
    stops_are_passed(network, trip, plan.origin, trip.start_level, plan.steps)
  }
}

spec fn leads_along_roads(network: Network, route: [Size], from: Int, to: Int) -> Bool {
  route.first() == from and route.last() == to and every at in 1..route.size {
    any road: Road {
      network.has_road(road) and road.from == route[at - 1] and road.to == route[at]
    }
  }
}

spec fn is_path(network: Network, from: Int, roads: [Road], to: Int) -> Bool {
  road = roads.first() else return from == to
  network.has_road(road) and road.from == from and is_path(network, road.to, roads[1..], to)
}

spec fn leaves_full_or_arrives_low(trip: Trip, purchases: [Purchase], last_level: Int) -> Bool {
  every at, purchase in purchases {
    purchase.arrival_level + purchase.amount == trip.tank
      or spare_at_next_stop(trip, purchases[at + 1..], last_level) == 0
  }
}

// With no more stops, this is what's to spare at the end.
spec fn spare_at_next_stop(trip: Trip, purchases: [Purchase], last_level: Int) -> Int {
  next = purchases.first() else return min(last_level - trip.end_level, last_level - trip.reserve)
  next.arrival_level - trip.reserve
}

// Whether a network has a road like each of another's, and a station wherever that has one.
spec fn offers_all_of(network: Network, other: Network) -> Bool {
  (every road: Road {
    if other.has_road(road) {
      any twin: Road { network.has_road(twin) and are_alike(twin, road) }
    }
  })
    and every node: Int {
      if other.station(node) is not none { network.station(node) is not none }
    }
}

spec fn are_alike(a: Road, b: Road) -> Bool {
  a.from == b.from and a.to == b.to and a.consumption == b.consumption
}

// The same step, on the terms of a network that has one like it.
spec fn on_terms_of(network: Network, step: Step) -> Step {
  match step {
    :drive(road) => {
      if road.from >= network.node_count() { return step }
      :drive(network.roads_from(road.from).first_where(twin => are_alike(twin, road)) else road)
    }
    :buy(purchase) => {
      station = network.station(purchase.node) else return step
      time = station.stop_time + station.unit_time * purchase.amount
      :buy(Purchase { ..purchase, price: station.price, fee: station.fee, time })
    }
  }
}

// What was bought, less what was used.
spec fn gained(steps: [Step]) -> Int {
  steps.sum(step => match step {
    :drive(road) => -road.consumption
    :buy(purchase) => Int(purchase.amount)
  })
}

spec fn tolls_paid(steps: [Step]) -> Int {
  steps.sum(step => if step is :drive(road) { Int(road.toll) } else { 0 })
}

spec fn time_taken(steps: [Step]) -> Int {
  steps.sum(step => match step {
    :drive(road) => i128(road.time)
    :buy(purchase) => i128(purchase.time)
  })
}

proof fn levels_are_in_range(network: Network, trip: Trip, node: Int, level: Int, steps: [Step]) {
  require rules.can_finish(network, trip, node, level, steps)
  claim every done in 0..=steps.size { trip.reserve <= level + gained(steps[..done]) <= trip.tank }
  claim level + gained(steps) >= trip.end_level
}

proof fn steps_are_listed(network: Network, trip: Trip, node: Int, level: Int, steps: [Step]) {
  require rules.can_finish(network, trip, node, level, steps)
  claim every step in steps { rules.is_listed(network, step) }
}

proof fn nodes_are_joined(network: Network, trip: Trip, node: Size, level: Int, steps: [Step]) {
  require rules.can_finish(network, trip, node, level, steps)
  claim leads_along_roads(network, [node] + rules.nodes_reached(steps), node, trip.destination)
}

proof fn stops_are_passed(network: Network, trip: Trip, node: Size, level: Int, steps: [Step]) {
  require rules.can_finish(network, trip, node, level, steps)
  claim every step in steps {
    if step is :buy(purchase) {
      purchase.node == node or rules.nodes_reached(steps).has(purchase.node)
    }
  }
}

// Otherwise the same plan without that stop would be better.
proof fn best_plans_buy_something(network: Network, trip: Trip, plan: Plan) {
  require rules.is_right_plan(network, trip, plan) and rules.is_best_plan(network, trip, plan)
  require trip.time_price >= 0
  claim every at, step in plan.steps {
    if step is :buy(purchase) { purchase.amount > 0 }
  } by {
    empty_stops_can_go(network, trip, trip.origin, trip.start_level, plan.steps, at)
  }
}

proof fn empty_stops_can_go(
  network: Network,
  trip: Trip,
  node: Int,
  level: Int,
  steps: [Step],
  at: Int,
) {
  require rules.can_finish(network, trip, node, level, steps) and 0 <= at < steps.size
  require trip.time_price >= 0
  claim if steps[at] is :buy(purchase) and purchase.amount == 0 {
    rules.can_finish(network, trip, node, level, steps.without(at))
      and rules.total_cost(steps.without(at), trip.time_price)
        <= rules.total_cost(steps, trip.time_price)
      and rules.stop_count(steps.without(at)) < rules.stop_count(steps)
  }

  if at > 0 {
    empty_stops_can_go(
      network,
      trip,
      rules.node_after(steps[0]),
      level + rules.level_change(steps[0]),
      steps[1..],
      at - 1,
    )
  }
}

proof fn amounts_are_natural(network: Network, trip: Trip, node: Int, level: Int, steps: [Step]) {
  require rules.can_finish(network, trip, node, level, steps)
    and rules.has_no_odd_amounts(trip, steps)
  require every step in steps {
    if step is :buy(purchase) { purchase.amount > 0 }
  }

  claim spare_at_next_stop(trip, rules.purchases_in(steps), level + gained(steps))
    == level - rules.just_enough(trip, steps)
  claim leaves_full_or_arrives_low(trip, rules.purchases_in(steps), level + gained(steps))

  if steps.first() is some(step) {
    amounts_are_natural(
      network,
      trip,
      rules.node_after(step),
      level + rules.level_change(step),
      steps[1..],
    )
  }
}

proof fn paths_are_plans(network: Network, trip: Trip, node: Int, level: Int, roads: [Road]) {
  require is_path(network, node, roads, trip.destination) and level <= trip.tank

  spec steps = roads.map(road => Step.drive(road))
  spec used = roads.sum(road => road.consumption)
  claim rules.stop_count(steps) == 0
    and rules.total_cost(steps, trip.time_price)
      == roads.sum(road => road.toll + trip.time_price * road.time)
    and rules.total_consumption(steps) == used
  claim if level - used >= max(trip.reserve, trip.end_level) {
    rules.can_finish(network, trip, node, level, steps)
  }

  if roads.first() is some(road) {
    paths_are_plans(network, trip, road.to, level - road.consumption, roads[1..])
  }
}

proof fn gains_without_stops(steps: [Step]) {
  claim if rules.stop_count(steps) == 0 { gained(steps) == -rules.total_consumption(steps) }
}

proof fn plans_carry_over(network: Network, other: Network, trip: Trip, time_price: Int) {
  require offers_all_of(other, network)
  claim if rules.has_plan(network, trip) { rules.has_plan(other, Trip { ..trip, time_price }) }

  prove every steps: List<Step> {
    if rules.is_valid_plan(network, trip, steps) {
      rules.has_plan(other, Trip { ..trip, time_price })
    }
  } by {
    steps_carry_over(network, other, trip, time_price, trip.origin, trip.start_level, steps)
  }
}

proof fn steps_carry_over(
  network: Network,
  other: Network,
  trip: Trip,
  time_price: Int,
  node: Int,
  level: Int,
  steps: [Step],
) {
  require offers_all_of(other, network) and rules.can_finish(network, trip, node, level, steps)

  spec twins = steps.map(step => on_terms_of(other, step))
  claim rules.can_finish(other, Trip { ..trip, time_price }, node, level, twins)
  claim rules.stop_count(twins) == rules.stop_count(steps)

  if steps.first() is some(step) {
    step_carries_over(network, other, node, level, step)
    steps_carry_over(
      network,
      other,
      trip,
      time_price,
      rules.node_after(step),
      level + rules.level_change(step),
      steps[1..],
    )
  }
}

proof fn step_carries_over(network: Network, other: Network, node: Int, level: Int, step: Step) {
  require offers_all_of(other, network) and rules.can_take(network, node, level, step)

  spec twin = on_terms_of(other, step)
  claim rules.can_take(other, node, level, twin) and (twin is :buy(_)) == (step is :buy(_))
  claim rules.node_after(twin) == rules.node_after(step)
    and rules.level_change(twin) == rules.level_change(step)
}
