// A slow planner, written from the spec's words. It tries every amount at every station, and uses
// nothing of the package but its plain records. Below it is a check of the package's plans.
import fillup { Bill, Plan, Purchase, Trip }

pub data Edge { from: Int, to: Int, consumption: Int, toll: Int = 0, time: Int = 0 }
pub data Listing { price: Int, fee: Int, stop_time: Int = 0, unit_time: Int = 0 }
pub data World { node_count: Size, edges: List<Edge>, listings: Map<Int, Listing> }

pub data Score { total: Int, stops: Int }
Score is Ordered

data State { node: Int, level: Int, stops: Int }

// The least total of any plan, and the fewest stops that give it.
pub fn best_score(world: World, trip: Trip) -> Score? {
  arrivals(world, trip).map(((state, total)) => Score { total, stops: state.stops }).min()
}

// The least that a plan with no stops uses, of those that cost least.
pub fn least_use_without_stops(world: World, trip: Trip) -> Int? {
  ways = arrivals(world, Trip { ..trip, max_stops: 0 })
  (_, used) = try ways.map(((state, total)) => (total, trip.start_level - state.level)).min()
  used
}

// The states in which a plan can end, each with what it costs.
fn arrivals(world: World, trip: Trip) -> List<(State, Int)> {
  var found = List<(State, Int)>(), paid = Map<State, Int>()
  paid[State { node: trip.origin, level: trip.start_level, stops: 0 }] = 0
  var pending = paid.keys()
  while not pending.is_empty() {
    state = pending.remove(0)
    so_far = paid[state]
    if state.node == trip.destination and state.level >= trip.end_level {
      found.push((state, so_far))
    }

    for (next, cost) in moves(world, trip, state) {
      // A way that's no cheaper and has no fewer stops can't lead to a better plan.
      total = so_far + cost
      if is_matched(paid, next, total) { continue }
      paid[next] = total
      pending.push(next)
    }
  }

  found
}

fn is_matched(paid: Map<State, Int>, state: State, total: Int) -> Bool {
  for stops in 0..=state.stops {
    if paid.get(State { ..state, stops }) is some(known) and known <= total { return true }
  }

  false
}

// Each state that one road or one purchase leads to, with what it costs.
fn moves(world: World, trip: Trip, state: State) -> List<(State, Int)> {
  var found = List<(State, Int)>()
  for edge in world.edges {
    level = state.level - edge.consumption
    if edge.from == state.node and level >= trip.reserve {
      found.push((State { ..state, node: edge.to, level }, edge.toll + trip.time_price * edge.time))
    }
  }

  if world.listings.get(state.node) is some(listing) and state.stops != trip.max_stops {
    for level in state.level + 1..=trip.tank {
      amount = level - state.level
      time = listing.stop_time + listing.unit_time * amount
      cost = listing.fee + listing.price * amount + trip.time_price * time
      found.push((State { ..state, level, stops: state.stops + 1 }, cost))
    }
  }

  found
}

// The least that any route from a node to the destination uses, for each node that has one.
pub fn distances_to(world: World, destination: Int) -> Map<Int, Int> {
  var distances = Map.of_pairs([(destination, 0)])
  for _ in 0..world.node_count {
    for edge in world.edges {
      distance = edge.consumption + (distances.get(edge.to) else continue)
      distances[edge.from] = min(distance, distances.get(edge.from) else distance)
    }
  }

  distances
}

// Follows a plan step by step, and returns the first rule that it breaks.
pub fn broken_rule(world: World, trip: Trip, plan: Plan) -> Text? {
  var node = trip.origin, level = trip.start_level
  var fuel = 0, stop_fees = 0, tolls = 0, duration = 0
  var route: List<Int> = [node], purchases = List<Purchase>()
  for step in plan.steps {
    match step {
      :drive(road) => {
        edge = Edge {
          from: node,
          to: road.to,
          consumption: road.consumption,
          toll: road.toll,
          time: road.time,
        }

        if road.from != node or not world.edges.has(edge) { return "no such road" }
        (node, level) = (edge.to, level - edge.consumption)
        tolls += edge.toll
        duration += edge.time
        route.push(node)
      }
      :buy(purchase) => {
        listing = world.listings.get(node) else return "bought where no price is listed"
        if listing.price != purchase.price or listing.fee != purchase.fee { return "wrong price" }
        if purchase.node != node or purchase.arrival_level != level { return "wrong arrival" }
        time = listing.stop_time + listing.unit_time * purchase.amount
        if purchase.time != time { return "wrong time for a stop" }
        level += purchase.amount
        fuel += listing.price * purchase.amount
        stop_fees += listing.fee
        duration += time
        purchases.push(purchase)
      }
    }

    if not trip.reserve <= level <= trip.tank { return "the level is out of range" }
  }

  if plan.origin != trip.origin or node != trip.destination { return "wrong ends" }
  if level < trip.end_level { return "ends with too little" }
  if trip.max_stops is some(limit) and purchases.size > limit { return "too many stops" }
  time = trip.time_price * duration
  if plan.total != fuel + stop_fees + tolls + time { return "wrong total" }
  if plan.bill() != Bill { fuel, stop_fees, tolls, time } { return "wrong bill" }
  if plan.duration() != duration { return "wrong duration" }
  if plan.route().map(passed => Int(passed)) != route { return "wrong route" }
  if plan.purchases() != purchases { return "wrong purchases" }
  none
}
