// A slow planner, written from the spec's words. It tries every amount at every station, and uses
// nothing of the package but its plain records. Below it is a check of the package's plans.
import fillup { Plan, Purchase, Trip }

pub data Edge { from: Int, to: Int, consumption: Int }
pub data Listing { price: Int, fee: Int }
pub data World { node_count: Size, edges: List<Edge>, listings: Map<Int, Listing> }

pub data Score { total: Int, stops: Int }
Score is Ordered

data State { node: Int, level: Int, stops: Int }

// The least total of any plan, and the fewest stops that give it.
pub fn best_score(world: World, trip: Trip) -> Score? {
  var scores = List<Score>(), paid = Map<State, Int>()
  paid[State { node: trip.origin, level: trip.start_level, stops: 0 }] = 0
  var pending = paid.keys()
  while not pending.is_empty() {
    state = pending.remove(0)
    so_far = paid[state]
    if state.node == trip.destination { scores.push(Score { total: so_far, stops: state.stops }) }
    for (next, cost) in moves(world, trip, state) {
      // A way that's no cheaper and has no fewer stops can't lead to a better plan.
      total = so_far + cost
      if is_matched(paid, next, total) { continue }
      paid[next] = total
      pending.push(next)
    }
  }

  scores.min()
}

fn is_matched(paid: Map<State, Int>, state: State, total: Int) -> Bool {
  for stops in 0..=state.stops {
    if paid.get(State { ..state, stops }) is some(known) and known <= total { return true }
  }

  false
}

// Each state that one road or one purchase leads to, with what it costs.
fn moves(world: World, trip: Trip, state: State) -> List<(State, Int)> {
  var found = List<(State, Int)>()
  for edge in world.edges {
    level = state.level - edge.consumption
    if edge.from == state.node and level >= trip.reserve {
      found.push((State { ..state, node: edge.to, level }, 0))
    }
  }

  if world.listings.get(state.node) is some(listing) and state.stops != trip.max_stops {
    for level in state.level + 1..=trip.tank {
      cost = listing.fee + listing.price * (level - state.level)
      found.push((State { ..state, level, stops: state.stops + 1 }, cost))
    }
  }

  found
}

// The least that any route from a node to the destination uses, for each node that has one.
pub fn distances_to(world: World, destination: Int) -> Map<Int, Int> {
  var distances = Map.of_pairs([(destination, 0)])
  for _ in 0..world.node_count {
    for edge in world.edges {
      distance = edge.consumption + (distances.get(edge.to) else continue)
      distances[edge.from] = min(distance, distances.get(edge.from) else distance)
    }
  }

  distances
}

// Follows a plan step by step, and returns the first rule that it breaks.
pub fn broken_rule(world: World, trip: Trip, plan: Plan) -> Text? {
  var node = trip.origin, level = trip.start_level, total = 0
  var route: List<Int> = [node], purchases = List<Purchase>()
  for step in plan.steps {
    match step {
      :drive(road) => {
        edge = Edge { from: node, to: road.to, consumption: road.consumption }
        if road.from != node or not world.edges.has(edge) { return "no such road" }
        (node, level) = (edge.to, level - edge.consumption)
        route.push(node)
      }
      :buy(purchase) => {
        listing = world.listings.get(node) else return "bought where no price is listed"
        if listing != Listing { price: purchase.price, fee: purchase.fee } { return "wrong price" }
        if purchase.node != node or purchase.arrival_level != level { return "wrong arrival" }
        level += purchase.amount
        total += listing.price * purchase.amount + listing.fee
        purchases.push(purchase)
      }
    }

    if not trip.reserve <= level <= trip.tank { return "the level is out of range" }
  }

  if plan.origin != trip.origin or node != trip.destination { return "wrong ends" }
  if trip.max_stops is some(limit) and purchases.size > limit { return "too many stops" }
  if plan.total != total { return "wrong total" }
  if plan.route().map(passed => Int(passed)) != route { return "wrong route" }
  if plan.purchases() != purchases { return "wrong purchases" }
  none
}
