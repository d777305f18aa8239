import ./bounds { Bounds }
import ./network { Amount, Network }
import ./query { Goal }
import ./trip { Trip }

// The cheapest plans with 1, 2 and 3 stops cost 60, 44 and 36.
fn falling_prices() -> Network {
  var roads = Network(4)
  for node, price in [5, 3, 1] {
    roads.add_road(node, node + 1, 4)
    roads.set_station(node, price)
  }

  roads
}

const unlimited = Trip { origin: 0, destination: 3, tank: 12, start_level: 0 }

// The best plan's total and its number of stops.
fn score(goal: Goal, budget: Amount = Int.max_value()) -> (Int, Int)? {
  roads = falling_prices()
  bounds = Bounds(roads, 3)
  query = Query { network: roads, bounds, trip: unlimited, goal, budget }
  var search = Search(query)
  expect search.advance(query, Hints {})
  Found { plan, .. } = try search.into_found(query)
  (Int(plan.total), Int(plan.purchases().size))
}

test "a surcharge drops each stop that saves no more than that" {
  expect score(:surcharged(7)) == (36 + 3 * 7, 3)
  expect score(:surcharged(8)) == (44 + 2 * 8, 2)
  expect score(:surcharged(16)) == (60 + 16, 1)
  expect score(:surcharged(Int.max_value())) is none
}

test "a plan is only found if it's within the budget" {
  expect score(:cheapest_plan, budget: 36) == (36, 3)
  expect score(:cheapest_plan, budget: 35) is none
}

test "a search can pause after any number of labels, and go on to the same plan" {
  roads = falling_prices()
  bounds = Bounds(roads, 3)
  query = Query { network: roads, bounds, trip: unlimited, goal: :cheapest_plan }
  work = each(0..=6)
  var search = Search(query)
  expect not search.advance(query, Hints {}, work) and search.trail.size == work
  expect search.advance(query, Hints {})
  expect search.into_found(query)?.plan.total == 36
}
