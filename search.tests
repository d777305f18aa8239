import ./bounds { Bounds }
import ./network { Amount }
import ./query { Goal }
import ./search_helpers { along_falling_prices, falling_prices, score }

fn score_for(goal: Goal, budget: Amount = Int.max_value()) -> (Int, Int)? {
  roads = falling_prices()
  bounds = Bounds(roads, 3)
  query = Query { network: roads, bounds, trip: along_falling_prices, goal, budget }
  var search = Search(query)
  expect search.advance(query, Hints {})
  score(search.into_found(query))
}

test "a surcharge drops each stop that saves no more than that" {
  expect score_for(:surcharged(7)) == (36 + 3 * 7, 3)
  expect score_for(:surcharged(8)) == (44 + 2 * 8, 2)
  expect score_for(:surcharged(16)) == (60 + 16, 1)
  expect score_for(:surcharged(Int.max_value())) is none
}

test "a plan is only found if it's within the budget" {
  expect score_for(:cheapest_plan, budget: 36) == (36, 3)
  expect score_for(:cheapest_plan, budget: 35) is none
}

test "a search can pause after any number of labels, and go on to the same plan" {
  roads = falling_prices()
  bounds = Bounds(roads, 3)
  query = Query { network: roads, bounds, trip: along_falling_prices, goal: :cheapest_plan }
  work = each(0..=6)
  var search = Search(query)
  expect not search.advance(query, Hints {}, work) and search.trail.size == work
  expect search.advance(query, Hints {})
  expect search.into_found(query)?.plan.total == 36
}
