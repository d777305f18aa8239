import ./search_helpers { along_falling_prices, falling_prices }

const two_stops = Trip { ..along_falling_prices, max_stops: 2 }

test "a forecast keeps the best plan, and rules out the start if the budget is too small" {
  roads = falling_prices()
  searches = Planner(roads, two_stops)
  (outlook, score) = searches.forecast(two_stops, 10) else panic("there should be a plan")
  expect outlook.total == 44 + 2 * 10 and score == Score { total: 44, stops: 2 }

  enough = Query { ..searches.query(two_stops, :cheapest_plan), budget: 44 }
  expect steering.run(enough, outlook)?.plan.total == 44
  expect outlook.first_hopeful_level(outlook.labels[0][0], two_stops, budget: 43) is none
}

test "the budget rises until there's a plan, however poor the forecast is" {
  roads = falling_prices()
  searches = Planner(roads, two_stops)
  surcharge = each(0, 7, 17, 1_000_000, Int.max_value() - 60)
  (outlook, _) = searches.forecast(two_stops, surcharge) else panic("there should be a plan")
  expect searches.cheapest_plan_by(outlook, two_stops, 2)?.total == 44
}
