const limited = Trip { origin: 0, destination: 1, tank: 20, start_level: 0, max_stops: 3 }
const tried = Label { node: 0, stops: 1, level: 0, cost: 50, top_level: 20, price: 3 }

// With two stops left, the rest of the way costs at least 180 less what one of these labels cost.
fn forecast_of(take labels: List<Label>) -> Forecast {
  Forecast { surcharge: 10, total: 200, labels: [labels] }
}

test "a label is only ruled out where it's sure to go over the budget" {
  forecast = forecast_of([Label { ..tried, cost: 40 }])
  expect forecast.first_hopeful_level(tried, limited, budget: 189) is none
  expect forecast.first_hopeful_level(tried, limited, budget: 190) == 0
  expect forecast.first_hopeful_level(tried, Trip { ..limited, max_stops: 4 }, budget: 189) == 0
  expect forecast.first_hopeful_level(tried, Trip { ..limited, max_stops: none }, budget: 0) == 0
}

test "each of the forecast's labels rules out its own stretch of levels" {
  low = Label { ..tried, cost: 0, price: 1, top_level: 8 }
  high = Label { ..tried, cost: 60, price: 0 }
  expect forecast_of([low]).first_hopeful_level(tried, limited, budget: 190) == 9
  expect forecast_of([high]).first_hopeful_level(tried, limited, budget: 190) == 0
  expect forecast_of([low, high]).first_hopeful_level(tried, limited, budget: 190) is none
}
