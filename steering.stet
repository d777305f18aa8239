// Runs a search, and works out hints for it once it has done enough work to be worth them.
import ./forecast { Forecast }
import ./hints { Hints }
import ./query { Query }
import ./search { Found, Search, is_answer }
import ./stop_costs { StopCosts }

// Returns none if there's no plan within the budget.
pub fn best_plan(query: Query, forecast: read Forecast? = none) -> Found? {
  proved require query.is_sound() and query.takes_hints and Hints { forecast }.suit(query)
  claim terminates
  claim is_answer(result, query)

  // Many searches are over in less time than the stop costs would take.
  var search = Search(query)
  if search.advance(query, Hints { forecast }, query.network.node_count() / 8) {
    return search.into_found(query)
  }

  if query.goal is not :any_plan
      and StopCosts.of(query.network, query.bounds, query.trip) is some(stop_costs) {
    _ = search.advance(query, Hints { forecast, stop_costs })
  } else {
    _ = search.advance(query, Hints { forecast })
  }

  search.into_found(query)
}
