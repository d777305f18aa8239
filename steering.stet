// Runs a search, and works out hints for it once it has done enough work to be worth them. Work is
// counted in settled labels.
import ./bounds { Bounds }
import ./forecast { Forecast }
import ./hints { Hints }
import ./network { Amount }
import ./query { Query }
import ./search { Found, Search, is_answer }
import ./stop_costs { StopCosts }

// Where roads have fees, a search with this many labels for each node is trying many mixes of them.
const many_labels_each = 8

// Returns none if there's no plan within the budget.
pub fn best_plan(query: Query, forecast: read Forecast? = none) -> Found? {
  proved require query.is_sound() and query.takes_hints and Hints { forecast }.suit(query)
  claim terminates
  claim is_answer(result, query)

  // Many searches are over in less time than the stop costs would take.
  nodes = query.network.node_count()
  var search = Search(query)
  if search.advance(query, Hints { forecast }, nodes / 8) { return search.into_found(query) }

  if query.goal is not :any_plan
      and StopCosts.of(query.network, query.bounds, query.trip) is some(stop_costs) {
    hints = Hints { forecast, stop_costs }
    if forecast is not none or not can_look_back(query) {
      _ = search.advance(query, hints)
    } else if not search.advance(query, hints, many_labels_each * nodes) {
      finish_from_both_ends(edit search, query, hints, many_labels_each * nodes)
    }
  } else {
    _ = search.advance(query, Hints { forecast })
  }

  search.into_found(query)
}

fn can_look_back(query: Query) -> Bool {
  query.goal is :cheapest_plan and query.trip.end_level <= query.trip.tank
}

// Takes turns with a search from the destination, which soon finds out what's dear near that end.
// It only gets a quarter as much work, so it costs little where it doesn't help.
fn finish_from_both_ends(edit search: Search, query: Query, hints: Hints, work_done: Amount) {
  proved require search.serves(query) and query.takes_hints and hints.suit(query)
  proved require can_look_back(query)
  claim search.serves(query) and search.is_over(query)

  (network, trip) = (query.network.reversed(), query.trip.reversed())
  bounds = Bounds.at_price(network, trip.destination, trip.time_price, query.bounds.lowest_price)
  backward = Query { network, bounds, trip, goal: :cheapest_plan, takes_hints: false }
  var from_end = Search(backward), work = work_done
  loop {
    decreases Int.max_value() - work
    invariant search.serves(query) and from_end.serves(backward)

    work = work.saturating_add(work / 2 + 1)
    _ = from_end.advance(backward, Hints {}, work / 4)
    better = Hints { ..hints, costs_ahead: from_end.lookahead(backward) }
    if search.advance(query, better, work) { return }
  }
}
