// Runs a search, and works out hints for it once it has done enough work to be worth them. Work is
// counted in settled labels.
import ./backward { Backward, can_look_back }
import ./forecast { Forecast }
import ./hints { Hints }
import ./network { Amount }
import ./query { Query }
import ./search { Found, Search, is_answer }
import ./stop_costs { StopCosts }

// A search that has settled this many labels for each node is a slow one.
const many_labels_each = 8

// Returns none if there's no plan within the budget.
pub fn best_plan(query: Query, forecast: read Forecast? = none) -> Found? {
  proved require query.is_sound() and query.direction is :forward and Hints { forecast }.suit(query)
  claim terminates
  claim is_answer(result, query)

  // Many searches are over in less time than the stop costs would take.
  nodes = query.network.node_count()
  var search = Search(query)
  if search.advance(query, Hints { forecast }, nodes / 8) { return search.into_found(query) }

  if query.goal is not :any_plan
      and StopCosts.of(query.network, query.bounds, query.trip) is some(stop_costs) {
    hints = Hints { forecast, stop_costs }
    if forecast is not none or not can_look_back(query) {
      _ = search.advance(query, hints)
    } else if not search.advance(query, hints, many_labels_each * nodes) {
      finish_from_both_ends(edit search, query, hints, many_labels_each * nodes)
    }
  } else {
    _ = search.advance(query, Hints { forecast })
  }

  search.into_found(query)
}

// Starts with a search from the destination that has no stop limit, which rules out most of the
// labels that a limit adds. It gives up and returns none if that search is slow, or if its plan has
// so many more stops than the limit that it's a poor guide.
pub fn try_from_the_end(query: Query, labels_each: Int = many_labels_each) -> Found? {
  proved require query.is_sound() and query.direction is :forward
  claim terminates
  claim result is none or is_answer(result, query)

  limit = try query.trip.max_stops
  if not can_look_back(query) { return none }
  var backward = Backward(query, max_stops: none)
  most_work = labels_each.saturating_mul(query.network.node_count())
  if not backward.search_for_costs(most_work) { return none }
  stops_wanted = try backward.best_stops()
  if stops_wanted / 2 > limit { return none }
  if stops_wanted > limit { backward.search_for_stops() }

  var search = Search(query)
  _ = search.advance(query, backward.added_to(Hints {}))
  search.into_found(query)
}

// Takes turns with a search from the destination, which soon finds out what's dear near that end.
// That only gets a quarter as much work, so it costs little where it doesn't help.
fn finish_from_both_ends(edit search: Search, query: Query, hints: Hints, work_done: Amount) {
  proved require search.serves(query) and query.direction is :forward and hints.suit(query)
  proved require can_look_back(query)
  claim search.serves(query) and search.is_over(query)

  var backward = Backward(query, query.trip.max_stops), work = work_done
  if query.trip.max_stops is not none { backward.search_for_stops() }
  loop {
    decreases Int.max_value() - work

    work = work.saturating_add(work / 2 + 1)
    _ = backward.search_for_costs(work / 4)
    if search.advance(query, backward.added_to(hints), work) { return }
  }
}
