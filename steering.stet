// Runs a search, and works out hints for it once it has done enough work to be worth them. Work is
// counted in settled labels. Hints never change a plan's total or its number of stops.
import ./backward { Backward, can_look_back }
import ./forecast { Forecast }
import ./hints { Hints }
import ./network { Amount }
import ./query { Query }
import ./search { Found, Search, is_answer }
import ./stop_costs { StopCosts }

// A search is a quick one if it's over before it has settled one label for this many nodes. That's
// less time than the stop costs would take.
const nodes_per_quick_label = 8

// A search that has settled this many labels for each node is a slow one.
const many_labels_each = 8

// Runs a search to its end. Returns none if there's no plan within the budget.
pub fn run(query: Query, forecast: read Forecast? = none) -> Found? {
  proved require query.is_sound() and query.direction is :forward and Hints { forecast }.suit(query)
  claim terminates
  claim is_answer(result, query)

  var search = Search(query)
  steer(edit search, query, forecast)
  search.into_found(query)
}

// Each stage costs more to prepare than the last, so a search only gets to it if it's still going.
fn steer(edit search: Search, query: Query, forecast: read Forecast?) {
  proved require search.serves(query) and query.direction is :forward
  proved require Hints { forecast }.suit(query)
  claim search.serves(query) and search.is_over(query)

  // 1. Every search starts with what it was given, so that a quick one pays for nothing more.
  nodes = query.network.node_count()
  if search.advance(query, Hints { forecast }, nodes / nodes_per_quick_label) { return }

  // 2. It goes on with the stop costs, if there are any. It ends here, unless it's slow and may use
  // both ends.
  stop_costs = stop_costs_for(query)
  hints = Hints { forecast, stop_costs }
  most_work = if may_use_both_ends(query, hints) {
    many_labels_each * nodes
  } else {
    Int.max_value()
  }

  if search.advance(query, hints, most_work) { return }

  // 3. A slow one probably has a surprise ahead, such as a dear last stop.
  finish_from_both_ends(edit search, query, hints, most_work)
}

// Returns none if no road has a fee that the search counts. It then has no mixes of roads to try.
fn stop_costs_for(query: Query) -> StopCosts? {
  proved require query.is_sound()

  if query.goal is :any_plan { return none }
  StopCosts.of(query.network, query.bounds, query.trip)
}

// Only trips with road fees are slow in the way that this mends, and a forecast already says what
// the rest of a trip has to cost.
fn may_use_both_ends(query: Query, hints: Hints) -> Bool {
  hints.stop_costs is not none and hints.forecast is none and can_look_back(query)
}

// Starts with a search from the destination that has no stop limit, which rules out most of the
// labels that a limit adds. It gives up and returns none if that search is slow, or if its plan has
// so many more stops than the limit that it's a poor guide.
pub fn try_from_the_end(query: Query, labels_each: Int = many_labels_each) -> Found? {
  proved require query.is_sound() and query.direction is :forward
  claim terminates
  claim result is none or is_answer(result, query)

  limit = try query.trip.max_stops
  if not can_look_back(query) { return none }
  var backward = Backward(query, max_stops: none)
  most_work = labels_each.saturating_mul(query.network.node_count())
  if not backward.search_for_costs(most_work) { return none }
  stops_wanted = try backward.best_stops()
  if stops_wanted / 2 > limit { return none }
  if stops_wanted > limit { backward.search_for_stops() }

  var search = Search(query)
  _ = search.advance(query, backward.added_to(Hints {}))
  search.into_found(query)
}

// Takes turns with a search from the destination, which soon finds out what's dear near that end.
// That only gets a quarter as much work, so it costs little where it doesn't help.
fn finish_from_both_ends(edit search: Search, query: Query, hints: Hints, work_done: Amount) {
  proved require search.serves(query) and query.direction is :forward and hints.suit(query)
  proved require can_look_back(query)
  claim search.serves(query) and search.is_over(query)

  var backward = Backward(query, query.trip.max_stops), work = work_done
  if query.trip.max_stops is not none { backward.search_for_stops() }
  loop {
    decreases Int.max_value() - work

    work = work.saturating_add(work / 2 + 1)
    _ = backward.search_for_costs(work / 4)
    if search.advance(query, backward.added_to(hints), work) { return }
  }
}
