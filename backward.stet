// The pair of searches that go backward from a trip's destination, to give the forward one hints.
// One finds what the rest of the trip has to cost, and the other how many stops it has to make.
import ./bounds { Bounds }
import ./hints { Hints }
import ./lookahead { looks_back }
import ./network { Network }
import ./query { Query }
import ./search { Search }
import ./trip { Trip }

// The search for stops is none until it's asked for, since it only helps under a stop limit.
pub type Backward { reversal: Reversal, costs: Search, stops: Search? }

// The network and the trip, with time running backward.
data Reversal { network: Network, bounds: Bounds, trip: Trip }

// Whether a query has a reverse. An end level above the tank's size would be a start below empty.
pub fn can_look_back(query: Query) -> Bool {
  query.goal is :cheapest_plan and query.trip.end_level <= query.trip.tank
}

// The search for costs keeps to `max_stops`, which is the query's own limit or none.
pub fn Backward.new(query: Query, max_stops: Int?) -> Backward {
  proved require query.is_sound() and query.direction is :forward and can_look_back(query)
  proved require max_stops is none or max_stops == query.trip.max_stops
  claim result.serves(query)

  (network, trip) = (query.network.reversed(), Trip { ..query.trip.reversed(), max_stops })
  bounds = Bounds.at_price(network, trip.destination, trip.time_price, query.bounds.lowest_price)
  reversal = Reversal { network, bounds, trip }
  costs = Search(reversal.for_costs())
  Backward { reversal, costs, stops: none }
}

// Goes on until it has settled this many labels in all. Returns true if it's over before that.
pub fn Backward.search_for_costs(edit self, work: Int) -> Bool {
  proved require @is_sound()
  claim @is_sound() and identical(@reversal, old @reversal)

  @costs.advance(@reversal.for_costs(), Hints {}, work)
}

// This search takes everything to be free, so it's quick enough to run to its end.
pub fn Backward.search_for_stops(edit self) {
  proved require @is_sound()
  claim @is_sound() and identical(@reversal, old @reversal)

  var stops = Search(@reversal.for_stops())
  _ = stops.advance(@reversal.for_stops(), Hints {})
  @stops = stops
}

// The stops of the best plan that the search for costs has found.
pub fn Backward.best_stops(self) -> Size? { @costs.best_stops() }

// Adds what the two searches have found so far to some other hints.
pub fn Backward.added_to(self, hints: Hints) -> Hints {
  proved require @is_sound()
  claim every query: Query {
    if query.is_sound() and @serves(query) and hints.suit(query) { result.suit(query) }
  }

  Hints {
    ..hints,
    costs_ahead: @costs.lookahead(@reversal.for_costs()),
    stops_ahead: if @stops is some(stops) { stops.lookahead(@reversal.for_stops()) } else { none },
  }
}

fn Reversal.for_costs(self) -> Query {
  Query {
    network: @network,
    bounds: @bounds,
    trip: @trip,
    goal: :cheapest_plan,
    direction: :backward,
  }
}

fn Reversal.for_stops(self) -> Query {
  Query { ..@for_costs(), trip: Trip { ..@trip, max_stops: none }, goal: :any_plan }
}

pub spec fn Backward.is_sound(self) -> Bool {
  @costs.serves(@reversal.for_costs())
    and if @stops is some(stops) { stops.serves(@reversal.for_stops()) } else { true }
}

// Whether these are searches of this query's reverse.
pub spec fn Backward.serves(self, query: Query) -> Bool {
  @is_sound()
    and query.goal is :cheapest_plan
    and looks_back(@reversal.for_costs(), query)
    and @reversal.bounds.lowest_price == query.bounds.lowest_price
}
