// Answers each question about a trip by one or more searches.
import ./network { Amount, Network }
import ./query { Query }
import ./search
import ./trip { Plan, Trip }

pub fn is_possible(network: Network, trip: Trip) -> Bool {
  search.best_plan(Query { network, trip, goal: :any_plan }) is not none
}

// Returns none if there's no plan whose total an Int can hold.
pub fn cheapest_plan(network: Network, trip: Trip) -> Plan? {
  // A limit multiplies the labels, since each count of stops needs its own. So first see whether
  // the best plan of all keeps to it anyway.
  unlimited = Trip { ..trip, max_stops: none }
  best = try search.best_plan(Query { network, trip: unlimited, goal: :cheapest_plan })
  if trip.allows_stops(best.purchases().size) { return best }
  search.best_plan(Query { network, trip, goal: :cheapest_plan })
}

// For a trip whose own tank is too small. Returns none if no tank is enough.
pub fn smallest_tank(network: Network, trip: Trip) -> Amount? {
  var too_small: Amount = trip.tank, enough: Amount = Int.max_value()
  if not is_possible(network, Trip { ..trip, tank: enough }) { return none }
  while enough - too_small > 1 {
    tank = too_small + (enough - too_small) / 2
    if is_possible(network, Trip { ..trip, tank }) { enough = tank } else { too_small = tank }
  }

  enough
}
