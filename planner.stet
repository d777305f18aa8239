// Answers each question about a trip by one or more searches.
import ./bounds { Bounds }
import ./network { Amount, Network }
import ./query { Goal, Query }
import ./rules { is_right_plan }
import ./search
import ./trip { Plan, Trip }

// It's only for trips to the destination that it was made with.
pub type Planner { pub readonly network: read Network, bounds: Bounds }

pub fn Planner.new(network: Network, destination: Size) -> Planner {
  proved require destination < network.node_count()

  Planner { network, bounds: Bounds(network, destination) }
}

pub fn Planner.is_possible(self, trip: Trip) -> Bool {
  proved require @serves(trip)

  @best_plan(trip, :any_plan) is not none
}

// Returns none if there's no plan whose total an Int can hold.
pub fn Planner.cheapest_plan(self, trip: Trip) -> Plan? {
  proved require @serves(trip)
  claim if result is some(plan) { is_right_plan(@network, trip, plan) }

  // A limit multiplies the labels, since each count of stops needs its own. So first see whether
  // the best plan of all keeps to it anyway.
  best = try @best_plan(Trip { ..trip, max_stops: none }, :cheapest_plan)
  if trip.allows_stops(best.purchases().size) { best } else { @best_plan(trip, :cheapest_plan) }
}

// For a trip whose own tank is too small. Returns none if no tank is enough.
pub fn Planner.smallest_tank(self, trip: Trip) -> Amount? {
  proved require @serves(trip)

  var too_small: Amount = trip.tank, enough: Amount = Int.max_value()
  if not @is_possible(Trip { ..trip, tank: enough }) { return none }
  while enough - too_small > 1 {
    tank = too_small + (enough - too_small) / 2
    if @is_possible(Trip { ..trip, tank }) { enough = tank } else { too_small = tank }
  }

  enough
}

fn Planner.best_plan(self, trip: Trip, goal: Goal) -> Plan? {
  proved require @serves(trip)

  search.best_plan(Query { network: @network, bounds: @bounds, trip, goal })
}

pub spec fn Planner.serves(self, trip: Trip) -> Bool {
  trip.makes_sense(@network) and @bounds.is_sound(@network, trip.destination)
}
