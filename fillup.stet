// Plans a route together with how much to buy at each stop, when prices differ, the tank is limited
// and only so many stops are allowed.

pub module

import ./errors
import ./network as networks
import ./search
import ./trip as trips

pub type Amount = networks.Amount
pub type Network = networks.Network
pub type Road = networks.Road
pub type Station = networks.Station
pub type Trip = trips.Trip
pub type Plan = trips.Plan
pub type Step = trips.Step
pub type Purchase = trips.Purchase
pub type InvalidInput = errors.InvalidInput

// Finds the cheapest plan for a trip, and of those that cost the same, one with the fewest stops.
pub fn plan_trip(network: Network, trip: Trip) -> Plan? fails InvalidInput {
  trip.check(network)
  search.best_plan(network, trip)
}
