// Plans a route together with how much to buy at each stop, when prices differ, the tank is limited
// and only so many stops are allowed.

pub module

must not panic

import ./errors
import ./network as networks
import ./planner { Planner }
import ./rules {
  has_plan, is_best_plan, is_every_total_too_large, is_most_direct, is_right_plan, is_smallest_tank,
}
import ./trip as trips

pub type Amount = networks.Amount
pub type Network = networks.Network
pub type Road = networks.Road
pub type Station = networks.Station
pub type Trip = trips.Trip
pub type Plan = trips.Plan
pub type Step = trips.Step
pub type Purchase = trips.Purchase
pub type StopTime = trips.StopTime
pub type Bill = trips.Bill
pub type InvalidInput = errors.InvalidInput
pub type TotalTooLarge = errors.TotalTooLarge
pub type DurationTooLarge = errors.DurationTooLarge

pub type Outcome =
  | planned(Plan)
  // The smallest tank that makes the trip possible, if nothing else about the trip changes.
  | needs_tank(Amount)
  // No tank is enough. No road leads there, or the vehicle can't get to a stop that it needs.
  | impossible

// Finds the plan for a trip that's cheapest in fuel, stop fees, tolls and time together, and of
// those that cost the same, one with the fewest stops.
pub fn plan_trip(network: Network, trip: Trip) -> Outcome fails InvalidInput | TotalTooLarge {
  claim terminates
  claim never panics
  claim (fails InvalidInput) == not trip.makes_sense(network)
  claim if fails InvalidInput(reason) { trip.has_fault(network, reason) }
  claim if fails TotalTooLarge(_) {
    has_plan(network, trip) and is_every_total_too_large(network, trip)
  }

  claim if succeeds {
    match result {
      :planned(plan) => is_right_plan(network, trip, plan)
        and is_best_plan(network, trip, plan)
        and is_most_direct(network, trip, plan)
      :needs_tank(tank) => tank > trip.tank and is_smallest_tank(network, trip, tank)
      :impossible => is_smallest_tank(network, trip, none)
    }
  }

  trip.check(network)
  searches = Planner(network, trip)
  if searches.fewest_stops(trip) is some(stops) {
    return :planned(searches.cheapest_plan(trip, stops) else fail TotalTooLarge {})
  }

  if searches.smallest_tank(trip) is some(tank) { :needs_tank(tank) } else { :impossible }
}
