// What it costs to have to stop again, which bounds.stet leaves out.
//
// An end level often forces a stop that's near the destination, or far from cheap fuel. A search
// that only found that out at the end would first try each mix of roads that costs less extra.
import ./bounds { Bounds, Measure, Prices, shortened }
import ./network { Amount, Network }
import ./trip { Trip }

// A vehicle's shortage is how much more it needs to end with enough, by the route that uses least.
pub data StopCosts {
  // The least that the roads from each node cost, with their fuel at the lowest price, if they pass
  // a station that can be the last stop. It includes that stop's fee.
  by_last_stop: List<Amount>,
  // What each unit of a shortage adds to that, in dearer fuel or a longer way to cheap fuel.
  markups: List<Amount>,
  // The markups hold for this many units.
  shortage: Amount,
}

// Returns none if the trip is quick without them, as it is if it has no end level or no road fees.
pub fn StopCosts.of(network: Network, bounds: Bounds, trip: Trip) -> StopCosts? {
  proved require trip.makes_sense(network)
  proved require bounds.is_sound(network, trip.destination, trip.time_price)

  if trip.end_level <= trip.reserve { return none }
  roads = try bounds.road_costs
  after_last_stop = List<Amount>.filled_by(network.node_count(), node => {
    if bounds.distances[node] <= trip.tank - trip.end_level {
      roads.with_fuel[node]
    } else {
      Int.max_value()
    }
  })

  by_last_stop = by_a_stop(network, bounds, trip.time_price, 0, after_last_stop)

  // No plan pays less than if it bought its whole shortage at the cheapest of its stops. Any size
  // of shortage gives true markups, and the one at the origin gives the most useful.
  shortage = max(bounds.distances[trip.origin].saturating_add(trip.end_level - trip.start_level), 1)
  after_any_stop = List<Amount>.filled_by(
    network.node_count(),
    node => min(after_last_stop[node], by_last_stop[node]),
  )
  by_cheapest_stop = by_a_stop(network, bounds, trip.time_price, shortage, after_any_stop)
  markups = List<Amount>.filled_by(network.node_count(), node => {
    max(by_cheapest_stop[node] - by_last_stop[node], 0) / shortage
  })

  StopCosts { by_last_stop, markups, shortage }
}

// The least that it costs from each node to drive to a station, buy this amount and go on, if
// `onward` is what going on costs. The roads pay for fuel at the lowest price, so the purchase only
// adds the rest of its price.
fn by_a_stop(
  network: Network,
  bounds: Bounds,
  time_price: Amount,
  amount: Amount,
  onward: [Amount],
) -> List<Amount> {
  var costs = List<Amount>.filled(network.node_count(), Int.max_value())
  for node in 0..network.node_count() {
    station = network.station(node) else continue
    fee = Amount.of(station.full_fee(time_price)) else continue
    markup = Int(min(station.full_price(time_price), Int.max_value())) - bounds.lowest_price
    costs[node] = Amount.of(i128(onward[node]) + fee + i128(markup) * amount) else continue
  }

  shortened(network, costs, :cost(Prices { fuel: bounds.lowest_price, time: time_price }))
}

// The least that it costs to finish from a node with this shortage, if what's in the tank is paid
// for too, at the lowest price.
pub fn StopCosts.cost_from(self, node: Size, shortage: i128) -> i128 {
  @by_last_stop[node] + @markups[node] * min(shortage, @shortage)
}
