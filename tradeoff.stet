// What it costs to use less, which a vehicle has to if it buys little or nothing.
//
// The route that uses least is dear in tolls and time, and the cheapest uses more. The bounds allow
// a plan the best of both. Pricing the fuel higher shows how much of each it has to give up.
import ./bounds { Bounds, Prices, are_lower_bounds, distances_to, full_cost }
import ./network { Amount, Network }
import ./position { Position }
import ./rules { can_finish, level_change, node_after, total_bought }
import ./trip { Step, Trip }
import ./via_station { are_costs_via_station, costs_via_station }

pub data Tradeoff {
  // How much more than the lowest price each unit is counted at. Any amount gives true costs.
  extra: Amount,
  // The least that the roads from each node cost, with their fuel at that price.
  direct: List<Amount>,
  // The same, if they pass a station. It includes the fee for stopping there.
  by_a_stop: List<Amount>,
}

pub fn Tradeoff.new(network: Network, bounds: Bounds, trip: Trip, wanted: Amount) -> Tradeoff {
  proved require trip.makes_sense(network)
  proved require bounds.is_sound(network, trip.destination, trip.time_price)
  claim result.is_sound(network, bounds, trip)

  prices = Prices { fuel: bounds.lowest_price.saturating_add(wanted), time: trip.time_price }
  direct = distances_to(network, trip.destination, :cost(prices))
  tradeoff = Tradeoff {
    extra: prices.fuel - bounds.lowest_price,
    by_a_stop: costs_via_station(network, prices, 0, direct),
    direct,
  }

  prove every rival: Position {
    if rival.can_finish(network, trip) {
      tradeoff.holds_for(rival.node, rival.level, rival.rest, bounds, trip)
    }
  } by {
    tradeoff_holds(tradeoff, prices, network, bounds, trip, rival.node, rival.level, rival.rest)
  }

  tradeoff
}

// Whether the costs never overestimate, which is all that the answers rely on.
pub spec fn Tradeoff.is_sound(self, network: Network, bounds: Bounds, trip: Trip) -> Bool {
  @fits(network) and every rival: Position {
    if rival.can_finish(network, trip) {
      @holds_for(rival.node, rival.level, rival.rest, bounds, trip)
    }
  }
}

pub spec fn Tradeoff.fits(self, network: Network) -> Bool {
  @direct.size == network.node_count() and @by_a_stop.size == network.node_count()
}

// What some steps cost, with the extra on what they have to spare and what they buy. They can't use
// more than that.
spec fn Tradeoff.cost_of(self, level: Int, steps: [Step], bounds: Bounds, trip: Trip) -> Int {
  full_cost(level, steps, bounds, trip) + @extra * (level - trip.last_level() + total_bought(steps))
}

pub spec fn Tradeoff.holds_for(
  self,
  node: Int,
  level: Int,
  steps: [Step],
  bounds: Bounds,
  trip: Trip,
) -> Bool {
  cost = @cost_of(level, steps, bounds, trip)
  (@direct.get(node) else 0) <= cost
    and (total_bought(steps) == 0 or (@by_a_stop.get(node) else 0) <= cost)
}

proof fn tradeoff_holds(
  tradeoff: Tradeoff,
  prices: Prices,
  network: Network,
  bounds: Bounds,
  trip: Trip,
  node: Int,
  level: Int,
  steps: [Step],
) {
  require trip.makes_sense(network) and bounds.is_sound(network, trip.destination, trip.time_price)
  require prices.fuel == bounds.lowest_price + tradeoff.extra and prices.time == trip.time_price
  require are_lower_bounds(tradeoff.direct, network, trip.destination, :cost(prices))
  require are_costs_via_station(tradeoff.by_a_stop, network, prices, 0, tradeoff.direct)
  require can_finish(network, trip, node, level, steps)
  claim tradeoff.holds_for(node, level, steps, bounds, trip)
  decreases steps.size

  if steps.first() is some(step) {
    spec next_level = level + level_change(step)
    spec rest = steps[1..]
    tradeoff_holds(tradeoff, prices, network, bounds, trip, node_after(step), next_level, rest)
    spec added = tradeoff.cost_of(level, steps, bounds, trip)
      - tradeoff.cost_of(next_level, rest, bounds, trip)
    match step {
      :drive(road) => {
        prove added == road.toll + prices.time * road.time + prices.fuel * road.consumption
      }
      :buy(purchase) => if network.station(node) is some(station) {
        spec markup = station.full_price(prices.time) - bounds.lowest_price
        prove added == station.full_fee(prices.time) + markup * purchase.amount
        prove added >= station.full_fee(prices.time)
      }
    }
  }
}
