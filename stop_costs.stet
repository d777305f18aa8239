// What it costs to have to stop again, which bounds.stet leaves out.
//
// A stop may be dear, or far from the best roads. A search that only found that out when it ran
// short would first try each mix of roads that costs less extra.
import ./bounds { Bounds, RoadCosts, full_cost }
import ./network { Amount, Network }
import ./position { Position }
import ./rules { total_bought }
import ./stop_tables { StopTables, shortage_at, tables_hold }
import ./tradeoff { Tradeoff }
import ./trip { Trip }

// A vehicle's shortage is how much it has to buy to end with enough.
pub data StopCosts {
  // The least that the roads from each node cost, with their fuel at the lowest price, if they pass
  // a station that can be the last stop. It includes that stop's fee.
  by_last_stop: List<Amount>,
  // What each unit of a shortage adds to that, in dearer fuel or a longer way to cheap fuel.
  markups: List<Amount>,
  // The markups only hold for this many units, so any more add nothing.
  marked_up_units: Amount,
  tradeoff: Tradeoff,
}

// Returns none for a trip with no road fees, which has no mixes of roads to try.
pub fn StopCosts.of(network: Network, bounds: Bounds, trip: Trip) -> StopCosts? {
  proved require trip.makes_sense(network)
  proved require bounds.is_sound(network, trip.destination, trip.time_price)
  claim if result is some(costs) { costs.is_sound(network, bounds, trip) }

  roads = try bounds.road_costs
  tradeoff = Tradeoff(network, bounds, trip, useful_extra(bounds, roads, trip))

  // Any number of units gives true markups, and the shortage at the origin gives the most useful.
  units = max(likely_shortage(tradeoff, bounds, roads, trip), 1)
  tables = StopTables(network, bounds, roads, trip, units)
  markups = tables.markups()
  spec whole = tables  // The next line moves a part out of them.
  costs = StopCosts { by_last_stop: tables.by_last_stop, markups, marked_up_units: units, tradeoff }
  prove every rival: Position {
    if rival.can_finish(network, trip) { costs.holds_for(rival, bounds, trip) }
  } by {
    spec markup = costs.markups.get(rival.node) else 0
    if rival.can_finish(network, trip) {
      tables_hold(whole, network, bounds, trip, rival.node, rival.level, rival.rest, markup)
    }
  }

  costs
}

// How much dearer the tradeoff should count the fuel. Good routes trade at a little less than it
// costs to drive one unit, and three quarters of that was quickest.
fn useful_extra(bounds: Bounds, roads: RoadCosts, trip: Trip) -> Amount {
  proved require 0 <= trip.origin < min(bounds.distances.size, roads.with_fuel.size)

  roads.with_fuel[trip.origin] / max(bounds.distances[trip.origin], 1) / 4 * 3
}

// A guess at how much a good plan buys. The tradeoff's dearer fuel adds its extra for each unit
// that a route uses, so the rise in the cost shows about how much a good route does.
fn likely_shortage(tradeoff: Tradeoff, bounds: Bounds, roads: RoadCosts, trip: Trip) -> Int {
  proved require 0 <= trip.origin < min(bounds.distances.size, roads.with_fuel.size)
  proved require trip.origin < tradeoff.direct.size and 0 <= trip.reserve <= trip.start_level

  rise = tradeoff.direct[trip.origin] - roads.with_fuel[trip.origin]
  likely_use = max(rise / max(tradeoff.extra, 1), bounds.distances[trip.origin])
  likely_use.saturating_add(trip.last_level() - trip.start_level)
}

// The least that it costs to stop again and finish, from a node with this shortage. It counts
// what's in the tank too, at the lowest price.
pub fn StopCosts.cost_by_stopping(self, node: Size, shortage: i128) -> i128 {
  proved require node < @by_last_stop.size and node < @markups.size and shortage >= 0
  claim result == @exact_cost_by_stopping(node, shortage)

  @by_last_stop[node] + @markups[node] * min(shortage, @marked_up_units)
}

// The least that it costs to finish with or without a stop, counted in the same way, for a vehicle
// that has this much to spare and at least this shortage. The tradeoff keeps it from having both a
// small purchase and the cheapest roads.
pub fn StopCosts.cost_with_tradeoff(self, node: Size, spare: Int, shortage: i128) -> i128 {
  proved require node < @by_last_stop.size and node < @markups.size
  proved require node < @tradeoff.direct.size and node < @tradeoff.by_a_stop.size
  claim every cost: Int {
    every bought: Int {
      if bought >= shortage and @allow(cost, node, spare, bought) { result <= cost }
    }
  }

  by_stopping = @cost_by_stopping(node, max(max(@break_even(node, spare), shortage), 0))
  if shortage > 0 { return by_stopping }
  min(by_stopping, @tradeoff.direct[node] - i128(@tradeoff.extra) * spare)
}

// A vehicle that stops has two floors under its cost. The stop costs rise by the markup for each
// unit that it buys. The tradeoff's falls by its extra, since more fuel allows cheaper roads. This
// is the amount at which the gap between them closes, so buying less than this saves nothing.
inline fn StopCosts.break_even(self, node: Size, spare: Int) -> i128 {
  proved require node < @by_last_stop.size and node < @markups.size
  proved require node < @tradeoff.by_a_stop.size

  extra = i128(@tradeoff.extra)
  gap = @tradeoff.by_a_stop[node] - extra * spare - @by_last_stop[node]

  // The 1 is in case both rates are 0. It can only make the amount too small, which is safe.
  gap / (extra + @markups[node] + 1)
}

// Whether a vehicle that buys this much could finish for this cost, as far as the tables show.
pub spec fn StopCosts.allow(self, cost: Int, node: Int, spare: Int, bought: Int) -> Bool {
  dearer = cost + @tradeoff.extra * (spare + bought)
  if bought == 0 { return (@tradeoff.direct.get(node) else 0) <= dearer }
  bought > 0
    and @exact_cost_by_stopping(node, bought) <= cost
    and (@tradeoff.by_a_stop.get(node) else 0) <= dearer
}

pub spec fn StopCosts.exact_cost_by_stopping(self, node: Int, shortage: Int) -> Int {
  (@by_last_stop.get(node) else 0) + (@markups.get(node) else 0) * min(shortage, @marked_up_units)
}

// Whether they never overestimate, which is all that the answers rely on.
pub spec fn StopCosts.is_sound(self, network: Network, bounds: Bounds, trip: Trip) -> Bool {
  @fits(network) and @tradeoff.is_sound(network, bounds, trip) and every rival: Position {
    if rival.can_finish(network, trip) { @holds_for(rival, bounds, trip) }
  }
}

pub spec fn StopCosts.fits(self, network: Network) -> Bool {
  @by_last_stop.size == network.node_count()
    and @markups.size == network.node_count()
    and every node in 0..@markups.size {
      @by_last_stop[node] + @markups[node] * @marked_up_units <= Int.max_value()
    }
}

pub spec fn StopCosts.holds_for(self, rival: Position, bounds: Bounds, trip: Trip) -> Bool {
  bought = total_bought(rival.rest)
  bought >= max(shortage_at(rival.node, rival.level, bounds, trip), 0)
    and (bought == 0
      or @exact_cost_by_stopping(rival.node, bought)
        <= full_cost(rival.level, rival.rest, bounds, trip))
}

// A rival's steps keep to both floors, even for a vehicle that starts them with more.
pub proof fn costs_allow_rival(
  costs: StopCosts,
  network: Network,
  bounds: Bounds,
  trip: Trip,
  rival: Position,
  level: Int,
) {
  spec cost = full_cost(level, rival.rest, bounds, trip)

  require costs.is_sound(network, bounds, trip) and rival.can_finish(network, trip)
  require rival.level <= level

  claim costs.allow(cost, rival.node, level - trip.last_level(), total_bought(rival.rest))
  claim total_bought(rival.rest) >= shortage_at(rival.node, level, bounds, trip)
}
