// What it costs to have to stop again, which bounds.stet leaves out.
//
// A stop may be dear, or far from the best roads. A search that only found that out when it ran
// short would first try each mix of roads that costs less extra.
import ./bounds { Bounds, Prices, full_cost }
import ./network { Amount, Network, Road, Station }
import ./position { Position }
import ./rules { can_finish, level_change, total_bought }
import ./tradeoff { Tradeoff }
import ./trip { Step, Trip }
import ./via_station { are_costs_via_station, costs_via_station }

// A vehicle's shortage is how much it has to buy to end with enough.
pub data StopCosts {
  // The least that the roads from each node cost, with their fuel at the lowest price, if they pass
  // a station that can be the last stop. It includes that stop's fee.
  by_last_stop: List<Amount>,
  // What each unit of a shortage adds to that, in dearer fuel or a longer way to cheap fuel.
  markups: List<Amount>,
  // The markups hold for this many units.
  shortage: Amount,
  tradeoff: Tradeoff,
}

// Returns none for a trip with no road fees, which has no mixes of roads to try.
pub fn StopCosts.of(network: Network, bounds: Bounds, trip: Trip) -> StopCosts? {
  proved require trip.makes_sense(network)
  proved require bounds.is_sound(network, trip.destination, trip.time_price)
  claim if result is some(costs) { costs.is_sound(network, bounds, trip) }

  roads = try bounds.road_costs
  after_last_stop = List<Amount>.filled_by(network.node_count(), node => {
    if bounds.distances[node] <= trip.tank - trip.last_level() {
      roads.with_fuel[node]
    } else {
      Int.max_value()
    }
  })

  prices = Prices { fuel: bounds.lowest_price, time: trip.time_price }
  by_last_stop = costs_via_station(network, prices, 0, after_last_stop)

  // Good routes trade at a little less than it costs to drive one unit. This share was quickest.
  (cost, distance) = (roads.with_fuel[trip.origin], bounds.distances[trip.origin])
  tradeoff = Tradeoff(network, bounds, trip, cost / max(distance, 1) / 4 * 3)
  likely_use = max((tradeoff.direct[trip.origin] - cost) / max(tradeoff.extra, 1), distance)

  // No plan pays less than if it bought its whole shortage at the cheapest of its stops. Any size
  // of shortage gives true markups, and the one at the origin gives the most useful.
  shortage = max(likely_use.saturating_add(trip.last_level() - trip.start_level), 1)
  after_any_stop = List<Amount>.filled_by(
    network.node_count(),
    node => min(after_last_stop[node], by_last_stop[node]),
  )
  by_cheapest_stop = costs_via_station(network, prices, shortage, after_any_stop)
  markups = List<Amount>.filled_by(network.node_count(), node => {
    max(by_cheapest_stop[node] - by_last_stop[node], 0) / shortage
  })

  spec tables = Tables {
    prices,
    direct: roads.with_fuel,
    after_last_stop,
    by_last_stop,
    after_any_stop,
    by_cheapest_stop,
    shortage,
  }

  costs = StopCosts { by_last_stop, markups, shortage, tradeoff }
  prove every rival: Position {
    if rival.can_finish(network, trip) { costs.holds_for(rival, bounds, trip) }
  } by {
    if rival.can_finish(network, trip) {
      tables_hold(
        tables,
        network,
        bounds,
        trip,
        rival.node,
        rival.level,
        rival.rest,
        costs.markups.get(rival.node) else 0,
      )
    }
  }

  costs
}

// The least that it costs to finish from a node with this shortage, if what's in the tank is paid
// for too, at the lowest price.
pub fn StopCosts.cost_from(self, node: Size, shortage: i128) -> i128 {
  proved require node < @by_last_stop.size and node < @markups.size and shortage >= 0
  claim result == @exact_cost_from(node, shortage)

  @by_last_stop[node] + @markups[node] * min(shortage, @shortage)
}

// The same, for a vehicle that has this much to spare, and at least this shortage. If the tradeoff
// shows that buying more would be cheaper, it can't have both the small purchase and the low cost.
pub fn StopCosts.cost_with(self, node: Size, spare: Int, shortage: i128) -> i128 {
  proved require node < @by_last_stop.size and node < @markups.size
  proved require node < @tradeoff.direct.size and node < @tradeoff.by_a_stop.size
  claim every cost: Int {
    every bought: Int {
      if bought >= shortage and @allow(cost, node, spare, bought) { result <= cost }
    }
  }

  rate = i128(@tradeoff.extra)
  thrift = @tradeoff.by_a_stop[node] - rate * spare - @by_last_stop[node]
  by_stopping = @cost_from(node, max(max(thrift / (rate + @markups[node] + 1), shortage), 0))
  if shortage > 0 { by_stopping } else { min(by_stopping, @tradeoff.direct[node] - rate * spare) }
}

// Whether a vehicle that buys this much could finish for this cost, as far as the tables show.
pub spec fn StopCosts.allow(self, cost: Int, node: Int, spare: Int, bought: Int) -> Bool {
  dearer = cost + @tradeoff.extra * (spare + bought)
  if bought == 0 { return (@tradeoff.direct.get(node) else 0) <= dearer }
  bought > 0
    and @exact_cost_from(node, bought) <= cost
    and (@tradeoff.by_a_stop.get(node) else 0) <= dearer
}

pub spec fn StopCosts.exact_cost_from(self, node: Int, shortage: Int) -> Int {
  (@by_last_stop.get(node) else 0) + (@markups.get(node) else 0) * min(shortage, @shortage)
}

// Whether they never overestimate, which is all that the answers rely on.
pub spec fn StopCosts.is_sound(self, network: Network, bounds: Bounds, trip: Trip) -> Bool {
  @fits(network) and @tradeoff.is_sound(network, bounds, trip) and every rival: Position {
    if rival.can_finish(network, trip) { @holds_for(rival, bounds, trip) }
  }
}

pub spec fn StopCosts.fits(self, network: Network) -> Bool {
  @by_last_stop.size == network.node_count()
    and @markups.size == network.node_count()
    and every node in 0..@markups.size {
      @by_last_stop[node] + @markups[node] * @shortage <= Int.max_value()
    }
}

pub spec fn StopCosts.holds_for(self, rival: Position, bounds: Bounds, trip: Trip) -> Bool {
  bought = total_bought(rival.rest)
  bought >= max(shortage_at(rival.node, rival.level, bounds, trip), 0)
    and (bought == 0
      or @exact_cost_from(rival.node, bought) <= full_cost(rival.level, rival.rest, bounds, trip))
}

// By the route that uses least.
spec fn shortage_at(node: Int, level: Int, bounds: Bounds, trip: Trip) -> Int {
  (bounds.distances.get(node) else 0) + trip.last_level() - level
}

// The lists that StopCosts.of works out. The rest of this file shows why they hold for any rival.
spec data Tables {
  prices: Prices,
  direct: List<Amount>,
  after_last_stop: List<Amount>,
  by_last_stop: List<Amount>,
  after_any_stop: List<Amount>,
  by_cheapest_stop: List<Amount>,
  shortage: Int,
}

spec fn Tables.are_true(self, network: Network, bounds: Bounds, trip: Trip) -> Bool {
  trip.makes_sense(network)
    and bounds.is_sound(network, trip.destination, trip.time_price)
    and bounds.road_costs is some(roads)
    and @prices.fuel == bounds.lowest_price
    and @prices.time == trip.time_price
    and @direct == roads.with_fuel
    and @shortage > 0
    and @after_last_stop.size == network.node_count()
    and @after_any_stop.size == network.node_count()
    and are_costs_via_station(@by_last_stop, network, @prices, 0, @after_last_stop)
    and are_costs_via_station(@by_cheapest_stop, network, @prices, @shortage, @after_any_stop)
    and every node in 0..network.node_count() {
      @after_any_stop[node] == min(@after_last_stop[node], @by_last_stop[node])
        and (shortage_at(node, trip.tank, bounds, trip) > 0
          or @after_last_stop[node] == @direct[node])
    }
}

// Take any markup. A vehicle that's short either pays that much on its whole shortage, or stops
// where fuel is cheaper. Then it pays at least the markup of its cheapest stop.
spec fn Tables.allow(self, cost: Int, node: Int, shortage: Int, markup: Int) -> Bool {
  if not 0 <= node < @direct.size { return false }
  if shortage <= 0 { return @direct[node] <= cost }
  by_last_stop = @by_last_stop.get(node) else 0
  by_cheapest_stop = @by_cheapest_stop.get(node) else 0
  by_last_stop <= cost
    and (by_last_stop + markup * shortage <= cost
      or by_cheapest_stop <= cost + markup * max(@shortage - shortage, 0))
}

proof fn tables_hold(
  tables: Tables,
  network: Network,
  bounds: Bounds,
  trip: Trip,
  node: Int,
  level: Int,
  steps: [Step],
  markup: Int,
) {
  spec cost = full_cost(level, steps, bounds, trip)

  require tables.are_true(network, bounds, trip) and can_finish(network, trip, node, level, steps)
  require markup >= 0

  claim tables.allow(cost, node, total_bought(steps), markup)
  claim total_bought(steps) >= max(shortage_at(node, level, bounds, trip), 0)
  claim (tables.direct.get(node) else 0) <= cost

  decreases steps.size

  if steps.first() is some(step) {
    spec next_level = level + level_change(step)
    spec rest = full_cost(next_level, steps[1..], bounds, trip)
    spec later = total_bought(steps[1..])
    match step {
      :drive(road) => {
        tables_hold(tables, network, bounds, trip, road.to, next_level, steps[1..], markup)
        driving_keeps_tables(tables, network, bounds, trip, road, later, rest, markup)
      }
      :buy(purchase) => if network.station(node) is some(station) {
        spec own = station.full_price(trip.time_price) - bounds.lowest_price
        tables_hold(tables, network, bounds, trip, node, next_level, steps[1..], min(markup, own))
        prove cost == rest + station.full_fee(trip.time_price) + own * purchase.amount
        buying_keeps_tables(
          tables, network, bounds, trip, node, station, purchase.amount, later, rest, markup,
        )
      }
    }
  }
}

proof fn driving_keeps_tables(
  tables: Tables,
  network: Network,
  bounds: Bounds,
  trip: Trip,
  road: Road,
  later: Int,
  rest: Int,
  markup: Int,
) {
  spec cost =
    rest + road.toll + trip.time_price * road.time + bounds.lowest_price * road.consumption

  require tables.are_true(network, bounds, trip) and network.has_road(road) and markup >= 0
  require tables.allow(rest, road.to, later, markup)
  require (tables.direct.get(road.to) else 0) <= rest

  claim tables.allow(cost, road.from, later, markup)
  claim (tables.direct.get(road.from) else 0) <= cost
}

proof fn buying_keeps_tables(
  tables: Tables,
  network: Network,
  bounds: Bounds,
  trip: Trip,
  node: Int,
  station: Station,
  amount: Int,
  later: Int,
  rest: Int,
  markup: Int,
) {
  spec own = station.full_price(trip.time_price) - bounds.lowest_price
  spec cost = rest + station.full_fee(trip.time_price) + own * amount

  require tables.are_true(network, bounds, trip) and network.station(node) == station
  require markup >= 0
    and amount >= 0
    and later >= max(shortage_at(node, trip.tank, bounds, trip), 0)
  require tables.allow(rest, node, later, min(markup, own))
  require (tables.direct.get(node) else 0) <= rest

  claim tables.allow(cost, node, amount + later, markup) and rest <= cost

  prove own >= 0
}
