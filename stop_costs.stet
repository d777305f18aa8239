// What it costs to have to stop again, which bounds.stet leaves out.
//
// A stop may be dear, or far from the best roads. A search that only found that out when it ran
// short would first try each mix of roads that costs less extra.
import ./bounds { Bounds, Measure, Prices, are_all_relaxed, is_price_floor, shortened }
import ./forecast { Ending }
import ./network { Amount, Network, Road, Station }
import ./rules { can_finish, level_change, total_cost }
import ./trip { Step, Trip }

// A vehicle's shortage is how much more it needs to end with enough, by the route that uses least.
pub data StopCosts {
  // The least that the roads from each node cost, with their fuel at the lowest price, if they pass
  // a station that can be the last stop. It includes that stop's fee.
  by_last_stop: List<Amount>,
  // What each unit of a shortage adds to that, in dearer fuel or a longer way to cheap fuel.
  markups: List<Amount>,
  // The markups hold for this many units.
  shortage: Amount,
}

// Returns none for a trip with no road fees, which has no mixes of roads to try.
pub fn StopCosts.of(network: Network, bounds: Bounds, trip: Trip) -> StopCosts? {
  proved require trip.makes_sense(network)
  proved require bounds.is_sound(network, trip.destination, trip.time_price)
  claim if result is some(costs) { costs.is_sound(network, bounds, trip) }

  roads = try bounds.road_costs
  after_last_stop = List<Amount>.filled_by(network.node_count(), node => {
    if bounds.distances[node] <= trip.tank - trip.last_level() {
      roads.with_fuel[node]
    } else {
      Int.max_value()
    }
  })

  by_last_stop = by_a_stop(network, bounds, trip.time_price, 0, after_last_stop)

  // No plan pays less than if it bought its whole shortage at the cheapest of its stops. Any size
  // of shortage gives true markups, and the one at the origin gives the most useful.
  shortage =
    max(bounds.distances[trip.origin].saturating_add(trip.last_level() - trip.start_level), 1)
  after_any_stop = List<Amount>.filled_by(
    network.node_count(),
    node => min(after_last_stop[node], by_last_stop[node]),
  )
  by_cheapest_stop = by_a_stop(network, bounds, trip.time_price, shortage, after_any_stop)
  markups = List<Amount>.filled_by(network.node_count(), node => {
    max(by_cheapest_stop[node] - by_last_stop[node], 0) / shortage
  })

  spec tables = Tables {
    direct: roads.with_fuel,
    after_last_stop,
    by_last_stop,
    after_any_stop,
    by_cheapest_stop,
    shortage,
  }

  costs = StopCosts { by_last_stop, markups, shortage }
  prove every ending: Ending {
    if can_finish(network, trip, ending.node, ending.level, ending.steps) {
      costs.holds_for(ending, bounds, trip)
    }
  } by {
    if shortage_at(ending.node, ending.level, bounds, trip) > 0 {
      tables_hold(
        tables,
        network,
        bounds,
        trip,
        ending.node,
        ending.level,
        ending.steps,
        costs.markups.get(ending.node) else 0,
      )
    }
  }

  costs
}

// The least that it costs from each node to drive to a station, buy this amount and go on, if
// `onward` is what going on costs. The roads pay for fuel at the lowest price, so the purchase only
// adds the rest of its price.
fn by_a_stop(
  network: Network,
  bounds: Bounds,
  time_price: Amount,
  amount: Amount,
  onward: [Amount],
) -> List<Amount> {
  proved require onward.size == network.node_count()
    and is_price_floor(bounds.lowest_price, network, time_price)
  claim is_by_a_stop(result, network, bounds, time_price, amount, onward)

  var costs = List<Amount>.filled(network.node_count(), Int.max_value())
  for node in 0..network.node_count() {
    station = network.station(node) else continue
    fee = Amount.of(station.full_fee(time_price)) else continue
    markup = Int(min(station.full_price(time_price), Int.max_value())) - bounds.lowest_price
    costs[node] = Amount.of(i128(onward[node]) + fee + i128(markup) * amount) else continue
  }

  shortened(network, costs, :cost(Prices { fuel: bounds.lowest_price, time: time_price }))
}

// The least that it costs to finish from a node with this shortage, if what's in the tank is paid
// for too, at the lowest price.
pub fn StopCosts.cost_from(self, node: Size, shortage: i128) -> i128 {
  proved require node < @by_last_stop.size and node < @markups.size and shortage >= 0
  claim result == @exact_cost_from(node, shortage)

  @by_last_stop[node] + @markups[node] * min(shortage, @shortage)
}

pub spec fn StopCosts.exact_cost_from(self, node: Int, shortage: Int) -> Int {
  (@by_last_stop.get(node) else 0) + (@markups.get(node) else 0) * min(shortage, @shortage)
}

// Whether they never overestimate, which is all that the answers rely on.
pub spec fn StopCosts.is_sound(self, network: Network, bounds: Bounds, trip: Trip) -> Bool {
  @fits(network) and every ending: Ending {
    if can_finish(network, trip, ending.node, ending.level, ending.steps) {
      @holds_for(ending, bounds, trip)
    }
  }
}

pub spec fn StopCosts.fits(self, network: Network) -> Bool {
  @by_last_stop.size == network.node_count()
    and @markups.size == network.node_count()
    and every node in 0..@markups.size {
      @by_last_stop[node] + @markups[node] * @shortage <= Int.max_value()
    }
}

pub spec fn StopCosts.holds_for(self, ending: Ending, bounds: Bounds, trip: Trip) -> Bool {
  shortage = shortage_at(ending.node, ending.level, bounds, trip)
  shortage <= 0
    or @exact_cost_from(ending.node, shortage)
      <= full_cost(ending.level, ending.steps, bounds, trip)
}

spec fn shortage_at(node: Int, level: Int, bounds: Bounds, trip: Trip) -> Int {
  (bounds.distances.get(node) else 0) + trip.last_level() - level
}

// What some steps cost, if the level that they start with is paid for too.
spec fn full_cost(level: Int, steps: [Step], bounds: Bounds, trip: Trip) -> Int {
  total_cost(steps, trip.time_price) + bounds.lowest_price * (level - trip.last_level())
}

spec fn is_by_a_stop(
  costs: [Amount],
  network: Network,
  bounds: Bounds,
  time_price: Amount,
  amount: Int,
  onward: [Amount],
) -> Bool {
  costs.size == network.node_count()
    and are_all_relaxed(costs, network, :cost(Prices {
      fuel: bounds.lowest_price,
      time: time_price,
    }))
    and every node in 0..costs.size {
      allows_stop(costs, node, network, bounds, time_price, amount, onward)
    }
}

// Whether a node's cost is no more than that of stopping there.
spec fn allows_stop(
  costs: [Amount],
  node: Int,
  network: Network,
  bounds: Bounds,
  time_price: Amount,
  amount: Int,
  onward: [Amount],
) -> Bool {
  station = network.station(node) else return true
  markup = min(station.full_price(time_price), Int.max_value()) - bounds.lowest_price
  (costs.get(node) else 0)
    <= (onward.get(node) else 0) + station.full_fee(time_price) + markup * amount
}

// The lists that StopCosts.of works out. The rest of this file shows why they hold for any ending.
spec data Tables {
  direct: List<Amount>,
  after_last_stop: List<Amount>,
  by_last_stop: List<Amount>,
  after_any_stop: List<Amount>,
  by_cheapest_stop: List<Amount>,
  shortage: Int,
}

spec fn Tables.are_true(self, network: Network, bounds: Bounds, trip: Trip) -> Bool {
  trip.makes_sense(network)
    and bounds.is_sound(network, trip.destination, trip.time_price)
    and bounds.road_costs is some(roads)
    and @direct == roads.with_fuel
    and @shortage > 0
    and @after_last_stop.size == network.node_count()
    and @after_any_stop.size == network.node_count()
    and is_by_a_stop(@by_last_stop, network, bounds, trip.time_price, 0, @after_last_stop)
    and is_by_a_stop(
      @by_cheapest_stop, network, bounds, trip.time_price, @shortage, @after_any_stop,
    )
    and every node in 0..network.node_count() {
      @after_any_stop[node] == min(@after_last_stop[node], @by_last_stop[node])
        and (shortage_at(node, trip.tank, bounds, trip) > 0
          or @after_last_stop[node] == @direct[node])
    }
}

// Take any markup. A vehicle that's short either pays that much on its whole shortage, or stops
// where fuel is cheaper. Then it pays at least the markup of its cheapest stop.
spec fn Tables.allow(self, cost: Int, node: Int, shortage: Int, markup: Int) -> Bool {
  if not 0 <= node < @direct.size { return false }
  if shortage <= 0 { return @direct[node] <= cost }
  by_last_stop = @by_last_stop.get(node) else 0
  by_cheapest_stop = @by_cheapest_stop.get(node) else 0
  by_last_stop <= cost
    and (by_last_stop + markup * shortage <= cost
      or by_cheapest_stop <= cost + markup * max(@shortage - shortage, 0))
}

proof fn tables_hold(
  tables: Tables,
  network: Network,
  bounds: Bounds,
  trip: Trip,
  node: Int,
  level: Int,
  steps: [Step],
  markup: Int,
) {
  spec cost = full_cost(level, steps, bounds, trip)

  require tables.are_true(network, bounds, trip) and can_finish(network, trip, node, level, steps)
  require markup >= 0

  claim tables.allow(cost, node, shortage_at(node, level, bounds, trip), markup)
  claim (tables.direct.get(node) else 0) <= cost

  decreases steps.size

  if steps.first() is some(step) {
    spec next_level = level + level_change(step)
    spec rest = full_cost(next_level, steps[1..], bounds, trip)
    match step {
      :drive(road) => {
        tables_hold(tables, network, bounds, trip, road.to, next_level, steps[1..], markup)
        driving_keeps_tables(tables, network, bounds, trip, road, level, rest, markup)
      }
      :buy(purchase) => if network.station(node) is some(station) {
        spec own = station.full_price(trip.time_price) - bounds.lowest_price
        tables_hold(tables, network, bounds, trip, node, next_level, steps[1..], min(markup, own))
        prove cost == rest + station.full_fee(trip.time_price) + own * purchase.amount
        buying_keeps_tables(
          tables, network, bounds, trip, node, station, level, purchase.amount, rest, markup,
        )
      }
    }
  }
}

proof fn driving_keeps_tables(
  tables: Tables,
  network: Network,
  bounds: Bounds,
  trip: Trip,
  road: Road,
  level: Int,
  rest: Int,
  markup: Int,
) {
  spec cost =
    rest + road.toll + trip.time_price * road.time + bounds.lowest_price * road.consumption

  require tables.are_true(network, bounds, trip) and network.has_road(road) and markup >= 0
  require tables.allow(
    rest,
    road.to,
    shortage_at(road.to, level - road.consumption, bounds, trip),
    markup,
  )
  require (tables.direct.get(road.to) else 0) <= rest

  claim tables.allow(cost, road.from, shortage_at(road.from, level, bounds, trip), markup)
  claim (tables.direct.get(road.from) else 0) <= cost
}

proof fn buying_keeps_tables(
  tables: Tables,
  network: Network,
  bounds: Bounds,
  trip: Trip,
  node: Int,
  station: Station,
  level: Int,
  amount: Int,
  rest: Int,
  markup: Int,
) {
  spec own = station.full_price(trip.time_price) - bounds.lowest_price
  spec cost = rest + station.full_fee(trip.time_price) + own * amount
  spec shortage = shortage_at(node, level, bounds, trip)

  require tables.are_true(network, bounds, trip) and network.station(node) == station
  require markup >= 0 and amount >= 0 and level + amount <= trip.tank
  require tables.allow(rest, node, shortage - amount, min(markup, own))
  require (tables.direct.get(node) else 0) <= rest

  claim tables.allow(cost, node, shortage, markup) and rest <= cost

  prove own >= 0
  prove allows_stop(
    tables.by_last_stop,
    node,
    network,
    bounds,
    trip.time_price,
    0,
    tables.after_last_stop,
  )
}
