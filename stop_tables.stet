// The tables that the stop costs are made from, and why they hold for any way of finishing.
//
// Each has a cost for every node, with the fuel for the roads at the lowest price. As with a
// distance, it's the largest Int where there's no such way.
import ./bounds { Bounds, Prices, RoadCosts, full_cost }
import ./network { Amount, Network, Road, Station }
import ./rules { can_finish, level_change, total_bought }
import ./trip { Step, Trip }
import ./via_station { are_costs_via_station, costs_via_station }

pub data StopTables {
  prices: Prices,
  // Driving to the destination.
  direct: read List<Amount>,
  // The same, from just the nodes where a full tank is enough to end the trip.
  after_last_stop: List<Amount>,
  // Driving to a station at one of those nodes, paying its fee, and going on.
  by_last_stop: List<Amount>,
  // Going on from a stop, whether or not it's the last.
  after_any_stop: List<Amount>,
  // Driving to any station, buying `units` there, and going on. No plan pays less than if it bought
  // its whole shortage at the cheapest of its stops.
  by_cheapest_stop: List<Amount>,
  units: Amount,
}

pub fn StopTables.new(
  network: Network,
  bounds: Bounds,
  roads: RoadCosts,
  trip: Trip,
  units: Amount,
) -> StopTables {
  proved require trip.makes_sense(network) and units > 0
  proved require bounds.is_sound(network, trip.destination, trip.time_price)
  proved require bounds.road_costs == roads
  claim result.are_true(network, bounds, trip) and result.units == units

  prices = Prices { fuel: bounds.lowest_price, time: trip.time_price }
  direct = roads.with_fuel
  after_last_stop = List<Amount>.filled_by(network.node_count(), node => {
    is_in_range = bounds.distances[node] <= trip.tank - trip.last_level()
    if is_in_range { direct[node] } else { Int.max_value() }
  })

  by_last_stop = costs_via_station(network, prices, 0, after_last_stop)
  after_any_stop = List<Amount>.filled_by(
    network.node_count(),
    node => min(after_last_stop[node], by_last_stop[node]),
  )

  by_cheapest_stop = costs_via_station(network, prices, units, after_any_stop)
  StopTables {
    prices,
    direct,
    after_last_stop,
    by_last_stop,
    after_any_stop,
    by_cheapest_stop,
    units,
  }
}

// What each of the units adds to the cost from a node, on average.
pub fn StopTables.markups(self) -> List<Amount> {
  proved require @by_cheapest_stop.size == @by_last_stop.size and @units > 0

  List<Amount>.filled_by(@by_last_stop.size, node => {
    max(@by_cheapest_stop[node] - @by_last_stop[node], 0) / @units
  })
}

pub spec fn StopTables.are_true(self, network: Network, bounds: Bounds, trip: Trip) -> Bool {
  trip.makes_sense(network)
    and bounds.is_sound(network, trip.destination, trip.time_price)
    and bounds.road_costs is some(roads)
    and @prices.fuel == bounds.lowest_price
    and @prices.time == trip.time_price
    and @direct == roads.with_fuel
    and @units > 0
    and @after_last_stop.size == network.node_count()
    and @after_any_stop.size == network.node_count()
    and are_costs_via_station(@by_last_stop, network, @prices, 0, @after_last_stop)
    and are_costs_via_station(@by_cheapest_stop, network, @prices, @units, @after_any_stop)
    and every node in 0..network.node_count() {
      @after_any_stop[node] == min(@after_last_stop[node], @by_last_stop[node])
        and (shortage_at(node, trip.tank, bounds, trip) > 0
          or @after_last_stop[node] == @direct[node])
    }
}

// By the route that uses least.
pub spec fn shortage_at(node: Int, level: Int, bounds: Bounds, trip: Trip) -> Int {
  (bounds.distances.get(node) else 0) + trip.last_level() - level
}

// Take any markup. A vehicle that's short either pays that much on its whole shortage, or stops
// where fuel is cheaper. Then it pays at least the markup of its cheapest stop.
pub spec fn StopTables.allow(self, cost: Int, node: Int, shortage: Int, markup: Int) -> Bool {
  if not 0 <= node < @direct.size { return false }
  if shortage <= 0 { return @direct[node] <= cost }
  by_last_stop = @by_last_stop.get(node) else 0
  by_cheapest_stop = @by_cheapest_stop.get(node) else 0
  by_last_stop <= cost
    and (by_last_stop + markup * shortage <= cost
      or by_cheapest_stop <= cost + markup * max(@units - shortage, 0))
}

pub proof fn tables_hold(
  tables: StopTables,
  network: Network,
  bounds: Bounds,
  trip: Trip,
  node: Int,
  level: Int,
  steps: [Step],
  markup: Int,
) {
  spec cost = full_cost(level, steps, bounds, trip)

  require tables.are_true(network, bounds, trip) and can_finish(network, trip, node, level, steps)
  require markup >= 0

  claim tables.allow(cost, node, total_bought(steps), markup)
  claim total_bought(steps) >= max(shortage_at(node, level, bounds, trip), 0)
  claim (tables.direct.get(node) else 0) <= cost

  decreases steps.size

  if steps.first() is some(step) {
    spec next_level = level + level_change(step)
    spec rest = full_cost(next_level, steps[1..], bounds, trip)
    spec later = total_bought(steps[1..])
    match step {
      :drive(road) => {
        tables_hold(tables, network, bounds, trip, road.to, next_level, steps[1..], markup)
        driving_keeps_tables(tables, network, bounds, trip, road, later, rest, markup)
      }
      :buy(purchase) => if network.station(node) is some(station) {
        spec own = station.full_price(trip.time_price) - bounds.lowest_price
        tables_hold(tables, network, bounds, trip, node, next_level, steps[1..], min(markup, own))
        prove cost == rest + station.full_fee(trip.time_price) + own * purchase.amount
        buying_keeps_tables(
          tables, network, bounds, trip, node, station, purchase.amount, later, rest, markup,
        )
      }
    }
  }
}

proof fn driving_keeps_tables(
  tables: StopTables,
  network: Network,
  bounds: Bounds,
  trip: Trip,
  road: Road,
  later: Int,
  rest: Int,
  markup: Int,
) {
  spec cost =
    rest + road.toll + trip.time_price * road.time + bounds.lowest_price * road.consumption

  require tables.are_true(network, bounds, trip) and network.has_road(road) and markup >= 0
  require tables.allow(rest, road.to, later, markup)
  require (tables.direct.get(road.to) else 0) <= rest

  claim tables.allow(cost, road.from, later, markup)
  claim (tables.direct.get(road.from) else 0) <= cost
}

proof fn buying_keeps_tables(
  tables: StopTables,
  network: Network,
  bounds: Bounds,
  trip: Trip,
  node: Int,
  station: Station,
  amount: Int,
  later: Int,
  rest: Int,
  markup: Int,
) {
  spec own = station.full_price(trip.time_price) - bounds.lowest_price
  spec cost = rest + station.full_fee(trip.time_price) + own * amount

  require tables.are_true(network, bounds, trip) and network.station(node) == station
  require markup >= 0
    and amount >= 0
    and later >= max(shortage_at(node, trip.tank, bounds, trip), 0)
  require tables.allow(rest, node, later, min(markup, own))
  require (tables.direct.get(node) else 0) <= rest

  claim tables.allow(cost, node, amount + later, markup) and rest <= cost

  prove own >= 0
}
