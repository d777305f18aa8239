// The roads and stations that trips are planned on.
import ./errors { InvalidInput }

// A quantity of fuel, charge, money or time, in whatever whole units the caller chooses.
pub type Amount = Int where it >= 0

// A road that can be driven one way only. Its toll and its time count each time that it's driven.
pub data Road { from: Size, to: Size, consumption: Amount, toll: Amount = 0, time: Amount = 0 }

// What it costs to drive a road once, apart from the fuel.
internal inline fn Road.fee(self, time_price: Amount) -> i128 {
  claim result == @toll + time_price * @time

  i128(@toll) + i128(time_price) * @time
}

internal fn Road.reversed(self) -> Road { Road { ..self, from: @to, to: @from } }

spec fn Road.joins(self, from: Int, to: Int, consumption: Int, toll: Int, time: Int) -> Bool {
  @from == from and @to == to and @consumption == consumption and @toll == toll and @time == time
}

// The price and the unit time are for each unit that's bought. The fee and the stop time are for
// each stop, however much is bought.
pub data Station { price: Amount, fee: Amount, stop_time: Amount = 0, unit_time: Amount = 0 }

// What each unit costs at a station, with the time that it takes.
internal fn Station.full_price(self, time_price: Amount) -> i128 {
  claim result == @price + time_price * @unit_time

  i128(@price) + i128(time_price) * @unit_time
}

// What each stop costs at a station, with the time that it takes.
internal fn Station.full_fee(self, time_price: Amount) -> i128 {
  claim result == @fee + time_price * @stop_time

  i128(@fee) + i128(time_price) * @stop_time
}

// Nodes are numbered from 0, and each list has an item for every node.
pub type Network {
  outgoing: List<List<Road>>,
  incoming: List<List<Road>>,
  stations: List<Station?>,
}
  claim @outgoing.size == @stations.size and @incoming.size == @stations.size
  claim every node, roads in @outgoing {
    every road in roads {
      road.from == node and road.to < @incoming.size and @incoming[road.to].has(road)
    }
  }
  claim every node, roads in @incoming {
    every road in roads {
      road.to == node and road.from < @outgoing.size and @outgoing[road.from].has(road)
    }
  }

pub spec fn Network.has_road(self, road: Road) -> Bool {
  road.from < @outgoing.size and @outgoing[road.from].has(road)
}

// Makes a network of the nodes 0..node_count, with no roads or stations.
pub fn Network.new(node_count: Size) -> Network {
  claim result.node_count() == node_count
  claim every road: Road { not result.has_road(road) }
  claim every node: Int { result.station(node) is none }

  Network {
    outgoing: List.filled(node_count, List<Road>()),
    incoming: List.filled(node_count, List<Road>()),
    stations: List<Station?>.filled(node_count, none),
  }
}

pub fn Network.node_count(self) -> Size { @stations.size }

// Adds a road that can be driven in both directions, for the same consumption, toll and time.
pub fn Network.add_road(
  edit self,
  from: Int,
  to: Int,
  consumption: Int,
  toll: Int = 0,
  time: Int = 0,
) fails InvalidInput {
  claim succeeds
    == (0 <= from < @node_count()
      and 0 <= to < @node_count()
      and consumption >= 0
      and toll >= 0
      and time >= 0)
  claim if fails InvalidInput(reason) {
    @is_road_fault(from, to, consumption, toll, time, reason) and identical(self, old self)
  }

  claim @stations == old @stations
  claim every other: Road {
    is_added = other.joins(from, to, consumption, toll, time)
      or other.joins(to, from, consumption, toll, time)
    @has_road(other) == ((old self).has_road(other) or (succeeds and is_added))
  }

  @add_one_way_road(from, to, consumption, toll, time)
  @add_one_way_road(to, from, consumption, toll, time)
}

pub fn Network.add_one_way_road(
  edit self,
  from: Int,
  to: Int,
  consumption: Int,
  toll: Int = 0,
  time: Int = 0,
) fails InvalidInput {
  claim succeeds
    == (0 <= from < @node_count()
      and 0 <= to < @node_count()
      and consumption >= 0
      and toll >= 0
      and time >= 0)
  claim if fails InvalidInput(reason) {
    @is_road_fault(from, to, consumption, toll, time, reason) and identical(self, old self)
  }

  claim @stations == old @stations
  claim every other: Road {
    @has_road(other)
      == ((old self).has_road(other)
        or (succeeds and other.joins(from, to, consumption, toll, time)))
  }

  road = Road {
    from: @known_node(from),
    to: @known_node(to),
    consumption: Amount.of(consumption) else fail :negative_consumption(consumption),
    toll: Amount.of(toll) else fail :negative_toll(toll),
    time: Amount.of(time) else fail :negative_driving_time(time),
  }

  @outgoing[road.from].push(road)
  @incoming[road.to].push(road)
}

// Lists a station at a node, in place of any that it had.
pub fn Network.set_station(
  edit self,
  node: Int,
  price: Int,
  fee: Int = 0,
  stop_time: Int = 0,
  unit_time: Int = 0,
) fails InvalidInput {
  claim succeeds
    == (0 <= node < @node_count() and price >= 0 and fee >= 0 and stop_time >= 0 and unit_time >= 0)
  claim if fails InvalidInput(reason) {
    @is_station_fault(node, price, fee, stop_time, unit_time, reason) and identical(self, old self)
  }

  claim @outgoing == old @outgoing
  claim if succeeds {
    @station(node) is some(listed)
      and listed.price == price
      and listed.fee == fee
      and listed.stop_time == stop_time
      and listed.unit_time == unit_time
  }

  claim every other: Int {
    (succeeds and other == node) or @station(other) == (old self).station(other)
  }

  at = @known_node(node)
  @stations[at] = Station {
    price: Amount.of(price) else fail :negative_price(price),
    fee: Amount.of(fee) else fail :negative_fee(fee),
    stop_time: Amount.of(stop_time) else fail :negative_stop_time(stop_time),
    unit_time: Amount.of(unit_time) else fail :negative_unit_time(unit_time),
  }
}

// Returns none if no price is listed there, or if there's no such node.
pub fn Network.station(self, node: Int) -> Station? {
  if 0 <= node < @stations.size { @stations[node] } else { none }
}

pub fn Network.roads_from(self, node: Size) -> [Road] {
  require node < @node_count()
  claim every road: Road { result.has(road) == (@has_road(road) and road.from == node) }
  claim every road in result {
    @has_road(road) and road.from == node and road.to < @node_count()
  }

  @outgoing[node]
}

pub fn Network.roads_to(self, node: Size) -> [Road] {
  require node < @node_count()
  claim every road: Road { result.has(road) == (@has_road(road) and road.to == node) }
  claim every road in result { road.from < @node_count() }

  @incoming[node]
}

// The same network, with each road leading the other way.
internal fn Network.reversed(self) -> Network {
  claim result.is_reverse_of(self)

  Network {
    outgoing: all_reversed(@incoming),
    incoming: all_reversed(@outgoing),
    stations: @stations,
  }
}

fn all_reversed(lists: [List<Road>]) -> List<List<Road>> {
  claim result.size == lists.size
  claim every node in 0..lists.size {
    every road: Road { result[node].has(road) == lists[node].has(road.reversed()) }
  }

  lists.map(roads => roads.map(road => road.reversed()))
}

pub spec fn Network.is_reverse_of(self, other: Network) -> Bool {
  @stations == other.stations and every road: Road {
    if other.has_road(road) { @has_road(road.reversed()) }
  }
}

internal fn Network.known_node(self, node: Int) -> Size fails InvalidInput {
  if not 0 <= node < @node_count() { fail :unknown_node(node) }
  node
}

// Whether a reason for refusing a road is true of it.
pub spec fn Network.is_road_fault(
  self,
  from: Int,
  to: Int,
  consumption: Int,
  toll: Int,
  time: Int,
  reason: InvalidInput,
) -> Bool {
  match reason {
    :unknown_node(node) => (node == from or node == to) and not 0 <= node < @node_count()
    :negative_consumption(amount) => amount == consumption and amount < 0
    :negative_toll(amount) => amount == toll and amount < 0
    :negative_driving_time(amount) => amount == time and amount < 0
    else => false
  }
}

pub spec fn Network.is_station_fault(
  self,
  node: Int,
  price: Int,
  fee: Int,
  stop_time: Int,
  unit_time: Int,
  reason: InvalidInput,
) -> Bool {
  match reason {
    :unknown_node(named) => named == node and not 0 <= node < @node_count()
    :negative_price(amount) => amount == price and amount < 0
    :negative_fee(amount) => amount == fee and amount < 0
    :negative_stop_time(amount) => amount == stop_time and amount < 0
    :negative_unit_time(amount) => amount == unit_time and amount < 0
    else => false
  }
}
