// The roads and stations that trips are planned on.
import ./errors { InvalidInput }

// A quantity of fuel, charge or money, in whatever whole units the caller chooses.
pub type Amount = Int where it >= 0

// A road that can be driven one way only.
pub data Road { from: Size, to: Size, consumption: Amount }

spec fn Road.joins(self, from: Int, to: Int, consumption: Int) -> Bool {
  @from == from and @to == to and @consumption == consumption
}

// The price is for one unit, and the fee is paid at each stop, however much is bought.
pub data Station { price: Amount, fee: Amount }

// Nodes are numbered from 0, and each list has an item for every node.
pub type Network {
  outgoing: List<List<Road>>,
  incoming: List<List<Road>>,
  stations: List<Station?>,
}
  claim @outgoing.size == @stations.size and @incoming.size == @stations.size
  claim every node, roads in @outgoing {
    every road in roads {
      road.from == node and road.to < @incoming.size and @incoming[road.to].has(road)
    }
  }
  claim every node, roads in @incoming {
    every road in roads {
      road.to == node and road.from < @outgoing.size and @outgoing[road.from].has(road)
    }
  }

pub spec fn Network.has_road(self, road: Road) -> Bool {
  road.from < @outgoing.size and @outgoing[road.from].has(road)
}

// Makes a network of the nodes 0..node_count, with no roads or stations.
pub fn Network.new(node_count: Size) -> Network {
  claim result.node_count() == node_count
  claim every road: Road { not result.has_road(road) }
  claim every node: Int { result.station(node) is none }

  Network {
    outgoing: List.filled(node_count, List<Road>()),
    incoming: List.filled(node_count, List<Road>()),
    stations: List<Station?>.filled(node_count, none),
  }
}

pub fn Network.node_count(self) -> Size { @stations.size }

// Adds a road that can be driven in both directions, for the same consumption.
pub fn Network.add_road(edit self, from: Int, to: Int, consumption: Int) fails InvalidInput {
  claim succeeds == (0 <= from < @node_count() and 0 <= to < @node_count() and consumption >= 0)
  claim if fails InvalidInput(reason) {
    @is_road_fault(from, to, consumption, reason) and identical(self, old self)
  }

  claim @stations == old @stations
  claim every other: Road {
    is_added = other.joins(from, to, consumption) or other.joins(to, from, consumption)
    @has_road(other) == ((old self).has_road(other) or (succeeds and is_added))
  }

  @add_one_way_road(from, to, consumption)
  @add_one_way_road(to, from, consumption)
}

pub fn Network.add_one_way_road(edit self, from: Int, to: Int, consumption: Int)
    fails InvalidInput {
  claim succeeds == (0 <= from < @node_count() and 0 <= to < @node_count() and consumption >= 0)
  claim if fails InvalidInput(reason) {
    @is_road_fault(from, to, consumption, reason) and identical(self, old self)
  }

  claim @stations == old @stations
  claim every other: Road {
    @has_road(other)
      == ((old self).has_road(other) or (succeeds and other.joins(from, to, consumption)))
  }

  road = Road {
    from: @known_node(from),
    to: @known_node(to),
    consumption: Amount.of(consumption) else fail :negative_consumption(consumption),
  }

  @outgoing[road.from].push(road)
  @incoming[road.to].push(road)
}

// Lists a price at a node, in place of any that it had.
pub fn Network.set_station(edit self, node: Int, price: Int, fee: Int = 0) fails InvalidInput {
  claim succeeds == (0 <= node < @node_count() and price >= 0 and fee >= 0)
  claim if fails InvalidInput(reason) {
    @is_station_fault(node, price, fee, reason) and identical(self, old self)
  }

  claim @outgoing == old @outgoing
  claim if succeeds {
    @station(node) is some(listed) and listed.price == price and listed.fee == fee
  }

  claim every other: Int {
    (succeeds and other == node) or @station(other) == (old self).station(other)
  }

  at = @known_node(node)
  @stations[at] = Station {
    price: Amount.of(price) else fail :negative_price(price),
    fee: Amount.of(fee) else fail :negative_fee(fee),
  }
}

// Returns none if no price is listed there, or if there's no such node.
pub fn Network.station(self, node: Int) -> Station? {
  if 0 <= node < @stations.size { @stations[node] } else { none }
}

pub fn Network.roads_from(self, node: Size) -> [Road] {
  require node < @node_count()
  claim every road: Road { result.has(road) == (@has_road(road) and road.from == node) }
  claim every road in result {
    @has_road(road) and road.from == node and road.to < @node_count()
  }

  @outgoing[node]
}

pub fn Network.roads_to(self, node: Size) -> [Road] {
  require node < @node_count()
  claim every road: Road { result.has(road) == (@has_road(road) and road.to == node) }
  claim every road in result { road.from < @node_count() }

  @incoming[node]
}

internal fn Network.known_node(self, node: Int) -> Size fails InvalidInput {
  if not 0 <= node < @node_count() { fail :unknown_node(node) }
  node
}

// Whether a reason for refusing a road is true of it.
pub spec fn Network.is_road_fault(
  self,
  from: Int,
  to: Int,
  consumption: Int,
  reason: InvalidInput,
) -> Bool {
  match reason {
    :unknown_node(node) => (node == from or node == to) and not 0 <= node < @node_count()
    :negative_consumption(amount) => amount == consumption and amount < 0
    else => false
  }
}

pub spec fn Network.is_station_fault(
  self,
  node: Int,
  price: Int,
  fee: Int,
  reason: InvalidInput,
) -> Bool {
  match reason {
    :unknown_node(named) => named == node and not 0 <= node < @node_count()
    :negative_price(amount) => amount == price and amount < 0
    :negative_fee(amount) => amount == fee and amount < 0
    else => false
  }
}
