test "a road goes both ways unless it's one way" {
  var network = Network(3)
  network.add_road(0, 1, 5)
  network.add_one_way_road(1, 2, 7)
  expect network.roads_from(0) == [Road { from: 0, to: 1, consumption: 5 }]
  expect network.roads_from(1).map(road => (road.to, road.consumption)) == [(0, 5), (2, 7)]
  expect network.roads_from(2).is_empty()
  expect network.roads_to(2) == [Road { from: 1, to: 2, consumption: 7 }]
}

test "a node has the station that was last set there" {
  var network = Network(2)
  network.set_station(1, price: 3, fee: 4)
  expect network.station(1) == Station { price: 3, fee: 4 }
  network.set_station(1, price: 5)
  expect network.station(1) == Station { price: 5, fee: 0 }
  expect network.station(each(-1, 0, 2)) is none
}

test "a road or a station that's refused changes nothing" {
  var network = Network(2)
  expect network.add_road(-1, 1, 5) fails :unknown_node(-1)
  expect network.add_road(0, 2, 5) fails :unknown_node(2)
  expect network.add_road(0, 1, -5) fails :negative_consumption(-5)
  expect network.set_station(2, price: 1) fails :unknown_node(2)
  expect network.set_station(0, price: -1) fails :negative_price(-1)
  expect network.set_station(0, price: 1, fee: -2) fails :negative_fee(-2)
  expect network == Network(2)
}

test "a two-way road has the same toll and time both ways" {
  var network = Network(2)
  network.add_road(0, 1, 5, toll: 7, time: 3)
  network.add_one_way_road(0, 1, 5, time: 4)
  expect network.roads_from(0) == [
    Road { from: 0, to: 1, consumption: 5, toll: 7, time: 3 },
    Road { from: 0, to: 1, consumption: 5, toll: 0, time: 4 },
  ]

  expect network.roads_from(1) == [Road { from: 1, to: 0, consumption: 5, toll: 7, time: 3 }]
}

test "listing a station again replaces its times" {
  var network = Network(1)
  network.set_station(0, price: 3, stop_time: 2, unit_time: 1)
  expect network.station(0) == Station { price: 3, fee: 0, stop_time: 2, unit_time: 1 }
  network.set_station(0, price: 3)
  expect network.station(0) == Station { price: 3, fee: 0, stop_time: 0, unit_time: 0 }
}

test "a negative toll or time is refused by name, and changes nothing" {
  var network = Network(2)
  network.set_station(0, price: 3, fee: 4, stop_time: 5, unit_time: 6)
  before = copy network
  expect network.add_road(0, 1, 5, toll: -1) fails :negative_toll(-1)
  expect network.add_road(0, 1, 5, time: -1) fails :negative_driving_time(-1)
  expect network.add_one_way_road(0, 1, 5, toll: -1) fails :negative_toll(-1)
  expect network.add_one_way_road(0, 1, 5, time: -1) fails :negative_driving_time(-1)
  expect network.set_station(0, price: 1, stop_time: -1) fails :negative_stop_time(-1)
  expect network.set_station(0, price: 1, unit_time: -1) fails :negative_unit_time(-1)
  expect network == before
}

test "a reversed network has each road the other way, and the same stations" {
  var network = Network(3)
  network.add_one_way_road(0, 1, 5, toll: 6, time: 7)
  network.set_station(2, price: 8, fee: 9)
  back = Road { from: 1, to: 0, consumption: 5, toll: 6, time: 7 }

  reversed = network.reversed()
  expect reversed.roads_from(1) == [back] and reversed.roads_to(0) == [back]
  expect reversed.roads_from(0).is_empty() and reversed.station(2) == network.station(2)
}
