test "distances follow one-way roads, and the lowest price is of any station" {
  var roads = Network(4)
  roads.add_one_way_road(0, 2, 9)
  roads.add_one_way_road(0, 1, 3)
  roads.add_one_way_road(1, 2, 4)
  roads.add_one_way_road(2, 3, 1)
  roads.set_station(0, price: 7)
  roads.set_station(3, price: 5)
  expect Bounds(roads, 2) == Bounds { distances: [7, 4, 0, Int.max_value()], lowest_price: 5 }
}

test "the roads' least costs count tolls and time, and the lowest price counts time too" {
  var roads = Network(3)
  roads.add_one_way_road(0, 1, 9, time: 1)
  roads.add_one_way_road(0, 1, 2, toll: 30)
  roads.set_station(0, price: 1, unit_time: 5)
  roads.set_station(2, price: 3, unit_time: 1)
  far = Int.max_value()
  expect Bounds(roads, 1, time_price: 2) == Bounds {
    distances: [2, 0, far],
    lowest_price: 5,
    road_costs: RoadCosts { fees: [2, 0, far], with_fuel: [40, 0, far] },
  }
}

test "roads whose time is free have no costs to work out" {
  var roads = Network(2)
  roads.add_road(0, 1, 9, time: 1)
  expect Bounds(roads, 1, time_price: 0).road_costs is none
}
