test "distances follow one-way roads, and the lowest price is of any station" {
  var roads = Network(4)
  roads.add_one_way_road(0, 2, 9)
  roads.add_one_way_road(0, 1, 3)
  roads.add_one_way_road(1, 2, 4)
  roads.add_one_way_road(2, 3, 1)
  roads.set_station(0, price: 7)
  roads.set_station(3, price: 5)
  expect Bounds(roads, 2) == Bounds { distances: [7, 4, 0, Int.max_value()], lowest_price: 5 }
}
