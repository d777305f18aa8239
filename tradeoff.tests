// The toll road uses 4 less than the free one, and the station is on a side road.
fn two_ways() -> Network {
  var roads = Network(3)
  roads.add_road(0, 1, 10)
  roads.add_road(0, 1, 6, toll: 20)
  roads.add_road(0, 2, 1)
  roads.set_station(2, price: 2, fee: 50)
  roads
}

const across = Trip { origin: 0, destination: 1, tank: 20, start_level: 6 }

test "the roads are priced with dearer fuel, so the one that uses less may win" {
  roads = two_ways()
  expect Tradeoff(roads, Bounds(roads, 1), across, 1)
    == Tradeoff { extra: 1, direct: [30, 0, 33], by_a_stop: [86, 116, 83] }
  expect Tradeoff(roads, Bounds(roads, 1), across, 8)
    == Tradeoff { extra: 8, direct: [80, 0, 90], by_a_stop: [150, 230, 140] }
}

test "the price goes no higher than an Int can hold" {
  roads = two_ways()
  expect Tradeoff(roads, Bounds(roads, 1), across, Int.max_value()).extra == Int.max_value() - 2
}
