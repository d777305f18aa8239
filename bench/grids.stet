// The networks and trips that main.stet times, and whose work the scripts in test/ count. A grid's
// nodes are numbered row by row from its top left corner, and each road uses 50 to 149 units.
import fillup { Network, Trip }
import random

// Scattered prices are up to this much above the lowest.
const scattered_markups = 500

// With `rising` prices, each station is a little dearer than the last. That's the hard case, since
// every earlier station in range is then worth filling up at.
pub type Prices = scattered | rising | falling

fn Prices.markup(self, edit rng: random.Rng, way_gone: Int, whole_way: Int) -> Int {
  match self {
    :scattered => rng.below(scattered_markups)
    :rising => way_gone
    :falling => whole_way - way_gone
  }
}

pub data Grid { width: Size, height: Size, nodes_per_station: Size, prices: Prices, top_fee: Size }

pub const region = Grid {
  width: 300,
  height: 300,
  nodes_per_station: 100,
  prices: :scattered,
  top_fee: 10_000,
}

pub const highway = Grid {
  width: 1000,
  height: 1,
  nodes_per_station: 1,
  prices: :rising,
  top_fee: 1000,
}

pub fn Grid.network(self) -> Network {
  var rng = random.new(1), network = Network(@width * @height)
  for node in 0..network.node_count() {
    (column, row) = (node % @width, node / @width)
    if column + 1 < @width { network.add_road(node, node + 1, 50 + rng.below(100)) }
    if row + 1 < @height { network.add_road(node, node + @width, 50 + rng.below(100)) }
    if rng.below(@nodes_per_station) > 0 { continue }
    markup = @prices.markup(edit rng, column + row, @width + @height)
    network.set_station(node, price: 1500 + markup, fee: rng.below(@top_fee + 1))
  }

  network
}

// 40,000 junctions by default, and 400 stations. A road takes 100 times its consumption, give or
// take a third, and one in twenty has a toll.
pub data TollGrid {
  width: Size = 200,
  height: Size = 200,
  free_stations: Size = 0,
  // An average road takes 10,000.
  least_stop_time: Size = 0,
}

// At this time price, time costs about as much as fuel.
pub const going_rate = 17

pub const long_stops = TollGrid { least_stop_time: 300_000 }
pub const narrow = TollGrid { width: 1000, height: 40 }
pub const narrow_long_stops = TollGrid { ..long_stops, width: 1000, height: 40 }

pub fn TollGrid.network(self) -> Network {
  var rng = random.new(1), network = Network(@width * @height)
  for node in 0..network.node_count() {
    if node % @width + 1 < @width { add_timed_road(edit network, edit rng, node, node + 1) }
    if node / @width + 1 < @height { add_timed_road(edit network, edit rng, node, node + @width) }
  }

  for count in 0..400 {
    var node = rng.below(@width * @height)
    while network.station(node) is not none { node = rng.below(@width * @height) }
    markup = rng.below(scattered_markups)
    network.set_station(
      node,
      price: if count < @free_stations { 0 } else { 1500 + markup },
      fee: rng.below(10_001),
      stop_time: @least_stop_time + rng.below(20_001),
      unit_time: rng.below(21),
    )
  }

  network
}

// Some stations are free, but the one in the bottom left corner has this price, and is slow.
pub fn dear_ending(price: Int = 2000) -> Network {
  var network = TollGrid { free_stations: 20 }.network()
  network.set_station(39_800, price, fee: 10_000, stop_time: 20_000, unit_time: 20)
  network
}

fn add_timed_road(edit network: Network, edit rng: random.Rng, from: Size, to: Size) {
  consumption = 50 + rng.below(100)
  toll = if rng.below(20) == 0 { rng.below(500_001) } else { 0 }
  network.add_road(from, to, consumption, toll, time: consumption * (67 + rng.below(67)))
}

// Every two nodes have a road, but short hops use least. So the way to each node improves many
// times.
pub fn tangle(node_count: Size) -> Network {
  var network = Network(node_count)
  for to in 0..node_count {
    for from in 0..to { network.add_road(from, to, (to - from) * (to - from)) }
  }

  network
}

// The trip from the top left corner to the bottom right, starting with half a tank.
pub fn crossing(network: Network, tank: Int) -> Trip {
  Trip { origin: 0, destination: network.node_count() - 1, tank, start_level: tank / 2 }
}

// The same, with a price on time.
pub fn timed_crossing(network: Network, tank: Int) -> Trip {
  Trip { ..crossing(network, tank), time_price: going_rate }
}

// The trip from a square TollGrid's top right corner to its bottom left, starting full.
pub fn from_top_right(tank: Int) -> Trip {
  Trip { origin: 199, destination: 39_800, tank, start_level: tank, time_price: going_rate }
}

// The trip from one end of a narrow TollGrid to the other, starting full.
pub fn lengthwise(tank: Int) -> Trip {
  Trip { origin: 0, destination: 39_999, tank, start_level: tank, time_price: going_rate }
}

// Plans a trip, and describes the outcome.
pub fn describe(network: Network, trip: Trip) -> Text {
  match fillup.plan_trip(network, trip) {
    :planned(plan) => "{plan.total} in {plan.purchases().size} stops"
    :needs_tank(size) => "needs a tank of {size}"
    :impossible => "impossible"
  }
}
