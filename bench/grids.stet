// The networks and trips that the benchmark times, and whose work test/speed.sh counts. A road uses
// 50 to 149 units.
import fillup { Network, Trip }
import random

// With `rising` prices, each station is a little dearer than the last. That's the hard case, since
// every earlier station in range is then worth filling up at.
pub type Prices = scattered | rising | falling

pub data Grid { width: Size, height: Size, nodes_per_station: Size, prices: Prices, top_fee: Size }

pub const region = Grid {
  width: 300,
  height: 300,
  nodes_per_station: 100,
  prices: :scattered,
  top_fee: 10_000,
}

pub const highway = Grid {
  width: 1000,
  height: 1,
  nodes_per_station: 1,
  prices: :rising,
  top_fee: 1000,
}

pub fn Grid.network(self) -> Network {
  var rng = random.new(1), network = Network(@width * @height)
  for node in 0..network.node_count() {
    (column, row) = (node % @width, node / @width)
    if column + 1 < @width { network.add_road(node, node + 1, 50 + rng.below(100)) }
    if row + 1 < @height { network.add_road(node, node + @width, 50 + rng.below(100)) }
    if rng.below(@nodes_per_station) > 0 { continue }
    markup = match @prices {
      :scattered => rng.below(500)
      :rising => column + row
      :falling => @width + @height - column - row
    }

    network.set_station(node, price: 1500 + markup, fee: rng.below(@top_fee + 1))
  }

  network
}

// Every two nodes have a road, but short hops use least. So the way to each node improves many
// times.
pub fn tangle(node_count: Size) -> Network {
  var network = Network(node_count)
  for to in 0..node_count {
    for from in 0..to { network.add_road(from, to, (to - from) * (to - from)) }
  }

  network
}

// Plans a trip from one corner to the other, starting with half a tank, and describes the outcome.
pub fn cross(network: Network, tank: Int, max_stops: Int? = none) -> Text {
  trip = Trip {
    origin: 0,
    destination: network.node_count() - 1,
    tank,
    start_level: tank / 2,
    max_stops,
  }

  match fillup.plan_trip(network, trip) {
    :planned(plan) => "{plan.total} in {plan.purchases().size} stops"
    :needs_tank(size) => "needs a tank of {size}"
    :impossible => "impossible"
  }
}
