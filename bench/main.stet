// Times trips across large grids, from one corner to the other. A road uses 50 to 149 units.
import fillup { Network, Trip }
import random

// With `rising` prices, each station is a little dearer than the last. That's the hard case, since
// every earlier station in range is then worth filling up at.
type Prices = scattered | rising

data Grid { width: Size, height: Size, nodes_per_station: Size, prices: Prices, top_fee: Size }

fn Grid.network(self) -> Network {
  var rng = random.new(1), network = Network(@width * @height)
  for node in 0..network.node_count() {
    (column, row) = (node % @width, node / @width)
    if column + 1 < @width { network.add_road(node, node + 1, 50 + rng.below(100)) }
    if row + 1 < @height { network.add_road(node, node + @width, 50 + rng.below(100)) }
    if rng.below(@nodes_per_station) > 0 { continue }
    markup = match @prices {
      :scattered => rng.below(500)
      :rising => column + row
    }

    network.set_station(node, price: 1500 + markup, fee: rng.below(@top_fee + 1))
  }

  network
}

fn time_trip(name: Str, grid: Grid, tank: Int, max_stops: Int? = none) {
  network = grid.network()
  trip = Trip {
    origin: 0,
    destination: network.node_count() - 1,
    tank,
    start_level: tank / 2,
    max_stops,
  }

  start = Clock.monotonic()
  answer = match fillup.plan_trip(network, trip) {
    :planned(plan) => "{plan.total} in {plan.purchases().size} stops"
    :needs_tank(size) => "needs a tank of {size}"
    :impossible => "impossible"
  }

  Console.print("{name.pad_end(42)} {answer.pad_end(26)} {(Clock.monotonic() - start).ms()} ms")
}

fn main() {
  region = Grid {
    width: 300,
    height: 300,
    nodes_per_station: 100,
    prices: :scattered,
    top_fee: 10_000,
  }

  time_trip("90,000 nodes", region, 12_000)
  time_trip("90,000 nodes, 4 stops", region, 12_000, 4)
  time_trip("90,000 nodes, 2 stops", region, 12_000, 2)
  time_trip("90,000 nodes, all stations", Grid { ..region, nodes_per_station: 1 }, 12_000, 5)
  time_trip("90,000 nodes, rising prices, 6 stops", Grid { ..region, prices: :rising }, 12_000, 6)

  highway = Grid { width: 1000, height: 1, nodes_per_station: 1, prices: :rising, top_fee: 1000 }
  time_trip("1,000 stations, rising prices", highway, 10_000)
  time_trip("1,000 stations, rising prices, 14 stops", highway, 10_000, 14)

  country = Grid { ..region, width: 1000, height: 1000 }
  time_trip("1,000,000 nodes", country, 30_000)
  time_trip("1,000,000 nodes, 6 stops", country, 30_000, 6)
  time_trip("1,000,000 nodes, 3 stops", country, 30_000, 3)
}
