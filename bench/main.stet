// Times trips across large grids, from one corner to another.
import fillup { Network, Trip }
import ./grids {
  Grid, TollGrid, crossing, dear_ending, describe, from_top_right, going_rate, highway, lengthwise,
  long_stops, narrow_long_stops, region, timed_crossing,
}

fn main() {
  time_regions()
  time_rising_prices()
  time_tolls()

  time_end_levels("No tolls", Grid { ..region, width: 200, height: 200 }.network(), time_price: 0)
  time_end_levels("Tolls", TollGrid {}.network(), going_rate)
  time_end_levels("Some free", TollGrid { free_stations: 20 }.network(), going_rate)
  time_end_levels("Long stops", long_stops.network(), going_rate)

  time_trip("A little short", long_stops.network(), from_top_right(28_000))
  time_trip("A little short, narrow", narrow_long_stops.network(), lengthwise(80_000))
  time_trip("Very nearly enough, narrow", narrow_long_stops.network(), lengthwise(91_000))

  to_end_full = Trip { ..from_top_right(30_000), end_level: 30_000 }
  time_trip("A dear ending", dear_ending(), to_end_full)
  time_trip("A dear ending, 2 stops", dear_ending(), Trip { ..to_end_full, max_stops: 2 })

  time_million_nodes()
}

fn time_regions() {
  network = region.network()
  trip = crossing(network, 12_000)
  time_trip("90,000 nodes", network, trip)
  time_trip("90,000 nodes, 4 stops", network, Trip { ..trip, max_stops: 4 })
  time_trip("90,000 nodes, 2 stops", network, Trip { ..trip, max_stops: 2 })

  city = Grid { ..region, nodes_per_station: 1 }.network()
  time_trip("90,000 nodes, all stations", city, Trip { ..trip, max_stops: 5 })

  hill = Grid { ..region, prices: :rising }.network()
  time_trip("90,000 nodes, rising prices, 6 stops", hill, Trip { ..trip, max_stops: 6 })
}

fn time_rising_prices() {
  network = highway.network()
  trip = crossing(network, 10_000)
  time_trip("1,000 stations, rising prices", network, trip)
  for max_stops in [14, 50, 200] {
    time_trip("1,000 stations, rising prices, {max_stops} stops", network, Trip {
      ..trip,
      max_stops,
    })
  }
}

fn time_tolls() {
  network = TollGrid {}.network()
  trip = timed_crossing(network, 12_000)
  time_trip("Tolls and time", network, trip)
  time_trip("Tolls and time, 3 stops", network, Trip { ..trip, max_stops: 3 })
  time_trip("Tolls and time, 2 stops", network, Trip { ..trip, max_stops: 2 })

  some_free = TollGrid { free_stations: 20 }.network()
  time_trip("Tolls and time, some free", some_free, trip)
  time_trip("Tolls and time, some free, 3 stops", some_free, Trip { ..trip, max_stops: 3 })

  slow = long_stops.network()
  time_trip("Tolls and time, long stops", slow, trip)
  time_trip("Tolls and time, long stops, larger tank", slow, timed_crossing(slow, 20_000))
}

fn time_end_levels(name: Str, network: Network, time_price: Int) {
  trip = Trip { ..crossing(network, 12_000), time_price }
  for (fullness, end_level) in [("half full", 6_000), ("nearly full", 10_500)] {
    time_trip("{name}, end {fullness}", network, Trip { ..trip, end_level })
    time_trip("{name}, end {fullness}, 4 stops", network, Trip { ..trip, end_level, max_stops: 4 })
  }

  time_trip("{name}, end full", network, Trip { ..trip, end_level: 12_000 })
  with_large_tank = Trip { ..crossing(network, 60_000), time_price, end_level: 30_000 }
  time_trip("{name}, stop just for the end", network, with_large_tank)
}

fn time_million_nodes() {
  network = Grid { ..region, width: 1000, height: 1000 }.network()
  trip = crossing(network, 30_000)
  time_trip("1,000,000 nodes", network, trip)
  time_trip("1,000,000 nodes, 6 stops", network, Trip { ..trip, max_stops: 6 })
  time_trip("1,000,000 nodes, 3 stops", network, Trip { ..trip, max_stops: 3 })

  small_tank = crossing(network, 6_000)
  time_trip("1,000,000 nodes, small tank", network, small_tank)
  time_trip("1,000,000 nodes, small tank, 28 stops", network, Trip { ..small_tank, max_stops: 28 })
}

fn time_trip(name: Str, network: Network, trip: Trip) {
  start = Clock.monotonic()
  answer = describe(network, trip)
  Console.print("{name.pad_end(42)} {answer.pad_end(26)} {(Clock.monotonic() - start).ms()} ms")
}
