// Times trips across large grids, from one corner to another.
import fillup { Network, Trip }
import ./grids {
  Grid, TollGrid, cross, dear_ending, describe, going_rate, highway, lengthwise, long_stops,
  narrow_long_stops, other_way, region,
}

fn time_trip(name: Str, grid: Grid, tank: Int, max_stops: Int? = none) {
  time_crossing(name, grid.network(), tank, max_stops, time_price: 0, end_level: 0)
}

fn time_toll_trip(name: Str, grid: TollGrid, tank: Int, max_stops: Int? = none) {
  time_crossing(name, grid.network(), tank, max_stops, going_rate, end_level: 0)
}

fn time_end_levels(name: Str, network: Network, time_price: Int) {
  time_crossing("{name}, end half full", network, 12_000, none, time_price, 6_000)
  time_crossing("{name}, end half full, 4 stops", network, 12_000, 4, time_price, 6_000)
  time_crossing("{name}, end nearly full", network, 12_000, none, time_price, 10_500)
  time_crossing("{name}, end nearly full, 4 stops", network, 12_000, 4, time_price, 10_500)
  time_crossing("{name}, end full", network, 12_000, none, time_price, 12_000)
  time_crossing("{name}, stop just for the end", network, 60_000, none, time_price, 30_000)
}

fn time_crossing(
  name: Str,
  network: Network,
  tank: Int,
  max_stops: Int?,
  time_price: Int,
  end_level: Int,
) {
  report(name, () => cross(network, tank, max_stops, time_price, end_level))
}

fn time_plan(name: Str, network: Network, trip: Trip) {
  report(name, () => describe(network, trip))
}

fn report<E>(name: Str, plan: fn() -> Text fails E) {
  start = Clock.monotonic()
  answer = plan()
  Console.print("{name.pad_end(42)} {answer.pad_end(26)} {(Clock.monotonic() - start).ms()} ms")
}

fn main() {
  time_trip("90,000 nodes", region, 12_000)
  time_trip("90,000 nodes, 4 stops", region, 12_000, 4)
  time_trip("90,000 nodes, 2 stops", region, 12_000, 2)
  time_trip("90,000 nodes, all stations", Grid { ..region, nodes_per_station: 1 }, 12_000, 5)
  time_trip("90,000 nodes, rising prices, 6 stops", Grid { ..region, prices: :rising }, 12_000, 6)

  time_trip("1,000 stations, rising prices", highway, 10_000)
  time_trip("1,000 stations, rising prices, 14 stops", highway, 10_000, 14)
  time_trip("1,000 stations, rising prices, 50 stops", highway, 10_000, 50)
  time_trip("1,000 stations, rising prices, 200 stops", highway, 10_000, 200)

  time_toll_trip("Tolls and time", TollGrid {}, 12_000)
  time_toll_trip("Tolls and time, 3 stops", TollGrid {}, 12_000, 3)
  time_toll_trip("Tolls and time, 2 stops", TollGrid {}, 12_000, 2)

  some_free = TollGrid { free_stations: 20 }
  time_toll_trip("Tolls and time, some free", some_free, 12_000)
  time_toll_trip("Tolls and time, some free, 3 stops", some_free, 12_000, 3)

  time_toll_trip("Tolls and time, long stops", long_stops, 12_000)
  time_toll_trip("Tolls and time, long stops, larger tank", long_stops, 20_000)

  time_end_levels("No tolls", Grid { ..region, width: 200, height: 200 }.network(), time_price: 0)
  time_end_levels("Tolls", TollGrid {}.network(), going_rate)
  time_end_levels("Some free", some_free.network(), going_rate)
  time_end_levels("Long stops", long_stops.network(), going_rate)

  time_plan("A little short", long_stops.network(), other_way(28_000))
  time_plan("A little short, narrow", narrow_long_stops.network(), lengthwise(80_000))
  time_plan("Very nearly enough, narrow", narrow_long_stops.network(), lengthwise(91_000))

  to_end_full = Trip { ..other_way(30_000), end_level: 30_000 }
  time_plan("A dear ending", dear_ending(), to_end_full)
  time_plan("A dear ending, 2 stops", dear_ending(), Trip { ..to_end_full, max_stops: 2 })

  country = Grid { ..region, width: 1000, height: 1000 }
  time_trip("1,000,000 nodes", country, 30_000)
  time_trip("1,000,000 nodes, 6 stops", country, 30_000, 6)
  time_trip("1,000,000 nodes, 3 stops", country, 30_000, 3)
  time_trip("1,000,000 nodes, small tank", country, 6_000)
  time_trip("1,000,000 nodes, small tank, 28 stops", country, 6_000, 28)
}
