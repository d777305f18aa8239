// Times trips across large grids, from one corner to the other.
import ./grids { Grid, cross, highway, region }

fn time_trip(name: Str, grid: Grid, tank: Int, max_stops: Int? = none) {
  network = grid.network()
  start = Clock.monotonic()
  answer = cross(network, tank, max_stops)
  Console.print("{name.pad_end(42)} {answer.pad_end(26)} {(Clock.monotonic() - start).ms()} ms")
}

fn main() {
  time_trip("90,000 nodes", region, 12_000)
  time_trip("90,000 nodes, 4 stops", region, 12_000, 4)
  time_trip("90,000 nodes, 2 stops", region, 12_000, 2)
  time_trip("90,000 nodes, all stations", Grid { ..region, nodes_per_station: 1 }, 12_000, 5)
  time_trip("90,000 nodes, rising prices, 6 stops", Grid { ..region, prices: :rising }, 12_000, 6)

  time_trip("1,000 stations, rising prices", highway, 10_000)
  time_trip("1,000 stations, rising prices, 14 stops", highway, 10_000, 14)
  time_trip("1,000 stations, rising prices, 50 stops", highway, 10_000, 50)
  time_trip("1,000 stations, rising prices, 200 stops", highway, 10_000, 200)

  country = Grid { ..region, width: 1000, height: 1000 }
  time_trip("1,000,000 nodes", country, 30_000)
  time_trip("1,000,000 nodes, 6 stops", country, 30_000, 6)
  time_trip("1,000,000 nodes, 3 stops", country, 30_000, 3)
}
