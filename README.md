# fillup
A Stet package that plans a route together with how much to buy at each stop, when prices differ, the tank is limited and only so many stops are allowed. The cheapest trip may leave the shortest road to reach cheap fuel or charge.

Add it to your project with `stet add PATH_TO_THIS_FOLDER trips/fillup`, and then:

```stet
import trips/fillup { Network, Trip }

fn main() {
  var network = Network(4)  // The nodes are 0, 1, 2 and 3.
  network.add_road(0, 1, consumption: 20)
  network.add_road(1, 2, consumption: 30)
  network.add_road(1, 3, consumption: 2)
  network.set_station(1, price: 190)
  network.set_station(3, price: 140, fee: 100)

  trip = Trip { origin: 0, destination: 2, tank: 50, start_level: 28, reserve: 5, max_stops: 2 }
  match fillup.plan_trip(network, trip) {
    :planned(plan) => {
      Console.print("drive {plan.route()} for {plan.total}")
      for stop in plan.purchases() { Console.print("buy {stop.amount} at {stop.node}") }
    }
    :needs_tank(size) => Console.print("this takes a tank of {size}")
    :impossible => Console.print("no tank is enough")
  }
}
```
```text
drive [0, 1, 3, 1, 2] for 4440
buy 31 at 3
```

demo/main.stet is a longer example, with named towns.

## Calls
Everything is a whole number, so totals are exact. Choose units that are fine enough, such as watt-hours and thousandths of a cent. A price is for one unit of consumption, and fees and totals are in the same money. Finer units don't slow the search down.

| Call | What it does |
|-|-|
| `Network(node_count)` | Makes a network whose nodes are numbered from 0. It can be used for any number of trips. |
| `add_road(from, to, consumption)` | Adds a road in both directions. `add_one_way_road` adds just one. |
| `set_station(node, price, fee = 0)` | Lists a price, and a fee for each stop. It replaces what the node had. |
| `plan_trip(network, trip)` | Returns one of the three outcomes below. A `Trip` may leave out `reserve`, for 0, and `max_stops`, for no limit. |

- `:planned(plan)` is the cheapest plan, and of those that cost the same, one with the fewest stops. It has a `total`, a `route()` and `purchases()`. Its `steps` have the roads and the purchases together in order, which tells you which visit to buy on if a route passes a node twice.
- `:needs_tank(size)` is the smallest tank that makes the trip possible, with the same starting level, reserve and stop limit.
- `:impossible` means that no tank is enough. No road leads there, or the vehicle can't get to a stop that it needs.

Adding a road, setting a station or planning a trip fails with `InvalidInput`, and changes nothing, if it's given an unknown node, a negative number, or a starting level that isn't between the reserve and the tank's size. `plan_trip` fails with `TotalTooLarge` if even the cheapest plan costs more than an Int can hold.

Two mistakes panic in your own code instead, so check for them if the number comes from outside: a negative `node_count`, and an unknown node given to `roads_from(node)` or `roads_to(node)`, which list a node's roads.

## How it works
It pays either to fill up, when the next stop is dearer, or to buy just enough to reach it. So an A* search leaves each purchase undecided until the next stop, and only considers those two arrival levels (label.stet). The smallest tank is found by bisection, with the same search.

A stop limit needs separate labels for each count of stops. If it leaves many to spare, the planner first makes about ten searches with a surcharge on each stop in place of the limit. The last of those rules out most of the counts (forecast.stet).

bench/main.stet times trips from corner to corner of a grid, on one core.

| Network | No stop limit | A limit that matters | Finding the smallest tank |
|-|-|-|-|
| 90,000 nodes, 900 stations | 0.3 s | 0.3 s | 0.2 s |
| 1,000,000 nodes, 10,000 stations (about 0.5 GB) | 5 s | 8 s | 5 s |
| One road with 1,000 stations, each dearer than the last | 0.3 s | 4 to 6 s, for 14, 50 or 200 stops | |

Two kinds of trip can take minutes:
- **Thousands of stations within one tank's range, with prices that rise steadily along the way.** A grid of 10,000 such stations takes 2 s, or 15 s with a stop limit. One station that's far cheaper than the rest, anywhere in the network, makes that 25 s, or up to 5 minutes with a limit.
- **A limit of hundreds of stops, where many of them save exactly the same.** 1,000 evenly spaced stations, each 1 dearer than the last, take 3 minutes and 0.9 GB with a limit of 400.

## What's proved
These hold for every network and trip, as long as memory doesn't run out. The claims are on the package's calls and in proved.stet, and rules.stet defines their terms.
- A plan's steps lead from the origin to the destination on roads that you added, within the stop limit.
- `route()` is the origin and then the end of each of those roads, in order, so it passes every stop. `purchases()` is the plan's stops, in order.
- The level never drops below the reserve or rises above the tank's size.
- Nothing is bought where no price is listed, and each purchase has its station's price and fee.
- The total is exactly the sum of the purchases and fees.
- No plan within the stop limit costs less, whatever route it takes and whatever whole amounts it buys. None costs the same with fewer stops.
- Each stop buys something. It either fills the tank, or buys just enough to get to the next stop or the destination with only the reserve left.
- If the starting level is enough for some route, the plan buys nothing, and no route uses less. A trip to its own origin has no steps.
- `:needs_tank(size)` means that your tank has no plan, that this size has one, and that no smaller size does. `:impossible` means that no size that an Int can hold has one.
- A call fails only for the reasons above. An `InvalidInput` names a fault that the input really has, and leaves the network as it was.
- `plan_trip` always ends, and nothing panics but the two mistakes above. No rule rests on a check at run time.

Where the proofs stop:
- That `plan_trip` ends says nothing useful about how long it takes, or how much memory it needs.
- Plans that have stops, and tie on both cost and stops, aren't ranked by what their roads use. So where fuel is free, the route can be much longer than it needs to be.
- stet won't let a file that says `must not panic` call `plan_trip`. Put `claim never panics` on your function instead.

## What's only tested
- Speed and memory. test/speed.sh counts the work of twelve trips, on up to 90,000 nodes, and fails if one needs about a third more than it does now. test/stop_limits.sh tries 16 stop limits on each of twelve networks, and fails if one takes 50 times the work or 8 times the memory of no limit. Another test plans trips in units that are a trillion times finer. The times in the table, and the million nodes, are measured by hand.
- The wording of each failure's message, and the defaults for a fee, a reserve and a stop limit.
- That the example above prints what it shows, and that the proofs also pass in a project that adds the package (test/importer.sh).

The tests also compare thousands of random trips with a slow planner that tries every amount at every station. `stet test --scripts` runs them all, with the three scripts.
