# fillup
fillup is a Stet package that plans the cheapest way to make a trip by road. It tells you which route to drive, where to stop, and how much fuel or charge to buy at each stop. It's for trips where prices differ, the tank is limited and only so many stops are allowed, so the cheapest way may leave the shortest road. If your tank is too small for the trip, it tells you the smallest one that would do.

Its plans are [proved](#whats-proved) to be the cheapest, and never to let you run low. Most trips on a network of 40,000 places take a few seconds at most to plan, but [a few kinds are slow](#trips-that-are-slow).

## Planning a trip
Add the package to your project with `stet add PATH_TO_THIS_FOLDER trips/fillup`. Then describe your map as a `Network`, and your journey as a `Trip`, and give both to `plan_trip`.

A network's places are called nodes, and you number them from 0. Each road joins two nodes, and its consumption is how much driving it uses. A station sells at a price for each unit, and may charge a fee for each stop. The level is how much is in the tank, and the reserve is the level that you never want to go below.

```stet
import trips/fillup { Network, Trip }

fn main() {
  var network = Network(4)  // The nodes are 0, 1, 2 and 3.
  network.add_road(0, 1, consumption: 20)
  network.add_road(1, 2, consumption: 30)
  network.add_road(1, 3, consumption: 2)
  network.set_station(1, price: 190)
  network.set_station(3, price: 140, fee: 100)

  trip = Trip { origin: 0, destination: 2, tank: 50, start_level: 28, reserve: 5, max_stops: 2 }
  match fillup.plan_trip(network, trip) {
    :planned(plan) => {
      Console.print("drive {plan.route()} for {plan.total}")
      for stop in plan.purchases() { Console.print("buy {stop.amount} at {stop.node}") }
    }
    :needs_tank(size) => Console.print("this takes a tank of {size}")
    :impossible => Console.print("no tank is enough")
  }
}
```
```text
drive [0, 1, 3, 1, 2] for 4440
buy 31 at 3
```

The plan passes the dear station at node 1, and takes the side road to the cheap one at node 3. It buys just enough there to arrive with the reserve. demo/main.stet is a longer example, with named towns.

Every number is a whole one, so totals are exact. Choose units that are fine enough, such as watt-hours and thousandths of a cent, and use the same money for prices, fees and tolls.

### Tolls and time
A road can have a toll and a driving time, and a station can take time for each stop and for each unit bought. The trip's `time_price` says what one unit of time is worth to you. The plan is the one that's cheapest once all of these are paid for.

```stet
import trips/fillup { Network, Trip }

fn main() {
  var network = Network(3)
  network.add_road(0, 2, consumption: 10, toll: 50, time: 6)
  network.add_road(0, 1, consumption: 8, time: 5)
  network.add_road(1, 2, consumption: 8, time: 5)
  network.set_station(1, price: 3, fee: 5, stop_time: 2, unit_time: 1)

  for time_price in [1, 4] {
    trip = Trip { origin: 0, destination: 2, tank: 20, start_level: 10, time_price }
    :planned(plan) = fillup.plan_trip(network, trip) else continue
    bill = plan.bill()
    Console.print("drive {plan.route()} in {plan.duration()}, for {plan.total}")
    Console.print("  fuel {bill.fuel}, fees {bill.stop_fees}, tolls {bill.tolls}, time {bill.time}")
    for stop in plan.purchases() { Console.print("  buy {stop.amount}, which takes {stop.time}") }
  }
}
```
```text
drive [0, 1, 2] in 18, for 41
  fuel 18, fees 5, tolls 0, time 18
  buy 6, which takes 8
drive [0, 2] in 6, for 74
  fuel 0, fees 0, tolls 50, time 24
```

### Arriving with some left
If you have to drive on afterward, give an `end_level`. Unlike the reserve, it only has to hold at the end, so the whole tank is still there for the way.

```stet
import trips/fillup { Network, Trip }

fn main() {
  var network = Network(3)
  network.add_road(0, 1, consumption: 10)
  network.add_road(1, 2, consumption: 3)
  network.set_station(2, price: 2)

  for end_level in [4, 9, 18] {
    trip = Trip { origin: 0, destination: 1, tank: 20, start_level: 14, end_level }
    match fillup.plan_trip(network, trip) {
      :planned(plan) => Console.print("to end with {end_level}, drive {plan.route()} for {plan.total}")
      :needs_tank(size) => Console.print("to end with {end_level}, you need a tank of {size}")
      :impossible => Console.print("no tank is enough")
    }
  }
}
```
```text
to end with 4, drive [0, 1] for 0
to end with 9, drive [0, 1, 2, 1] for 22
to end with 18, you need a tank of 21
```

- The plan is the cheapest of those that end with at least that level. Anything more that's left in the tank is worth nothing. Its last stop fills the tank, or else buys just enough to end with exactly that level.
- The end level includes the reserve, so one at or below the reserve changes nothing.
- The plan may buy at the destination, which is a stop like any other. It may also pass the destination, buy beyond it and come back.
- A trip to its own origin has no steps if it starts with enough. Otherwise it buys there, or goes out and comes back.
- An end level that's too high for your tank, even one above its size, gets `:needs_tank` or `:impossible`.

## Calls
| Call | What it does |
|-|-|
| `Network(node_count)` | Makes a network whose nodes are numbered from 0. It can be used for any number of trips. |
| `add_road(from, to, consumption, toll = 0, time = 0)` | Adds a road in both directions. `add_one_way_road` adds just one. The toll and the time count each time that it's driven. |
| `set_station(node, price, fee = 0, stop_time = 0, unit_time = 0)` | Lists a price and a time for each unit bought, and a fee and a time for each stop. It replaces all that the node had. Passing without buying costs nothing, and takes no time. |
| `plan_trip(network, trip)` | Plans a trip. A `Trip` needs an `origin`, a `destination`, a `tank` size and a `start_level`. It may leave out `reserve`, `time_price` and `end_level`, for 0, and `max_stops`, for no limit. |

`plan_trip` returns one of three outcomes.
- `:planned(plan)` is the cheapest plan, and of those that cost the same, one with the fewest stops. It has a `total`, a `route()` and `purchases()`. Its `steps` have the roads and the purchases together in order, which tells you which visit to buy on if a route passes a node twice.
  - `bill()` gives the total's four parts: `fuel`, `stop_fees`, `tolls`, and `time`, which is the time price times the duration.
  - `duration()` is the time of its roads and stops together, even if the time price is 0.
  - Each road shows its `toll` and `time`. Each purchase shows the station's own `price` and `fee`, and the `time` that the whole stop takes, as an i128.
- `:needs_tank(size)` is the smallest tank that makes the trip possible, with the same starting level, reserve, end level and stop limit.
- `:impossible` means that no tank is enough. No road leads there, or the vehicle can't get to a stop that it needs. A larger tank isn't taken to start any fuller, so that's also the answer for a car that starts full with 50, on a road that uses 60 and has no station.

### When a call fails
Adding a road, setting a station or planning a trip fails with `InvalidInput`, and changes nothing, if it's given an unknown node, a negative number, or a starting level that isn't between the reserve and the tank's size. A start below the reserve is refused even at a station. `plan_trip` fails with `TotalTooLarge` if even the cheapest plan costs more than an Int can hold. If a plan takes longer than an Int can hold, which needs a time price of 0, you still get it, and only its `duration()` fails, with `DurationTooLarge`.

Two mistakes panic in your own code instead, so check for them if the number comes from outside: a negative `node_count`, and an unknown node given to `roads_from(node)` or `roads_to(node)`, which list a node's roads.

## What's proved
Stet's prover has checked that these hold for every network and trip, as long as memory doesn't run out. `stet prove` checks them again. Their exact wording is in the claims on the package's calls and in proved.stet, and rules.stet defines the terms that those use.
- A plan's steps lead from the origin to the destination on roads that you added, within the stop limit.
- `route()` is the origin and then the end of each of those roads, in order, so it passes every stop. `purchases()` is the plan's stops, in order.
- The level never drops below the reserve or rises above the tank's size.
- A plan never ends with less than the end level.
- Nothing is bought where no price is listed, and each purchase has its station's price and fee. Its time is the station's time for a stop, plus its time for each unit bought.
- The total is exactly the sum of fuel, stop fees, tolls and time, and `bill()` always gives those four.
- `duration()` is exactly the time of the plan's roads and stops. It only fails if no Int can hold that.
- No plan within the stop limit that ends with enough costs less, with all four counted, whatever route it takes and whatever whole amounts it buys. None costs the same with fewer stops.
- Each stop buys something. It either fills the tank, or buys just enough to get to the next stop with only the reserve left. For the last stop, just enough leaves exactly the end level, or the reserve if that's more.
- If the plan has no stops, it uses least of all the plans with no stops and the same total.
- If you can get there on your starting level, and keep your reserve and end level, you only stop if that saves money. So with no tolls or priced time, you buy nothing and take the route that uses least.
- A trip to its own origin that starts with enough has no steps, and costs nothing.
- `:needs_tank(size)` means that your tank has no plan, that this size has one, and that no smaller size does. `:impossible` means that no size that an Int can hold has one. Both are for the same starting level and stop limit, so an impossible trip may work if you start with more or allow more stops.
- Tolls, times, prices and the time price never change a `:needs_tank` or an `:impossible`.
- A call fails only for the reasons under Calls. An `InvalidInput` names a fault that the input really has, and leaves the network as it was.
- `plan_trip` always ends. Nothing panics but the two mistakes under Calls: a negative `node_count`, and an unknown node given to `roads_from` or `roads_to`. No rule rests on a check at run time.

The proofs have these limits.
- That `plan_trip` ends says nothing useful about how long it takes, or how much memory it needs.
- Plans that have stops, and tie on both cost and stops, aren't ranked further. So where fuel is free, the route can be much longer than it needs to be, unless you put a price on time.
- stet won't let a file that says `must not panic` call `plan_trip`. Put `claim never panics` on your function instead.

## What's only tested
- Speed and memory are tested on large networks, by scripts that count the work and so give the same numbers on any machine. Another test plans trips in units that are a trillion times finer. The times below, and the million nodes, are only measured by hand.
- Tests check the wording of each failure's message, and the defaults for a fee, a toll, each time, a reserve, a stop limit, a time price and an end level.
- A script checks that the examples above print what they show, and that the proofs also pass in a project that adds the package.

The tests also compare thousands of random trips, with and without tolls, times and end levels, with a slow planner that tries every amount at every station.

## How long it takes
Use these tables to judge a network of your own size. Each time is for one core, on a trip from corner to corner of a grid, and can vary by half from run to run. To time your own machine, build bench/main.stet with `stet build`, and run it. A limit "matters" if the cheapest plan of all has more stops than it allows.

The first table is for trips with no tolls and no price on time.

| Network | No stop limit | A limit that matters | Finding the smallest tank |
|-|-|-|-|
| 90,000 nodes, 900 stations | 0.3 s | 0.3 s | 0.2 s |
| 1,000,000 nodes, 10,000 stations (about 0.7 GB) | 4 s | 7 s | 5 s |
| The same, with a small tank that takes 12 to 36 stops (up to 1.7 GB with a limit) | 7 s | 9 to 16 s | |
| One road with 1,000 stations, each dearer than the last | 0.3 s | 2 to 3 s, for 14, 50 or 200 stops | |

The second is for trips with tolls and time, across a square of 40,000 junctions with 400 stations. A road's time follows its consumption give or take a third, one road in twenty has a toll, and time costs about as much as fuel.

| Stations | No stop limit | A limit that matters |
|-|-|-|
| Prices within a third of each other, and short stops | 0.2 s | 0.3 to 1 s |
| The same, with one in twenty free | 0.2 s | 0.7 s |
| Long stops, which each take as long as 30 roads (about 0.2 GB) | 0.2 to 2 s | |

A car that's a little short of getting there, or has only just enough, takes about 0.1 s, with or without an end level. If the junctions are a narrow strip of 40 rows of 1,000, it takes 0.1 to 0.7 s.

The third is for trips with an end level, across the same 40,000 junctions.

| Network | Ending half full | The same, with 4 stops | Ending nearly full | The same, with 4 stops | Finding the smallest tank |
|-|-|-|-|-|-|
| No tolls or time | 0.1 s | 0.1 s | 0.1 s | 0.1 s | 0.5 s |
| Tolls and time | 0.2 s | 1 s | 0.4 s | 2 s | 0.5 s |
| The same, with long stops | 1.5 s | 1.5 s | 2 s | 2 s | 0.5 s |
| The same, with short stops and some free stations | 0.4 s | 3 s | 0.4 s | 3 s | 0.6 s |

With some free stations, ending with a full tank of 30,000 at a destination whose own station is dear takes 0.3 s, or 0.6 s with a limit of 2 stops. With an end level, the million nodes take 5 to 8 s, or 50 s to find the smallest tank.

### Trips that are slow
`plan_trip` never gives up or settles for a plan that's nearly the best. So if someone is waiting for it, try your own map first, and look out for these kinds of trip.

With tolls or a price on time, these can take many seconds on 40,000 junctions.
- **Ending full, or nearly so, where the last station is dear.** Half of such trips take under 1 s. With long stops and some free stations, allow up to 18 s and 1 GB.
- **Starting empty at a dear station as well.** If a stop limit also keeps the car from gaining by the free stations between, allow 50 s and 2.8 GB. Allow one more stop if you can, since a trip that takes that long with 3 stops takes 2 s with 4.
- **A tight stop limit, where the faster roads use more.** Any real map is like that. Expect 2 s where no limit takes 0.3 s, and 6 s or more on a harder map or a slower machine.
- **A limit that matters, even with no end level.** Allow 5 s if stops are long and some stations are free. Allow 20 s if prices double steadily along the way and there are no fees.

Three kinds of trip can take minutes.
- **Many choices between saving fuel and saving tolls or time, at about the same rate.** Any mix of them may then be the best. Finer units cost little on other trips, but here they leave fewer mixes that tie, so use the coarsest that will do. Say that each place in a row has a free road and a toll road that uses less, with tolls in proportion to the saving. If roads use about 50, a row of 40 takes 4 ms. If they use about 50 million, a row of 22 takes 10 ms, one of 32 takes 9 s, and one of 36 takes over a minute. The 40,000 junctions take over 100 s if the roads that use least are the slowest.
- **Thousands of stations within one tank's range, with prices that rise steadily along the way.** A grid of 10,000 such stations can take 2 s, or 15 s with a stop limit. One station that's far cheaper than the rest, anywhere in the network, makes that 25 s, or up to 5 minutes with a limit.
- **A limit of hundreds of stops, where many of them save exactly the same.** 1,000 evenly spaced stations, each 1 dearer than the last, can take 3 minutes and 0.9 GB with a limit of 400. Leave the limit out if you don't need it.

## Working on the package
You don't need this section to use the package. NOTES.md lists the rules that a change has to keep.

### How it works
It pays either to fill up, when the next stop is dearer, or to buy just enough to reach it. So the package uses an A* search that leaves each purchase undecided until the next stop, and never goes through the levels one by one. A station's priced times are added to its price and its fee, and a road's toll and priced time are a fee for driving it. To see whether a trip is possible at all, the search takes everything to be free, and the smallest tank is found by bisection with that search.

The code uses these terms.
- A **label** is one way of reaching a node, with its last purchase still undecided (label.stet). The search follows the most promising label first, and goes on until none can beat its best way to finish (search.stet).
- The **bounds** are the least that the roads ahead can use and cost, which steer every search (bounds.stet).
- A **hint** is a better estimate of the rest of the trip, which only saves work. One says what another stop must cost (stop_costs.stet), one what it costs to use less (tradeoff.stet), and one what a search backward from the destination has found (lookahead.stet). steering.stet decides when a search gets each of them.
- A **forecast** is a hint for a stop limit that leaves many stops to spare. It comes from a search with no limit, but a **surcharge**, or extra fee, on each stop (forecast.stet). planner.stet decides how to keep to a limit.
- A **rival** is any other plan, which the proofs follow step by step to show that it does no better (position.stet and optimality.stet).

### Running the checks
`stet prove` checks the proofs, and `stet test --scripts` runs the tests and these six scripts. The first five count work by test/work.sh, on the networks in bench/grids.stet.
- test/speed.sh has 35 trips on up to 250,000 nodes, and fails if one needs about a third more work or memory than it does now.
- test/starting_levels.sh tries starts from far too little to plenty. It fails if one takes over about 1.5 s, or twice the work that it takes with an end level.
- test/dear_endings.sh tries 24 trips that end full or nearly so, and fails if one takes over about 4 s.
- test/long_trips.sh tries every limit that matters on two long trips across 160,000 nodes, and fails if one takes three times the work of no limit.
- test/stop_limits.sh tries 16 stop limits on each of twelve networks, and fails if one takes 50 times the work or 8 times the memory of no limit.
- test/importer.sh runs this page's examples in a new project, and proves the package there.
