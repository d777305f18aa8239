# Reviews

## 2027-01-09, at 9433c70
No wrong answer was found. There's one bug, which is in speed.

### What was tried
- 12,000 small random trips, against a separate planner that tries every amount. They had one-way and parallel roads, roads that use nothing, tolls, times, end levels, stop limits and costs near the largest Int. Every total, number of stops, smallest tank and refusal for size agreed, and each plan's steps, bill and duration were replayed.
- About 500 timed trips on up to 1,000,000 nodes, changing the tank, the start, the limit or the end level. They had free stations, stretches with none, a price border, motorways, all ties, a hub with 200,000 roads, and units 1,000 times finer.
- The gaps that README.md and NOTES.md name, apart from thousands of stations with rising prices.

Times are from `stet build`, with one trip running at a time, unless it says otherwise. The networks are from bench/grids.stet.

### Bug: a stop limit makes the million nodes take over a minute
**Input.** The README's own network of 1,000,000 nodes and 10,000 stations, with a smaller tank than the benchmark's 30,000. It has scattered prices, and no tolls, time or end level.

```stet
network = Grid { ..region, width: 1000, height: 1000 }.network()
cross(network, 6_000, 28)
cross(network, 12_000, 18)
```

**The right answer** is these plans within seconds. README.md gives 7 s for this network with "a limit that matters", and names no tank. NOTES.md says that the sizes in its tables have to stay that quick, and these trips are none of the kinds that may be slow. A plain search from station to station, written for this review, found the same two totals in 4 s and 18 s.

**What it did.** The totals are right, but they took about ten times as long as the README says:

| Tank | Stop limit | Answer | Time | Memory |
|-|-|-|-|-|
| 6,000 | 28 | 227968497 in 28 stops | **76 to 83 s** | 1.8 GB |
| 6,000 | none | 223892025 in 36 stops | 9 s | 0.8 GB |
| 12,000 | 18 | 214031192 in 18 stops | **75 s** | 2.2 GB |
| 12,000 | 15, which is tighter | 214691505 in 15 stops | 25 s | 1.2 GB |
| 12,000 | none | 213880389 in 20 stops | 8 s | 0.8 GB |
| 30,000, the README's trip | 6 | 197535452 in 6 stops | 10 s | 0.7 GB |

With four running at once, those two took 2.5 to 3 minutes. Limits of 30 and 34 with the first tank, and 16 with the second, then took 2 to 2.5.

### For the owner to decide
These gaps are already named, but each could hurt a user.
1. **An end level can take most of a minute on 40,000 junctions,** where the ticket asks for "seconds at most". This is the open question in NOTES.md. Take `TollGrid { free_stations: 20 }`, and add `set_station(39_800, 2000, 10_000, 20_000, 20)`. Go from 199 to 39,800 with a full tank of 30,000, 2 stops and a time price of 17. Ending full takes 42 to 52 s and 1.4 GB, where the README's worst is 0.9 GB. It takes 13 s with no stop limit, and 0.1 s with no end level.
2. **A trade between fuel and tolls or time can run on with no answer,** and `plan_trip` takes no limit on its work. On 40,000 junctions where a road uses 50 to 149 and takes 100 × (200 − what it uses), at a time price of 17, it was stopped at 150 s and 3.9 GB. Motorways that are quicker but use a quarter more took only 0.4 s.
3. **Finer units can cost a lot on such a trip,** though README.md says that they cost little. A row of 22 places, each with a toll road that ties with a free one, took 1 ms with roads that use about 50. It took 15 s and 1 GB with roads that use about 50 million.
4. **Free fuel can double the route** if time has no price. With one station in twenty free, a plan drove 105 roads where the route that uses least has 45. The owner has settled this one.
5. **A car that starts full is told `:impossible`** where a larger full tank would do, as with 50 in the tank and a road that uses 60. The owner has settled this one too.

## 2027-01-09, second review, at c40a6a0
No wrong answer was found. There's one more bug, also in speed. The code hasn't changed since the review above, so its bug and its questions still stand, and weren't tried again.

### What was tried
- About 900 timed trips on up to 90,000 nodes, looking at speed. They had a start that's just short or just enough, long and narrow networks, 0 to 40,000 stations, one cheap station at home or far away, eight patterns of prices, time prices up to 10^13, and short or round trips in the middle of a network. With no tolls or time, 240 mixed trips took 5 s at most.
- An uneven road map with three classes of road and three speeds of charger.
- The gap that the review above left: 10,000 stations with rising prices. They took 1 to 45 s, which is within what README.md says.
- Using the package from a new project, by `stet run`, `stet test` and `stet release`. That covered four trips at once on one network, changing a copy of a network, replacing a station, a repeated road, a road from a node to itself, and networks of 0 and 1 nodes. All were right.

Times are from `stet build`. In the table and the question below, one trip ran at a time.

### Bug: a trip with one stop can take over a minute, unless it has an end level
**Input.** The README's own 40,000 junctions with long stops, from bench/grids.stet. The car starts full, and is a little short of getting there. There's no stop limit and no end level.

```stet
network = TollGrid { least_stop_time: 300_000 }.network()
trip = Trip { origin: 199, destination: 39_800, tank: 28_000, start_level: 28_000, time_price: 17 }
fillup.plan_trip(network, trip)
fillup.plan_trip(network, Trip { ..trip, end_level: 1 })  // To compare.
```

For the narrow network, have `TollGrid.network()` make 40 rows of 1,000 junctions, in place of 200 of 200, and change nothing else. It still has 40,000 junctions and 400 stations. Go from 0 to 39,999, with the same time price.

**The right answer** is these plans within a few seconds. README.md gives 2 to 3 s for long stops with no limit, and names no tank or start. Its own trip took 3 s here. NOTES.md says that the sizes in its tables have to stay that quick, and these roads aren't made to trade fuel against time, as its slow kind is. The trips aren't hard in themselves either. With an end level of 1, the package plans each in a quarter of a second or less, and in the first that's the same stop with one more unit bought.

**What it did.** Asking for less took up to 500 times as long:

| Network | Trip | Answer | Time and memory | With `end_level: 1` |
|-|-|-|-|-|
| Narrow, long stops | A full tank of 80,000 | 180943842 in 1 stop | **86 s, 2.1 GB** | 0.2 s, 53 MB |
| Square, long stops | The one above | 56912731 in 1 stop | **15 to 17 s, 0.7 GB** | 0.1 s, 31 MB |
| Narrow, short stops (`TollGrid {}`) | A full tank of 80,000 | 175843842 in 1 stop | 8 s, 0.4 GB | 0.2 s, 53 MB |
| Square, long stops | The one above, with a tank of 30,000, a start of 29,100 and `max_stops: 0` | 51477700 in 0 stops | 7 s, 0.3 GB | 0.05 s, for the same total |

It isn't only these exact numbers. With four running at once, the square network with long stops took 10 to 25 s for every start that was tried from 22,000 to 28,900. A smaller tank is quicker: the narrow network with long stops takes 1.4 s with a tank of 12,000, half full, for 8 stops.

### For the owner to decide
1. **A tight stop limit can take over 10 s on an ordinary road map,** with no end level. This is a mild case of the trade between fuel and time that README.md names, but any map whose faster roads use more has it. The map had 40,000 junctions, 400 chargers, and roads of 40 to 120 km/h that use 120 to 220 Wh a km. A trip with a 60 kWh battery took 1 s and 4 stops with no limit, and 13 s and 0.6 GB with a limit of 2. README.md's table gives 0.3 to 2 s for a limit that matters, on its own network.
