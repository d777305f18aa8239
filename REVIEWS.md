# Reviews

## 2027-01-09, at 9433c70
No wrong answer was found. There's one bug, which is in speed.

### What was tried
- 12,000 small random trips, against a separate planner that tries every amount. They had one-way and parallel roads, roads that use nothing, tolls, times, end levels, stop limits and costs near the largest Int. Every total, number of stops, smallest tank and refusal for size agreed, and each plan's steps, bill and duration were replayed.
- About 500 timed trips on up to 1,000,000 nodes, changing the tank, the start, the limit or the end level. They had free stations, stretches with none, a price border, motorways, all ties, a hub with 200,000 roads, and units 1,000 times finer.
- The gaps that README.md and NOTES.md name, apart from thousands of stations with rising prices.

Times are from `stet build`, with one trip running at a time, unless it says otherwise. The networks are from bench/grids.stet.

### Bug: a stop limit makes the million nodes take over a minute
**Input.** The README's own network of 1,000,000 nodes and 10,000 stations, with a smaller tank than the benchmark's 30,000. It has scattered prices, and no tolls, time or end level.

```stet
network = Grid { ..region, width: 1000, height: 1000 }.network()
cross(network, 6_000, 28)
cross(network, 12_000, 18)
```

**The right answer** is these plans within seconds. README.md gives 7 s for this network with "a limit that matters", and names no tank. NOTES.md says that the sizes in its tables have to stay that quick, and these trips are none of the kinds that may be slow. A plain search from station to station, written for this review, found the same two totals in 4 s and 18 s.

**What it did.** The totals are right, but they took about ten times as long as the README says:

| Tank | Stop limit | Answer | Time | Memory |
|-|-|-|-|-|
| 6,000 | 28 | 227968497 in 28 stops | **76 to 83 s** | 1.8 GB |
| 6,000 | none | 223892025 in 36 stops | 9 s | 0.8 GB |
| 12,000 | 18 | 214031192 in 18 stops | **75 s** | 2.2 GB |
| 12,000 | 15, which is tighter | 214691505 in 15 stops | 25 s | 1.2 GB |
| 12,000 | none | 213880389 in 20 stops | 8 s | 0.8 GB |
| 30,000, the README's trip | 6 | 197535452 in 6 stops | 10 s | 0.7 GB |

With four running at once, those two took 2.5 to 3 minutes. Limits of 30 and 34 with the first tank, and 16 with the second, then took 2 to 2.5.

### For the owner to decide
These gaps are already named, but each could hurt a user.
1. **An end level can take most of a minute on 40,000 junctions,** where the ticket asks for "seconds at most". This is the open question in NOTES.md. Take `TollGrid { free_stations: 20 }`, and add `set_station(39_800, 2000, 10_000, 20_000, 20)`. Go from 199 to 39,800 with a full tank of 30,000, 2 stops and a time price of 17. Ending full takes 42 to 52 s and 1.4 GB, where the README's worst is 0.9 GB. It takes 13 s with no stop limit, and 0.1 s with no end level.
2. **A trade between fuel and tolls or time can run on with no answer,** and `plan_trip` takes no limit on its work. On 40,000 junctions where a road uses 50 to 149 and takes 100 × (200 − what it uses), at a time price of 17, it was stopped at 150 s and 3.9 GB. Motorways that are quicker but use a quarter more took only 0.4 s.
3. **Finer units can cost a lot on such a trip,** though README.md says that they cost little. A row of 22 places, each with a toll road that ties with a free one, took 1 ms with roads that use about 50. It took 15 s and 1 GB with roads that use about 50 million.
4. **Free fuel can double the route** if time has no price. With one station in twenty free, a plan drove 105 roads where the route that uses least has 45. The owner has settled this one.
5. **A car that starts full is told `:impossible`** where a larger full tank would do, as with 50 in the tank and a road that uses 60. The owner has settled this one too.
