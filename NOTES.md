# Notes

## Open questions
- **Can a road give charge back?** The spec mentions charge, but not regenerative braking. A negative consumption is refused, and so is a negative price or fee.
- **May a trip start below its reserve?** The spec says that the level never drops below the reserve, so such a trip is refused, even if it starts at a station.
- **Does a larger tank start fuller?** The smallest tank is worked out for the same starting level, reserve and stop limit. So no tank is enough if the starting level reaches neither a station nor the destination. A car that starts full with 50, on a road that uses 60 and has no station, is told `:impossible` and not that it needs 60.
- **Of two plans with the same total and stops, should the shorter route win?** The spec only ranks by cost, so either may be returned. With two free stations, a driver can be sent a way that uses 89 when another uses 51. Ranking by consumption too would give the search more labels to keep.
- **How large a trip has to be quick?** The spec gives no sizes. README.md names two kinds that take minutes.

## Rules that must always hold
1. I never run low or overfill: the level stays between my reserve and my tank's size.
2. The route takes me from my origin to my destination on roads that I listed, within my stop limit.
3. I only buy where a price is listed, and at that price.
4. The total is exactly the sum of my purchases and their fees.
5. No plan within my stop limit costs less.
6. I'm only told that my tank is too small if it is, and the size that I'm given is the smallest that works.
7. If what's in my tank will get me there, I buy nothing and take the route that uses least. If I'm already there, I have no steps.
8. Each stop fills my tank or buys just enough, and none is for nothing.
9. I always get an answer or a refusal, and a refusal's reason is true.

## Other rules
- A purchase at the origin counts as a stop, and pays that station's fee.
- A route may pass a node, and stop at it, more than once.
- What's left in the tank at the destination is worth nothing.
- If a call's input has several faults, its refusal names just one.
- Two nodes may have several roads between them, and a road may use nothing.
