# Notes

## Open questions
- **Can a road give charge back?** The spec mentions charge, but not regenerative braking. A negative consumption is refused, and so is a negative price or fee.
- **May a trip start below its reserve?** The spec says that the level never drops below the reserve, so such a trip is refused, even if it starts at a station.
- **Does a larger tank start fuller?** The smallest tank is worked out for the same starting level, reserve and stop limit. So no tank is enough if the starting level reaches neither a station nor the destination.

## Rules that must always hold
1. I never run low or overfill: the level stays between my reserve and my tank's size.
2. The route takes me from my origin to my destination on roads that I listed, within my stop limit.
3. I only buy where a price is listed, and at that price.
4. The total is exactly the sum of my purchases and their fees.
5. No plan within my stop limit costs less.
6. I'm only told that my tank is too small if it is, and the size that I'm given is the smallest that works.

## Other rules
- A purchase at the origin counts as a stop, and pays that station's fee.
- A route may pass a node, and stop at it, more than once.
- What's left in the tank at the destination is worth nothing.
- A trip that needs no purchase takes the road that uses least. Otherwise plans with the same total and stops count as equal, so where fuel is free, the route may not be the shortest.
- A trip to its own origin has no steps and costs nothing.
- Two nodes may have several roads between them, and a road may use nothing.
