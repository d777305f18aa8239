# Notes

## Open questions
None.

## Rules that must always hold
1. I never run low or overfill: the level stays between my reserve and my tank's size.
2. The route takes me from my origin to my destination on roads that I listed, within my stop limit.
3. I only buy where a price is listed, and at that price.
4. My total is exactly fuel, stop fees, tolls and time, and my duration is exactly that of the roads and stops in my plan.
5. No plan within my stop limit that ends with enough costs less, with all four counted. None costs the same with fewer stops.
6. I'm only told that my tank is too small if it is, and the size that I'm given is the smallest that works.
7. If my plan has no stops, none that ties with it uses less. If I'm already there with enough, I have no steps and pay nothing.
8. Each stop fills my tank or buys just enough, and none is for nothing. For the last, just enough is what leaves me with exactly my end level, or my reserve if that's more.
9. I always get an answer or a refusal, and a refusal's reason is true.
10. Tolls and times never make a possible trip impossible, or change the tank that I'm told I need.
11. I never end with less than I asked for.

## Other rules
- A purchase at the origin counts as a stop, and pays that station's fee and takes its time.
- A route may pass a node, and stop at it, more than once. That goes for the destination too.
- What's left in the tank at the destination is worth nothing, even above the end level.
- An end level includes the reserve, so one at or below the reserve changes nothing.
- An end level above the tank's size isn't refused. It's answered with the smallest tank, or `:impossible`.
- If a call's input has several faults, its refusal names just one.
- Two nodes may have several roads between them, which may differ in just their tolls or times. A road may use nothing, but can't give charge back.
- A start below the reserve is refused, even at a station.
- The smallest tank is for the same starting level. So a car that starts full with 50, on a road that uses 60 and has no station, is told `:impossible`.
- Plans that have stops, and tie on total and stops, aren't ranked further. Plans with none aren't ranked by their duration.
- A duration that's too large for an Int is refused when it's read, and the rest of the plan is still given.
- The trips in README.md's tables have to stay as quick as they are. The kinds of trip that it names as slow may stay slow. There's no limit on the work, and no approximate plan.
- On the 40,000 junctions, square or narrow, a car that's a little short of getting there gets its plan in 2 s at most, and about as soon without an end level as with one.
- On the million nodes, with a tank of 6,000 or 12,000, any stop limit that has a plan takes at most three times as long as none.
- On the 40,000 junctions with some free stations, ending with a full tank of 30,000 where the last station is dear takes 10 s at most, with a limit of 2 stops or none.
