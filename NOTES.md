# Notes

## Open questions
None.

## Rules that must always hold
1. I never run low or overfill: the level stays between my reserve and my tank's size, and I never end with less than I asked for.
2. The route takes me from my origin to my destination on roads that I listed, within my stop limit.
3. I only buy where a price is listed, and at that price.
4. My total is exactly fuel, stop fees, tolls and time, and my duration is exactly that of the roads and stops in my plan.
5. No plan within my stop limit that ends with enough costs less, with all four counted, or costs the same with fewer stops. If my plan has no stops, none that ties with it uses less. If I'm already there with enough, I have no steps and pay nothing.
6. Each stop fills my tank or buys just enough, and none is for nothing. For the last, just enough is what leaves me with exactly my end level, or my reserve if that's more.
7. I'm only told that my tank is too small if it is, and the size that I'm given is the smallest that works. Tolls and times never change that size, or make a possible trip impossible.
8. I always get an answer or a refusal, and a refusal's reason is true. There's no limit on the work, and no approximate plan.

## Other rules
- A purchase at the origin counts as a stop, and pays that station's fee and takes its time.
- A plan may stop at one station more than once, even at the destination's.
- Two nodes may have several roads between them, which may differ in just their tolls or times. A road may use nothing.
- Plans that tie aren't ranked by their duration, even if they have no stops.
- If a call's input has several faults, its refusal names just one.
- On the 40,000 junctions, square or narrow, a car that's a little short of getting there gets its plan in 2 s at most, and about as soon without an end level as with one.
- On the million nodes, with a tank of 6,000 or 12,000, any stop limit that has a plan takes at most three times as long as none.
- On the 40,000 junctions with some free stations, ending with a full tank of 30,000 where the last station is dear takes 10 s at most, with a limit of 2 stops or none.
