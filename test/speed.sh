#!/bin/sh
# Fails if a trip takes much more work or memory than it used to. The search's shortcuts don't
# change its answers, so no proof or other test would notice the loss of one.
#
# Each limit is up to a third above what was measured.
set -eu
. test/work.sh
time_allowed=2m

# Takes the limits on work and memory, in millions, then the answer, and then the trip.
check() {
  measure "$4"
  expect_answer "$3"
  expect_at_most work "$1"
  expect_at_most memory "$2"
}

# The README's 90,000 nodes: no stop limit, a tight one, the smallest tank, and no purchase at all.
network='region.network()'
check 510 76 '58472955 in 7 stops' 'crossing(network, 12_000)'
check 640 76 '58885402 in 4 stops' 'Trip { ..crossing(network, 12_000), max_stops: 4 }'
check 750 54 'needs a tank of 19426' 'Trip { ..crossing(network, 12_000), max_stops: 2 }'
check 52 49 '0 in 0 stops' 'crossing(network, 200_000)'

# A trip of many stops, with no limit and with one.
network='Grid { ..region, width: 500, height: 500 }.network()'
check 1800 230 '117391698 in 39 stops' 'crossing(network, 3_000)'
check 2860 485 '119803466 in 30 stops' 'Trip { ..crossing(network, 3_000), max_stops: 30 }'

# A station at every node.
network='Grid { ..region, nodes_per_station: 1 }.network()'
check 410 75 '56464775 in 5 stops' 'Trip { ..crossing(network, 12_000), max_stops: 5 }'

# Rising prices, with a limit that doesn't matter, two of the slow kind, and one with no stop to spare.
network='Grid { ..highway, width: 300 }.network()'
check 36 3 '46082154 in 98 stops' 'Trip { ..crossing(network, 3_000), max_stops: 1000 }'
check 260 3 '46091278 in 60 stops' 'Trip { ..crossing(network, 3_000), max_stops: 60 }'
check 330 3 '46285810 in 14 stops' 'Trip { ..crossing(network, 3_000), max_stops: 14 }'
check 41 3 '46406490 in 10 stops' 'Trip { ..crossing(network, 3_000), max_stops: 10 }'

# The slow kind again, with many ways between the stations.
network='Grid { ..region, width: 150, height: 150, nodes_per_station: 25, prices: :rising }.network()'
check 640 55 '30017403 in 6 stops' 'Trip { ..crossing(network, 6_000), max_stops: 6 }'

# With no fees, memory shows whether a label waits again when its estimate has risen.
network='Grid { ..highway, top_fee: 0 }.network()'
check 2910 20 '183755280 in 903 stops' 'crossing(network, 10_000)'

# This shows whether the distances skip a visit that's been improved on.
network='tangle(300)'
check 23 17 '0 in 0 stops' 'crossing(network, 1_000)'

# An end level with no tolls, and the smallest tank for one.
network='Grid { ..region, width: 200, height: 200 }.network()'
check 200 34 '45041337 in 5 stops' 'Trip { ..crossing(network, 12_000), end_level: 6_000 }'
check 2090 40 'needs a tank of 13230' 'Trip { ..crossing(network, 12_000), end_level: 12_000 }'

# Tolls and time: no stop limit, one that matters, and no purchase.
network='TollGrid {}.network()'
check 580 73 '90378469 in 5 stops' 'timed_crossing(network, 12_000)'
check 2850 206 '90533879 in 3 stops' 'Trip { ..timed_crossing(network, 12_000), max_stops: 3 }'
check 47 24 '48155350 in 0 stops' 'timed_crossing(network, 100_000)'

# The same with an end level, which is all that the last of these stops for.
to_end_half_full='..timed_crossing(network, 12_000), end_level: 6_000'
check 580 70 '99702469 in 5 stops' "Trip { $to_end_half_full }"
check 1850 178 '100720858 in 3 stops' "Trip { $to_end_half_full, max_stops: 3 }"
check 155 33 '96368779 in 1 stops' 'Trip { ..timed_crossing(network, 60_000), end_level: 30_000 }'

# Some free stations.
network='TollGrid { free_stations: 20 }.network()'
check 640 73 '54038869 in 4 stops' 'timed_crossing(network, 12_000)'

# Long stops, and a trip that only makes one for its end level.
network='long_stops.network()'
check 2990 321 '104134144 in 2 stops' 'timed_crossing(network, 12_000)'
check 153 33 '70388779 in 1 stops' 'Trip { ..timed_crossing(network, 60_000), end_level: 10_000 }'

# A car that's a little short of getting there, or has only just enough.
check 170 33 '56912731 in 1 stops' 'from_top_right(28_000)'
check 170 33 '56914349 in 1 stops' 'Trip { ..from_top_right(28_000), end_level: 1 }'
check 160 32 '66430635 in 1 stops' 'Trip { ..from_top_right(28_000), start_level: 22_000 }'
nonstop='..from_top_right(30_000), start_level: 29_100, max_stops: 0'
check 120 32 '51477700 in 0 stops' "Trip { $nonstop }"
check 120 32 '51477700 in 0 stops' "Trip { $nonstop, end_level: 1 }"
network='narrow_long_stops.network()'
check 440 74 '180943842 in 1 stops' 'lengthwise(80_000)'
network='narrow.network()'
check 450 74 '175843842 in 1 stops' 'lengthwise(80_000)'

# Ending full where the last station is dear: with a limit, with none, and with no end level.
network='dear_ending()'
to_end_full='..from_top_right(30_000), end_level: 30_000'
check 1890 144 '59274493 in 2 stops' "Trip { $to_end_full, max_stops: 2 }"
check 940 144 '58020918 in 4 stops' "Trip { $to_end_full }"
check 146 37 '48165880 in 1 stops' 'Trip { ..from_top_right(30_000), max_stops: 2 }'

exit $status
