#!/bin/sh
# Fails if a trip that one tank could cover is slow from any starting level, or takes much more work
# with no end level than with an end level of 1.
#
# It tries starts from far too little to plenty, and most closely where they're only just enough.
set -eu
. test/work.sh
time_allowed=5m
most_work=1460

# Takes the grid, the trip, its starting levels and its stop limits.
check() {
  network="$1.network()"
  trip="..$2, start_level: each($3), max_stops: each($4)"
  measure "Trip { $trip, end_level: 1 }"
  expect_at_most work $most_work
  keep_as_baseline

  measure "Trip { $trip }"
  expect_at_most work $most_work
  expect_times work 2
}

# The route that uses least takes just under 29,000 on the square, and 91,202 on the narrow grid.
for grid in long_stops 'TollGrid {}'; do
  check "$grid" 'from_top_right(40_000)' '15_000, 25_000, 28_900, 29_000, 29_300, 30_000, 35_000' 'none, 0'
done

for grid in narrow_long_stops narrow; do
  check "$grid" 'lengthwise(100_000)' '60_000, 88_000, 91_000, 91_500, 91_750, 92_000, 93_000, 98_000' 'none, 1'
done

exit $status
