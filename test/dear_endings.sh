#!/bin/sh
# Fails if a trip is slow because its ending is dear.
#
# It tries several prices at the destination, tanks, end levels and stop limits, on the network with
# some free stations.
set -eu
. test/work.sh
time_allowed=5m

# Takes the price at the destination, the tank and the starting level.
check() {
  network="dear_ending($1)"
  choices="end_level: each($2, $2 - 1_000), max_stops: each(none, 2, 3)"
  measure "Trip { ..from_top_right($2), start_level: $3, $choices }"
  expect_at_most work 4400
}

check 1_000 30_000 30_000
check 2_000 30_000 15_000
check 2_000 20_000 20_000
check 6_000 40_000 40_000

exit $status
