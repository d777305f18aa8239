#!/bin/sh
# Fails if any stop limit makes a long trip across a grid take over three times the work of none.
#
# The grid is the README's million nodes drawn smaller, with tanks that need about as many stops.
# Each check tries every limit from the fewest that has a plan to one that doesn't matter.
set -eu
. test/work.sh
time_allowed=5m
network='Grid { ..region, width: 400, height: 400 }.network()'
any_plan='.* stops'

# Takes the tank and the limits.
check() {
  measure "crossing(network, $1)"
  expect_answer "$any_plan"
  keep_as_baseline

  measure "Trip { ..crossing(network, $1), max_stops: each($2) }"
  expect_answer "$any_plan"
  expect_times work 3
}

check 3_000 '22, 23, 24, 25, 26, 27, 28, 29, 30'
check 5_000 '13, 14, 15, 16, 17, 18, 19'

exit $status
