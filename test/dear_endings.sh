#!/bin/sh
# Fails if a trip is slow because its ending is dear.
#
# It tries several prices at the destination, tanks, end levels and stop limits, on the network with
# some free stations. As in speed.sh, stet counts the work, in millions of units.
set -eu
most_work=4400
status=0

# Takes the price at the destination, the tank and the starting level.
check() {
  choices="end_level: each($2, $2 - 1_000), max_stops: each(none, 2, 3)"
  call="describe(dear_ending($1), Trip { ..other_way($2), start_level: $3, $choices })"
  stet eval bench/grids.stet --cost --json --for 5m "$call" \
    | grep -o '"ending":"finished","work":[0-9]*' \
    | awk -F : -v trip="price $1, tank $2, start $3" -v most_work=$most_work '
      $3 > work { work = $3 }
      END {
        if (NR != 6) { print "FAILED: " 6 - NR " trips have no answer: " trip; exit 1 }
        is_ok = work <= most_work * 1000000
        printf "%s: work up to %d: %s\n", is_ok ? "ok" : "FAILED", work / 1000000, trip
        exit !is_ok
      }' || status=1
}

check 1_000 30_000 30_000
check 2_000 30_000 15_000
check 2_000 20_000 20_000
check 6_000 40_000 40_000

exit $status
