#!/bin/sh
# Fails if any stop limit makes a long trip across a grid take over three times the work of none.
#
# The grid is the README's million nodes drawn smaller, with tanks that need about as many stops.
# Each check tries every limit from the fewest that has a plan to one that doesn't matter. As in
# speed.sh, stet counts the work.
set -eu
most_times=3
status=0

# Takes the tank and the limits.
check() {
  call="cross(Grid { ..region, width: 400, height: 400 }.network(), $1, each(none, $2))"
  stet eval bench/grids.stet --cost --json --for 5m "$call" \
    | grep -o ' stops[^]]*\],"details":\[\],"ending":"finished","work":[0-9]*' \
    | awk -F : -v tank="$1" -v limits="$2" -v most_times=$most_times '
      NR == 1 { base = $NF }
      $NF > work { work = $NF }
      END {
        if (NR != 1 + split(limits, each, ",")) { print "FAILED: a trip has no plan: " tank; exit 1 }
        is_ok = work <= most_times * base
        printf "%s: up to %.1f times the work: tank %s\n", is_ok ? "ok" : "FAILED", work / base, tank
        exit !is_ok
      }' || status=1
}

check 3_000 '22, 23, 24, 25, 26, 27, 28, 29, 30'
check 5_000 '13, 14, 15, 16, 17, 18, 19'

exit $status
