#!/bin/sh
# Fails if a trip that one tank could cover is slow from any starting level, or takes much more work
# with no end level than with an end level of 1.
#
# It tries starts from far too little to plenty, and most closely where they're only just enough.
# As in speed.sh, stet counts the work, in millions of units.
set -eu
most_work=1460
most_times=2
status=0

# Takes the grid, the trip, its starting levels and its stop limits.
check() {
  trip="Trip { ..$2, start_level: each($3), max_stops: each($4), end_level: each(0, 1) }"
  stet eval bench/grids.stet --cost --json --for 5m "describe($1.network(), $trip)" \
    | grep -o '"ending":"finished","work":[0-9]*' \
    | awk -F : -v grid="$1" -v starts="$3" -v limits="$4" \
        -v most_work=$most_work -v most_times=$most_times '
      $3 > work { work = $3 }
      NR % 2 == 1 { without = $3 }
      NR % 2 == 0 && without / $3 > times { times = without / $3 }
      END {
        wanted = 2 * split(starts, each, ",") * split(limits, each, ",")
        if (NR != wanted) { print "FAILED: " wanted - NR " trips have no answer: " grid; exit 1 }
        is_ok = work <= most_work * 1000000 && times <= most_times
        printf "%s: work up to %d, and %.1f times as much with no end level: %s\n",
          is_ok ? "ok" : "FAILED", work / 1000000, times, grid
        exit !is_ok
      }' || status=1
}

# The route that uses least takes just under 29,000 on the square, and 91,202 on the narrow grid.
for grid in long_stops 'TollGrid {}'; do
  check "$grid" 'other_way(40_000)' '15_000, 25_000, 28_900, 29_000, 29_300, 30_000, 35_000' 'none, 0'
done

for grid in narrow_long_stops narrow; do
  check "$grid" 'lengthwise(100_000)' '60_000, 88_000, 91_000, 91_500, 91_750, 92_000, 93_000, 98_000' 'none, 1'
done

exit $status
