#!/bin/sh
# Fails if a stop limit makes a trip take many times the work or the memory that it takes with none.
#
# It tries limits from too few to more than enough, with each kind of price. As in speed.sh, stet
# counts the work.
set -eu
most_work=50
most_memory=8
limits='none, 10, 12, 14, 16, 20, 21, 22, 24, 26, 30, 35, 40, 50, 70, 100, 150'
status=0

check() {
  call="cross(Grid { ..highway, $1 }.network(), 1_500, each($limits))"
  stet eval bench/grids.stet --cost --json "$call" \
    | grep -o '"ending":"finished","work":[0-9]*,"peak_bytes":[0-9]*' \
    | awk -F '[:,]' -v grid="$1" -v limits="$limits" \
        -v most_work=$most_work -v most_memory=$most_memory '
      NR == 1 { base_work = $4; base_memory = $6 }
      $4 > work { work = $4 }
      $6 > memory { memory = $6 }
      END {
        if (NR != split(limits, each, ",")) { print "FAILED: a trip has no answer: " grid; exit 1 }
        is_ok = work <= most_work * base_work && memory <= most_memory * base_memory
        printf "%s: up to %d times the work, and %d times the memory: %s\n",
          is_ok ? "ok" : "FAILED", work / base_work, memory / base_memory, grid
        exit !is_ok
      }' || status=1
}

for shape in 'width: 300' 'width: 150, height: 4'; do
  for prices in scattered rising falling; do
    check "$shape, prices: :$prices, top_fee: 0"
    check "$shape, prices: :$prices, top_fee: 1000"
  done
done

exit $status
