#!/bin/sh
# Fails if a stop limit makes a trip take many times the work or the memory that it takes with none.
#
# It tries limits from too few to more than enough, with each kind of price.
set -eu
. test/work.sh
time_allowed=1m
limits='10, 12, 14, 16, 20, 21, 22, 24, 26, 30, 35, 40, 50, 70, 100, 150'

# Takes how the grid differs from the highway.
check() {
  network="Grid { ..highway, $1 }.network()"
  measure 'crossing(network, 1_500)'
  keep_as_baseline

  measure "Trip { ..crossing(network, 1_500), max_stops: each($limits) }"
  expect_times work 50
  expect_times memory 8
}

for shape in 'width: 300' 'width: 150, height: 4'; do
  for prices in scattered rising falling; do
    check "$shape, prices: :$prices, top_fee: 0"
    check "$shape, prices: :$prices, top_fee: 1000"
  done
done

exit $status
