#!/bin/sh
# Follows the README in a new project, and proves the package there.
#
# `stet add` doesn't copy proofs/found/, so a proof that needs a long search can pass here and fail
# for a user. If that happens, split it into lemmas.
set -eu
package=$PWD
project=$(mktemp -d)
trap 'rm -rf "$project"' EXIT

# Takes a language and a number, and prints that one of the README's blocks in the language.
block() {
  awk -v fence='```'"$1" -v wanted="$2" \
    '/^```/ { inside = $0 == fence && ++seen == wanted; next } inside' "$package/README.md"
}

cd "$project"
stet new . tool empty > /dev/null
stet add "$package" trips/fillup
for example in 1 2 3; do
  block stet $example > src/main.stet
  block text $example > expected.txt
  test -s expected.txt
  stet run src/main.stet > printed.txt
  diff expected.txt printed.txt
done

# A claim of the user's own makes stet prove the package's again, as part of their program.
cat >> src/main.stet <<'END'

pub fn is_planned(network: Network, trip: Trip) -> Bool {
  claim never panics
  claim if succeeds { trip.start_level <= trip.tank }

  fillup.plan_trip(network, trip) is :planned(_)
}
END

stet prove
stet prove deps
