import random
import ./bounds { Bounds }
import ./network { Network }
import ./search_helpers { score }
import ./trip { Trip }

// Most roads join nearby nodes, and some lead only one way.
fn random_network(edit rng: random.Rng) -> Network {
  var roads = Network(2 + rng.below(11))
  for from in 0..roads.node_count() {
    for to in [from + 1, from + 1 + rng.below(2), from - 1, rng.below(from + 1)] {
      if not 0 <= to < roads.node_count() { continue }
      roads.add_one_way_road(from, to, rng.below(8), toll: rng.below(3) * 4, time: rng.below(3))
    }

    if rng.below(4) > 0 {
      roads.set_station(from, rng.below(9), rng.below(6), rng.below(2))
    }
  }

  roads
}

fn random_trip(edit rng: random.Rng, destination: Size) -> Trip {
  (reserve, usable) = (rng.below(3), 4 + rng.below(12))
  Trip {
    origin: 0,
    destination,
    tank: reserve + usable,
    start_level: reserve + rng.below(usable + 1),
    reserve,
    max_stops: if rng.below(3) == 0 { none } else { rng.below(6) },
    time_price: rng.below(3),
    end_level: rng.below(reserve + usable + 1),
  }
}

// Networks this small never have enough labels to be searched from both ends otherwise.
fn compare_with_one_end(seed: Int) {
  var rng = random.new(u64.wrap(seed))
  network = random_network(edit rng)
  trip = random_trip(edit rng, network.node_count() - 1)
  bounds = Bounds(network, trip.destination, trip.time_price)
  query = Query { network, bounds, trip, goal: :cheapest_plan }

  var alone = Search(query), helped = Search(query)
  expect alone.advance(query, Hints {})
  finish_from_both_ends(edit helped, query, Hints {}, rng.below(60))
  best = score(alone.into_found(query))
  expect score(helped.into_found(query)) == best

  // These are the steps of try_from_the_end, which would give up on some of the trips.
  var backward = Backward(query, max_stops: none)
  expect backward.search_for_costs(Int.max_value())
  expect score_with(backward, query) == best
  backward.search_for_stops()
  expect score_with(backward, query) == best

  is_good_guide =
    trip.max_stops is some(limit) and backward.best_stops() is some(stops) and stops / 2 <= limit
  expect best is none or backward.best_stops() is not none
  expect score(try_from_the_end(query, labels_each: Int.max_value()))
    == if is_good_guide { best } else { none }
}

fn score_with(backward: Backward, query: Query) -> (Int, Int)? {
  var search = Search(query)
  expect search.advance(query, backward.added_to(Hints {}))
  score(search.into_found(query))
}

test "searching from both ends changes no answer, on a fixed set of trips" {
  compare_with_one_end(each(0..4000))
}

test "searching from both ends changes no answer, on any trip" (seed: Int) {
  compare_with_one_end(seed)
}

test "the search from the end gives up if it's slow, or wants far more stops than the limit" {
  var network = Network(7)
  for node in 0..6 {
    network.add_road(node, node + 1, 1)
    network.set_station(node, price: 6 - node)
  }

  bounds = Bounds(network, 6)
  trip = Trip { origin: 0, destination: 6, tank: 6, start_level: 0, max_stops: 3 }
  query = Query { network, bounds, trip, goal: :cheapest_plan }
  expect score(try_from_the_end(query)) == (2 * (6 + 4 + 2), 3)
  expect try_from_the_end(query, labels_each: 1) is none
  expect try_from_the_end(Query { ..query, trip: Trip { ..trip, max_stops: 2 } }) is none
}
