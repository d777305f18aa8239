import random
import ./network { Network }
import ./trip { Trip }

// Most roads join nearby nodes, and some lead only one way.
fn random_network(edit rng: random.Rng) -> Network {
  var roads = Network(2 + rng.below(11))
  for from in 0..roads.node_count() {
    for to in [from + 1, from + 1 + rng.below(2), from - 1, rng.below(from + 1)] {
      if not 0 <= to < roads.node_count() { continue }
      roads.add_one_way_road(from, to, rng.below(8), toll: rng.below(3) * 4, time: rng.below(3))
    }

    if rng.below(4) > 0 {
      roads.set_station(from, rng.below(9), rng.below(6), rng.below(2))
    }
  }

  roads
}

fn random_trip(edit rng: random.Rng, destination: Size) -> Trip {
  (reserve, usable) = (rng.below(3), 4 + rng.below(12))
  Trip {
    origin: 0,
    destination,
    tank: reserve + usable,
    start_level: reserve + rng.below(usable + 1),
    reserve,
    max_stops: if rng.below(3) == 0 { none } else { rng.below(6) },
    time_price: rng.below(3),
    end_level: rng.below(reserve + usable + 1),
  }
}

// The best plan's total and its number of stops.
fn score(take search: Search, query: Query) -> (Int, Int)? {
  Found { plan, .. } = try search.into_found(query)
  (Int(plan.total), Int(plan.purchases().size))
}

// Networks this small never have enough labels to be searched from both ends otherwise.
fn compare_with_one_end(seed: Int) {
  var rng = random.new(u64.wrap(seed))
  network = random_network(edit rng)
  trip = random_trip(edit rng, network.node_count() - 1)
  bounds = Bounds(network, trip.destination, trip.time_price)
  query = Query { network, bounds, trip, goal: :cheapest_plan }

  var alone = Search(query), helped = Search(query)
  expect alone.advance(query, Hints {})
  finish_from_both_ends(edit helped, query, Hints {}, rng.below(60))
  expect score(helped, query) == score(alone, query)
}

test "searching from both ends changes no answer, on a fixed set of trips" {
  compare_with_one_end(each(0..4000))
}

test "searching from both ends changes no answer, on any trip" (seed: Int) {
  compare_with_one_end(seed)
}
