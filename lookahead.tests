import ./backward { Backward }
import ./bounds { Bounds }
import ./hints { Hints }
import ./network { Network }

// Fuel costs 1 at the origin and 9 at the destination, and the road between them uses 4.
fn cheap_then_dear() -> Network {
  var roads = Network(2)
  roads.add_one_way_road(0, 1, 4)
  roads.set_station(0, price: 1)
  roads.set_station(1, price: 9)
  roads
}

const to_end_full = Trip { origin: 0, destination: 1, tank: 10, start_level: 2, end_level: 10 }

// The estimate for the start, after the backward search has settled this many labels.
fn estimate_after(work: Int) -> i128 {
  (network, trip) = (cheap_then_dear(), to_end_full)
  bounds = Bounds(network, 1)
  query = Query { network, bounds, trip, goal: :cheapest_plan }
  var backward = Backward(query, max_stops: none)
  _ = backward.search_for_costs(work)
  ahead = backward.added_to(Hints {}).costs_ahead else panic("there should be a lookahead")
  ahead.least_total(Label.at_origin(trip), trip.start_level, query)
}

test "the estimate rises from the lowest price to the real cost, as the backward search goes on" {
  expect estimate_after(0) == 12 * 1
  expect estimate_after(each(2, 3, 100)) == 8 * 1 + 4 * 9
}
