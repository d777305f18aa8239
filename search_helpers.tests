// What the tests of the search's own modules share.
import ./network { Network }
import ./search { Found }
import ./trip { Trip }

pub fn falling_prices() -> Network {
  var roads = Network(4)
  for node, price in [5, 3, 1] {
    roads.add_road(node, node + 1, 4)
    roads.set_station(node, price)
  }

  roads
}

// Its cheapest plans with 1, 2 and 3 stops cost 60, 44 and 36.
pub const along_falling_prices = Trip { origin: 0, destination: 3, tank: 12, start_level: 0 }

// The best plan's total and its number of stops.
pub fn score(found: Found?) -> (Int, Int)? {
  Found { plan, .. } = try found
  (Int(plan.total), Int(plan.purchases().size))
}
