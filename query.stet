// What one run of the search looks for.
import ./network { Network, Station }
import ./trip { Trip }

// With `any_plan`, the search takes everything to be free. That leaves it far fewer labels.
pub type Goal = cheapest_plan | any_plan

pub data Query { network: read Network, trip: Trip, goal: Goal }

// A node's station, with the price and the fee that the search counts.
pub fn Query.station(self, node: Size) -> Station? {
  listed = try @network.station(node)
  if @goal is :any_plan { Station { price: 0, fee: 0 } } else { listed }
}
