// What it costs to go by way of a station, which the stop costs and the tradeoff both build on.
import ./bounds { Prices, are_all_relaxed, shortened }
import ./network { Amount, Network }

// The least that it costs from each node to drive to a station, buy this amount and go on, if
// `onward` is what going on costs. The roads pay for fuel at the given price, so the purchase only
// adds the rest of the station's.
pub fn costs_via_station(
  network: Network,
  prices: Prices,
  amount: Amount,
  onward: [Amount],
) -> List<Amount> {
  proved require onward.size == network.node_count()
  claim are_costs_via_station(result, network, prices, amount, onward)

  var costs = List<Amount>.filled(network.node_count(), Int.max_value())
  for node in 0..network.node_count() {
    station = network.station(node) else continue
    fee = Amount.of(station.full_fee(prices.time)) else continue
    markup = max(Int(min(station.full_price(prices.time), Int.max_value())) - prices.fuel, 0)
    costs[node] = Amount.of(i128(onward[node]) + fee + i128(markup) * amount) else continue
  }

  shortened(network, costs, :cost(prices))
}

pub spec fn are_costs_via_station(
  costs: [Amount],
  network: Network,
  prices: Prices,
  amount: Int,
  onward: [Amount],
) -> Bool {
  costs.size == network.node_count()
    and are_all_relaxed(costs, network, :cost(prices))
    and every node in 0..costs.size { allows_stop(costs, node, network, prices, amount, onward) }
}

// Whether a node's cost is no more than that of stopping there.
spec fn allows_stop(
  costs: [Amount],
  node: Int,
  network: Network,
  prices: Prices,
  amount: Int,
  onward: [Amount],
) -> Bool {
  station = network.station(node) else return true
  markup = max(min(station.full_price(prices.time), Int.max_value()) - prices.fuel, 0)
  (costs.get(node) else 0)
    <= (onward.get(node) else 0) + station.full_fee(prices.time) + markup * amount
}
