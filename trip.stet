// What a caller asks for, and the plan that it gets back.
import ./errors { InvalidInput }
import ./network { Amount, Network, Road }
import ./rules { nodes_reached, purchases_in, stop_count, total_fuel, total_stop_fees }

pub data Trip {
  origin: Int,
  destination: Int,
  // The most that the tank holds, including the reserve.
  tank: Int,
  start_level: Int,
  // The level may reach this, but never drops below it, even at the destination.
  reserve: Int = 0,
  // The most purchases that the plan may have, counting one at the origin. With none, any number.
  max_stops: Int? = none,
  // What one unit of time costs.
  time_price: Int = 0,
}

// A slow station can take longer than an Int can hold, and this holds any stop's time exactly.
pub type StopTime = i128 where it >= 0

// One stop. The price and the fee are the station's, with no time mixed in.
pub data Purchase {
  node: Size,
  arrival_level: Amount,
  amount: Amount,
  price: Amount,
  fee: Amount,
  // How long the whole stop takes.
  time: StopTime = 0,
}

pub type Step = drive(Road) | buy(Purchase)

// The total is what the plan costs in fuel, stop fees, tolls and time.
pub data Plan { origin: Size, steps: List<Step>, total: Amount }

// The nodes that the plan passes, in order, from its origin to its destination.
pub fn Plan.route(self) -> List<Size> {
  claim result == [@origin] + nodes_reached(@steps)

  var nodes: List<Size> = [@origin]
  for step in @steps {
    if step is :drive(road) { nodes.push(road.to) }
  }

  nodes
}

pub fn Plan.purchases(self) -> List<Purchase> {
  claim result == purchases_in(@steps)
  claim result.size == stop_count(@steps)
  claim result.sum(purchase => purchase.price * purchase.amount + purchase.fee)
    == total_fuel(@steps) + total_stop_fees(@steps)
  claim every purchase in result { @steps.has(:buy(purchase)) }

  var purchases = List<Purchase>()
  for step in @steps {
    if step is :buy(purchase) { purchases.push(purchase) }
  }

  purchases
}

pub spec fn Trip.makes_sense(self, network: Network) -> Bool {
  0 <= @origin < network.node_count()
    and 0 <= @destination < network.node_count()
    and 0 <= @reserve <= @start_level <= @tank
    and (@max_stops else 0) >= 0
    and @time_price >= 0
}

// Whether a reason for refusing this trip is true of it. A trip may have several faults.
pub spec fn Trip.has_fault(self, network: Network, reason: InvalidInput) -> Bool {
  match reason {
    :unknown_node(node) =>
      (node == @origin or node == @destination) and not 0 <= node < network.node_count()
    :negative_reserve(reserve) => reserve == @reserve and reserve < 0
    :negative_stop_limit(limit) => limit == @max_stops and limit < 0
    :negative_time_price(price) => price == @time_price and price < 0
    :starts_below_reserve => @start_level < @reserve
    :starts_above_tank => @start_level > @tank
    :negative_consumption(_) | :negative_toll(_) | :negative_driving_time(_) => false
    :negative_price(_) | :negative_fee(_) | :negative_stop_time(_) | :negative_unit_time(_) => false
  }
}

internal fn Trip.check(self, network: Network) fails InvalidInput {
  claim succeeds == @makes_sense(network)
  claim if fails InvalidInput(reason) { @has_fault(network, reason) }

  _ = network.known_node(@origin)
  _ = network.known_node(@destination)
  if @reserve < 0 { fail :negative_reserve(@reserve) }
  if @start_level < @reserve { fail :starts_below_reserve }
  if @start_level > @tank { fail :starts_above_tank }
  if @max_stops is some(limit) and limit < 0 { fail :negative_stop_limit(limit) }
  if @time_price < 0 { fail :negative_time_price(@time_price) }
}

internal fn Trip.allows_stops(self, count: Size) -> Bool {
  if @max_stops is some(limit) { count <= limit } else { true }
}
