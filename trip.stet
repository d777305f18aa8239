// What a caller asks for, and the plan that it gets back.
import ./errors { DurationTooLarge, InvalidInput, TotalTooLarge }
import ./network { Amount, Network, Road }
import ./rules {
  cost_has_four_parts, nodes_reached, purchases_in, stop_count, total_cost, total_fuel,
  total_stop_fees, total_time, total_tolls,
}

pub data Trip {
  origin: Int,
  destination: Int,
  // The most that the tank holds, including the reserve.
  tank: Int,
  start_level: Int,
  // The level may reach this, but never drops below it, even at the destination.
  reserve: Int = 0,
  // The most purchases that the plan may have, counting one at the origin. With none, any number.
  max_stops: Int? = none,
  // What one unit of time costs.
  time_price: Int = 0,
  // The least that the plan ends with, including the reserve. It doesn't hold along the way.
  end_level: Int = 0,
}

// A slow station can take longer than an Int can hold, and this holds any stop's time exactly.
pub type StopTime = i128 where it >= 0

// One stop. The price and the fee are the station's, with no time mixed in.
pub data Purchase {
  node: Size,
  arrival_level: Amount,
  amount: Amount,
  price: Amount,
  fee: Amount,
  // How long the whole stop takes.
  time: StopTime = 0,
}

pub type Step = drive(Road) | buy(Purchase)

// The total is what the plan costs in fuel, stop fees, tolls and time, at its trip's time price.
pub data Plan { origin: Size, steps: List<Step>, total: Amount, time_price: Amount = 0 }

// The four parts of a plan's total. The last is the time price times the duration.
pub data Bill { fuel: Amount, stop_fees: Amount, tolls: Amount, time: Amount }

// The nodes that the plan passes, in order, from its origin to its destination.
pub fn Plan.route(self) -> List<Size> {
  claim result == [@origin] + nodes_reached(@steps)

  var nodes: List<Size> = [@origin]
  for step in @steps {
    if step is :drive(road) { nodes.push(road.to) }
  }

  nodes
}

pub fn Plan.purchases(self) -> List<Purchase> {
  claim result == purchases_in(@steps)
  claim result.size == stop_count(@steps)
  claim result.sum(purchase => purchase.price * purchase.amount) == total_fuel(@steps)
  claim result.sum(purchase => purchase.fee) == total_stop_fees(@steps)
  claim every purchase in result { @steps.has(:buy(purchase)) }

  var purchases = List<Purchase>()
  for step in @steps {
    if step is :buy(purchase) { purchases.push(purchase) }
  }

  purchases
}

// The time that the plan's roads and stops take together. It can only be too large if the time
// price is 0, since the total would be too.
pub fn Plan.duration(self) -> Amount fails DurationTooLarge {
  claim succeeds == (total_time(@steps) <= Int.max_value())
  claim if succeeds { result == total_time(@steps) }

  var duration: Amount = 0
  for step in @steps {
    time = match step {
      :drive(road) => road.time
      :buy(purchase) => Amount.of(purchase.time) else fail DurationTooLarge {}
    }

    duration = Amount.of(i128(duration) + time) else fail DurationTooLarge {}
  }

  duration
}

// This never fails for a plan that came from plan_trip.
pub fn Plan.bill(self) -> Bill fails TotalTooLarge {
  claim if total_cost(@steps, @time_price) <= Int.max_value() { succeeds }
  claim if succeeds {
    result.fuel == total_fuel(@steps)
      and result.stop_fees == total_stop_fees(@steps)
      and result.tolls == total_tolls(@steps)
      and result.time == @time_price * total_time(@steps)
  }

  proof cost_has_four_parts(@steps, @time_price)
  var fuel: Amount = 0, stop_fees: Amount = 0, tolls: Amount = 0
  for at, step in @steps {
    invariant fuel == total_fuel(@steps[..at])
      and stop_fees == total_stop_fees(@steps[..at])
      and tolls == total_tolls(@steps[..at])

    match step {
      :drive(road) => tolls = as_money(i128(tolls) + road.toll)
      :buy(purchase) => {
        fuel = as_money(fuel + i128(purchase.price) * purchase.amount)
        stop_fees = as_money(i128(stop_fees) + purchase.fee)
      }
    }
  }

  // Time that's free costs nothing, however much of it there is.
  if @time_price == 0 { return Bill { fuel, stop_fees, tolls, time: 0 } }
  duration = @duration() catch _ { fail TotalTooLarge {} }
  Bill { fuel, stop_fees, tolls, time: as_money(i128(@time_price) * duration) }
}

fn as_money(sum: i128) -> Amount fails TotalTooLarge { Amount.of(sum) else fail TotalTooLarge {} }

pub spec fn Trip.makes_sense(self, network: Network) -> Bool {
  0 <= @origin < network.node_count()
    and 0 <= @destination < network.node_count()
    and 0 <= @reserve <= @start_level <= @tank
    and (@max_stops else 0) >= 0
    and @time_price >= 0
    and @end_level >= 0
}

// Whether a reason for refusing this trip is true of it. A trip may have several faults.
pub spec fn Trip.has_fault(self, network: Network, reason: InvalidInput) -> Bool {
  match reason {
    :unknown_node(node) =>
      (node == @origin or node == @destination) and not 0 <= node < network.node_count()
    :negative_reserve(reserve) => reserve == @reserve and reserve < 0
    :negative_stop_limit(limit) => limit == @max_stops and limit < 0
    :negative_time_price(price) => price == @time_price and price < 0
    :negative_end_level(level) => level == @end_level and level < 0
    :starts_below_reserve => @start_level < @reserve
    :starts_above_tank => @start_level > @tank
    :negative_consumption(_) | :negative_toll(_) | :negative_driving_time(_) => false
    :negative_price(_) | :negative_fee(_) | :negative_stop_time(_) | :negative_unit_time(_) => false
  }
}

internal fn Trip.check(self, network: Network) fails InvalidInput {
  claim succeeds == @makes_sense(network)
  claim if fails InvalidInput(reason) { @has_fault(network, reason) }

  _ = network.known_node(@origin)
  _ = network.known_node(@destination)
  if @reserve < 0 { fail :negative_reserve(@reserve) }
  if @start_level < @reserve { fail :starts_below_reserve }
  if @start_level > @tank { fail :starts_above_tank }
  if @max_stops is some(limit) and limit < 0 { fail :negative_stop_limit(limit) }
  if @time_price < 0 { fail :negative_time_price(@time_price) }
  if @end_level < 0 { fail :negative_end_level(@end_level) }
}

// The least that a plan may end with.
internal fn Trip.last_level(self) -> Int { max(@end_level, @reserve) }

// The same trip with time running backward, for the reversed network. Driving then uses up the room
// in the tank, and a stop makes more, so a plan for one is a plan for the other at the same cost.
internal fn Trip.reversed(self) -> Trip {
  proved require 0 <= @reserve <= @start_level <= @tank and @end_level <= @tank

  Trip {
    ..self,
    origin: @destination,
    destination: @origin,
    start_level: @reversed_level(@last_level()),
    end_level: @reversed_level(@start_level),
  }
}

// A full tank becomes the reserve, and the other way around.
internal inline fn Trip.reversed_level(self, level: Int) -> Amount {
  proved require 0 <= @reserve <= level <= @tank

  @tank - level + @reserve
}

internal fn Trip.allows_stops(self, count: Size) -> Bool {
  if @max_stops is some(limit) { count <= limit } else { true }
}
