// The ways in which a call can be refused.

pub type InvalidInput =
  | unknown_node(Int)
  | negative_consumption(Int)
  | negative_toll(Int)
  | negative_driving_time(Int)
  | negative_price(Int)
  | negative_fee(Int)
  | negative_stop_time(Int)
  | negative_unit_time(Int)
  | negative_reserve(Int)
  | negative_stop_limit(Int)
  | negative_time_price(Int)
  | negative_end_level(Int)
  | starts_below_reserve
  | starts_above_tank

pub InvalidInput is Shown {
  fn text(self) -> Text {
    match self {
      :unknown_node(node) => "the network has no node {node}"
      :negative_consumption(amount) => "a road's consumption can't be negative, but is {amount}"
      :negative_toll(toll) => "a toll can't be negative, but is {toll}"
      :negative_driving_time(time) => "a driving time can't be negative, but is {time}"
      :negative_price(price) => "a price can't be negative, but is {price}"
      :negative_fee(fee) => "a fee can't be negative, but is {fee}"
      :negative_stop_time(time) => "the time for each stop can't be negative, but is {time}"
      :negative_unit_time(time) => "the time for each unit can't be negative, but is {time}"
      :negative_reserve(reserve) => "the reserve can't be negative, but is {reserve}"
      :negative_stop_limit(limit) => "the stop limit can't be negative, but is {limit}"
      :negative_time_price(price) => "the time price can't be negative, but is {price}"
      :negative_end_level(level) => "the end level can't be negative, but is {level}"
      :starts_below_reserve => "the starting level is below the reserve"
      :starts_above_tank => "the starting level is more than the tank holds"
    }
  }
}

// The trip can be made, but even its cheapest plan costs more than an Int can hold.
pub data TotalTooLarge {}

pub TotalTooLarge is Shown {
  fn text(self) -> Text { "the cheapest plan costs more than an Int can hold" }
}

// A plan takes longer than an Int can hold. The plan itself still stands.
pub data DurationTooLarge {}

pub DurationTooLarge is Shown {
  fn text(self) -> Text { "the plan takes longer than an Int can hold" }
}
