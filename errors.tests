fn message(reason: InvalidInput) -> Text { "{reason}" }

test message {
  :unknown_node(7)           => "the network has no node 7"
  :negative_consumption(-2)  => "a road's consumption can't be negative, but is -2"
  :negative_toll(-8)         => "a toll can't be negative, but is -8"
  :negative_driving_time(-9) => "a driving time can't be negative, but is -9"
  :negative_price(-3)        => "a price can't be negative, but is -3"
  :negative_fee(-4)          => "a fee can't be negative, but is -4"
  :negative_stop_time(-10)   => "the time for each stop can't be negative, but is -10"
  :negative_unit_time(-11)   => "the time for each unit can't be negative, but is -11"
  :negative_reserve(-5)      => "the reserve can't be negative, but is -5"
  :negative_stop_limit(-6)   => "the stop limit can't be negative, but is -6"
  :negative_time_price(-12)  => "the time price can't be negative, but is -12"
  :negative_end_level(-1)    => "the end level can't be negative, but is -1"
  :starts_below_reserve      => "the starting level is below the reserve"
  :starts_above_tank         => "the starting level is more than the tank holds"
}

expect "{TotalTooLarge {}}" == "the cheapest plan costs more than an Int can hold"
expect "{DurationTooLarge {}}" == "the plan takes longer than an Int can hold"
