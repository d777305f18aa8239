// A label is one way of reaching a node, in which the last purchase is still undecided.
//
// How much to buy at a stop depends on what comes after it. So a label stands for every level that
// the vehicle could have here, by buying more or less at its last stop, and the amount is only
// fixed at the next one. This is why the work doesn't grow with the size of the tank.
import ./network { Amount, Road, Station }
import ./trip { Trip }

pub data Label {
  node: Size,
  stops: Size,
  // The vehicle has `level` here if it buys no more than it must, and has then paid `cost`.
  level: Amount,
  cost: Amount,
  // It can have up to `top_level`, by filling up at its last stop, for `price` a unit.
  top_level: Amount,
  price: Amount,
}

pub fn Label.at_origin(trip: Trip) -> Label {
  level = trip.start_level
  Label { node: trip.origin, stops: 0, level, cost: 0, top_level: level, price: 0 }
}

// What it costs to be here with at least this level, which isn't above the top one.
pub fn Label.cost_at(self, level: Amount) -> i128 {
  i128(@cost) + i128(@price) * max(level - @level, 0)
}

// Returns none if even a full tank at the last stop isn't enough, or no Int can hold the cost.
pub fn Label.after_driving(self, road: Road, trip: Trip) -> Label? {
  if @top_level - road.consumption < trip.reserve { return none }
  Label {
    ..self,
    node: road.to,
    level: max(@level - road.consumption, trip.reserve),
    cost: try Amount.of(@cost_at(trip.reserve + road.consumption)),
    top_level: @top_level - road.consumption,
  }
}

// Returns none if the stops are used up, or no Int can hold the cost.
pub fn Label.after_stopping(self, station: Station, trip: Trip) -> Label? {
  if not trip.allows_stops(@stops + 1) { return none }

  // It pays to fill up at the last stop if that was cheaper, and otherwise to buy just enough.
  level = if @price < station.price { @top_level } else { @level }
  Label {
    node: @node,
    stops: @stops + 1,
    level,
    cost: try Amount.of(@cost_at(level) + station.fee),
    top_level: trip.tank,
    price: station.price,
  }
}

// Whether this label is at least as good as another of the same node, at each of the other's
// levels. Of two that cost the same, the one with fewer stops is better.
pub fn Label.dominates(self, other: Label, trip: Trip) -> Bool {
  // Under a limit, a stop that's been saved may be worth any price later.
  if trip.max_stops is not none and @stops > other.stops { return false }

  // The other's cost is a straight line, and this one's only bends upward, so the ends decide.
  @top_level >= other.top_level
    and @is_as_good_at(other, other.level)
    and @is_as_good_at(other, other.top_level)
}

fn Label.is_as_good_at(self, other: Label, level: Amount) -> Bool {
  (@cost_at(level), @stops) <= (other.cost_at(level), other.stops)
}
