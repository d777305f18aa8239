// A label is one way of reaching a node, in which the last purchase is still undecided.
//
// How much to buy at a stop depends on what comes after it. So a label stands for every level that
// the vehicle could have here, by buying more or less at its last stop, and the amount is only
// fixed at the next one. This is why the work doesn't grow with the size of the tank.
import ./network { Amount, Road, Station }
import ./position { Position, covers, covers_stretch, is_as_good_at }
import ./rules { is_within_limit }
import ./trip { Trip }

pub data Label {
  node: Size,
  stops: Size,
  // The vehicle has `level` here if it buys no more than it must, and has then paid `cost`.
  level: Amount,
  cost: Amount,
  // It can have up to `top_level`, by filling up at its last stop, for `price` a unit.
  top_level: Amount,
  price: Amount,
}

pub fn Label.at_origin(trip: Trip) -> Label {
  proved require Size.of(trip.origin) is not none and trip.start_level >= 0

  level = trip.start_level
  Label { node: trip.origin, stops: 0, level, cost: 0, top_level: level, price: 0 }
}

// What it costs to be here with at least this level, which isn't above the top one.
pub fn Label.cost_at(self, level: Amount) -> i128 {
  claim result == @exact_cost_at(level)

  i128(@cost) + i128(@price) * max(level - @level, 0)
}

pub spec fn Label.exact_cost_at(self, level: Int) -> Int { @cost + @price * max(level - @level, 0) }

// Returns none if even a full tank at the last stop isn't enough, or no Int can hold the cost.
pub fn Label.after_driving(self, road: Road, fee: Amount, trip: Trip) -> Label? {
  proved require trip.reserve >= 0
  claim if result is some(next) { next.node == road.to }
  claim every rival: Position {
    moved = rival.after_driving(road, fee)
    if covers(self, rival, trip) and moved.level >= trip.reserve and moved.paid <= Int.max_value() {
      result is some(next) and covers(next, moved, trip)
    }
  }

  if @top_level - road.consumption < trip.reserve { return none }
  Label {
    ..self,
    node: road.to,
    level: max(@level - road.consumption, trip.reserve),
    cost: try Amount.of(@cost_at(trip.reserve + road.consumption) + fee),
    top_level: @top_level - road.consumption,
  }
}

// Returns none if the stops are used up, or no Int can hold the cost.
pub fn Label.after_stopping(self, station: Station, trip: Trip) -> Label? {
  proved require trip.tank >= 0 and Size.of(@stops + 1) is not none

  // Whatever amount a rival buys here, it does no better than by this stop or by none.
  claim every rival: Position {
    every amount: Amount {
      moved = rival.after_buying(amount, station)
      is_allowed = moved.level <= trip.tank and is_within_limit(trip, moved.stops)
      if covers(self, rival, trip) and is_allowed and moved.paid <= Int.max_value() {
        covers(self, moved, trip) or (result is some(next) and covers(next, moved, trip))
      }
    }
  }

  stops = @stops + 1
  if not trip.allows_stops(stops) { return none }

  // It pays to fill up at the last stop if that was cheaper, and otherwise to buy just enough.
  level = if @price < station.price { @top_level } else { @level }
  Label {
    node: @node,
    stops,
    level,
    cost: try Amount.of(@cost_at(level) + station.fee),
    top_level: trip.tank,
    price: station.price,
  }
}

// Returns a level below which this label is no better than the others of its node, or none if it's
// no better at any level. Each of them may cover a different stretch. Levels below `from` don't
// count.
pub fn Label.first_useful_level(self, from: Amount, others: [Label], trip: Trip) -> Amount? {
  proved require @level <= from <= @top_level and are_in_order(others)
  claim if result is some(level) { from <= level <= @top_level }
  claim is_covered_between(self, from, result else @top_level + 1, others, trip)
  claim if (any other in others { other.outdoes(self) }) { result is none }

  // A node can have hundreds of labels. Those below one that covers `from` have nothing to add.
  start = @find_highest_cover(from, others, trip) else return from
  var level = from
  for at in start..others.size {
    // The levels that have been passed are covered.
    invariant from <= level <= @top_level and is_covered_between(self, from, level, others, trip)
    invariant at == start or others[start].top_level < @top_level

    other = others[at]
    if other.is_as_good_from(self, level, trip) {
      top = min(other.top_level, @top_level)
      proof covers_stretch(other, self, level, top, trip)
      if top == @top_level { return none }
      level = top + 1
    }
  }

  level
}

// The position of the last of the others that's as good as this label from a level up.
inline fn Label.find_highest_cover(self, level: Amount, others: [Label], trip: Trip) -> Size? {
  proved require are_in_order(others) and @level <= level <= @top_level
  claim if result is some(at) {
    at < others.size and others[at].is_as_good_from(self, level, trip)
  }

  claim if (any other in others { other.outdoes(self) }) {
    result is some(at) and others[at].top_level >= @top_level
  }

  for at, other in reverse others {
    if other.top_level < level { break }
    if other.is_as_good_from(self, level, trip) { return at }
  }

  none
}

// Whether this label is as good as another from a level up to where one of them ends.
inline fn Label.is_as_good_from(self, other: Label, level: Amount, trip: Trip) -> Bool {
  top = min(@top_level, other.top_level)

  // The other's cost is a straight line, and this one's only bends upward, so the two ends decide.
  level <= top and @is_as_good(other, level, trip) and @is_as_good(other, top, trip)
}

// Of two labels that cost the same at a level, the one with fewer stops is better.
fn Label.is_as_good(self, other: Label, level: Amount, trip: Trip) -> Bool {
  claim result == is_as_good_at(self, other, level, trip)

  if @stops <= other.stops { return @cost_at(level) <= other.cost_at(level) }

  // Under a limit, a stop that's been saved may be worth any price later.
  trip.max_stops is none and @cost_at(level) < other.cost_at(level)
}

pub spec fn are_in_order(labels: [Label]) -> Bool {
  every high in 0..labels.size {
    every low in 0..high { labels[low].top_level <= labels[high].top_level }
  }
}

// Whether this label has each level that another has, for no more money and in no more stops.
pub spec fn Label.outdoes(self, other: Label) -> Bool {
  @stops <= other.stops
    and @top_level >= other.top_level
    and every level in other.level..=other.top_level {
      @exact_cost_at(level) <= other.exact_cost_at(level)
    }
}

// Whether the others cover every rival that a label does, from one level to just below another. The
// label's own level stands for all that are lower, since it has that much for nothing.
pub spec fn is_covered_between(
  label: Label,
  from: Int,
  to: Int,
  others: [Label],
  trip: Trip,
) -> Bool {
  every rival: Position {
    if covers(label, rival, trip) and from <= max(rival.level, label.level) < to {
      any other in others { covers(other, rival, trip) }
    }
  }
}
