// For the proof that no plan is better than the one found. That follows any rival plan step by
// step, and shows that at each point the search has a label that's doing at least as well.
import ./label { Label }
import ./network { Network, Road, Station }
import ./rules { can_finish, is_no_worse }
import ./trip { Step, Trip }

// Where a rival plan has got to, and the steps by which it means to finish. As a spec type, it can
// have any number of them.
pub spec data Position { node: Int, level: Int, stops: Int, paid: Int, rest: List<Step> }

// Whether the rest of its steps get to the destination with enough, whatever the stop limit.
pub spec fn Position.can_finish(self, network: Network, trip: Trip) -> Bool {
  can_finish(network, trip, @node, @level, @rest)
}

pub spec fn Position.after_driving(self, road: Road, fee: Int) -> Position {
  Position { ..self, node: road.to, level: @level - road.consumption, paid: @paid + fee }
}

pub spec fn Position.after_buying(self, amount: Int, station: Station) -> Position {
  paid = @paid + station.price * amount + station.fee
  Position { ..self, level: @level + amount, stops: @stops + 1, paid }
}

// Whether a label of the position's node is doing at least as well as it is.
pub spec fn covers(label: Label, position: Position, trip: Trip) -> Bool {
  position.level <= label.top_level
    and is_no_worse(label.exact_cost_at(position.level), label.stops, position.paid, position.stops)
    and (trip.max_stops is none or label.stops <= position.stops)
}

// Whether a label is at a rival's node, and covers it.
pub spec fn is_covered(rival: Position, label: Label, trip: Trip) -> Bool {
  rival.node == label.node and covers(label, rival, trip)
}

pub spec fn is_as_good_at(label: Label, other: Label, level: Int, trip: Trip) -> Bool {
  is_no_worse(label.exact_cost_at(level), label.stops, other.exact_cost_at(level), other.stops)
    and (trip.max_stops is none or label.stops <= other.stops)
}

// A label that's as good as another at both ends of a stretch covers the other's rivals in it.
pub proof fn covers_stretch(label: Label, other: Label, low: Int, high: Int, trip: Trip) {
  require other.level <= low <= high <= label.top_level
  require is_as_good_at(label, other, low, trip) and is_as_good_at(label, other, high, trip)
  claim every rival: Position {
    if covers(other, rival, trip) and low <= max(rival.level, other.level) <= high {
      covers(label, rival, trip)
    }
  }
}

// What a label has paid, plus the rest of what it needs at the lowest price, is least at its lowest
// level. So the estimate for one level holds for rivals at any that's higher.
pub proof fn buying_early_saves_nothing(
  label: Label,
  level: Int,
  rival_level: Int,
  needed: Int,
  lowest_price: Int,
) {
  require label.level <= level <= max(rival_level, label.level) and rival_level <= label.top_level
  require lowest_price >= 0 and (label.price >= lowest_price or label.level == label.top_level)
  claim label.exact_cost_at(level) + max(needed - level, 0) * lowest_price
    <= label.exact_cost_at(rival_level) + max(needed - rival_level, 0) * lowest_price
  claim label.exact_cost_at(level) - level * lowest_price
    <= label.exact_cost_at(rival_level) - rival_level * lowest_price
}

// Whether a level and the stops that are left add up to what's needed, at a whole tank for each.
pub spec fn can_get(trip: Trip, level: Int, stops: Int, needed: Int) -> Bool {
  opaque

  limit = trip.max_stops else return true
  level + (limit - stops) * (trip.tank - trip.reserve) >= needed
}

pub proof fn being_ahead_gets_more(trip: Trip, label: Label, rival: Position, needed: Int) {
  require trip.reserve <= trip.tank and covers(label, rival, trip)
  claim if can_get(trip, rival.level, rival.stops, needed) {
    can_get(trip, label.top_level, label.stops, needed)
  }
}
