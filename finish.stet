// A label at the destination may end the trip, if its last stop can supply the end level. That can
// cost more than going on for cheaper fuel and coming back, so the first one isn't always the best.
import ./network { Amount }
import ./query { Query }
import ./trail { Link }

// The total includes what the last stop has to sell for the end level.
pub data Finish { link: Link, total: Amount }

// Returns the best finish so far, once this link has been tried too. The earlier one wins a tie.
pub fn better_of(take best: Finish?, link: Link, query: Query) -> Finish? {
  proved require query.is_sound() and query.admits(link.label)

  next = Finish.at(link, query) else return best
  if best is some(leader) and leader.rank(query) <= next.rank(query) { best } else { next }
}

// Returns none if the link can't end the trip, or not within the budget.
fn Finish.at(link: Link, query: Query) -> Finish? {
  proved require query.is_sound()

  level = query.trip.last_level()
  if link.label.node != query.trip.destination or link.label.top_level < level { return none }
  total = try Amount.of(link.label.cost_at(level))
  if total <= query.budget { Finish { link, total } } else { none }
}

// This is in the same order as the queue's ranks, so that the two can be compared.
pub fn Finish.rank(self, query: Query) -> (Int, Int, Int) {
  proved require query.is_sound() and query.admits(@link.label)

  (@total, @link.label.stops, query.shortfall(@link.label))
}
