// A label at the destination may end the trip, if its last stop can supply the end level. That can
// cost more than going on for cheaper fuel and coming back, so the first one isn't always the best.
import ./network { Amount }
import ./position { Position, is_covered }
import ./query { Query }
import ./trail { Link }

// The total includes what the last stop has to sell for the end level.
pub data Finish { link: Link, total: Amount }

// Returns the best finish so far, once this link has been tried too. The earlier one wins a tie.
pub fn better_of(take best: Finish?, link: Link, query: Query) -> Finish? {
  proved require query.is_sound() and query.admits(link.label)
  proved require if best is some(leader) { leader.is_true(query) }
  claim if result is some(leader) {
    leader.is_true(query) and (leader.link == link or result == best)
  }

  // With these two, a trip that's done at its start keeps its first link, and so has no steps.
  claim if best is some(leader)
      and leader.total == 0
      and leader.link.label.stops == 0
      and leader.link.label.top_level == query.trip.start_level {
    result == best
  }

  claim if best is none
      and link.label.node == query.trip.destination
      and link.label.cost == 0
      and link.label.level >= query.trip.end_level {
    result is not none
  }

  claim every rival: Position {
    is_finished = is_covered(rival, link.label, query.trip) and has_arrived(rival, query)
    if is_finished or beats(best, rival, query) { beats(result, rival, query) }
  }

  next = Finish.at(link, query) else return best
  if best is some(leader) and leader.rank(query) <= next.rank(query) { best } else { next }
}

// Returns none if the link can't end the trip, or not within the budget.
fn Finish.at(link: Link, query: Query) -> Finish? {
  proved require query.is_sound() and query.admits(link.label)
  claim if result is some(found) { found.link == link and found.is_true(query) }
  claim every rival: Position {
    if is_covered(rival, link.label, query.trip) and has_arrived(rival, query) {
      beats(result, rival, query)
    }
  }

  level = query.trip.last_level()
  if link.label.node != query.trip.destination or link.label.top_level < level { return none }
  total = try Amount.of(link.label.cost_at(level))
  if total <= query.budget { Finish { link, total } } else { none }
}

// This is in the same order as the queue's ranks, so that the two can be compared.
pub fn Finish.rank(self, query: Query) -> (Int, Int, Int) {
  proved require query.is_sound() and query.admits(@link.label)

  (@total, @link.label.stops, query.distance_left(@link.label))
}

// Whether a finish really ends the trip, for its total and within the budget.
pub spec fn Finish.is_true(self, query: Query) -> Bool {
  label = @link.label
  query.admits(label)
    and label.node == query.trip.destination
    and label.top_level >= query.trip.end_level
    and @total == label.exact_cost_at(query.trip.end_level)
    and @total <= query.budget
}

pub spec fn has_arrived(rival: Position, query: Query) -> Bool {
  rival.node == query.trip.destination and rival.level >= query.trip.last_level()
}

// Whether a rival can't do better than a finish, however it goes on. With none, it has no hope.
pub spec fn beats(best: Finish?, rival: Position, query: Query) -> Bool {
  query.is_hopeless(rival)
    or (best is some(Finish { link, total })
      and query.is_ahead_of(rival, total, link.label.stops)
      and query.wins_tie(link.label, total, rival))
}
