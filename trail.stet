// Remembers how the search reached each label, so that the last one can be turned into a plan.
import ./label { Label }
import ./network { Road }
import ./query { Query }
import ./rules { can_finish, is_valid_plan, stop_count }
import ./trip { Purchase, Step }

// A label, and the position in the trail of the one that it came from, by one road or one stop.
pub data Link { label: Label, previous: Size? }

// Returns the steps that lead to a link. Walking backward fixes the amounts, since each stop has to
// supply just what the steps after it need.
pub fn steps_to(last: Link, trail: [Link], query: Query) -> List<Step> {
  proved require query.is_sound() and last.label.node == query.trip.destination
  proved require is_true_link(last, trail, query) and is_true_trail(trail, query)
  claim is_valid_plan(query.network, query.trip, result)
  claim query.cost_of(result) == last.label.cost and stop_count(result) == last.label.stops

  var steps = List<Step>(), link = last, level = last.label.level
  while link.previous is some(previous) {
    invariant is_true_link(link, trail, query) and link.label.level <= level <= link.label.top_level
    invariant can_finish(query.network, query.trip, link.label.node, level, steps.reversed())
    invariant link.label.exact_cost_at(level) + query.cost_of(steps) == last.label.cost
    invariant link.label.stops + stop_count(steps) == last.label.stops

    (before, after) = (trail[previous].label, link.label)
    if after.stops > before.stops {
      station = query.network.station(after.node) else panic("a stop is only made at a station")
      steps.push(:buy(Purchase {
        node: after.node,
        arrival_level: after.level,
        amount: level - after.level,
        price: station.price,
        fee: station.fee,
      }))

      level = after.level
    } else {
      consumption = before.top_level - after.top_level
      steps.push(:drive(Road { from: before.node, to: after.node, consumption }))
      level += consumption
    }

    link = trail[previous]
  }

  steps.reverse()
  steps
}

pub spec fn is_true_trail(trail: [Link], query: Query) -> Bool {
  every link in trail { is_true_link(link, trail, query) }
}

// Whether a link's label is the first, or really comes from the one that it names.
pub spec fn is_true_link(link: Link, trail: [Link], query: Query) -> Bool {
  label = link.label
  query.admits(label) and match link.previous {
    none => is_start(label, query)
    some(previous) => previous < trail.size
      and (is_drive(trail[previous].label, label, query)
        or is_stop(trail[previous].label, label, query))
  }
}

spec fn is_start(label: Label, query: Query) -> Bool {
  label.node == query.trip.origin
    and label.stops == 0
    and label.cost == 0
    and label.level == query.trip.start_level
    and label.top_level == label.level
}

spec fn is_drive(before: Label, after: Label, query: Query) -> Bool {
  consumption = before.top_level - after.top_level
  consumption >= 0
    and query.network.has_road(Road { from: before.node, to: after.node, consumption })
    and after.stops == before.stops
    and after.price == before.price
    and after.level + consumption >= before.level
    and after.cost == before.exact_cost_at(after.level + consumption)
}

spec fn is_stop(before: Label, after: Label, query: Query) -> Bool {
  query.station(before.node) is some(station)
    and after.node == before.node
    and after.stops == before.stops + 1
    and after.price == station.price
    and before.level <= after.level <= before.top_level
    and after.cost == before.exact_cost_at(after.level) + station.fee
}
