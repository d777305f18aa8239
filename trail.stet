// Remembers how the search reached each label, so that the last one can be turned into a plan.
import ./label { Label }
import ./network { Amount, Road }
import ./query { Query }
import ./rules {
  can_finish, can_take, has_no_odd_amounts, is_valid_plan, just_enough, level_change, node_after,
  stop_count, total_consumption,
}
import ./trip { Purchase, Step }

// A label, and the position in the trail of the one that it came from, by one road or one stop.
pub data Link { label: Label, previous: Size? }

// Returns the steps that lead to a link. Walking backward fixes the amounts, since each stop has to
// supply just what the steps after it need.
pub fn steps_to(last: Link, trail: [Link], query: Query) -> List<Step> {
  proved require query.is_sound() and last.label.node == query.trip.destination
  proved require last.label.top_level >= query.trip.end_level
  proved require is_true_link(last, trail, query) and is_true_trail(trail, query)
  spec total = last.label.exact_cost_at(query.trip.end_level)
  claim terminates
  claim if last.previous is none { result.is_empty() }
  claim is_valid_plan(query.network, query.trip, result) and has_no_odd_amounts(query.trip, result)
  claim query.cost_of(result) == total and stop_count(result) == last.label.stops
  claim if last.label.stops == 0 {
    total_consumption(result) == query.trip.start_level - last.label.top_level
  }

  var steps = List<Step>(), link = last, level = max(last.label.level, query.trip.last_level())
  while link.previous is some(previous) {
    decreases link.previous else -1
    invariant is_true_link(link, trail, query) and link.label.level <= level <= link.label.top_level
    invariant can_finish(query.network, query.trip, link.label.node, level, steps.reversed())
    invariant link.label.exact_cost_at(level) + query.cost_of(steps) == total
    invariant link.label.stops + stop_count(steps) == last.label.stops
    invariant if last.label.stops == 0 {
      total_consumption(steps) == link.label.top_level - last.label.top_level
    }

    invariant has_no_odd_amounts(query.trip, steps.reversed())
    invariant is_natural_level(link.label, level, just_enough(query.trip, steps.reversed()))

    (step, level_before) = step_between(trail[previous].label, link.label, level, query)

    // This keeps the sums out of the loop's proof, which an importer's project has to find again.
    proof one_more_step(steps, step, query)
    steps.push(step)
    level = level_before
    link = trail[previous]
  }

  steps.reverse()
  steps
}

// Returns the step that gets to a label with this level, and the level that it has to start with.
fn step_between(before: Label, after: Label, level: Amount, query: Query) -> (Step, Amount) {
  proved require query.is_sound()
    and query.admits(before)
    and after.level <= level <= after.top_level
  proved require is_drive(before, after, query) or is_stop(before, after, query)
  spec step = result.0
  spec start = result.1
  claim before.level <= start <= before.top_level and start + level_change(step) == level
  claim can_take(query.network, before.node, start, step) and node_after(step) == after.node
  claim before.exact_cost_at(start) + query.cost_of([step]) == after.exact_cost_at(level)
  claim before.stops + stop_count([step]) == after.stops
  claim (step is :buy(_)) == (after.stops > before.stops)

  if after.stops == before.stops {
    // A link doesn't name its road, which keeps the queue small.
    roads = query.network.roads_from(before.node)
    road = roads.first_where(road => leads_to(road, before, after, query)) else never
    proof driving_adds_its_fee(road, before, after, level, query)
    return (:drive(road), level + road.consumption)
  }

  station = query.network.station(after.node) else never
  amount = level - after.level
  purchase = Purchase {
    node: after.node,
    arrival_level: after.level,
    amount,
    price: station.price,
    fee: station.fee,
    time: i128(station.stop_time) + i128(station.unit_time) * amount,
  }

  (:buy(purchase), after.level)
}

// Whether driving a road accounts for the change from one label to the next.
fn leads_to(road: Road, before: Label, after: Label, query: Query) -> Bool {
  proved require query.trip.time_price >= 0 and query.trip.reserve >= 0
  claim result == is_drive_on(road, before, after, query)

  fee = query.road_fee(road) else return false
  before.after_driving(road, fee, query.trip) == after
}

pub spec fn is_true_trail(trail: [Link], query: Query) -> Bool {
  every at, link in trail {
    is_true_link(link, trail, query) and (link.previous else -1) < at
  }
}

// Whether a link's label is the first, or really comes from the one that it names. Each stop has a
// link of its own, which is why the count of them can't overflow.
pub spec fn is_true_link(link: Link, trail: [Link], query: Query) -> Bool {
  label = link.label
  query.admits(label) and match link.previous {
    none => is_start(label, query)
    some(previous) => previous < trail.size
      and label.stops <= previous + 1
      and (is_drive(trail[previous].label, label, query)
        or is_stop(trail[previous].label, label, query))
  }
}

// Whether a level is a label's lowest, its highest, or just enough for the leg that's ahead.
spec fn is_natural_level(label: Label, level: Int, needed: Int) -> Bool {
  level >= needed and (level == label.level or level == label.top_level or level == needed)
}

spec fn is_start(label: Label, query: Query) -> Bool {
  label.node == query.trip.origin
    and label.stops == 0
    and label.cost == 0
    and label.level == query.trip.start_level
    and label.top_level == label.level
}

spec fn is_drive(before: Label, after: Label, query: Query) -> Bool {
  any road: Road {
    query.network.has_road(road)
      and road.from == before.node
      and is_drive_on(road, before, after, query)
  }
}

spec fn is_drive_on(road: Road, before: Label, after: Label, query: Query) -> Bool {
  after.node == road.to
    and after.top_level == before.top_level - road.consumption
    and after.top_level >= query.trip.reserve
    and after.stops == before.stops
    and after.price == before.price
    and after.level == max(before.level - road.consumption, query.trip.reserve)
    and after.cost == before.exact_cost_at(after.level + road.consumption) + query.fee_of(road)
}

spec fn is_stop(before: Label, after: Label, query: Query) -> Bool {
  query.station(before.node) is some(station)
    and after.node == before.node
    and after.stops == before.stops + 1
    and after.price == station.price
    and before.level <= after.level <= before.top_level
    and (after.level == before.level or after.level == before.top_level)
    and after.top_level == query.trip.tank
    and after.cost == before.exact_cost_at(after.level) + station.fee
}

proof fn driving_adds_its_fee(road: Road, before: Label, after: Label, level: Int, query: Query) {
  require is_drive_on(road, before, after, query) and after.level <= level
  claim before.exact_cost_at(level + road.consumption) + query.cost_of([:drive(road)])
    == after.exact_cost_at(level)
}

proof fn one_more_step(steps: [Step], step: Step, query: Query) {
  claim query.cost_of(steps + [step]) == query.cost_of(steps) + query.cost_of([step])
  claim (steps + [step]).reversed() == [step] + steps.reversed()
}
