// The labels that the search has yet to follow, and those that it has followed, which are settled.
import ./finish { Finish, beats }
import ./hints { Hints }
import ./label { Label, are_in_order }
import ./network { Amount }
import ./position { Position, covers, is_covered }
import ./query { Query }
import ./trail { Link }

// No plan that needs this link's label costs less than the estimate.
data Entry { estimate: Amount, distance_left: Int, link: Link }

// The least that any label still to be settled can lead to, in its total and then in its stops.
pub data Reach { total: Amount, stops: Amount }

pub type Frontier { queue: Heap<Entry>, pub readonly settled: List<List<Label>> }
  claim is_heap(@queue.items(), comes_first)
  claim every labels in @settled { are_in_order(labels) }

pub fn Frontier.new(node_count: Size) -> Frontier {
  claim result.settled.size == node_count
  claim every link: Link { not result.holds(link) }
  claim every labels in result.settled { labels.is_empty() }

  Frontier { queue: Heap(), settled: List.filled(node_count, List<Label>()) }
}

// Queues a link, unless no best plan can need its label.
pub fn Frontier.offer(edit self, link: Link, query: Query, hints: Hints) {
  proved require @serves(query) and hints.suit(query) and query.admits(link.label)
  claim @serves(query) and @extends(old self, query)
  claim every rival: Position {
    if is_covered(rival, link.label, query.trip) { @tracks(rival, query) }
  }

  claim every other: Link {
    if @holds(other) { other == link or (old self).holds(other) }
  }

  estimate = @estimate(link.label, query, hints) else return
  @queue.push(Entry { estimate, distance_left: query.distance_left(link.label), link }, comes_first)
}

// Settles the most promising label, and returns its link.
pub fn Frontier.settle_next(edit self, query: Query, hints: Hints) -> Link? {
  proved require @serves(query) and hints.suit(query) and every link: Link {
    if @holds(link) { query.admits(link.label) }
  }

  claim terminates
  claim @serves(query)
  claim if result is some(link) { @has_gained(link.label, old self) }

  claim if result is none { @is_led_by(none, query) }
  claim every rival: Position {
    if (old self).tracks(rival, query) { @tracks(rival, query) }
  }

  claim every rival: Position {
    @is_settled(rival, query)
      == ((old self).is_settled(rival, query)
        or (result is some(link) and is_covered(rival, link.label, query.trip)))
  }

  claim every link: Link {
    if @holds(link) or result == link { (old self).holds(link) }
  }

  while @queue.pop(comes_first) is some(entry) {
    // An entry only goes back into the queue with a higher estimate.
    decreases @queue.items().sum(waiting => waiting.chances_left())
    invariant @serves(query)
    invariant @settled == old @settled and is_heap(@queue.items(), comes_first)
    invariant every rival: Position {
      if (old self).tracks(rival, query) { @tracks(rival, query) }
    }

    invariant every link: Link {
      if @holds(link) { (old self).holds(link) }
    }

    label = entry.link.label
    estimate = @estimate(label, query, hints) else continue

    // Labels that were settled while this one waited may have taken over its cheapest levels, or
    // the hints may be better. It then waits again, since the next few often take over the rest.
    if estimate > entry.estimate {
      @queue.push(Entry { ..entry, estimate }, comes_first)
      continue
    }

    insert_in_order(edit @settled[label.node], label)
    return entry.link
  }

  none
}

// Whether a label that's waiting may lead to a better plan than this finish does.
pub fn Frontier.may_beat(self, best: Finish, query: Query) -> Bool {
  proved require @serves(query) and query.admits(best.link.label)
  claim result or @is_led_by(best, query)

  @queue.peek() is some(entry) and entry.rank() < best.rank(query)
}

pub fn Frontier.reach(self, query: Query) -> Reach {
  claim every rival: Position {
    if @tracks(rival, query) { @is_settled(rival, query) or query.is_beyond(rival, result) }
  }

  entry = @queue.peek() else return Reach { total: Int.max_value(), stops: Int.max_value() }
  Reach { total: entry.estimate, stops: entry.link.label.stops }
}

pub fn Frontier.into_labels(take self) -> List<List<Label>> { @settled }

fn Frontier.estimate(self, label: Label, query: Query, hints: Hints) -> Amount? {
  proved require @serves(query) and hints.suit(query) and query.admits(label)
  claim if result is not none { not @rules_out(label) }

  claim every rival: Position {
    if is_covered(rival, label, query.trip) {
      @is_settled(rival, query)
        or query.is_hopeless(rival)
        or (result is some(total) and query.is_ahead_of(rival, total, label.stops))
    }
  }

  hopeful = try hints.first_hopeful_level(label, query)
  level = try label.first_useful_level(hopeful, @settled[label.node], query.trip)
  hints.least_total(label, level, query)
}

fn insert_in_order(edit labels: List<Label>, label: Label) {
  proved require are_in_order(labels)
  claim are_in_order(labels) and labels.has(label)
  claim every other in old labels { labels.has(other) }
  claim every other in labels { other == label or (old labels).has(other) }

  labels.insert(labels.partition_point(other => other.top_level <= label.top_level), label)
}

fn comes_first(a: Entry, b: Entry) -> Bool { a.rank() < b.rank() }

// The distance left only breaks ties. It heads the search for the destination where fuel costs
// nothing, as it does while the starting level lasts. So of the plans with no stops that tie, the
// one that uses least wins.
fn Entry.rank(self) -> (Int, Int, Int) { (@estimate, @link.label.stops, @distance_left) }

// An upper limit on how many more times an entry can come off the queue.
spec fn Entry.chances_left(self) -> Int { Int.max_value() - @estimate + 1 }

pub spec fn Frontier.serves(self, query: Query) -> Bool {
  query.is_sound()
    and @settled.size == query.network.node_count()
    and (every entry in @queue.items() {
      entry.distance_left == query.distance_left_of(entry.link.label)
    })
    and every labels in @settled {
      every label in labels { query.admits(label) }
    }
}

pub spec fn Frontier.holds(self, link: Link) -> Bool {
  any entry in @queue.items() { entry.link == link }
}

pub spec fn Frontier.is_settled(self, rival: Position, query: Query) -> Bool {
  0 <= rival.node < @settled.size
    and any label in @settled[rival.node] { covers(label, rival, query.trip) }
}

// Whether the search has a label that's doing as well as a rival, or has no need of one.
pub spec fn Frontier.tracks(self, rival: Position, query: Query) -> Bool {
  @is_settled(rival, query) or query.is_hopeless(rival) or any entry in @queue.items() {
    is_covered(rival, entry.link.label, query.trip)
      and query.is_ahead_of(rival, entry.estimate, entry.link.label.stops)
  }
}

// Whether no rival that's waiting in the queue can beat this finish. With none, no rival is
// waiting.
pub spec fn Frontier.is_led_by(self, best: Finish?, query: Query) -> Bool {
  every rival: Position {
    if @tracks(rival, query) and not @is_settled(rival, query) { beats(best, rival, query) }
  }
}

// Whether this has settled just what an earlier frontier had, and tracks all that it did.
pub spec fn Frontier.extends(self, earlier: Frontier, query: Query) -> Bool {
  @settled == earlier.settled and every rival: Position {
    if earlier.tracks(rival, query) { @tracks(rival, query) }
  }
}

pub spec fn Frontier.rules_out(self, label: Label) -> Bool {
  label.node < @settled.size and any other in @settled[label.node] { other.outdoes(label) }
}

// Whether this rules out a label that an earlier frontier didn't, and all that it did.
pub spec fn Frontier.has_gained(self, label: Label, earlier: Frontier) -> Bool {
  @rules_out(label) and not earlier.rules_out(label) and every other: Label {
    if earlier.rules_out(other) { @rules_out(other) }
  }
}
