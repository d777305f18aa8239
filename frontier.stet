// The labels that the search has yet to follow, and those that it has followed, which are settled.
import ./label { Label }
import ./network { Amount }
import ./query { Query }
import ./trail { Link }

// No plan that needs this link's label costs less than the estimate.
data Entry { estimate: Amount, shortfall: Int, link: Link }

pub type Frontier { queue: Heap<Entry>, settled: List<List<Label>> }

pub fn Frontier.new(node_count: Size) -> Frontier {
  claim every link: Link { not result.holds(link) }

  Frontier { queue: Heap(), settled: List.filled(node_count, List<Label>()) }
}

// Queues a link, unless no best plan can need its label.
pub fn Frontier.offer(edit self, link: Link, query: Query) {
  claim every other: Link {
    if @holds(other) { other == link or (old self).holds(other) }
  }

  estimate = @estimate(link.label, query) else return
  @queue.push(Entry { estimate, shortfall: query.shortfall(link.label), link }, comes_first)
}

// Settles the most promising label, and returns its link.
pub fn Frontier.settle_next(edit self, query: Query) -> Link? {
  claim every link: Link {
    if @holds(link) or result == link { (old self).holds(link) }
  }

  while @queue.pop(comes_first) is some(entry) {
    invariant every link: Link {
      if @holds(link) { (old self).holds(link) }
    }

    label = entry.link.label
    estimate = @estimate(label, query) else continue

    // Labels that were settled while this one waited may have taken over its cheapest levels. It
    // then waits again, since the next few often take over the rest.
    if estimate > entry.estimate {
      @queue.push(Entry { ..entry, estimate }, comes_first)
      continue
    }

    @settled[label.node].push(label)
    return entry.link
  }

  none
}

fn Frontier.estimate(self, label: Label, query: Query) -> Amount? {
  level = try label.first_useful_level(@settled[label.node], query.trip)
  query.least_total(label, level)
}

fn comes_first(a: Entry, b: Entry) -> Bool { a.rank() < b.rank() }

// The shortfall only breaks ties. It heads the search for the destination where fuel costs nothing,
// as it does while the starting level lasts.
fn Entry.rank(self) -> (Int, Int, Int) { (@estimate, @link.label.stops, @shortfall) }

pub spec fn Frontier.holds(self, link: Link) -> Bool {
  any entry in @queue.items() { entry.link == link }
}
