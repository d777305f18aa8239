// The labels that the search has yet to follow, and those that it has followed, which are settled.
import ./label { Label }
import ./trail { Link }
import ./trip { Trip }

pub type Frontier { queue: Heap<Link>, settled: List<List<Label>> }

pub fn Frontier.new(node_count: Size) -> Frontier {
  Frontier { queue: Heap(), settled: List.filled(node_count, List<Label>()) }
}

// Queues a link, unless its label has nothing to add to the settled ones.
pub fn Frontier.offer(edit self, link: Link, trip: Trip) {
  if not @is_dominated(link.label, trip) { @queue.push(link, comes_first) }
}

// Settles the most promising label, and returns its link.
pub fn Frontier.settle_next(edit self, trip: Trip) -> Link? {
  while @queue.pop(comes_first) is some(link) {
    if @is_dominated(link.label, trip) { continue }
    @settled[link.label.node].push(link.label)
    return link
  }

  none
}

fn Frontier.is_dominated(self, label: Label, trip: Trip) -> Bool {
  @settled[label.node].any(other => other.dominates(label, trip))
}

fn comes_first(a: Link, b: Link) -> Bool {
  (a.label.cost, a.label.stops, -a.label.top_level)
    < (b.label.cost, b.label.stops, -b.label.top_level)
}
