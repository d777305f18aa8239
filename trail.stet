// Remembers how the search reached each label, so that the last one can be turned into a plan.
import ./label { Label }
import ./network { Network, Road }
import ./trip { Purchase, Step }

// A label, and the position in the trail of the one that it came from, by one road or one stop.
pub data Link { label: Label, previous: Size? }

// Returns the steps that lead to a link. Walking backward fixes the amounts, since each stop has to
// supply just what the steps after it need.
pub fn steps_to(last: Link, trail: [Link], network: Network) -> List<Step> {
  var steps = List<Step>(), link = last, level = last.label.level
  while link.previous is some(previous) {
    (before, after) = (trail[previous].label, link.label)
    if after.stops > before.stops {
      station = network.station(after.node) else panic("a stop is only made at a station")
      steps.push(:buy(Purchase {
        node: after.node,
        arrival_level: after.level,
        amount: level - after.level,
        price: station.price,
        fee: station.fee,
      }))

      level = after.level
    } else {
      consumption = before.top_level - after.top_level
      steps.push(:drive(Road { from: before.node, to: after.node, consumption }))
      level += consumption
    }

    link = trail[previous]
  }

  steps.reverse()
  steps
}
