// What the worked examples share. Like them, it only uses what a caller can.
import fillup { Network, Plan, Trip, plan_trip }

pub const most = Int.max_value()

pub fn planned(network: Network, trip: Trip) -> Plan {
  :planned(plan) = plan_trip(network, trip) else panic("there should be a plan")
  plan
}

// Each purchase, as (node, amount).
pub fn amounts(plan: Plan) -> List<(Int, Int)> {
  plan.purchases().map(purchase => (Int(purchase.node), Int(purchase.amount)))
}

// The way from 0 to 2 passes dear fuel at 1. A side road with this toll leads to cheap fuel at 3.
pub fn side_road(toll: Int = 0, is_timed: Bool = false) -> Network {
  var network = Network(4)
  network.add_road(0, 1, 20, time: if is_timed { 20 } else { 0 })
  network.add_road(1, 2, 30, time: if is_timed { 30 } else { 0 })
  network.add_road(1, 3, 2, toll, time: if is_timed { 15 } else { 0 })
  network.set_station(1, price: 190)
  network.set_station(3, price: 140, fee: 100)
  network
}

pub const past_side_road = Trip { origin: 0, destination: 2, tank: 50, start_level: 28, reserve: 5 }
