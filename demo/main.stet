// Plans a drive from Ashford to Exley, in liters and cents, with three different cars.
//
//   Ashford --20-- Brook --25-- Dunmore --22-- Exley
//                     \          /
//                     8        21
//                       Colby
import fillup { Network, Trip }

type Town = ashford | brook | colby | dunmore | exley

fn road_map() -> Network {
  var network = Network(Town.all.size)
  roads: List<(Town, Town, Int)> = [
    (:ashford, :brook, 20),
    (:brook, :dunmore, 25),
    (:brook, :colby, 8),
    (:colby, :dunmore, 21),
    (:dunmore, :exley, 22),
  ]

  for (from, to, liters) in roads { network.add_road(Int(from), Int(to), liters) }
  network.set_station(Int(Town.brook), price: 195)
  network.set_station(Int(Town.colby), price: 140, fee: 100)
  network.set_station(Int(Town.dunmore), price: 180)
  network
}

fn print_advice(network: Network, trip: Trip) {
  match fillup.plan_trip(network, trip) {
    :planned(plan) => {
      Console.print("  Drive {plan.route().map(node => Town.all[node].name).join(", ")}.")
      for purchase in plan.purchases() {
        town = Town.all[purchase.node].name
        Console.print(
          "  Reach {town} with {purchase.arrival_level} liters, and buy {purchase.amount}."
        )
      }

      Console.print("  That costs {plan.total} cents.")
    }
    :needs_tank(liters) => Console.print("  This trip needs a tank of {liters} liters.")
    :impossible => Console.print("  No tank is enough for this trip.")
  }
}

fn main() {
  network = road_map()
  trip = Trip {
    origin: Int(Town.ashford),
    destination: Int(Town.exley),
    tank: 40,
    start_level: 25,
    reserve: 5,
  }

  Console.print("With a 40 liter tank:")
  print_advice(network, trip)
  Console.print("With a 60 liter tank, and only one stop:")
  print_advice(network, Trip { ..trip, tank: 60, max_stops: 1 })
  Console.print("With a 25 liter tank:")
  print_advice(network, Trip { ..trip, tank: 25 })
}
