test "a reversed trip starts with the room that the trip ends with, and the other way around" {
  trip = Trip { origin: 1, destination: 2, tank: 50, start_level: 45, reserve: 3, end_level: 10 }
  expect trip.reversed()
    == Trip { ..trip, origin: 2, destination: 1, start_level: 43, end_level: 8 }
  expect trip.reversed().reversed() == trip
  expect Trip { ..trip, end_level: 0 }.reversed().start_level == 50
}
