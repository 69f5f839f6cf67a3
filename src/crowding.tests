import /share/loads { summed }

fn repaired(pairs: [(Int, Int)]) -> RepairedTrip { repaired_trip.proposed(summed(pairs)) }

fn add_up(trips: [RepairedTrip]) -> Crowding {
  var tally = Tally {}
  for trip in trips { tally.add(trip) }
  tally.crowding()
}

test "the busiest stretch has the most people in all, though another had the fullest tram" {
  // The loads are 9, 5, 1 and then, once they're repaired, 1, 7, 0.
  found =
    add_up([repaired([(9, 0), (0, 4), (0, 4), (0, 1)]), repaired([(1, 0), (0, 2), (0, 7), (0, 0)])])
  expect found.stretches == [
    Stretch { total: 10, highest: 9 },
    Stretch { total: 12, repaired: 8, highest: 7 },
    Stretch { total: 1, repaired: 8, highest: 1 },
  ]
  expect found.busiest == [1]
}

test "stretches that tie are all the busiest, even if they're empty" {
  expect add_up([repaired([(4, 0), (0, 1), (1, 0), (0, 4)])]).busiest == [0, 2]
  expect add_up([repaired([(0, 0), (0, 0), (0, 0)])]).busiest == [0, 1]
}
