import ./loads { summed }

test "a trip that adds up needs no repair, even if nobody rode it" {
  expect not propose(summed([(5, 0), (2, 7), (3, 0), (0, 3)])).is_needed()
  expect not propose(summed([(0, 0), (0, 0)])).is_needed()
}

test "people who are left aboard get off at the last stop" {
  expect propose(summed([(5, 0), (2, 1), (0, 4)])) == Repair { missed_offs: 2 }
}

test "all the missed boardings go where the load first fails, though it's lowest later" {
  trip = summed([(4, 0), (0, 5), (7, 0), (0, 9), (6, 0), (0, 1)])
  expect loads.loads(trip) == [4, -1, 6, -3, 3, 2]
  expect propose(trip) == Repair { stop: 1, missed_ons: 3, missed_offs: 5 }
  expect propose(trip).loads(trip) == [4, 2, 9, 0, 6, 0]
}

test "a trip that ends at zero can still need exits, for the boardings that are added" {
  expect propose(summed([(1, 0), (0, 3), (4, 0), (0, 2)]))
    == Repair { stop: 1, missed_ons: 2, missed_offs: 2 }
}

test "the load can first fail at either end" {
  expect propose(summed([(0, 2), (0, 0)])) == Repair { stop: 0, missed_ons: 2 }
  expect propose(summed([(3, 0), (0, 7)])) == Repair { stop: 1, missed_ons: 4 }
}

test "each stop shows who was added there, even when the last has boardings too" {
  trip = summed([(3, 0), (0, 7)])
  expect Repair { stop: 1, missed_ons: 5, missed_offs: 1 }.stops(trip) == [
    RepairedStop { counted: trip[0], added_ons: 0, added_offs: 0, load: 3 },
    RepairedStop { counted: trip[1], added_ons: 5, added_offs: 1, load: 0 },
  ]
}

test "the largest figures on the longest line are repaired" {
  expect propose(List.filled(200, Sum { offs: 2_000 })) == Repair { missed_ons: 400_000 }
  expect propose(List.filled(200, Sum { ons: 2_000 })) == Repair { missed_offs: 400_000 }
  expect propose(List.filled(200, Sum { offs: 16_000 })) == Repair { missed_ons: 3_200_000 }
  expect propose(List.filled(200, Sum { ons: 16_000 })) == Repair { missed_offs: 3_200_000 }
}

// A slow model, which rides the trip and adds one passenger whenever it can't go on.
fn repair_by_riding(trip: Sums) -> Repair {
  var repair = Repair {}, aboard = 0
  for stop, count in trip {
    aboard += count.ons - count.offs
    while aboard < 0 {
      if repair.missed_ons == 0 { repair.stop = stop }
      repair.missed_ons += 1
      aboard += 1
    }
  }

  Repair { ..repair, missed_offs: aboard }
}

test "a proposal matches the slow model" (trip: Sums) {
  expect propose(trip) == repair_by_riding(trip)
}

test "a repair is large once it adds over a tenth to the ons and offs" {
  trip = summed([(11, 0), (0, 9)])
  expect not Repair { missed_ons: 1, missed_offs: 1 }.is_large(trip)
  expect Repair { missed_ons: 1, missed_offs: 2 }.is_large(trip)
}
