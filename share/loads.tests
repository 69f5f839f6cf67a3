// Takes (ons, offs) for each stop.
pub fn counted(pairs: [(Int, Int)]) -> Counts { pairs.map(((ons, offs)) => Count { ons, offs }) }

test "the load is who's aboard as the tram leaves each stop" {
  trip = counted([(9, 0), (4, 2), (0, 14), (5, 1)])
  expect loads(trip) == [9, 11, -3, 1]
  expect total_ons(trip) == 18 and total_offs(trip) == 17
}
