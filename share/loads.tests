// Takes (ons, offs) for each stop.
pub fn counted(pairs: [(Int, Int)]) -> Counts { pairs.map(((ons, offs)) => Count { ons, offs }) }
pub fn summed(pairs: [(Int, Int)]) -> Sums { pairs.map(((ons, offs)) => Sum { ons, offs }) }

test "the load is who's aboard as the tram leaves each stop" {
  trip = summed([(9, 0), (4, 2), (0, 14), (5, 1)])
  expect loads(trip) == [9, 11, -3, 1]
  expect total_ons(trip) == 18 and total_offs(trip) == 17
}

test "a crew's counts are added stop by stop, and may pass 2,000" {
  front = counted([(6, 0), (1, 0), (0, 2), (0, 1)])
  back = counted([(0, 0), (0, 9), (5, 0), (0, 1)])
  expect add_up([front, back]) == summed([(6, 0), (1, 9), (5, 2), (0, 2)])
  expect add_up([front]) == alone(front)
  expect add_up(List.filled(8, counted([(2_000, 0), (0, 2_000)])))
    == summed([(16_000, 0), (0, 16_000)])
}
