test "a correction's stops have to be in order, with none left out" {
  orders: List<List<Int>> = [[0, 1, 2], [1, 0], [0, 0], [0, 2], [0]]
  for stops in orders {
    rows = stops.map(stop => StopCount { stop, count: Count {} })
    expect (StopCounts.of(rows) is not none) == (stops == [0, 1, 2])
  }
}
