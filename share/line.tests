test "stops are the same if they're only renamed, even to close a loop" {
  was: List<Text> = ["Hub", "East", "West", "Hbu"]
  expect are_same_stops(was, ["Hub", "Eastgate", "West", "Hub"])
  expect not are_same_stops(was, ["Hub", "West", "East", "Hbu"])
  expect not are_same_stops(was, ["Hub", "New", "East", "Hbu"])
  expect not are_same_stops(was, ["Hub", "East", "West"])
}
