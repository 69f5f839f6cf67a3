test "stops are the same if they're only renamed, even to close a loop" {
  was: List<Text> = ["Hub", "East", "West", "Hbu"]
  expect are_same_stops(was, ["Hub", "Eastgate", "West", "Hub"])
  expect not are_same_stops(was, ["Hub", "West", "East", "Hbu"])
  expect not are_same_stops(was, ["Hub", "New", "East", "Hbu"])
  expect not are_same_stops(was, ["Hub", "East", "West"])
}

test "a name can't move in one edit, even on a loop, which has it twice" {
  expect not are_same_stops(["A", "B", "C"], ["B", "C", "A"])
  expect not are_same_stops(["A", "B", "C", "A"], ["X", "A", "C", "A"])
  expect are_same_stops(["A", "B", "C", "A"], ["X", "B", "C", "X"])
}

// NOTES.md and README.md tell planners of this limit, so change those too if this fails.
test "a move passes for a renaming if every name that moves is reworded" {
  expect are_same_stops(["A", "B", "C"], ["A", "C Street", "B Street"])
}
