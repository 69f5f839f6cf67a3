test "the two directions of a loop are told apart by their second stop" {
  ring = Line { name: "Ring", color: :red, capacity: 90, stops: ["Hub", "East", "West", "Hub"] }
  expect destination(ring, :outbound) == "Hub via East"
  expect destination(ring, :inbound) == "Hub via West"
}

test "a loop that goes out and back along one track is named by the stop where its ways part" {
  stops: List<Text> = ["Hub", "Park", "East", "West", "Park", "Hub"]
  balloon = Line { name: "Balloon", color: :red, capacity: 90, stops }
  expect destination(balloon, :outbound) == "Hub via East"
  expect destination(balloon, :inbound) == "Hub via West"
}
