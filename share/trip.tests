test "the two directions of a loop are told apart by their second stop" {
  ring = Line { name: "Ring", color: :red, capacity: 90, stops: ["Hub", "East", "West", "Hub"] }
  expect destination(ring, :outbound) == "Hub via East"
  expect destination(ring, :inbound) == "Hub via West"
}
