test "the two directions of a loop are told apart by their second stop" {
  ring = Line { name: "Ring", color: :red, capacity: 90, stops: ["Hub", "East", "West", "Hub"] }
  expect destination(ring, :outbound) == "Hub via East"
  expect destination(ring, :inbound) == "Hub via West"
}

test "a loop that goes out and back along one track is named by the stop where its ways part" {
  stops: List<Text> = ["Hub", "Park", "East", "West", "Park", "Hub"]
  balloon = Line { name: "Balloon", color: :red, capacity: 90, stops }
  expect destination(balloon, :outbound) == "Hub via East"
  expect destination(balloon, :inbound) == "Hub via West"
}

// Three names are enough to make every shape: plain lines, rings, balloons and figures of eight.
test "any line's two directions have different names, which begin with where they end" {
  size = each(2..=7)
  for shape in 0..3.pow(size) {
    stops = List.filled_by(size, at => Text(["A", "B", "C"][shape / 3.pow(at) % 3]))
    line = Line { name: "Any", color: :red, capacity: 90, stops }
    (there, back) = (destination(line, :outbound), destination(line, :inbound))
    expect there != back
    expect there.starts_with(stops[size - 1]) and back.starts_with(stops[0])
  }
}
