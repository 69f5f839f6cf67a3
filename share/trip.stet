// What a counter says about one trip.
import time
import ./line { Line }
import ./loads { Counts, max_crew }

// An outbound tram calls at a line's stops as they're listed, and an inbound one in reverse.
pub type Direction = outbound | inbound

pub data Route { line_id: Text, direction: Direction }

pub fn stops_along(line: Line, direction: Direction) -> List<Text> {
  claim result.size == line.stops.size
  claim every at, stop in result {
    stop == line.stops[if direction is :outbound { at } else { line.stops.size - 1 - at }]
  }

  if direction is :outbound { line.stops } else { line.stops.reversed() }
}

// What it says on the front of the tram. A loop ends where it began, so that also names the
// first stop at which its two directions part. If they never do, only the direction is left.
pub fn destination(line: Line, direction: Direction) -> Text {
  stops = stops_along(line, direction)
  last = stops[stops.size - 1]
  if last != stops[0] { return last }
  for at, stop in stops {
    if stop != stops[stops.size - 1 - at] { return "{last} via {stop}" }
  }

  "{last} ({direction.name})"
}

pub type Note = Text where it.char_count() <= 1_000, "Keep the note to 1,000 characters."

pub type CrewSize = Int where 1 <= it <= max_crew, "Choose a number from 1 to 8."

// How many people are counting the tram, and which of them this is.
pub data Part { number: CrewSize = 1, crew_size: CrewSize = 1 }
  where number <= crew_size, "Choose a part that the crew has."

pub fn Part.is_alone(self) -> Bool { @crew_size == 1 }

// `date` and `departure` are when the tram left its first stop, by the local clock.
pub data Figures {
  date: time.Date,
  departure: time.TimeOfDay,
  counts: Counts,
  note: Note = "",
  part: Part = Part {},
}
