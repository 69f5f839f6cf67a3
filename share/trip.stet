// What a counter says about one trip.
import time
import ./line { Line }
import ./loads { Counts }

// An outbound tram calls at a line's stops as they're listed, and an inbound one in reverse.
pub type Direction = outbound | inbound

pub data Route { line_id: Text, direction: Direction }

pub fn stops_along(line: Line, direction: Direction) -> List<Text> {
  claim result.size == line.stops.size
  claim every at, stop in result {
    stop == line.stops[if direction is :outbound { at } else { line.stops.size - 1 - at }]
  }

  if direction is :outbound { line.stops } else { line.stops.reversed() }
}

// What it says on the front of the tram. A loop ends where it began, so that also names the
// first stop at which its two directions part. If they never do, only the direction is left.
pub fn destination(line: Line, direction: Direction) -> Text {
  stops = stops_along(line, direction)
  last = stops[stops.size - 1]
  if last != stops[0] { return last }
  for at, stop in stops {
    if stop != stops[stops.size - 1 - at] { return "{last} via {stop}" }
  }

  "{last} ({direction.name})"
}

pub type Note = Text where it.char_count() <= 1_000, "Keep the note to 1,000 characters."

// `date` and `departure` are when the tram left its first stop, by the local clock.
pub data Figures { date: time.Date, departure: time.TimeOfDay, counts: Counts, note: Note = "" }
