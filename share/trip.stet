// What a counter says about one trip.
import time
import ./line { Line }
import ./loads { Counts }

// An outbound tram calls at a line's stops as they're listed, and an inbound one in reverse.
pub type Direction = outbound | inbound

pub data Route { line_id: Text, direction: Direction }

pub fn stops_along(line: Line, direction: Direction) -> List<Text> {
  if direction is :outbound { line.stops } else { line.stops.reversed() }
}

pub fn terminus(line: Line, direction: Direction) -> Text {
  line.stops[if direction is :outbound { line.stops.size - 1 } else { 0 }]
}

pub type Note = Text where it.char_count() <= 1_000, "Keep the note to 1,000 characters."

// `date` and `departure` are when the tram left its first stop, by the local clock.
pub data Figures { date: time.Date, departure: time.TimeOfDay, counts: Counts, note: Note = "" }
