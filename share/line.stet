// A tram line, as both the server and the page know it.
import json { Json }

// A form shows the message that follows each `where`.
pub type LineName = Text
  where not it.is_blank() and it.char_count() <= 30, "Enter a name of up to 30 characters."

pub type Capacity = Int where 1 <= it <= 2_000, "Enter a number from 1 to 2,000."

pub const max_stops = 200

pub type Stops = List<Text> where 2 <= it.size <= max_stops, "A line has from 2 to 200 stops."

pub type Color = green | blue | red | orange | purple | teal | pink | gray

// `capacity` is how many people one tram can carry. A retired line takes no new sheets.
pub data Line {
  name: LineName,
  color: Color,
  capacity: Capacity,
  stops: Stops,
  is_retired: Bool = false,
}

// Everyone who is signed in may see all of a line, so the saved row is sent as it is.
pub Line is Json
