// A tram line, as both the server and the page know it.
import json { Json }

// A form shows the message that follows each `where`.
pub type LineName = Text
  where not it.is_blank() and it.char_count() <= 30, "Enter a name of up to 30 characters."

pub type Capacity = Int where 1 <= it <= 2_000, "Enter a number from 1 to 2,000."

pub const max_stops = 200

pub type Stops = List<Text> where 2 <= it.size <= max_stops, "A line has from 2 to 200 stops."

pub type Color = green | blue | red | orange | purple | teal | pink | gray

// `capacity` is how many people one tram can carry. A retired line only takes sheets for the
// days on which it still ran.
pub data Line {
  name: LineName,
  color: Color,
  capacity: Capacity,
  stops: Stops,
  retired_at: Moment? = none,
}

// Everyone who is signed in may see all of a line, so the saved row is sent as it is.
pub Line is Json

pub fn Line.is_retired(self) -> Bool { @retired_at is not none }

// A line's replacement may have the same name, so this tells them apart.
pub fn Line.title(self) -> Text {
  if @is_retired() { "{@name} (retired)" } else { @name }
}

// Counts go by a stop's position, both on saved sheets and on trips that are being counted now. So
// a stop's name can be corrected, but one edit can't take a name from its position and give it to
// another. This is the rule as `State.rules` tests it, written apart from `are_same_stops`.
pub fn keep_their_positions(was: [Text], now: [Text]) -> Bool {
  was.size == now.size and every from in 0..was.size {
    every to in 0..was.size {
      now[to] != was[from] or now[from] == was[from] or now[to] == was[to]
    }
  }
}

// Names are compared letter for letter, so to ignore their case, pass their keys.
pub fn are_same_stops(was: [Text], now: [Text]) -> Bool {
  claim result == keep_their_positions(was, now)

  if was.size != now.size { return false }
  var gone = List<Text>(), arrived = List<Text>()
  for i, name in was {
    invariant every at in 0..i {
      now[at] == was[at] or (gone.has(was[at]) and arrived.has(now[at]))
    }

    invariant every left in gone {
      any at in 0..i { was[at] == left and now[at] != left }
    }

    invariant every came in arrived {
      any at in 0..i { now[at] == came and was[at] != came }
    }

    if now[i] == name { continue }
    gone.push(name)
    arrived.push(now[i])
  }

  not gone.any(name => arrived.has(name))
}
