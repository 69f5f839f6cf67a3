// The lines and the figures that the scenes share. A pair is the ons and offs at one stop.
import calls { Edit }
import time
import /share/correction { Correction }
import /share/loads { counted }
import /share/trip { Figures, Part }
import ./lines { LineDetails }

pub fn green_line() -> LineDetails {
  LineDetails { name: "Green", capacity: 40, stops: "Harbor\nMarket\nMuseum\nCollege\nAirport" }
}

// On the Green line, the loads are 10, 14, 9, 6 and 0.
pub const balanced: [(Int, Int)] = [(10, 0), (6, 2), (1, 6), (2, 5), (0, 6)]

// The loads are 4, -1, -3, 5 and 2, so it needs 3 boardings at the second stop and 5 exits.
pub const faulty: [(Int, Int)] = [(4, 0), (1, 6), (0, 2), (9, 1), (0, 3)]

pub fn figures(pairs: [(Int, Int)], date: Str = "2027-03-01", departure: Str = "08:15") -> Figures {
  Figures {
    date: time.Date.parse(date) else panic("that isn't a date"),
    departure: time.TimeOfDay.parse(departure) else panic("that isn't a time"),
    counts: counted(pairs),
  }
}

pub fn blue_line(stops: Str = "A\nB\nC\nD") -> LineDetails {
  LineDetails { ..green_line(), name: "Blue", stops }
}

pub fn numbered_stops(count: Int) -> Text { List.filled_by(count, i => "Stop {i + 1}").join("\n") }

// On the Blue line, the loads are 10, 6, 3 and 0.
pub const adds_up: [(Int, Int)] = [(10, 0), (0, 4), (0, 3), (0, 3)]

pub const front_doors: [(Int, Int)] = [(6, 0), (1, 0), (0, 2), (0, 1)]

// With `front_doors`, the sums are 6/0, 1/9, 5/2 and 0/2, so they need 2 boardings at B and 1 exit.
pub const back_doors: [(Int, Int)] = [(0, 0), (0, 9), (5, 0), (0, 1)]

// With `front_doors`, the loads are 6, 4, 4 and 0.
pub const matching_doors: [(Int, Int)] = [(0, 0), (0, 3), (2, 0), (0, 3)]

// This and `single` are for trips on 4 January 2027.
pub fn part(number: Int, crew_size: Int, pairs: [(Int, Int)], departure: Str = "08:00") -> Figures {
  Figures {
    ..figures(pairs, date: "2027-01-04", departure: departure),
    part: Part { number, crew_size },
  }
}

pub fn single(departure: Str, pairs: [(Int, Int)] = adds_up, note: Str = "") -> Figures {
  Figures { ..part(1, 1, pairs, departure: departure), note }
}

// What the form for a correction sends.
pub fn changing(was: Figures, now: Figures) -> Edit<Correction> {
  Edit.of(Correction.of(was), Correction.of(now))
}
