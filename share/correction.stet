// A sheet's figures as the form for a correction edits them. A form takes a plain list for one
// field, so here each stop has a key, and each On and each Off is merged by itself.
import time
import ./line { max_stops }
import ./loads { Count }
import ./trip { Figures, Note, Part }

// `stop` is the position along the trip.
pub data StopCount { key stop: Int, count: Count }

pub type StopCounts = List<StopCount>
  where 2 <= it.size <= max_stops
      and List.filled_by(it.size, at => Int(at)) == it.map(row => row.stop),
    "A trip has from 2 to 200 stops, in order."

pub data Correction {
  date: time.Date,
  departure: time.TimeOfDay,
  counts: StopCounts,
  note: Note = "",
  part: Part = Part {},
}

pub fn Correction.of(figures: Figures) -> Correction {
  claim result.figures() == figures

  Figures { date, departure, counts, note, part } = figures
  rows = List.filled_by(counts.size, stop => StopCount { stop, count: counts[stop] })
  Correction { date, departure, counts: rows, note, part }
}

pub fn Correction.figures(self) -> Figures {
  claim (result.date, result.departure, result.note, result.part)
    == (@date, @departure, @note, @part)
  claim result.counts.size == @counts.size
  claim every row in @counts { result.counts.get(row.stop) == row.count }

  Figures {
    date: @date,
    departure: @departure,
    counts: @counts.map(row => row.count),
    note: @note,
    part: @part,
  }
}
