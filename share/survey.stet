// Which accepted trips a report covers.
import time

pub type Days = every_day | weekdays | weekends

pub table Days.label(self) -> Str {
  :every_day => "Every day"
  :weekdays  => "Monday to Friday"
  :weekends  => "Weekends"
}

pub table Period | label: Str       | hours: Str {
  morning        | "Morning peak"   | "07:00–09:59"
  midday         | "Midday"         | "10:00–15:59"
  evening        | "Evening peak"   | "16:00–18:59"
  night          | "Early and late" | "19:00–06:59"
}

// A trip belongs to the period in which it left its first stop.
pub fn period_of(departure: time.TimeOfDay) -> Period {
  claim (result is :morning) == (7 <= departure.hour < 10)
  claim (result is :midday) == (10 <= departure.hour < 16)
  claim (result is :evening) == (16 <= departure.hour < 19)

  match departure.hour {
    7..=9 => :morning
    10..=15 => :midday
    16..=18 => :evening
    else => :night
  }
}

// `from` and `to` are both included.
pub data Survey {
  from: time.Date? = none,
  to: time.Date? = none,
  days: Days = :every_day,
  period: Period? = none,
}

pub fn Survey.covers(self, date: time.Date, departure: time.TimeOfDay) -> Bool {
  // A trip is left out just when one of the filters rules it out.
  claim result
    == not ((@from is some(first) and date < first)
      or (@to is some(last) and date > last)
      or (@days is :weekdays and date.weekday() is 6 | 7)
      or (@days is :weekends and date.weekday() is 1..=5)
      or (@period is some(period) and period != period_of(departure)))

  is_weekend = date.weekday() >= 6
  (@from else date) <= date <= (@to else date)
    and (@days is :every_day or is_weekend == (@days is :weekends))
    and (@period is none or @period == period_of(departure))
}
