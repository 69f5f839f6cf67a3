// How figures are put into words, on any screen.
import locale
import time
import ../../share/trip { Part }

// Uses a real minus sign, since a hyphen is easy to miss.
pub fn signed(number: Int) -> Text {
  if number < 0 { "−{-number}" } else { "{number}" }
}

pub fn people(count: Int) -> Text { count.with_noun("person", "people") }

pub fn part(which: Part) -> Text {
  if which.is_alone() { "Counted alone" } else { "Part {which.number} of {which.crew_size}" }
}

// Timetables use the 24-hour clock.
pub fn clock(at: time.TimeOfDay) -> Text { "{at.hour.zero_pad(2)}:{at.minute.zero_pad(2)}" }

pub fn day(date: time.Date) -> Text {
  "{locale.weekday_name(date.weekday(), short: true)}, {locale.date(date)}"
}

// These two round a half upward. They work in whole numbers, since a float might round it down.
pub fn average(total: Int, count: Int) -> Text {
  tenths = (20 * total + count) / (2 * count)
  "{tenths / 10}.{tenths % 10}"
}

pub fn percent(part: Int, whole: Int) -> Text { "{(200 * part + whole) / (2 * whole)}%" }
