// How figures are put into words, on any screen.
import locale
import time

// Uses a real minus sign, since a hyphen is easy to miss.
pub fn signed(number: Int) -> Text {
  if number < 0 { "−{-number}" } else { "{number}" }
}

pub fn people(count: Int) -> Text { count.with_noun("person", "people") }

// Timetables use the 24-hour clock.
pub fn clock(at: time.TimeOfDay) -> Text { "{at.hour.zero_pad(2)}:{at.minute.zero_pad(2)}" }

pub fn day(date: time.Date) -> Text {
  "{locale.weekday_name(date.weekday(), short: true)}, {locale.date(date)}"
}
