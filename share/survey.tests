fn day(number: Int) -> time.Date {
  time.Date.of(2027, 3, number) else panic("that isn't in March")
}

fn at(clock: Str) -> time.TimeOfDay { time.TimeOfDay.parse(clock) else panic("that isn't a time") }

// The first is a Monday.
fn days_covered(survey: Survey) -> List<Int> {
  [1, 2, 3, 4, 5, 6, 7].filter(number => survey.covers(day(number), at("08:00")))
}

test "a survey includes its first and last days, and only the days of the week that it names" {
  expect days_covered(Survey {}) == [1, 2, 3, 4, 5, 6, 7]
  expect days_covered(Survey { from: day(3), to: day(5) }) == [3, 4, 5]
  expect days_covered(Survey { from: day(5), to: day(3) }).is_empty()
  expect days_covered(Survey { from: day(4), days: :weekdays }) == [4, 5]
  expect days_covered(Survey { days: :weekends, period: :morning }) == [6, 7]
  expect days_covered(Survey { period: :midday }).is_empty()
}

test "each period begins and ends when its label says" {
  period = Period.all[each(0..4)]
  for clock in period.hours.split_text("–") { expect period_of(at(clock)) == period }
}
