import ./helpers { CalendarDay, date_numbered }

fn agrees_with_the_library(day: Day) {
  expected = date_numbered(day)
  date = Date { year: expected.year, month: expected.month, day: expected.day }
  expect date_of(day) == date and day_of(date) == day
  expect Int(weekday_of(day)) + 1 == expected.weekday()
}

test "four centuries agree with the standard library" {
  for day in 600_000..750_000 { agrees_with_the_library(day) }
}

test "any day agrees with the standard library" (day: CalendarDay) { agrees_with_the_library(day) }

test "a day outside the calendar is like one whole cycles away" (day: Day) {
  (cycles, inside) = (day.floor_div(cycle), day.floor_mod(cycle))
  expect date_of(day) == Date { ..date_of(inside), year: date_of(inside).year + 400 * cycles }
  expect weekday_of(day) == weekday_of(inside)
}

test "the calendar runs from the year 1 to 9999" {
  expect date_of(0) == Date { year: 1, month: 1, day: 1 }
  expect date_of(last_day) == Date { year: 9999, month: 12, day: 31 }
  expect day_of(Date { year: each(0, 10_000), month: 1, day: 1 }) is none
}

test "a date that never was has no day" {
  expect day_of(Date { year: 1900, month: 2, day: 29 }) is none
  expect day_of(Date { year: 1912, month: 6, day: each(0, 31) }) is none
  expect day_of(Date { year: 1912, month: each(0, 13), day: 1 }) is none
}
