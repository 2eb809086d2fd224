import ./helpers { day, yearly }

test "finds the next weekday" {
  weekend = Pattern.weekdays([:saturday, :sunday])
  expect weekend.first_from(day("1912-04-15")) == day("1912-04-20")
  expect weekend.first_from(day("1912-04-21")) == day("1912-04-21")
}

test "a day of the month skips the months that lack it" {
  expect Pattern.day_of_month(31).first_from(day("1912-02-01")) == day("1912-03-31")
}

test "a season comes round again, and may run over New Year" {
  june = yearly((6, 1), (6, 30))
  expect june.first_from(day("1912-06-30")) == day("1912-06-30")
  expect june.first_from(day("1912-07-01")) == day("1913-06-01")

  winter = yearly((12, 21), (3, 20))
  expect winter.first_from(day("1912-01-05")) == day("1912-01-05")
  expect winter.first_from(day("1912-03-21")) == day("1912-12-21")
}

test "1900 has no leap day" {
  expect yearly((2, 29), (2, 29)).first_from(day("1896-03-01")) == day("1904-02-29")
}

test "a period ends, and so do the days" {
  period = Pattern.period(10, 20)
  expect period.first_from(3) == 10 and period.first_from(20) == 20
  expect period.first_from(21) is none
  expect yearly((6, 1), (6, 30)).first_from(calendar.far_ahead - 183) is none
  expect yearly((1, 1), (1, 31)).first_from(day("9999-07-01")) == calendar.last_day + 1
}
