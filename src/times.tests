import ./helpers { day, period, yearly }

test "weekdays" {
  expect parse_pattern(each("on a saturday", "on saturday", "saturday")) == :weekdays([:saturday])
  expect parse_pattern("on a monday or a friday") == :weekdays([:monday, :friday])
}

test "a full date can be written in several ways" {
  text = each("on 15 june 1912", "june 15th 1912", "on the 15th of jun 1912", "on 1912-06-15")
  expect parse_pattern(text) == period("1912-06-15", "1912-06-15")
}

test "a date with parts missing" {
  expect parse_pattern("in 1912") == period("1912-01-01", "1912-12-31")
  expect parse_pattern("in february 1912") == period("1912-02-01", "1912-02-29")
  expect parse_pattern("in june") == yearly((6, 1), (6, 31))
  expect parse_pattern("on 25 december") == yearly((12, 25), (12, 25))
  expect parse_pattern("on the 13th") == :day_of_month(13)
}

test "a range includes both of its ends" {
  expect parse_pattern("between 1910 and march 1912") == period("1910-01-01", "1912-03-31")
  expect parse_pattern("from 21 december to march") == yearly((12, 21), (3, 31))
}

test "before and after leave out the whole of what they name" {
  expect parse_pattern("before june 1912") == :period(long_ago, day("1912-05-31"))
  expect parse_pattern("after june 1912") == :period(day("1912-07-01"), far_ahead)
  expect parse_pattern("on or before june 1912") == :period(long_ago, day("1912-06-30"))
  expect parse_pattern("on or after june 1912") == :period(day("1912-06-01"), far_ahead)
}

test "a date that never was is read, and matches no day" {
  pattern = parse_pattern(each("on 29 february 1913", "on 31 june"))
  expect pattern is some(nothing) and nothing.first_from(long_ago) is none
}

test "before 0001 and after 9999 are just the days outside the calendar" {
  expect parse_pattern("before 0001") == :period(long_ago, -1)
  expect parse_pattern("after 9999") == :period(calendar.last_day + 1, far_ahead)
}

test "what's unclear isn't read" {
  expect parse_pattern(each("", "on", "the", "in 12", "19", "the 13th 1912", "june july")) is none
  expect parse_pattern(each("in summer", "before june", "june to july 1912", "1914 to 1910"))
    is none
  expect parse_pattern(each("14 15 june", "june 1912 1913", "around june", "early june")) is none
  expect parse_pattern(each("1912-13-01", "32 june", "in 0000", "after 31 june 1912")) is none
}
