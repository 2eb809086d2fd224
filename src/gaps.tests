import ./helpers { date_numbered, day }

fn months(count: Int) -> Gap { :elapsed(:months, count, count) }

test "days count forward or back from the anchor" {
  expect Gap.elapsed(:days, 14, 35).earliest_day(100) == 114
  expect Gap.elapsed(:days, 14, 35).earliest_anchor(100) == 65
  expect Gap.elapsed(:days, -7, -1).earliest_day(100) == 93
  expect Gap.elapsed(:days, -7, -1).earliest_anchor(100) == 101
}

test "a month from the 31st is the end of a shorter month" {
  expect months(1).earliest_day(day("1912-01-31")) == day("1912-02-29")
  expect months(-1).earliest_day(day("1913-03-31")) == day("1913-02-28")
  expect months(1).earliest_anchor(day("1913-02-28")) == day("1913-01-28")
  expect months(1).earliest_anchor(day("1913-03-30")) == day("1913-03-01")
}

test "moving by months agrees with the standard library" (count: i8) {
  for start in day("1899-12-01")..day("1900-04-01") {
    date = date_numbered(start).plus_months(count) else panic("it's in range")
    expect months(count).earliest_day(start) == day("{date}")
  }
}

test "someone is nineteen from one birthday to the eve of the next" {
  expect Gap.age(19, 19).earliest_day(day("1893-06-15")) == day("1912-06-15")
  expect Gap.age(19, 19).earliest_anchor(day("1912-06-15")) == day("1892-06-16")
}

test "a leap-day child has a birthday on 28 February in other years" {
  expect Gap.age(1, 1).earliest_day(day("1912-02-29")) == day("1913-02-28")
  expect Gap.age(0, 0).earliest_anchor(day("1913-02-28")) == day("1912-03-01")
  expect Gap.age(4, 4).earliest_day(day("1912-02-29")) == day("1916-02-29")
}

test "a limit may fall outside the calendar" {
  expect Gap.age(19, 19).earliest_anchor(day("0005-01-01")) < 0
  expect months(1).earliest_day(calendar.last_day) > calendar.last_day
}
