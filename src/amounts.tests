test "numbers are in digits or in words" {
  expect parse_count("21") == 21 and parse_count("twenty-one") == 21
  expect parse_count("a") == 1 and parse_count("nineteen") == 19 and parse_count("ninety") == 90
  expect parse_count(each("", "-1", "1.5", "1,000", "twenty-ten", "twenty-", "3652059")) is none
}

test "weeks are counted in days, and years in months" {
  expect parse_span("three weeks") == Span { least: 21, most: 21, measure: :week }
  expect parse_span("a fortnight") == Span { least: 14, most: 14, measure: :fortnight }
  expect parse_span("the day") == Span { least: 1, most: 1, measure: :day }
  expect parse_span("2 to 3 years") == Span { least: 24, most: 36, measure: :year }
  expect parse_span("at least a month") == Span { least: 1, most: none, measure: :month }
  expect parse_span("at most 10 days") == Span { least: 0, most: 10, measure: :day }
  expect Measure.all.map(measure => measure.unit) == [:days, :days, :days, :months, :months]
}

test "a vague or backward length of time isn't read" {
  expect parse_span(each("a few weeks", "about 3 weeks", "weeks", "the week", "5 to 2 days"))
    is none
}

test "a vague word isn't a number" {
  expect parse_count(each("several", "some", "many", "a couple of", "a dozen or so", "twenty-odd"))
    is none
}

test "a span before something counts back from it" {
  expect parse_span("2 to 5 days")?.after() == :elapsed(:days, 2, 5)
  expect parse_span("2 to 5 days")?.before() == :elapsed(:days, -5, -2)
  expect parse_span("at least 2 days")?.before() == :elapsed(:days, none, -2)
}

test "ages are in whole years" {
  expect parse_age("nineteen") == :age(19, 19) and parse_age("a year old") == :age(1, 1)
  expect parse_age("20 to 29 years old") == :age(20, 29)
  expect parse_age("at least 18") == :age(18, none)
  expect parse_age(each("about 19", "3 months old", "old")) is none
}
