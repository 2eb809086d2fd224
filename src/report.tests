import ./book { Event }
import ./day_set
import ./helpers { CalendarDay, book_of, date_numbered }
import ./reader

fn report_on(clues: Str, lists_all: Bool = false) -> List<Text> {
  book = book_of("years: 1912\nscene: the fire", [clues])
  write(book, checker.check(book), lists_all).lines().map(line => "{line}")
}

test "a day, a range and a weekly run" {
  expect report_on("p. 1: the fire is on 15 April")
    == ["No clash in 1 clue.", "", "the fire: 1 possible day", "  Mon 15 Apr 1912"]
  expect report_on("")[2..]
    == ["the fire: 366 possible days", "  Mon 1 Jan 1912 to Tue 31 Dec 1912"]
  expect report_on("p. 1: the fire is on a Saturday in June")[2..]
    == ["the fire: 5 possible days", "  Saturdays from 1 Jun 1912 to 29 Jun 1912"]
}

test "a short report accounts for the days that it doesn't list" {
  expect report_on("p. 1: the fire is on the 13th")[10..] == [
    "  Tue 13 Aug 1912",
    "  and 4 of the days from Fri 13 Sep 1912 to Fri 13 Dec 1912 (--all lists them)",
  ]

  expect report_on("p. 1: the fire is on the 13th", lists_all: true)[3..].size == 12
}

test "a clash is in order of page" {
  expect report_on("p. 90: the fire is on a Monday in May\np. 7: the fire is in June") == [
    "With every scene in 1912, these clues cannot all be true:",
    "  p. 7: the fire is in June [line 4]",
    "  p. 90: the fire is in May [line 3]",
  ]
}

test "a date that never was is a clash by itself" {
  expect report_on("p. 5: the fire is on 31 June") == [
    "With every scene in 1912, this clue cannot be true:",
    "  p. 5: the fire is on 31 June [line 3]",
  ]
}

test "a name can't send commands to the terminal" {
  expect not report_on("scene: \u{1b}[2J").join("").contains("\u{1b}")
}

// How far it is from one possible day to the next. Most are near a week, where runs are joined.
table Step   | days: Int {
  next_day   | 1
  six_days   | 6
  week       | 7
  week_too   | 7
  eight_days | 8
  fortnight  | 14
  months     | 100
}

fn reads_back(days: [Day], lists_all: Bool) {
  var set = day_set.DaySet.new(days[0])
  for day in days { set.add(day) }
  book = Book {
    years: Years { first: 1, last: 9999 },
    events: [Event { name: "the fire", kind: :scene }],
    clues: [],
  }

  [read] = reader.read_paragraphs(write(book, :dates([set.ranges()]), lists_all))
    else panic("not one paragraph")
  dates = days.map(day => date_numbered(day))
  expect read.name == "the fire" and read.count == dates.size
  rest = read.rest else {
    expect read.days == dates
    return
  }

  unlisted = dates[read.days.size..]
  expect not lists_all and read.days == dates[..read.days.size]
  expect rest
    == reader.Rest { count: unlisted.size, first: unlisted[0], last: dates[dates.size - 1] }
}

test "any days are read back from their report" (start: CalendarDay, steps: List<Step>) {
  var days: List<Day> = [start]
  for step in steps + steps {
    days.push(CalendarDay.of(days[days.size - 1] + step.days) else break)
  }

  reads_back(days, each(true, false))
}

test "lists around the length that's summed up, and far longer, are read back" {
  reads_back(List.filled_by(each(8, 9, 10, 2000), n => 700_000 + 3 * n), each(true, false))
}

test "a suggestion's choices are joined by \"or\", and their numbers have no commas" {
  (suggestion, words) = each(
    (Suggestion.weekdays([:monday, :friday, :sunday]), "Monday or Friday or Sunday"),
    (Suggestion.nearest([:step(:days, -1), :step(:days, 1)]), "1 day before or 1 day after"),
    (
      Suggestion.nearest([:step(:days, -1200), :step(:days, 0)]),
      "1200 days before or the same day",
    ),
    (
      Suggestion.nearest([:step(:days, -2), :step(:days, 1200)]),
      "2 days before or 1200 days after",
    ),
    (
      Suggestion.nearest([:step(:months, -1), :step(:months, 0)]),
      "0 to 1 months before or 0 to 1 months after",
    ),
    (
      Suggestion.nearest([:step(:months, -10), :step(:months, 999)]),
      "9 to 10 months before or 999 to 1000 months after",
    ),
    (Suggestion.nearest([:step(:age, 0), :step(:age, 1000)]), "aged 0 or aged 1000"),
    (Suggestion.nearest([:step(:age, -3), :step(:age, 2)]), "not yet born or aged 2"),
    (
      Suggestion.nearest([:whole(:fortnight, -1), :whole(:fortnight, 2)]),
      "1 fortnight before or 2 fortnights after",
    ),
    (
      Suggestion.nearest([:whole(:week, -1200), :whole(:week, 1)]),
      "1200 weeks before or 1 week after",
    ),
    (
      Suggestion.nearest([:whole(:year, 1), :whole(:year, 1000)]),
      "1 year after or 1000 years after",
    ),
  )

  expect suggestion_lines(suggestion, false) == ["could be: {words}"]
}
