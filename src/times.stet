// Reads dates, weekdays and seasons. The text is in lower case, with one space between its words.

import time
import ./calendar { Date, Day, Weekday, Year }
import ./patterns { MonthDay, Pattern }

// A date as it's written, in which some parts may be missing.
data PartialDate { year: Year? = none, month: Int? = none, day: Int? = none }

// Which side of something a clue puts its subject on.
pub table Side | words: Str      | is_later: Bool | least_days: Int {
  on_or_after  | "on or after "  | true           | 0
  on_or_before | "on or before " | false          | 0
  after        | "after "        | true           | 1
  before       | "before "       | false          | 1
}

const no_day = Pattern.period(1, 0)

// Reads "on a saturday", "in june", "on 15 june 1912", "before 1914" or "from march to may".
pub fn parse_pattern(text: Str) -> Pattern? {
  for side in Side.all {
    if text.strip_prefix(side.words) is some(rest) {
      return one_side_of(try parse_date(rest), side)
    }
  }

  bare = without_preposition(text)
  if parse_weekdays(bare) is some(weekdays) { return :weekdays(weekdays) }
  if parse_date(bare) is some(date) { return during(date) }

  (first, last) = if bare.strip_prefix("between ") is some(ends) {
    ends.cut_text(" and ")
  } else {
    bare.trim_prefix("from ").cut_text(" to ")
  }

  between(try parse_date(first), try parse_date(try last))
}

pub fn without_preposition(text: Str) -> Str {
  (first, some(rest)) = text.cut(' ') else return text
  if first is "on" | "in" | "at" | "during" { rest } else { text }
}

// A year needs three or four digits, so that "12" is never taken for 1912, or for the year 12.
pub fn parse_year(word: Str) -> Year? {
  if 3 <= word.size <= 4 { Year.of(try word.parse_digits(10)) } else { none }
}

fn parse_weekdays(text: Str) -> List<Weekday>? {
  var weekdays = List<Weekday>()
  for name in text.split_text(" or ") {
    weekdays.push(try Weekday.from_name(name.trim_prefix("a ")))
  }

  weekdays
}

fn parse_date(text: Str) -> PartialDate? {
  match text.split('-').list() {
    [year, month, day] => {
      number = try month.parse_digits(10)
      if not 1 <= number <= 12 { return none }
      PartialDate { year: try parse_year(year), month: Int(number), day: try parse_day(day) }
    }
    else => parse_date_in_words(text)
  }
}

fn parse_date_in_words(text: Str) -> PartialDate? {
  var date = PartialDate {}
  for word in text.split(' ') {
    if word is "the" | "of" { continue }
    if date.month is none and parse_month(word) is some(month) {
      date.month = month
    } else if date.day is none and parse_day(word) is some(day) {
      date.day = day
    } else if date.year is none and parse_year(word) is some(year) {
      date.year = year
    } else {
      return none
    }
  }

  // A number by itself could be anything, so it's only a day if it's written as in "the 13th".
  is_day_alone = date.day is not none and date.year is none and text.starts_with("the ")
  is_year_alone = date.day is none and date.year is not none
  if date.month is not none or is_day_alone or is_year_alone { date } else { none }
}

// Reads a month's name, or its first three letters.
fn parse_month(word: Str) -> Int? {
  1 + try time.month_names.find_where(name => {
    word.equals_no_case_ascii(name) or word.equals_no_case_ascii(name.first_bytes(3))
  })
}

fn parse_day(word: Str) -> Int? {
  digits = if word.last_bytes(2) is "st" | "nd" | "rd" | "th" {
    word[..word.size - 2]
  } else {
    word
  }

  day = try digits.parse_digits(10)
  if digits.size <= 2 and 1 <= day <= 31 { Int(day) } else { none }
}

// A date such as 31 June is the manuscript's mistake and not the editor's. So it's read, as a
// pattern that no day matches, and is then reported as a clash.
fn during(date: PartialDate) -> Pattern {
  if date.month is none and date.day is some(day) { return :day_of_month(day) }
  between(date, date) else no_day
}

fn between(first: PartialDate, last: PartialDate) -> Pattern? {
  if first.year is none and last.year is none {
    return :yearly(
      MonthDay { month: try first.month, day: first.day else 1 },
      MonthDay { month: try last.month, day: last.day else 31 },
    )
  }

  start = try first.first_day()
  end = try last.last_day()
  if start <= end { :period(start, end) } else { none }
}

fn one_side_of(date: PartialDate, side: Side) -> Pattern? {
  first = try date.first_day()
  last = try date.last_day()
  match side {
    :on_or_after => :period(first, calendar.last_day)
    :after => :period(last + 1, calendar.last_day)
    :on_or_before => :period(0, last)
    :before => :period(0, first - 1)
  }
}

fn PartialDate.first_day(self) -> Day? {
  calendar.day_of(Date { year: try @year, month: @month else 1, day: @day else 1 })
}

fn PartialDate.last_day(self) -> Day? {
  year = try @year
  month = @month else 12
  day = @day else calendar.month_length((year - 1) * 12 + month - 1)
  calendar.day_of(Date { year, month, day })
}
