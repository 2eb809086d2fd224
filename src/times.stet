// Reads dates, weekdays and seasons. The text is in lower case, with one space between its words.

import time
import ./calendar {
  Date, Day, Weekday, Year, day_of_month, far_ahead, long_ago, month_of_year, year_of,
}
import ./gaps { Gap }
import ./patterns { MonthDay, Pattern }

// A date as it's written, in which some parts may be missing.
data PartialDate { year: Year? = none, month: Int? = none, day: Int? = none }

// Which side of something a clue puts its subject on. `gap` is for a side of another event.
pub table Side | words: Str      | gap: Gap {
  on_or_after  | "on or after "  | :elapsed(:days, 0, none)
  on_or_before | "on or before " | :elapsed(:days, none, 0)
  after        | "after "        | :elapsed(:days, 1, none)
  before       | "before "       | :elapsed(:days, none, -1)
}

const no_day = Pattern.period(1, 0)

// ---- What the words mean

pub spec fn says_pattern(text: Str, pattern: Pattern) -> Bool {
  every day: Day { pattern.matches(day) == is_true_on(text, day) }
}

// Whether `text` is true of something that happens on `day`.
pub spec fn is_true_on(text: Str, day: Day) -> Bool {
  if text.strip_prefix("on or after ") is some(rest) {
    return parse_date(rest) is some(date) and date.has_begun(day)
  }

  if text.strip_prefix("on or before ") is some(rest) {
    return parse_date(rest) is some(date) and not date.has_ended(day)
  }

  if text.strip_prefix("after ") is some(rest) {
    return parse_date(rest) is some(date) and date.has_ended(day)
  }

  if text.strip_prefix("before ") is some(rest) {
    return parse_date(rest) is some(date) and not date.has_begun(day)
  }

  bare = without_preposition(text)
  if parse_weekdays(bare) is some(weekdays) { return weekdays.has(calendar.weekday_of(day)) }
  if parse_date(bare) is some(date) { return date.includes(day) }
  parse_ends(bare) is some((first, last)) and is_between(first, last, day)
}

spec fn PartialDate.includes(self, day: Day) -> Bool {
  (@year is none or @year == year_of(day))
    and (@month is none or @month == month_of_year(day))
    and (@day is none or @day == day_of_month(day))
}

// With no year, these two are about the year that `day` is in.
spec fn PartialDate.has_begun(self, day: Day) -> Bool {
  (year_of(day), month_of_year(day), day_of_month(day))
    >= (@year else year_of(day), @month else 1, @day else 1)
}

spec fn PartialDate.has_ended(self, day: Day) -> Bool {
  (year_of(day), month_of_year(day), day_of_month(day))
    > (@year else year_of(day), @month else 12, @day else 31)
}

spec fn is_between(first: PartialDate, last: PartialDate, day: Day) -> Bool {
  is_over_new_year = first.year is none
    and (last.month else 12, last.day else 31) < (first.month else 1, first.day else 1)
  if is_over_new_year {
    first.has_begun(day) or not last.has_ended(day)
  } else {
    first.has_begun(day) and not last.has_ended(day)
  }
}

spec fn PartialDate.accounts_for(self, word: Str) -> Bool {
  word is "the" | "of"
    or (@month is not none and parse_month(word) == @month)
    or (@day is not none and parse_day(word) == @day)
    or (@year is not none and parse_year(word) == @year)
}

// A date has some part, and no gap between its parts as "the 13th 1912" has.
spec fn PartialDate.is_well_formed(self) -> Bool {
  if @month is some(month) { 1 <= month <= 12 } else { (@year is none) != (@day is none) }
}

// ---- Reading them

// Reads "on a saturday", "in june", "on 15 june 1912", "before 1914" or "from march to may".
pub fn parse_pattern(text: Str) -> Pattern? {
  claim if result is some(pattern) { says_pattern(text, pattern) }

  for side in Side.all {
    if text.strip_prefix(side.words) is some(rest) {
      return one_side_of(try parse_date(rest), side)
    }
  }

  bare = without_preposition(text)
  if parse_weekdays(bare) is some(weekdays) { return :weekdays(weekdays) }
  if parse_date(bare) is some(date) { return during(date) }

  (first, last) = try parse_ends(bare)
  between(first, last)
}

// Whether `text` is written as a date or a range, even one that's backward or never was.
pub fn looks_like_dates(text: Str) -> Bool {
  parse_date(text) is not none or parse_ends(text) is not none
}

// Whether `text` gives one date with a day and a month, as "on 15 june" does.
pub fn is_one_date(text: Str) -> Bool {
  parse_date(without_preposition(text)) is some(PartialDate { month: some(_), day: some(_), .. })
}

// Whether `text` is just the two ends of a range, and the first has a day number.
pub fn is_range_from_a_day(text: Str) -> Bool {
  ends = parse_ends("from {text}") else parse_ends("between {text}")
  ends is some((first, _)) and first.day is not none
}

// Whether `text` ends with "from" or "between" and a date, and `rest` makes that a whole range.
pub fn opens_range(text: Str, rest: Str) -> Bool {
  words = text.words().list()
  at = words.find_last_where(word => word is "from" | "between") else return false
  date = words[at + 1..].join(" ")
  parse_date(date) is not none and parse_ends("{words[at]} {date} {rest}") is not none
}

pub fn begins_with_year(text: Str) -> Bool {
  parse_year(text.cut(' ').0.trim_suffix(".")) is not none
}

// Returns the words that `parse_pattern` takes for a date, for a range and each of its ends, or for
// each weekday in a list.
pub fn dates_in(text: Str) -> List<Text> {
  dates = without_opening(text)
  if cut_ends(dates) is (first, some(last)) { return [dates, first, last] }
  dates.split_text(" or ").map(date => "{date}")
}

// Drops the words that lead to the date in "on 15 june", "before 1914" or "from march to may".
pub fn without_opening(text: Str) -> Str {
  claim every side in ["after ", "before ", "on or after ", "on or before "] {
    if text.strip_prefix(side) is some(date) { result == date }
  }

  for side in Side.all {
    if text.strip_prefix(side.words) is some(rest) { return rest }
  }

  without_preposition(text).trim_prefix("from ")
}

fn parse_ends(text: Str) -> (PartialDate, PartialDate)? {
  (first, last) = cut_ends(text)
  (try parse_date(first), try parse_date(try last))
}

fn cut_ends(text: Str) -> (Str, Str?) {
  if text.strip_prefix("between ") is some(ends) {
    ends.cut_text(" and ")
  } else {
    text.trim_prefix("from ").cut_text(" to ")
  }
}

pub fn without_preposition(text: Str) -> Str {
  // A word such as "around" is never dropped.
  claim any dropped in ["", "on ", "in ", "at ", "during "] { text == dropped + result }

  (first, some(rest)) = text.cut(' ') else return text
  if first is "on" | "in" | "at" | "during" { rest } else { text }
}

// A year needs three or four digits, so that "12" is never taken for 1912, or for the year 12.
pub fn parse_year(word: Str) -> Year? {
  if 3 <= word.size <= 4 { Year.of(try word.parse_digits(10)) } else { none }
}

pub fn is_month_or_weekday(word: Str) -> Bool {
  parse_month(word) is not none or Weekday.from_name(word) is not none
}

fn parse_weekdays(text: Str) -> List<Weekday>? {
  var weekdays = List<Weekday>()
  for name in text.split_text(" or ") {
    weekdays.push(try Weekday.from_name(name.trim_prefix("a ")))
  }

  weekdays
}

fn parse_date(text: Str) -> PartialDate? {
  claim if result is some(date) { date.is_well_formed() }

  match text.split('-').list() {
    [year, month, day] => {
      number = try month.parse_digits(10)
      if not 1 <= number <= 12 { return none }
      PartialDate { year: try parse_year(year), month: Int(number), day: try parse_day(day) }
    }
    else => parse_date_in_words(text)
  }
}

fn parse_date_in_words(text: Str) -> PartialDate? {
  claim if result is some(date) {
    every word in text.split(' ') { date.accounts_for(word) }
  }

  claim if result is some(date) { date.is_well_formed() }

  var date = PartialDate {}
  for word in text.split(' ') {
    if word is "the" | "of" { continue }
    if date.month is none and parse_month(word) is some(month) {
      date.month = month
    } else if date.day is none and parse_day(word) is some(day) {
      date.day = day
    } else if date.year is none and parse_year(word) is some(year) {
      date.year = year
    } else {
      return none
    }
  }

  // A number by itself could be anything, so it's only a day if it's written as in "the 13th".
  is_day_alone = date.day is not none and date.year is none and text.starts_with("the ")
  is_year_alone = date.day is none and date.year is not none
  if date.month is not none or is_day_alone or is_year_alone { date } else { none }
}

// Reads a month's name, or its first three letters.
fn parse_month(word: Str) -> Int? {
  1 + try time.month_names.find_where(name => {
    word.equals_no_case_ascii(name) or word.equals_no_case_ascii(name.first_bytes(3))
  })
}

fn parse_day(word: Str) -> Int? {
  digits = if word.last_bytes(2) is "st" | "nd" | "rd" | "th" {
    word[..word.size - 2]
  } else {
    word
  }

  day = try digits.parse_digits(10)
  if digits.size <= 2 and 1 <= day <= 31 { Int(day) } else { none }
}

// A date such as 31 June is the manuscript's mistake and not the editor's. So it's read, as a
// pattern that no day matches, and is then reported as a clash.
fn during(date: PartialDate) -> Pattern {
  proved require date.is_well_formed()
  claim every day: Day { result.matches(day) == date.includes(day) }

  if date.month is none and date.day is some(day) { return :day_of_month(day) }
  between(date, date) else no_day
}

fn between(first: PartialDate, last: PartialDate) -> Pattern? {
  proved require first.is_well_formed() and last.is_well_formed()
  claim if result is some(pattern) {
    every day: Day { pattern.matches(day) == is_between(first, last, day) }
  }

  if first.year is none and last.year is none {
    return :yearly(
      MonthDay { month: try first.month, day: first.day else 1 },
      MonthDay { month: try last.month, day: last.day else 31 },
    )
  }

  start = try first.first_day()
  end = try last.last_day()
  if start <= end { :period(start, end) } else { none }
}

fn one_side_of(date: PartialDate, side: Side) -> Pattern? {
  first = try date.first_day()
  last = try date.last_day()
  match side {
    :on_or_after => :period(first, far_ahead)
    :after => :period(last + 1, far_ahead)
    :on_or_before => :period(long_ago, last)
    :before => :period(long_ago, first - 1)
  }
}

fn PartialDate.first_day(self) -> Day? {
  claim (result is not none)
    == (@year is some(year) and calendar.is_real(year, @month else 1, @day else 1))
  claim if result is some(first) {
    every day: Day { @has_begun(day) == (day >= first) }
  }

  first = try calendar.day_of(Date { year: try @year, month: @month else 1, day: @day else 1 })
  prove every day: Day { @has_begun(day) == (day >= first) } by {
    calendar.dates_are_in_order(day, first)
  }

  first
}

fn PartialDate.last_day(self) -> Day? {
  claim if result is some(last) {
    every day: Day { @has_ended(day) == (day > last) }
  }

  year = try @year
  month = @month else 12
  day = @day else calendar.month_length((year - 1) * 12 + month - 1)
  last = try calendar.day_of(Date { year, month, day })
  prove every other: Day { @has_ended(other) == (other > last) } by {
    calendar.dates_are_in_order(last, other)
  }

  last
}
