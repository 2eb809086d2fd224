// Reads lengths of time and ages. The text is in lower case, with one space between its words.

import ./calendar { Day }
import ./gaps { Gap, Unit, moved }

// No larger count of days, let alone of years, could fit in the calendar.
type Count = Int where 0 <= it <= calendar.last_day

// A length of time. It has no upper limit if `most` is none. `measure` is what it was written in,
// and its limits count that measure's unit, so three weeks are 21 days.
pub data Span { least: Int, most: Int?, measure: Measure }

// ---- What the words mean

// Whether `day` is this long after `anchor`.
pub spec fn Span.is_after(self, anchor: Day, day: Day) -> Bool {
  day >= moved(anchor, @least, @measure.unit)
    and if @most is some(most) { day <= moved(anchor, most, @measure.unit) }
}

pub spec fn Span.is_before(self, anchor: Day, day: Day) -> Bool {
  day <= moved(anchor, -@least, @measure.unit)
    and if @most is some(most) { day >= moved(anchor, -most, @measure.unit) }
}

// Whether all of `text` is "at least N", "at most N", "N to M" or "N", and gives these limits when
// each number stands for `size`.
pub spec fn says_limits(text: Str, size: Int, least: Int, most: Int?) -> Bool {
  if text.strip_prefix("at least ") is some(low) {
    return is_number(low, size, least) and most is none
  }

  limit = most else return false
  if text.strip_prefix("at most ") is some(high) {
    return least == 0 and is_number(high, size, limit)
  }

  if text.cut_text(" to ") is (low, some(high)) {
    return is_number(low, size, least) and is_number(high, size, limit) and least <= limit
  }

  is_number(text, size, least) and limit == least
}

spec fn is_number(text: Str, size: Int, total: Int) -> Bool {
  parse_count(text) is some(number) and total == number * size
}

spec fn spells(text: Str, number: Int) -> Bool {
  if number < 20 {
    return number >= 0 and text == small_numbers[number] or (number == 1 and text is "a" | "an")
  }

  if number >= 100 { return false }
  round = tens[number / 10 - 2]
  if number % 10 == 0 { text == round } else { text == round + "-" + small_numbers[number % 10] }
}

// It gives each measure's unit and size for itself, so that it checks the table of them too.
pub spec fn says_span(text: Str, span: Span) -> Bool {
  Span { least, most, measure } = span
  unit = measure.unit
  if text == "the day" {
    return unit is :days and least == 1 and most == 1 and measure is :day
  }

  (counts, some(noun)) = text.cut_last(' ') else return false
  match (noun, measure) {
    ("day" | "days", :day) => unit is :days and says_limits(counts, 1, least, most)
    ("week" | "weeks", :week) => unit is :days and says_limits(counts, 7, least, most)
    ("fortnight" | "fortnights", :fortnight) =>
      unit is :days and says_limits(counts, 14, least, most)
    ("month" | "months", :month) => unit is :months and says_limits(counts, 1, least, most)
    ("year" | "years", :year) => unit is :months and says_limits(counts, 12, least, most)
    else => false
  }
}

pub spec fn says_age(text: Str, age: Gap) -> Bool {
  counts = text.strip_suffix(" years old") else text.strip_suffix(" year old") else text
  age is :age(least, most) and says_limits(counts, 1, least, most)
}

// Whatever the length of time, a scene "after" another is never left a day before it, nor the
// other way round.
pub proof fn keeps_its_side(text: Str, span: Span, anchor: Day, day: Day) {
  require says_span(text, span)
  claim if span.is_after(anchor, day) { day >= anchor }
  claim if span.is_before(anchor, day) { day <= anchor }

  month = calendar.month_of(anchor)
  calendar.months_are_in_order(month, month + span.least)
  calendar.months_are_in_order(month - span.least, month)
}

// ---- Reading them

pub fn Span.after(self) -> Gap {
  claim every anchor: Day, day: Day { result.allows(anchor, day) == @is_after(anchor, day) }

  :elapsed(@measure.unit, @least, @most)
}

pub fn Span.before(self) -> Gap {
  claim every anchor: Day, day: Day { result.allows(anchor, day) == @is_before(anchor, day) }

  :elapsed(@measure.unit, @most.map(most => -most), -@least)
}

pub table Measure | unit: Unit | size: Int {
  day             | :days      | 1
  week            | :days      | 7
  fortnight       | :days      | 14
  month           | :months    | 1
  year            | :months    | 12
}

// Reads "three weeks", "2 to 5 days" or "at least a year".
pub fn parse_span(text: Str) -> Span? {
  claim every span: Span { (result == span) == says_span(text, span) }

  if text == "the day" { return Span { least: 1, most: 1, measure: :day } }

  (counts, noun) = text.cut_last(' ')
  measure = try Measure.from_name((try noun).trim_suffix("s"))
  (least, most) = try parse_counts(counts)
  Span { least: least * measure.size, most: most.map(n => n * measure.size), measure }
}

// Reads "nineteen", "20 to 29 years old" or "at most 5".
pub fn parse_age(text: Str) -> Gap? {
  claim every age: Gap { (result == age) == says_age(text, age) }

  (least, most) = try parse_counts(without_years_old(text))
  :age(least, most)
}

pub fn without_years_old(text: Str) -> Str {
  text.strip_suffix(" years old") else text.trim_suffix(" year old")
}

fn parse_counts(text: Str) -> (Int, Int?)? {
  if text.strip_prefix("at least ") is some(least) { return (try parse_count(least), none) }
  if text.strip_prefix("at most ") is some(most) { return (0, try parse_count(most)) }
  (first, second) = text.cut_text(" to ")
  least = try parse_count(first)
  most = try parse_count(second else first)
  if least <= most { (least, most) } else { none }
}

const small_numbers: [Str; 20] = [
  "zero", "one", "two", "three", "four", "five", "six", "seven", "eight", "nine", "ten", "eleven",
  "twelve", "thirteen", "fourteen", "fifteen", "sixteen", "seventeen", "eighteen", "nineteen",
]

const tens: [Str; 8] = [
  "twenty", "thirty", "forty", "fifty", "sixty", "seventy", "eighty", "ninety",
]

// Reads digits, or words up to ninety-nine.
fn parse_count(text: Str) -> Count? {
  claim if text.parse_digits(10) is some(number) { result == Count.of(number) }

  // A word such as "several" is never a number.
  claim if result is some(number) { text.parse_digits(10) == number or spells(text, number) }

  if text.parse_digits(10) is some(number) { return Count.of(number) }
  if text is "a" | "an" { return 1 }
  if small_numbers.find(text) is some(number) { return number }

  (first, second) = text.cut('-')
  round_number = 20 + 10 * try tens.find(first)
  word = second else return round_number
  ones = try small_numbers.find(word)
  if 1 <= ones <= 9 { round_number + ones } else { none }
}
