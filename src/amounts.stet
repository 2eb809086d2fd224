// Reads lengths of time and ages. The text is in lower case, with one space between its words.

import ./calendar
import ./gaps { Gap, Unit }

// No larger count of days, let alone of years, could fit in the calendar.
type Count = Int where 0 <= it <= calendar.last_day

// A length of time. It has no upper limit if `most` is none.
pub data Span { unit: Unit, least: Int, most: Int? }

pub fn Span.after(self) -> Gap { :elapsed(@unit, @least, @most) }
pub fn Span.before(self) -> Gap { :elapsed(@unit, @most.map(most => -most), -@least) }

table Measure | unit: Unit | size: Int {
  day         | :days      | 1
  week        | :days      | 7
  fortnight   | :days      | 14
  month       | :months    | 1
  year        | :months    | 12
}

// Reads "three weeks", "2 to 5 days" or "at least a year".
pub fn parse_span(text: Str) -> Span? {
  if text == "the day" { return Span { unit: :days, least: 1, most: 1 } }
  (counts, noun) = text.cut_last(' ')
  measure = try Measure.from_name((try noun).trim_suffix("s"))
  (least, most) = try parse_counts(counts)
  Span { unit: measure.unit, least: least * measure.size, most: most.map(n => n * measure.size) }
}

// Reads "nineteen", "20 to 29 years old" or "at most 5".
pub fn parse_age(text: Str) -> Gap? {
  counts = text.strip_suffix(" years old") else text.trim_suffix(" year old")
  (least, most) = try parse_counts(counts)
  :age(least, most)
}

fn parse_counts(text: Str) -> (Int, Int?)? {
  if text.strip_prefix("at least ") is some(least) { return (try parse_count(least), none) }
  if text.strip_prefix("at most ") is some(most) { return (0, try parse_count(most)) }
  (first, second) = text.cut_text(" to ")
  least = try parse_count(first)
  most = try parse_count(second else first)
  if least <= most { (least, most) } else { none }
}

const small_numbers: [Str; 20] = [
  "zero", "one", "two", "three", "four", "five", "six", "seven", "eight", "nine", "ten", "eleven",
  "twelve", "thirteen", "fourteen", "fifteen", "sixteen", "seventeen", "eighteen", "nineteen",
]

const tens: [Str; 8] = [
  "twenty", "thirty", "forty", "fifty", "sixty", "seventy", "eighty", "ninety",
]

// Reads digits, or words up to ninety-nine.
fn parse_count(text: Str) -> Count? {
  if text.parse_digits(10) is some(number) { return Count.of(number) }
  if text is "a" | "an" { return 1 }
  if small_numbers.find(text) is some(number) { return number }

  (first, second) = text.cut('-')
  round_number = 20 + 10 * try tens.find(first)
  word = second else return round_number
  ones = try small_numbers.find(word)
  if 1 <= ones <= 9 { round_number + ones } else { none }
}
