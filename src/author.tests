// Makes up clues about a timeline, in every form that the README gives. Each comes with its
// meaning, in terms of the standard library's calendar and nothing of this program's. Most are
// true with little or nothing to spare, and a few are just wrong.

import random { Rng }
import time { Date }
import ./amounts
import ./reader { weekday_names }

// A year, a month and a day, which needn't be a real date.
type Stamp = (Int, Int, Int)

const ever: Stamp = (0, 0, 0)
const forever: Stamp = (10_000, 0, 0)

pub data Amount { least: Int, most: Int? }

pub table Measure | days: Int | months: Int {
  day             | 1         | 0
  week            | 7         | 0
  fortnight       | 14        | 0
  month           | 0         | 1
  year            | 0         | 12
}

pub type Meaning =
  | weekdays(List<Int>)
  | day_of_month(Int)
  | season(first: (Int, Int), last: (Int, Int))
  | period(first: Stamp, last: Stamp)
  | elapsed(anchor: Size, direction: Int, measure: Measure, amount: Amount)
  | age(birth: Size, amount: Amount)

// A part of a sentence is its opening, its range and its closing, and a phrase can replace the
// range if it has a `definition`.
pub data Part {
  opening: Text = "",
  range: Text,
  closing: Text = "",
  definition: Text? = none,
  meaning: Meaning,
  is_one_date: Bool = false,  // it has a day and a month, and isn't a range
}

fn stamp(date: Date) -> Stamp { (date.year, date.month, date.day) }

pub fn plus(date: Date, count: Int, measure: Measure) -> Date {
  date.plus_months(count * measure.months)?.plus_days(count * measure.days) else panic("too far")
}

pub fn age_on(birth: Date, date: Date) -> Int {
  years = date.year - birth.year
  if date < plus(birth, years, :year) { years - 1 } else { years }
}

pub fn Meaning.is_true(self, date: Date, timeline: [Date]) -> Bool {
  match self {
    :weekdays(weekdays) => weekdays.has(date.weekday())
    :day_of_month(day) => date.day == day
    :season(first, last) => {
      today: (Int, Int) = (date.month, date.day)
      if first <= last { first <= today <= last } else { not (last < today < first) }
    }
    :period(first, last) => first <= stamp(date) <= last
    :elapsed(anchor, direction, measure, amount) => {
      near = plus(timeline[anchor], direction * amount.least, measure)
      far = amount.most.map(most => plus(timeline[anchor], direction * most, measure))
      if direction > 0 { near <= date <= (far else date) } else { (far else date) <= date <= near }
    }
    :age(birth, amount) => {
      age = age_on(timeline[birth], date)
      amount.least <= age <= (amount.most else age)
    }
  }
}

pub fn one_of(edit rng: Rng, choices: [Str]) -> Text { choices[rng.below(choices.size)] }

// How much room a limit leaves. It leaves the truth out when it's negative.
fn slack(edit rng: Rng) -> Int { [0, 0, 0, 0, 1, 1, 1, 2, 2, 5, 20, -1][rng.below(12)] }

const ones = "zero one two three four five six seven eight nine"
const teens = "ten eleven twelve thirteen fourteen fifteen sixteen seventeen eighteen nineteen"
const tens = "twenty thirty forty fifty sixty seventy eighty ninety"

pub fn in_words(number: Int) -> Text {
  if number < 20 { return "{ones} {teens}".words().list()[number] }
  round = tens.words().list()[number / 10 - 2]
  if number % 10 == 0 { round } else { "{round}-{in_words(number % 10)}" }
}

fn number_text(edit rng: Rng, number: Int) -> Text {
  if number < 100 and rng.below(2) == 0 { in_words(number) } else { "{number}" }
}

fn amount_near(edit rng: Rng, truth: Int) -> (Text, Amount) {
  least = max(truth - slack(edit rng), 0)
  most = max(truth + slack(edit rng), least)
  (low, high) = (number_text(edit rng, least), number_text(edit rng, most))
  match rng.below(5) {
    0 => ("at least {low}", Amount { least, most: none })
    1 => ("at most {high}", Amount { least: 0, most })
    2 => (
      number_text(edit rng, max(truth, 0)),
      Amount { least: max(truth, 0), most: max(truth, 0) },
    )
    else => ("{low} to {high}", Amount { least, most })
  }
}

pub fn ordinal(day: Int) -> Text {
  "{day}" + match day {
    1 | 21 | 31 => "st"
    2 | 22 => "nd"
    3 | 23 => "rd"
    else => "th"
  }
}

fn day_and_month(edit rng: Rng, date: Date) -> Text {
  month = time.month_names[date.month - 1]
  one_of(edit rng, [
    "{date.day} {month}",
    "{month} {date.day}",
    "{date.day} {month[..3]}",
    "the {ordinal(date.day)} of {month}",
  ])
}

// Writes a day, its month or its year, and gives the first and last dates in that.
fn dated(edit rng: Rng, date: Date) -> (Text, Stamp, Stamp) {
  (year, month, _) = stamp(date)
  digits = year.zero_pad(4)
  match rng.below(5) {
    0 => (digits, (year, 1, 1), (year, 12, 31))
    1 => ("{time.month_names[month - 1]} {digits}", (year, month, 1), (year, month, 31))
    2 => ("{date}", stamp(date), stamp(date))
    else => ("{day_and_month(edit rng, date)} {digits}", stamp(date), stamp(date))
  }
}

// The same with no year.
fn undated(edit rng: Rng, date: Date) -> (Text, (Int, Int), (Int, Int)) {
  (_, month, day) = stamp(date)
  if rng.below(2) == 0 {
    return (time.month_names[month - 1], (month, 1), (month, 31))
  }

  (day_and_month(edit rng, date), (month, day), (month, day))
}

fn from_to(edit rng: Rng, first: Str, last: Str) -> Text {
  one_of(edit rng, ["from {first} to {last}", "between {first} and {last}", "{first} to {last}"])
}

fn time_part(opening: Str, range: Str, meaning: Meaning) -> Part {
  Part { opening, range, definition: range, meaning }
}

pub fn weekday_part(edit rng: Rng, date: Date) -> Part {
  days: List<Int> = [date.weekday(), 1 + rng.below(7), 1 + rng.below(7)]
  chosen = days[Int(slack(edit rng) < 0)..].first_items(1 + rng.below(3))
  names = chosen.map(day => one_of(edit rng, ["a ", ""]) + weekday_names[day - 1])
  time_part("on ", names.join(" or "), :weekdays(chosen))
}

pub fn date_part(edit rng: Rng, date: Date) -> Part {
  early = plus(date, -slack(edit rng) * (1 + 4 * rng.below(3)), :day)
  late = max(early, plus(date, slack(edit rng) * (1 + 4 * rng.below(3)), :day))
  (start, first, start_end) = dated(edit rng, early)
  (end, end_start, last) = dated(edit rng, late)
  (yearly_start, yearly_first, yearly_start_end) = undated(edit rng, early)
  (yearly_end, _, yearly_last) = undated(edit rng, late)
  match rng.below(9) {
    0 => time_part("on ", "the {ordinal(date.day)}", :day_of_month(date.day))
    1 => Part {
      ..time_part("in ", start, :period(first, start_end)),
      is_one_date: first == start_end,
    }
    2 => Part {
      ..time_part("during ", yearly_start, :season(yearly_first, yearly_start_end)),
      is_one_date: yearly_first == yearly_start_end,
    }
    3 => time_part("", from_to(edit rng, start, end), :period(first, last))
    4 => time_part(
      "",
      from_to(edit rng, yearly_start, yearly_end),
      :season(yearly_first, yearly_last),
    )
    5 => time_part("", "on or after {start}", :period(first, forever))
    6 => time_part("", "on or before {end}", :period(ever, last))
    7 => time_part(
      "",
      "after {start}",
      :period((start_end.0, start_end.1, start_end.2 + 1), forever),
    )
    else =>
      time_part("", "before {end}", :period(ever, (end_start.0, end_start.1, end_start.2 - 1)))
  }
}

pub fn one_date_part(edit rng: Rng, date: Date) -> Part {
  loop {
    part = date_part(edit rng, date)
    if part.is_one_date { return part }
  }
}

pub fn elapsed_part(edit rng: Rng, date: Date, anchor: Size, name: Str, from: Date) -> Part {
  days = time.days_between(from, date)
  direction = if (days < 0) == (rng.below(12) > 0) { -1 } else { 1 }
  side = if direction > 0 { "after" } else { "before" }
  if rng.below(4) == 0 {
    (range, amount) = match rng.below(if days.abs() <= 2 { 4 } else { 2 }) {
      0 => (side, Amount { least: 1, most: none })
      1 => ("on or {side}", Amount { least: 0, most: none })
      2 => ("the day {side}", Amount { least: 1, most: 1 })
      else => ("on the same day as", Amount { least: 0, most: 0 })
    }

    return Part { range, closing: " {name}", meaning: :elapsed(anchor, direction, :day, amount) }
  }

  measure = Measure.all[rng.below(5)]
  months = (date.year - from.year) * 12 + date.month - from.month
  truth = if measure.days > 0 { days / measure.days } else { months / measure.months }
  (counts, amount) = amount_near(edit rng, truth.abs())
  range = if counts == "one" { "a {measure.name}" } else { "{counts} {measure.name}s" }
  meaning = Meaning.elapsed(anchor, direction, measure, amount)
  Part { range, closing: " {side} {name}", definition: range, meaning }
}

pub fn age_part(edit rng: Rng, date: Date, birth: Size, born: Date) -> Part {
  (counts, amount) = amount_near(edit rng, age_on(born, date))
  range = counts + one_of(edit rng, ["", " years old"])
  Part { range, definition: "{counts} years old", meaning: :age(birth, amount) }
}

test "every number that has words is read from them" {
  for number in 0..100 {
    expect amounts.parse_age(in_words(number)) == :age(number, number)
  }
}
