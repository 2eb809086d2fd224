// Words a verdict or a sheet of queries for the editor.

import printf
import time
import ./book { Book, Clue, Years }
import ./calendar { Day, Weekday }
import ./checker { Verdict }
import ./day_set { Range, are_in_order }
import ./listing { Listing, Run }
import ./queries { Query }
import ./sheet { Sheet }
import ./suggestions { Choice, Scale, Suggestion }

pub fn write(book: Book, verdict: Verdict, lists_all: Bool) -> Text {
  proved require if verdict is :dates(dates) {
    every ranges in dates { are_in_order(ranges) }
  }

  text_of(match verdict {
    :dates(dates) => date_lines(book, dates, lists_all)
    :clash(clues) => clash_lines(book.years, clues)
  })
}

pub fn write_sheet(sheet: Sheet, lists_all: Bool) -> Text {
  proved require every ranges in sheet.dates { are_in_order(ranges) }
  proved require every entry in sheet.entries {
    if entry.suggestion is :days(ranges) { are_in_order(ranges) }
  }

  dates = date_lines(sheet.kept, sheet.dates, lists_all)
  if sheet.entries.is_empty() { return text_of(dates) }

  query_count = sheet.entries.size.with_noun("query", "queries")
  clue_count = (sheet.kept.clues.size + sheet.entries.size).with_noun("clue")
  var lines: List<Text> = ["{setting(sheet.kept.years)}, {query_count} in {clue_count}.", ""]
  for at, entry in sheet.entries.sorted_by(entry => place_of(entry.query.clue)) {
    lines.extend(query_lines(at + 1, entry.query))
    for line in suggestion_lines(entry.suggestion, lists_all) { lines.push("  {line}") }
    lines.push("")
  }

  lines.push("With the queried clues set aside:")
  text_of(lines + dates)
}

fn query_lines(number: Int, query: Query) -> List<Text> {
  var lines: List<Text> = ["Query {number}: {quote(query.clue)}"]
  for clue in query.against().sorted_by(clue => place_of(clue)) {
    lines.push("  against {quote(clue)}")
  }

  lines
}

fn suggestion_lines(suggestion: Suggestion, lists_all: Bool) -> List<Text> {
  proved require if suggestion is :days(ranges) { are_in_order(ranges) }

  choices = match suggestion {
    :days(ranges) => return paragraph("could be", Listing.of(ranges, lists_all))
    :weekdays(weekdays) => weekdays.map(weekday => weekday_text(weekday))
    :nearest(sides) => sides.map(choice => choice_text(choice))
  }

  ["could be: {choices.join(" or ")}"]
}

// These numbers have no commas, so that they can be copied into the notes.
fn choice_text(choice: Choice) -> Text {
  match choice {
    :step(scale, step) => step_text(scale, step)
    :whole(measure, count) => {
      plural = if count.abs() == 1 { "" } else { "s" }
      "{count.abs()} {measure.name}{plural} {if count < 0 { "before" } else { "after" }}"
    }
  }
}

table step_text(scale: Scale, step: Int) -> Text {
  :days   | 0   => "the same day"
  :days   | 1   => "1 day after"
  :days   | -1  => "1 day before"
  :days   | 2.. => "{step} days after"
  :days   | _   => "{-step} days before"
  :months | 0.. => "{step} to {step + 1} months after"
  :months | _   => "{-step - 1} to {-step} months before"
  :age    | 0.. => "aged {step}"
  :age    | _   => "not yet born"
}

fn place_of(clue: Clue) -> (Int, Int, Int) { (clue.page, clue.line, clue.place) }

fn text_of(lines: [Text]) -> Text {
  lines.map(line => printf.replace_control_chars(line) + "\n").join("")
}

// The years are one of the things that the clash rests on, so they're listed with it.
fn clash_lines(years: Years, clues: [Clue]) -> List<Text> {
  // After the heading, each clue has a line with its own page, and there are no others.
  claim result.size == 1 + clues.size
  claim every clue in clues { result[1..].has(clue_line(clue)) }
  claim every line in result[1..] {
    any clue in clues { line == clue_line(clue) }
  }

  finding = if clues.size == 1 {
    "this clue cannot be true"
  } else {
    "these clues cannot all be true"
  }

  var lines: List<Text> = ["{setting(years)}, {finding}:"]
  for clue in clues.sorted_by(clue => clue.page) { lines.push(clue_line(clue)) }

  lines
}

fn setting(years: Years) -> Text {
  opening = "With every scene in {year_text(years.first)}"
  if years.first == years.last { opening } else { "{opening} to {year_text(years.last)}" }
}

fn clue_line(clue: Clue) -> Text { "  {quote(clue)}" }

fn quote(clue: Clue) -> Text { "p. {clue.page}: {clue.wording} [line {clue.line}]" }

fn date_lines(book: Book, dates: [List<Range>], lists_all: Bool) -> List<Text> {
  proved require every ranges in dates { are_in_order(ranges) }

  var lines: List<Text> = ["No clash in {book.clues.size.with_noun("clue")}."]
  for own_lines in paragraphs(book, dates, lists_all) {
    lines.push("")
    lines.extend(own_lines)
  }

  lines
}

fn paragraphs(book: Book, dates: [List<Range>], lists_all: Bool) -> List<List<Text>> {
  proved require every ranges in dates { are_in_order(ranges) }

  // Each event has a paragraph under its own name, made from its own days.
  claim result.size == book.events.size
  claim every number, event in book.events {
    result[number] == paragraph(event.name, Listing.of(dates[number], lists_all))
  }

  List.filled_by(book.events.size, number => {
    paragraph(book.events[number].name, Listing.of(dates[number], lists_all))
  })
}

fn paragraph(name: Str, listing: Listing) -> List<Text> {
  // After the heading, each run has a line, and so does a summary.
  claim result.size == 1 + listing.runs.size + if listing.rest is none { 0 } else { 1 }
  claim every at, run in listing.runs { result[1 + at] == "  " + run_text(run) }

  // The heading and the summary each give their own count.
  claim (name + ": " + decimal_with_commas(listing.count) + " ").is_prefix_of(result[0])
  claim if listing.rest is some(rest) {
    ("  and " + decimal_with_commas(rest.count) + " ").is_prefix_of(result[result.size - 1])
  }

  var lines: List<Text> = ["{name}: {listing.count.with_noun("possible day")}"]
  for run in listing.runs { lines.push("  {run_text(run)}") }
  if listing.rest is some(rest) {
    span = run_text(Run { first: rest.first, last: rest.last })
    lines.push("  and {rest.count.with_commas()} of the days from {span} (--all lists them)")
  }

  lines
}

fn run_text(run: Run) -> Text {
  Run { first, last, is_weekly } = run
  if is_weekly {
    return "{weekday_name(first)}s from {date_text(first)} to {date_text(last)}"
  }

  if first == last { day_text(first) } else { "{day_text(first)} to {day_text(last)}" }
}

fn day_text(day: Day) -> Text { "{weekday_name(day).first_bytes(3)} {date_text(day)}" }

fn date_text(day: Day) -> Text {
  date = calendar.date_of(day)
  "{date.day} {time.month_names[date.month - 1].first_bytes(3)} {year_text(date.year)}"
}

fn year_text(year: Int) -> Text { year.zero_pad(4) }

fn weekday_name(day: Day) -> Text { weekday_text(calendar.weekday_of(day)) }

fn weekday_text(weekday: Weekday) -> Text { weekday.name[..1].upper_ascii() + weekday.name[1..] }
