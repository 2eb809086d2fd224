// Words a verdict for the editor.

import printf
import time
import ./book { Book, Clue, Years }
import ./calendar { Day }
import ./checker { Verdict }
import ./day_set { Range }

// How many runs of days a short report lists for an event, before it sums up the rest.
const short_list = 8

// The days from `first` to `last`, or one in each week.
data Run { first: Day, last: Day, is_weekly: Bool = false }

pub fn write(book: Book, verdict: Verdict, lists_all: Bool) -> Text {
  lines = match verdict {
    :dates(dates) => date_lines(book, dates, lists_all)
    :clash(clues) => clash_lines(book.years, clues)
  }

  lines.map(line => printf.replace_control_chars(line) + "\n").join("")
}

// The years are one of the things that the clash rests on, so they're listed with it.
fn clash_lines(years: Years, clues: [Clue]) -> List<Text> {
  setting = if years.first == years.last {
    year_text(years.first)
  } else {
    "{year_text(years.first)} to {year_text(years.last)}"
  }

  finding = if clues.size == 1 {
    "this clue cannot be true"
  } else {
    "these clues cannot all be true"
  }

  var lines: List<Text> = ["With every scene in {setting}, {finding}:"]
  for clue in clues.sorted_by(clue => clue.page) {
    lines.push("  p. {clue.page}: {clue.wording} [line {clue.line}]")
  }

  lines
}

fn date_lines(book: Book, dates: [List<Range>], lists_all: Bool) -> List<Text> {
  var lines: List<Text> = ["No clash in {book.clues.size.with_noun("clue")}."]
  for number, event in book.events {
    runs = runs_of(dates[number])
    lines.push("")
    lines.push("{event.name}: {runs.sum(run => run.size()).with_noun("possible day")}")

    listed = if lists_all or runs.size <= short_list + 1 { runs.size } else { short_list }
    for run in runs[..listed] { lines.push("  {run.text()}") }
    if listed < runs.size {
      rest = Run { first: runs[listed].first, last: runs[runs.size - 1].last }
      count = runs[listed..].sum(run => run.size())
      lines.push("  and {count.with_commas()} of the days from {rest.text()} (--all lists them)")
    }
  }

  lines
}

// Joins single days that are a week apart, since a weekday would otherwise take a line each.
fn runs_of(ranges: [Range]) -> List<Run> {
  var runs = List<Run>()
  for range in ranges {
    if range.first == range.last
        and edit runs.last() is some(run)
        and (run.is_weekly or run.first == run.last)
        and range.first == run.last + 7 {
      run.last = range.last
      run.is_weekly = true
    } else {
      runs.push(Run { first: range.first, last: range.last })
    }
  }

  runs
}

fn Run.size(self) -> Int {
  (@last - @first) / (if @is_weekly { 7 } else { 1 }) + 1
}

fn Run.text(self) -> Text {
  if @is_weekly {
    return "{weekday_name(@first)}s from {date_text(@first)} to {date_text(@last)}"
  }

  if @first == @last { day_text(@first) } else { "{day_text(@first)} to {day_text(@last)}" }
}

fn day_text(day: Day) -> Text { "{weekday_name(day).first_bytes(3)} {date_text(day)}" }

fn date_text(day: Day) -> Text {
  date = calendar.date_of(day)
  "{date.day} {time.month_names[date.month - 1].first_bytes(3)} {year_text(date.year)}"
}

fn year_text(year: Int) -> Text { year.zero_pad(4) }

fn weekday_name(day: Day) -> Text {
  name = calendar.weekday_of(day).name
  name[..1].upper_ascii() + name[1..]
}
