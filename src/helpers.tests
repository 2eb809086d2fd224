// Makes the dates, patterns and books that tests share. Its dates come from the standard library,
// with no help from this program's calendar.

import time { Date }
import ./book { Book }
import ./calendar { Day }
import ./notes
import ./patterns { MonthDay, Pattern }

// A day that notes or a report can name.
pub type CalendarDay = Int where 0 <= it <= calendar.last_day

// Reads a date such as "1912-06-15".
pub fn date(text: Str) -> Date { Date.parse(text) else panic("not a date") }

// Numbers such a date as this program does.
pub fn day(text: Str) -> Day { time.days_between(date("0001-01-01"), date(text)) }

pub fn date_numbered(number: Int) -> Date {
  date("0001-01-01").plus_days(number) else panic("not in the calendar")
}

pub fn dates_in_years(first: Int, last: Int) -> List<Date> {
  date("{first.zero_pad(4)}-01-01").through(date("{last.zero_pad(4)}-12-31"))
}

pub fn period(first: Str, last: Str) -> Pattern { :period(day(first), day(last)) }

// Each end is a month and a day.
pub fn yearly(first: (Int, Int), last: (Int, Int)) -> Pattern {
  :yearly(MonthDay { month: first.0, day: first.1 }, MonthDay { month: last.0, day: last.1 })
}

// Reads notes that begin with `setting`, and go on with these lines.
pub fn book_of(setting: Str, lines: [Str]) -> Book {
  notes.read_book("{setting}\n{lines.join("\n")}")
}

// Makes a line of the notes from each sentence.
pub fn on_page_one(sentences: [Str]) -> List<Text> { sentences.map(sentence => "p. 1: {sentence}") }
