// Reads the editor's file of notes, in which each line is a heading, a colon and some text.

import ./book { Book, Clue, Years }
import ./glossary { Glossary, Unreadable, plain }
import ./sentences
import ./times

// `line` is none if the mistake is something that's missing.
pub data Mistake { line: Int?, reason: Text }
pub data BadNotes { mistakes: List<Mistake> }

type Entry = years | scenes | people | definition(phrase: Text) | clue(page: Int)

type Line { number: Int, entry: Entry, text: Text }

// Fails with every mistake in the notes, in order.
pub fn read_book(notes: Str) -> Book {
  var lines = List<Line>(), mistakes = List<Mistake>()
  for index, text in notes.trim_prefix("\u{feff}").lines() {
    tidy = with_single_spaces(text)
    if has_inner_break(text) {
      mistakes.push(Mistake {
        line: index + 1,
        reason: "this line has a word processor's line break inside it. Make that an ordinary one",
      })
    } else if not tidy.is_empty() and not tidy.starts_with("#") {
      noting(edit mistakes, index + 1, () => lines.push(read_line(index + 1, tidy)))
    }
  }

  // A clue may use a name or a phrase from a later line, so those are read first.
  var glossary = Glossary.new(), years: Years? = none
  for line in lines {
    noting(edit mistakes, line.number, () => declare(line, edit glossary, edit years))
  }

  var clues = List<Clue>()
  for line in lines {
    :clue(page) = line.entry else continue
    noting(edit mistakes, line.number, () => {
      for statement in sentences.read_sentence(glossary, line.text.trim_suffix(".")) {
        clues.push(Clue {
          page,
          line: line.number,
          wording: statement.wording,
          fact: statement.fact,
        })
      }
    })
  }

  if not lines.any(line => line.entry is :years) {
    mistakes.push(Mistake {
      line: none,
      reason: "give the book's years, as in \"years: 1910 to 1914\"",
    })
  }

  if mistakes.is_empty() and years is some(range) {
    return Book { years: range, events: glossary.events, clues }
  }

  fail BadNotes { mistakes: mistakes.sorted_by(mistake => mistake.line else 0) }
}

// Runs `step`, and notes it as a mistake on this line if it fails.
fn noting(edit mistakes: List<Mistake>, line: Int, step: fn() fails Unreadable) {
  step() catch e { mistakes.push(Mistake { line, reason: e.reason }) }
}

// Word processors put in spaces of other kinds, such as one that doesn't break after "p.".
fn with_single_spaces(text: Str) -> Text {
  var spaced = ""
  for char in text.chars {
    spaced.push_char(if char.is_space() { ' ' } else { char })
  }

  spaced.words().list().join(" ")
}

// Whether some of a line's words would be shown on a line of their own. If they were a clue, it
// would be lost in the comment or the name before it.
fn has_inner_break(line: Str) -> Bool {
  var has_words = false, is_broken = false
  for char in line.chars {
    if char is '\r' | '\u{b}' | '\u{c}' | '\u{85}' | '\u{2028}' | '\u{2029}' {
      is_broken = has_words
    } else if not char.is_space() {
      if is_broken { return true }
      has_words = true
    }
  }

  false
}

fn read_line(number: Int, line: Str) -> Line {
  (heading, rest) = line.cut(':')
  if rest is some(text) and parse_heading(heading.trim()) is some(entry) {
    return Line { number, entry, text: text.trim() }
  }

  fail Unreadable {
    reason: "a line starts with a page such as \"p. 12:\", or \"years:\", \"scenes:\", \"people:\" or \"define PHRASE:\"",
  }
}

fn parse_heading(heading: Str) -> Entry? {
  if heading.cut(' ') is (first, some(phrase)) and plain(first) == "define" {
    return :definition(phrase)
  }

  match plain(heading) {
    "years" | "year" => :years
    "scenes" | "scene" => :scenes
    "people" | "person" => :people
    else => :clue(try parse_page(heading.lower_ascii()))
  }
}

fn parse_page(heading: Str) -> Int? {
  number =
    heading.strip_prefix("page") else heading.strip_prefix("p.") else heading.strip_prefix("p")
  Int.of(try (try number).trim().parse_digits(10))
}

fn declare(line: Line, edit glossary: Glossary, edit years: Years?) {
  match line.entry {
    :years => {
      if years is not none {
        fail Unreadable { reason: "the book's years are already given" }
      }

      years = parse_years(plain(line.text)) else fail Unreadable {
        reason: "expected a year, or a first and a last as in \"1910 to 1914\"",
      }
    }
    :scenes => for name in line.text.split(',') { glossary.add_scene(name.trim()) }
    :people => for name in line.text.split(',') { glossary.add_person(name.trim()) }
    :definition(phrase) => glossary.define(phrase, line.text)
    :clue(_) => {}
  }
}

fn parse_years(text: Str) -> Years? {
  (start, end) = text.cut_text(" to ")
  first = try times.parse_year(start)
  last = try times.parse_year(end else start)
  if first <= last { Years { first, last } } else { none }
}
