// Reads the editor's file of notes, in which each line is a heading, a colon and some text.

import ./book { Book, Clue, Mark, Years }
import ./glossary { Glossary, Unreadable, keeps_names, phrase_key, plain, says_range }
import ./sentences { Statement }
import ./times

// `line` is none if the mistake is something that's missing.
pub data Mistake { line: Int?, reason: Text }
pub data BadNotes { mistakes: List<Mistake> }

type Entry = years | scenes | people | definition(phrase: Text) | clue(page: Int, mark: Mark)

type Line { number: Int, entry: Entry, text: Text }

// ---- What the notes say

// Whether `lines` are all of the notes' lines but the blanks and comments, each with its number.
spec fn are_lines_of(texts: [Str], lines: [Line]) -> Bool {
  (every index, text in texts {
    is_ignored(text) or any line in lines { line.number == index + 1 }
  })
    and every line in lines {
      1 <= line.number <= texts.size and is_line(texts[line.number - 1], line)
    }
}

spec fn is_ignored(text: Str) -> Bool {
  opaque
  not has_inner_break(text)
    and (with_single_spaces(text) == "" or with_single_spaces(text).starts_with("#"))
}

spec fn is_line(text: Str, line: Line) -> Bool {
  opaque
  not has_inner_break(text)
    and not is_ignored(text)
    and read_line(line.number, with_single_spaces(text)) returns read
    and read == line
}

// Whether the glossary has each phrase that's defined, with that line's range, and no others.
spec fn has_phrases_of(lines: [Line], glossary: Glossary) -> Bool {
  (every line in lines {
    if line.entry is :definition(words) { has_phrase(glossary, words, line.text) }
  })
    and every known, _ in glossary.phrases {
      any line in lines { defines(line, known) }
    }
}

spec fn has_phrase(glossary: Glossary, words: Str, range: Str) -> Bool {
  opaque
  glossary.phrase(words) is some(found) and says_range(range, found.meaning)
}

spec fn defines(line: Line, known: Str) -> Bool {
  line.entry is :definition(words) and phrase_key(words) == known
}

// Whether each name that's listed stands for its own scene or birth.
spec fn has_names_of(lines: [Line], glossary: Glossary) -> Bool {
  every line in lines { has_names_on(line, glossary) }
}

spec fn has_names_on(line: Line, glossary: Glossary) -> Bool {
  opaque
  match line.entry {
    :scenes => has_scenes(glossary, names_in(line.text))
    :people => has_people(glossary, names_in(line.text))
    :years | :definition(_) | :clue(_, _) => true
  }
}

spec fn has_scenes(glossary: Glossary, names: [Text]) -> Bool {
  opaque
  every name in names { glossary.has_scene(name) }
}

spec fn has_people(glossary: Glossary, names: [Text]) -> Bool {
  opaque
  every name in names { glossary.has_person(name) }
}

proof fn names_stay(lines: [Line], before: Glossary, after: Glossary) {
  require keeps_names(before, after), has_names_of(lines, before)
  claim has_names_of(lines, after)
}

spec fn are_years_of(lines: [Line], years: Years?) -> Bool {
  every line in lines {
    if line.entry is :years { years is not none and parse_years(plain(line.text)) == years }
  }
}

// Whether `clues` are every statement on every page's line, and nothing else.
spec fn are_clues_of(lines: [Line], glossary: Glossary, clues: [Clue]) -> Bool {
  (every line in lines { is_noted(line, glossary, clues) }) and every clue in clues {
    any line in lines { is_source_of(line, glossary, clue) }
  }
}

spec fn is_noted(line: Line, glossary: Glossary, clues: [Clue]) -> Bool {
  :clue(page, mark) = line.entry else return true
  sentences.read_sentence(glossary, line.text.trim_suffix(".")) returns statements
    and every statement in statements {
      any clue in clues { quotes(clue, page, mark, line.number, statement) }
    }
}

spec fn is_source_of(line: Line, glossary: Glossary, clue: Clue) -> Bool {
  :clue(page, mark) = line.entry else return false
  sentences.read_sentence(glossary, line.text.trim_suffix(".")) returns statements
    and any statement in statements { quotes(clue, page, mark, line.number, statement) }
}

spec fn quotes(clue: Clue, page: Int, mark: Mark, line: Int, statement: Statement) -> Bool {
  clue.page == page
    and clue.mark == mark
    and clue.line == line
    and clue.wording == statement.wording
    and clue.fact == statement.fact
    and clue.measure == statement.measure
    and clue.waits_for_date == statement.waits_for_date
}

// ---- Reading them

// Fails with every mistake in the notes, in order.
pub fn read_book(notes: Str) -> Book {
  // No line is skipped, every part of one is a clue with that line's page and mark, and phrases
  // mean only what these notes define.
  claim if succeeds {
    any lines: List<Line>, glossary: Glossary {
      are_lines_of(notes.trim_prefix("\u{feff}").lines(), lines)
        and has_names_of(lines, glossary)
        and has_phrases_of(lines, glossary)
        and are_years_of(lines, result.years)
        and result.events == glossary.events
        and are_clues_of(lines, glossary, result.clues)
    }
  }

  // A clue may use a name or a phrase from a later line, so those are read first.
  var mistakes = List<Mistake>()
  lines = read_lines(notes.trim_prefix("\u{feff}").lines(), edit mistakes)
  (glossary, years) = read_declarations(lines, edit mistakes)
  clues = read_clues(lines, glossary, edit mistakes)

  if not lines.any(line => line.entry is :years) {
    mistakes.push(Mistake {
      line: none,
      reason: "give the book's years, as in \"years: 1910 to 1914\"",
    })
  }

  if mistakes.is_empty() and years is some(range) {
    return Book { years: range, events: glossary.events, clues }
  }

  fail BadNotes { mistakes: mistakes.sorted_by(mistake => mistake.line else 0) }
}

fn read_lines(texts: [Str], edit mistakes: List<Mistake>) -> List<Line> {
  claim if mistakes.is_empty() { are_lines_of(texts, result) }

  var lines = List<Line>()
  for index, text in texts {
    invariant if mistakes.is_empty() { are_lines_of(texts[..index], lines) }

    tidy = with_single_spaces(text)
    if has_inner_break(text) {
      mistakes.push(Mistake {
        line: index + 1,
        reason: "this line has a word processor's line break inside it. Make that an ordinary one",
      })
    } else if not tidy.is_empty() and not tidy.starts_with("#") {
      noting(edit mistakes, index + 1, () => lines.push(read_line(index + 1, tidy)))
    }
  }

  lines
}

fn read_declarations(lines: [Line], edit mistakes: List<Mistake>) -> (Glossary, Years?) {
  claim mistakes.size >= old mistakes.size
  claim if mistakes.is_empty() { has_names_of(lines, result.0) }
  claim if mistakes.is_empty() {
    has_phrases_of(lines, result.0) and are_years_of(lines, result.1)
  }

  var glossary = Glossary.new(), years: Years? = none
  for at, line in lines {
    invariant if mistakes.is_empty() {
      has_phrases_of(lines[..at], glossary) and are_years_of(lines[..at], years)
    }

    invariant if mistakes.is_empty() { has_names_of(lines[..at], glossary) }

    spec before = glossary
    noting(edit mistakes, line.number, () => declare(line, edit glossary, edit years))
    proof if mistakes.is_empty() { names_stay(lines[..at], before, glossary) }

    // Taking the new phrase by itself makes the proof much quicker.
    prove if mistakes.is_empty() and line.entry is :definition(words) {
      has_phrase(glossary, words, line.text)
    }
  }

  (glossary, years)
}

fn read_clues(lines: [Line], glossary: Glossary, edit mistakes: List<Mistake>) -> List<Clue> {
  claim mistakes.size >= old mistakes.size
  claim if mistakes.is_empty() { are_clues_of(lines, glossary, result) }

  var clues = List<Clue>()
  for line in lines {
    noting(edit mistakes, line.number, () => clues.append(clues_on(line, glossary)))
  }

  clues
}

fn clues_on(line: Line, glossary: Glossary) -> List<Clue> {
  claim if succeeds {
    is_noted(line, glossary, result) and every clue in result { is_source_of(line, glossary, clue) }
  }

  :clue(page, mark) = line.entry else return []
  statements = sentences.read_sentence(glossary, line.text.trim_suffix("."))
  List.filled_by(statements.size, place => {
    statement = statements[place]
    Clue {
      page,
      line: line.number,
      place,
      wording: statement.wording,
      fact: statement.fact,
      mark,
      measure: statement.measure,
      waits_for_date: statement.waits_for_date,
    }
  })
}

// Runs `step`, and notes it as a mistake on this line if it fails.
fn noting(edit mistakes: List<Mistake>, line: Int, step: fn() fails Unreadable) {
  step() catch e { mistakes.push(Mistake { line, reason: e.reason }) }
}

// Word processors put in spaces of other kinds, such as one that doesn't break after "p.".
fn with_single_spaces(text: Str) -> Text {
  var spaced = ""
  for char in text.chars {
    spaced.push_char(if char.is_space() { ' ' } else { char })
  }

  spaced.words().list().join(" ")
}

// Whether some of a line's words would be shown on a line of their own. If they were a clue, it
// would be lost in the comment or the name before it.
fn has_inner_break(line: Str) -> Bool {
  var has_words = false, is_broken = false
  for char in line.chars {
    if char is '\r' | '\u{b}' | '\u{c}' | '\u{85}' | '\u{2028}' | '\u{2029}' {
      is_broken = has_words
    } else if not char.is_space() {
      if is_broken { return true }
      has_words = true
    }
  }

  false
}

fn read_line(number: Int, line: Str) -> Line {
  // The text is all that follows the first colon, and a page and its mark are just before that.
  claim if succeeds {
    result.number == number
      and line.cut(':') is (heading, some(text))
      and result.text == text.trim()
      and if result.entry is :clue(page, mark) {
        cut_mark(heading.trim().lower_ascii()) is (rest, given)
          and parse_page(rest) == page
          and given == mark
      }
  }

  (heading, rest) = line.cut(':')
  if rest is some(text) and parse_heading(heading.trim()) is some(entry) {
    return Line { number, entry, text: text.trim() }
  }

  fail Unreadable {
    reason: "a line starts with a page such as \"p. 12:\", or \"years:\", \"scenes:\", \"people:\" or \"define PHRASE:\"",
  }
}

fn parse_heading(heading: Str) -> Entry? {
  if heading.cut(' ') is (first, some(phrase)) and plain(first) == "define" {
    return :definition(phrase)
  }

  match plain(heading) {
    "years" | "year" => :years
    "scenes" | "scene" => :scenes
    "people" | "person" => :people
    else => {
      (page, mark) = cut_mark(heading.lower_ascii())
      :clue(try parse_page(page), mark)
    }
  }
}

// Takes the "!" or "?" off the end of a page.
fn cut_mark(heading: Str) -> (Text, Mark) {
  if heading.strip_suffix("!") is some(page) { return (page, :sure) }
  if heading.strip_suffix("?") is some(page) { return (page, :doubtful) }
  (heading, :unmarked)
}

fn parse_page(heading: Str) -> Int? {
  claim if result is some(page) {
    any word in ["page", "p.", "p"] {
      heading.strip_prefix(word) is some(digits) and digits.trim().parse_digits(10) == page
    }
  }

  number =
    heading.strip_prefix("page") else heading.strip_prefix("p.") else heading.strip_prefix("p")
  Int.of(try (try number).trim().parse_digits(10))
}

fn declare(line: Line, edit glossary: Glossary, edit years: Years?) {
  claim keeps_names(old glossary, glossary)
  claim if succeeds { has_names_on(line, glossary) }
  claim if succeeds and line.entry is :definition(words) { has_phrase(glossary, words, line.text) }

  match line.entry {
    :years => {
      if years is not none {
        fail Unreadable { reason: "the book's years are already given" }
      }

      years = parse_years(plain(line.text)) else fail Unreadable {
        reason: "expected a year, or a first and a last as in \"1910 to 1914\"",
      }
    }
    :scenes => add_scenes(names_in(line.text), edit glossary)
    :people => add_people(names_in(line.text), edit glossary)
    :definition(phrase) => glossary.define(phrase, line.text)
    :clue(_, _) => {}
  }
}

fn add_scenes(names: [Text], edit glossary: Glossary) {
  claim keeps_names(old glossary, glossary) and identical(glossary.phrases, old glossary.phrases)
  claim if succeeds { has_scenes(glossary, names) }

  for at, name in names {
    invariant every done in names[..at] { glossary.has_scene(done) }

    glossary.add_scene(name)
  }
}

fn add_people(names: [Text], edit glossary: Glossary) {
  claim keeps_names(old glossary, glossary) and identical(glossary.phrases, old glossary.phrases)
  claim if succeeds { has_people(glossary, names) }

  for at, name in names {
    invariant every done in names[..at] { glossary.has_person(done) }

    glossary.add_person(name)
  }
}

fn names_in(text: Str) -> List<Text> { text.split(',').map(name => "{name.trim()}") }

fn parse_years(text: Str) -> Years? {
  (start, end) = text.cut_text(" to ")
  first = try times.parse_year(start)
  last = try times.parse_year(end else start)
  if first <= last { Years { first, last } } else { none }
}
