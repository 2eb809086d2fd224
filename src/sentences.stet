// Reads a sentence such as "the wedding is on a Saturday in June, three weeks after the fire".
// Each part of it becomes a statement of its own, so that a clash can point to just that part.
// Every reason to refuse a sentence is in refusals.stet.

part meanings, refusals

import ./amounts { Measure, Span }
import ./calendar { Day }
import ./commas { split_at_commas, split_parts, without_and }
import ./facts { Fact }
import ./gaps { Gap }
import ./glossary { Glossary, Meaning, Phrase, plain, refuse, without_the }
import ./patterns { Pattern }
import ./times { Side }

// `wording` is a whole sentence, and ends with the definition of any phrase in it.
// `is_one_date` says that it gives a day and a month, and isn't a range or a phrase.
pub data Statement { wording: Text, fact: Fact, measure: Measure?, is_one_date: Bool }

// A value that was read, and the definition that it came from if it was a phrase. A fact has a
// `measure` if it came from a length of time.
data Reading<T> {
  value: T,
  definition: Text? = none,
  measure: Measure? = none,
  is_one_date: Bool = false,
}

// `sentence` has one space between its words.
pub fn read_sentence(glossary: Glossary, sentence: Str) -> List<Statement> {
  claim if succeeds { are_read_from(glossary, sentence, result) }

  // The longest subject comes first, since "Ada" may be a person and "Ada is found" a scene.
  splits = cuts(sentence, ["is", "was"])
  for (subject, verb, rest) in reverse splits {
    if glossary.event(subject) is some(event) {
      return read_parts(glossary, event, "{subject} {verb}", rest)
    }

    birth = glossary.birth_of(subject) else continue
    if rest.cut(' ') is (first, some(parts)) and plain(first) == "born" {
      statements = read_parts(glossary, birth, "{subject} {verb} {first}", parts)
      prove is_about_person(glossary, birth, rest, statements)
      return statements
    }

    for (age, _, scene) in cuts(rest, ["at", "in", "during"]) {
      event = glossary.event(scene) else continue
      statements: List<Statement> = [statement(sentence, read_age(glossary, event, birth, age))]
      prove is_about_person(glossary, birth, rest, statements)
      return statements
    }

    refuse_without_birth_or_age(subject, verb)
  }

  (subject, _, _) = splits.first() else refuse_without_verb()
  refuse_unlisted_subject(subject)
}

fn read_parts(glossary: Glossary, event: Size, opening: Str, parts: Str) -> List<Statement> {
  claim if succeeds { are_parts_of(glossary, event, parts, result) }

  refuse_weekday_before_range(glossary, event, split_at_commas(parts))
  texts = split_parts(parts)
  refuse_split_dates(texts)

  var groups = List<List<Statement>>()
  for at, part in texts {
    invariant groups.size == at
      and every done in 0..at { is_part(glossary, event, texts[done], groups[done]) }

    groups.push(read_statements(glossary, event, opening, part))
  }

  refuse_split_weekdays(texts, groups)
  groups.flat_map(group => group)
}

fn read_statements(glossary: Glossary, event: Size, opening: Str, part: Str) -> List<Statement> {
  claim if succeeds { is_part(glossary, event, part, result) }

  refuse_amount_as_date(glossary, part)
  if read_weekday_and_date(glossary, part) is some(halves) {
    [(start, weekday), (end, date)] = halves
    refuse_unclear_halves(glossary, event, start, end)
    return [
      statement("{opening} {start}", falls(event, weekday)),
      statement("{opening} {end}", falls(event, date)),
    ]
  }

  [statement("{opening} {part}", read_part(glossary, event, part))]
}

// Splits "on a Saturday in June" or "on Friday the 13th" in two. Other parts need a comma between
// them, because "a week after the fire in June" could be read in two ways.
fn read_weekday_and_date(glossary: Glossary, part: Str) -> [(Text, Reading<Pattern>); 2]? {
  claim if result is not none { defined_as(glossary, part) is not some(:time(_)) }
  claim if result is some(halves) {
    any at in 0..part.size {
      part[at] == ' '
        and halves[0].0 == part[..at]
        and halves[1].0 == part[at + 1..]
        and means_time(glossary, part[..at], halves[0].1.value)
        and means_time(glossary, part[at + 1..], halves[1].1.value)
    }
  }

  if read_pattern(glossary, part) is not none { return none }
  for at, byte in part.bytes {
    if byte != ' ' { continue }
    (start, end) = (part[..at], part[at + 1..])
    weekday = read_pattern(glossary, start) else continue
    if weekday.value is :weekdays(_) and read_pattern(glossary, end) is some(date) {
      return [(start, weekday), (end, date)]
    }
  }

  none
}

fn read_part(glossary: Glossary, event: Size, part: Str) -> Reading<Fact> {
  claim if succeeds {
    gives_time(glossary, event, part, result.value)
      or gives_gap(glossary, event, part, result.value)
  }

  claim if succeeds and defined_as(glossary, part) is some(:time(_)) {
    gives_time(glossary, event, part, result.value)
  }

  if read_pattern(glossary, part) is some(pattern) {
    refuse_unclear_date(glossary, event, part)
    return falls(event, pattern)
  }

  text = plain(part)
  if text.strip_prefix("on the same day as ") is some(name) {
    anchor = glossary.event(name) else refuse_unlisted_anchor(name)
    return Reading { value: :follows(event, anchor, :elapsed(:days, 0, 0)) }
  }

  if text.strip_prefix("when ") is some(clause) {
    for (person, _, age) in cuts(clause, ["is", "was"]) {
      if glossary.birth_of(person) is some(birth) { return read_age(glossary, event, birth, age) }
    }

    refuse_without_person_and_age(part)
  }

  read_order(glossary, event, part)
}

// Reads "after the fire", "on or before the fire" or "three weeks after the fire".
fn read_order(glossary: Glossary, event: Size, part: Str) -> Reading<Fact> {
  claim if succeeds {
    result.value is :follows(subject, anchor, gap)
      and subject == event
      and (is_order(glossary, plain(part), anchor, gap)
        or is_elapsed_time(glossary, part, anchor, gap))
  }

  for side in Side.all {
    anchor = glossary.event(plain(part).strip_prefix(side.words) else continue) else continue
    return Reading { value: :follows(event, anchor, side.gap) }
  }

  splits = cuts(part, ["after", "before"])
  for (length, word, name) in splits {
    anchor = glossary.event(name) else continue
    span = read_span(glossary, length)
    gap = if plain(word) == "after" { span.value.after() } else { span.value.before() }
    return Reading {
      value: :follows(event, anchor, gap),
      definition: span.definition,
      measure: span.value.measure,
    }
  }

  (length, _, name) = splits.first() else refuse_undefined(part, "a date or a weekday")
  refuse_unlisted_anchor(name, could_be_date: plain(length) is "" | "on or")
}

fn phrase_for_part(glossary: Glossary, text: Str) -> Phrase? {
  glossary.phrase(text) else glossary.phrase(times.without_preposition(plain(text)))
}

fn read_pattern(glossary: Glossary, text: Str) -> Reading<Pattern>? {
  claim if result is some(reading) { means_time(glossary, text, reading.value) }
  claim if defined_as(glossary, text) is some(:time(_)) { result is not none }

  found = phrase_for_part(glossary, text) else {
    words = plain(text)
    return Reading { value: try times.parse_pattern(words), is_one_date: times.is_one_date(words) }
  }

  :time(pattern) = found.meaning else return none
  Reading { value: pattern, definition: found.definition }
}

fn read_span(glossary: Glossary, text: Str) -> Reading<Span> {
  claim if succeeds { means_span(glossary, text, result.value) }

  if glossary.phrase(text) is some(found) and found.meaning is :span(span) {
    return Reading { value: span, definition: found.definition }
  }

  refuse_defined_amount(glossary, text, "a length of time")
  Reading { value: amounts.parse_span(plain(text)) else refuse_undefined(text, "a length of time") }
}

fn read_age(glossary: Glossary, event: Size, birth: Size, text: Str) -> Reading<Fact> {
  claim if succeeds { gives_age(glossary, event, birth, text, result.value) }

  if glossary.phrase(text) is some(found) and found.meaning is :age(age) {
    return Reading { value: :follows(event, birth, age), definition: found.definition }
  }

  refuse_defined_amount(glossary, text, "an age")
  age = amounts.parse_age(plain(text)) else refuse_undefined(text, "an age")
  Reading { value: :follows(event, birth, age) }
}

fn falls(event: Size, pattern: Reading<Pattern>) -> Reading<Fact> {
  Reading {
    value: :falls(event, pattern.value),
    definition: pattern.definition,
    is_one_date: pattern.is_one_date,
  }
}

fn statement(words: Str, reading: Reading<Fact>) -> Statement {
  aside = if reading.definition is some(definition) { " ({definition})" } else { "" }
  Statement {
    wording: "{words}{aside}",
    fact: reading.value,
    measure: reading.measure,
    is_one_date: reading.is_one_date,
  }
}

// Returns each way to cut `text` at one of the keywords, since a name may have one in it too.
fn cuts(text: Str, keywords: [Str]) -> List<(Text, Text, Text)> {
  // The keyword is one of the text's words, and the two sides have all of the others.
  spec all = text.words().list()
  claim every (before, keyword, after) in result {
    keywords.has(plain(keyword)) and any at, word in all {
      keyword == word and before == all[..at].join(" ") and after == all[at + 1..].join(" ")
    }
  }

  words = text.words().list()
  var found = List<(Text, Text, Text)>()
  for at, word in words {
    if keywords.has(plain(word)) {
      found.push((words[..at].join(" "), word, words[at + 1..].join(" ")))
    }
  }

  found
}
