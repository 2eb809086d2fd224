// Reads a sentence such as "the wedding is on a Saturday in June, three weeks after the fire".
// Each part of it becomes a statement of its own, so that a clash can point to just that part.
// Every reason to refuse a sentence is in refusals.stet.

part meanings, refusals

import ./amounts { Measure, Span }
import ./calendar { Day }
import ./commas { split_at_commas, split_parts, without_and }
import ./facts { Fact }
import ./gaps { Gap }
import ./glossary { Glossary, Meaning, Phrase, plain, refuse, without_the }
import ./patterns { Pattern }
import ./times { Side }

// What one clue says. `wording` is a whole sentence, and ends with the definition of any phrase in
// it. `measure` and `waits_for_date` are as in a Clue.
pub data Statement {
  wording: Text,
  fact: Fact,
  measure: Measure? = none,
  waits_for_date: Bool = false,
}

// A date, a length of time or an age, and the definition that it came from if it was a phrase.
data Reading<T> { value: T, definition: Text? = none }

// `sentence` has one space between its words.
pub fn read_sentence(glossary: Glossary, sentence: Str) -> List<Statement> {
  claim if succeeds { are_read_from(glossary, sentence, result) }

  // The longest subject comes first, since "Ada" may be a person and "Ada is found" a scene.
  splits = cuts(sentence, ["is", "was"])
  for (subject, verb, rest) in reverse splits {
    if glossary.event(subject) is some(event) {
      return read_parts(glossary, event, "{subject} {verb}", rest)
    }

    birth = glossary.birth_of(subject) else continue
    if rest.cut(' ') is (first, some(parts)) and plain(first) == "born" {
      statements = read_parts(glossary, birth, "{subject} {verb} {first}", parts)
      prove is_about_person(glossary, birth, rest, statements)
      return statements
    }

    for (age, _, scene) in cuts(rest, ["at", "in", "during"]) {
      event = glossary.event(scene) else continue
      statements: List<Statement> = [aged(event, birth, sentence, read_age(glossary, age))]
      prove is_about_person(glossary, birth, rest, statements)
      return statements
    }

    refuse_without_birth_or_age(subject, verb)
  }

  (subject, _, _) = splits.first() else refuse_without_verb()
  refuse_unlisted_subject(subject)
}

fn read_parts(glossary: Glossary, event: Size, opening: Str, parts: Str) -> List<Statement> {
  claim if succeeds { are_parts_of(glossary, event, parts, result) }

  refuse_weekday_before_range(glossary, event, split_at_commas(parts))
  texts = split_parts(parts)
  refuse_split_dates(texts)

  var groups = List<List<Statement>>()
  for at, part in texts {
    invariant groups.size == at
      and every done in 0..at { is_part(glossary, event, texts[done], groups[done]) }

    groups.push(read_statements(glossary, event, opening, part, texts.get(at + 1) else ""))
  }

  refuse_split_weekdays(texts, groups)
  groups.flat_map(group => group)
}

// `next` is the part after this one, and is empty at the end of the sentence.
fn read_statements(
  glossary: Glossary,
  event: Size,
  opening: Str,
  part: Str,
  next: Str,
) -> List<Statement> {
  claim if succeeds { is_part(glossary, event, part, result) }

  refuse_amount_as_date(glossary, part)
  if read_pattern(glossary, part) is some(date) {
    refuse_unclear_date(glossary, event, part)
    return [falls(glossary, event, "{opening} {part}", date, next)]
  }

  if read_weekday_and_date(glossary, part) is some(halves) {
    [(start, weekday), (end, date)] = halves
    refuse_unclear_halves(glossary, event, start, end)
    return [
      falls(glossary, event, "{opening} {start}", weekday, next: end),
      falls(glossary, event, "{opening} {end}", date, next),
    ]
  }

  [read_gap(glossary, event, "{opening} {part}", part)]
}

// Splits "on a Saturday in June" or "on Friday the 13th" in two. Other parts need a comma between
// them, because "a week after the fire in June" could be read in two ways. Try `read_pattern`
// first, since this would take a phrase apart.
fn read_weekday_and_date(glossary: Glossary, part: Str) -> [(Text, Reading<Pattern>); 2]? {
  claim if result is some(halves) {
    any at in 0..part.size {
      part[at] == ' '
        and halves[0].0 == part[..at]
        and halves[1].0 == part[at + 1..]
        and means_time(glossary, part[..at], halves[0].1.value)
        and means_time(glossary, part[at + 1..], halves[1].1.value)
    }
  }

  for at, byte in part.bytes {
    if byte != ' ' { continue }
    (start, end) = (part[..at], part[at + 1..])
    weekday = read_pattern(glossary, start) else continue
    if weekday.value is :weekdays(_) and read_pattern(glossary, end) is some(date) {
      return [(start, weekday), (end, date)]
    }
  }

  none
}

// Reads a part that counts from another event.
fn read_gap(glossary: Glossary, event: Size, wording: Str, part: Str) -> Statement {
  claim if succeeds { gives_gap(glossary, event, part, result.fact) }

  text = plain(part)
  if text.strip_prefix("on the same day as ") is some(name) {
    anchor = glossary.event(name) else refuse_unlisted_anchor(name)
    return Statement { wording, fact: :follows(event, anchor, :elapsed(:days, 0, 0)) }
  }

  if text.strip_prefix("when ") is some(clause) {
    for (person, _, age) in cuts(clause, ["is", "was"]) {
      birth = glossary.birth_of(person) else continue
      return aged(event, birth, wording, read_age(glossary, age))
    }

    refuse_without_person_and_age(part)
  }

  read_order(glossary, event, wording, part)
}

// Reads "after the fire", "on or before the fire" or "three weeks after the fire".
fn read_order(glossary: Glossary, event: Size, wording: Str, part: Str) -> Statement {
  claim if succeeds {
    result.fact is :follows(subject, anchor, gap)
      and subject == event
      and (is_order(glossary, plain(part), anchor, gap)
        or is_elapsed_time(glossary, part, anchor, gap))
  }

  for side in Side.all {
    anchor = glossary.event(plain(part).strip_prefix(side.words) else continue) else continue
    return Statement { wording, fact: :follows(event, anchor, side.gap) }
  }

  splits = cuts(part, ["after", "before"])
  for (length, word, name) in splits {
    anchor = glossary.event(name) else continue
    span = read_span(glossary, length)
    gap = if plain(word) == "after" { span.value.after() } else { span.value.before() }
    return Statement {
      wording: with_definition(wording, span.definition),
      fact: :follows(event, anchor, gap),
      measure: span.value.measure,
    }
  }

  (length, _, name) = splits.first() else refuse_undefined(part, "a date or a weekday")
  refuse_unlisted_anchor(name, could_be_date: plain(length) is "" | "on or")
}

fn phrase_for_part(glossary: Glossary, text: Str) -> Phrase? {
  glossary.phrase(text) else glossary.phrase(times.without_preposition(plain(text)))
}

fn read_pattern(glossary: Glossary, text: Str) -> Reading<Pattern>? {
  claim if result is some(reading) { means_time(glossary, text, reading.value) }
  claim if defined_as(glossary, text) is some(:time(_)) { result is not none }

  found = phrase_for_part(glossary, text)
    else return Reading { value: try times.parse_pattern(plain(text)) }

  :time(pattern) = found.meaning else return none
  Reading { value: pattern, definition: found.definition }
}

fn read_span(glossary: Glossary, text: Str) -> Reading<Span> {
  claim if succeeds { means_span(glossary, text, result.value) }

  if glossary.phrase(text) is some(found) and found.meaning is :span(span) {
    return Reading { value: span, definition: found.definition }
  }

  refuse_defined_amount(glossary, text, "a length of time")
  Reading { value: amounts.parse_span(plain(text)) else refuse_undefined(text, "a length of time") }
}

fn read_age(glossary: Glossary, text: Str) -> Reading<Gap> {
  claim if succeeds { means_age(glossary, text, result.value) }

  if glossary.phrase(text) is some(found) and found.meaning is :age(age) {
    return Reading { value: age, definition: found.definition }
  }

  refuse_defined_amount(glossary, text, "an age")
  Reading { value: amounts.parse_age(plain(text)) else refuse_undefined(text, "an age") }
}

// `next` is the words of the statement after this one.
fn falls(
  glossary: Glossary,
  event: Size,
  wording: Str,
  date: Reading<Pattern>,
  next: Str,
) -> Statement {
  Statement {
    wording: with_definition(wording, date.definition),
    fact: :falls(event, date.value),
    waits_for_date: waits_for_date(glossary, date.value, next),
  }
}

// In "Friday 15 June" the weekday is the likelier slip, so --queries takes the date first. That's
// only for one date with a day and a month, and not for a range or a phrase.
fn waits_for_date(glossary: Glossary, pattern: Pattern, next: Str) -> Bool {
  pattern is :weekdays(_)
    and times.is_one_date(plain(next))
    and phrase_for_part(glossary, next) is none
}

fn aged(event: Size, birth: Size, wording: Str, age: Reading<Gap>) -> Statement {
  Statement {
    wording: with_definition(wording, age.definition),
    fact: :follows(event, birth, age.value),
  }
}

fn with_definition(wording: Str, definition: Text?) -> Text {
  if definition is some(aside) { "{wording} ({aside})" } else { wording }
}

// Returns each way to cut `text` at one of the keywords, since a name may have one in it too.
fn cuts(text: Str, keywords: [Str]) -> List<(Text, Text, Text)> {
  // The keyword is one of the text's words, and the two sides have all of the others.
  spec all = text.words().list()
  claim every (before, keyword, after) in result {
    keywords.has(plain(keyword)) and any at, word in all {
      keyword == word and before == all[..at].join(" ") and after == all[at + 1..].join(" ")
    }
  }

  words = text.words().list()
  var found = List<(Text, Text, Text)>()
  for at, word in words {
    if keywords.has(plain(word)) {
      found.push((words[..at].join(" "), word, words[at + 1..].join(" ")))
    }
  }

  found
}
