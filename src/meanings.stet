// What a sentence's words mean, for the claims in sentences.stet. None of this runs.

part of sentences

// Whether `statements` say all that a sentence does, and no more.
pub spec fn are_read_from(glossary: Glossary, sentence: Str, statements: [Statement]) -> Bool {
  any (subject, _, rest) in cuts(sentence, ["is", "was"]) {
    if glossary.event(subject) is some(event) {
      are_parts_of(glossary, event, rest, statements)
    } else {
      glossary.birth_of(subject) is some(birth)
        and is_about_person(glossary, birth, rest, statements)
    }
  }
}

// `text` is "born" and some parts, or else an age at a scene.
spec fn is_about_person(
  glossary: Glossary,
  birth: Size,
  text: Str,
  statements: [Statement],
) -> Bool {
  opaque
  if text.cut(' ') is (first, some(parts)) and plain(first) == "born" {
    return are_parts_of(glossary, birth, parts, statements)
  }

  statements is [only] and any (age, _, scene) in cuts(text, ["at", "in", "during"]) {
    glossary.event(scene) is some(event) and gives_age(glossary, event, birth, age, only.fact)
  }
}

// Each part has its own statements, in order, and no comma before a year gets them refused.
spec fn are_parts_of(glossary: Glossary, event: Size, text: Str, statements: [Statement]) -> Bool {
  opaque
  parts = split_parts(text)
  refuse_split_dates(parts) returns _ and any groups: List<List<Statement>> {
    statements == groups.flat_map(group => group) and are_parts(glossary, event, parts, groups)
  }
}

spec fn are_parts(
  glossary: Glossary,
  event: Size,
  parts: [Text],
  groups: [List<Statement>],
) -> Bool {
  groups.size == parts.size
    and every at, part in parts { is_part(glossary, event, part, groups[at]) }
}

// A part is one statement, or two if it's a weekday and then a date. A defined phrase is never
// taken apart.
spec fn is_part(glossary: Glossary, event: Size, part: Str, statements: [Statement]) -> Bool {
  opaque
  if defined_as(glossary, part) is not none {
    return statements is [only] and gives_time(glossary, event, part, only.fact)
  }

  match statements {
    [only] =>
      gives_time(glossary, event, part, only.fact) or gives_gap(glossary, event, part, only.fact)
    [weekday, date] => any at in 0..part.size {
      part[at] == ' '
        and gives_time(glossary, event, part[..at], weekday.fact)
        and gives_time(glossary, event, part[at + 1..], date.fact)
    }
    else => false
  }
}

spec fn gives_time(glossary: Glossary, event: Size, text: Str, fact: Fact) -> Bool {
  fact is :falls(subject, pattern)
    and subject == event
    and means_time(glossary, text, pattern)
    and ignores_no_phrase(glossary, text)
}

spec fn gives_age(glossary: Glossary, event: Size, birth: Size, text: Str, fact: Fact) -> Bool {
  fact is :follows(subject, anchor, age)
    and subject == event
    and anchor == birth
    and means_age(glossary, text, age)
}

spec fn gives_gap(glossary: Glossary, event: Size, part: Str, fact: Fact) -> Bool {
  opaque
  :follows(subject, anchor, gap) = fact else return false
  if part.size > Size.max_items() { return false }  // Only a proof's text can be this long.
  if plain(part).strip_prefix("when ") is some(clause) {
    return any (person, _, age) in cuts(clause, ["is", "was"]) {
      glossary.birth_of(person) == anchor and gives_age(glossary, event, anchor, age, fact)
    }
  }

  subject == event
    and (is_order(glossary, plain(part), anchor, gap)
      or is_elapsed_time(glossary, part, anchor, gap))
}

spec fn is_order(glossary: Glossary, text: Str, anchor: Size, gap: Gap) -> Bool {
  if text.strip_prefix("on the same day as ") is some(name) {
    glossary.event(name) == anchor
      and every from: Day, day: Day { gap.allows(from, day) == (day == from) }
  } else if text.strip_prefix("on or after ") is some(name) {
    glossary.event(name) == anchor
      and every from: Day, day: Day { gap.allows(from, day) == (day >= from) }
  } else if text.strip_prefix("on or before ") is some(name) {
    glossary.event(name) == anchor
      and every from: Day, day: Day { gap.allows(from, day) == (day <= from) }
  } else if text.strip_prefix("after ") is some(name) {
    glossary.event(name) == anchor
      and every from: Day, day: Day { gap.allows(from, day) == (day > from) }
  } else if text.strip_prefix("before ") is some(name) {
    glossary.event(name) == anchor
      and every from: Day, day: Day { gap.allows(from, day) == (day < from) }
  } else {
    false
  }
}

spec fn is_elapsed_time(glossary: Glossary, part: Str, anchor: Size, gap: Gap) -> Bool {
  any (length, word, name) in cuts(part, ["after", "before"]) {
    glossary.event(name) == anchor and any span: Span {
      means_span(glossary, length, span) and every from: Day, day: Day {
        gap.allows(from, day)
          == if plain(word) == "before" {
            span.is_before(from, day)
          } else {
            span.is_after(from, day)
          }
      }
    }
  }
}

// In these three, words that the editor has defined have that meaning and no other. Any other words
// have to be exact.

pub spec fn means_span(glossary: Glossary, text: Str, span: Span) -> Bool {
  if glossary.phrase(text) is some(found) { return found.meaning == :span(span) }
  has_no_phrase_inside(glossary, text) and amounts.says_span(plain(text), span)
}

pub spec fn means_age(glossary: Glossary, text: Str, age: Gap) -> Bool {
  if glossary.phrase(text) is some(found) { return found.meaning == :age(age) }
  has_no_phrase_inside(glossary, text) and amounts.says_age(plain(text), age)
}

pub spec fn means_time(glossary: Glossary, text: Str, pattern: Pattern) -> Bool {
  opaque
  if defined_as(glossary, text) is some(meaning) { return meaning == :time(pattern) }
  times.says_pattern(plain(text), pattern)
}

// Neither the "a month" in "at least a month" nor the "twenty" in "twenty years old" is a phrase.
spec fn has_no_phrase_inside(glossary: Glossary, text: Str) -> Bool {
  opaque
  rest = plain(text).strip_prefix("at least ")
    else plain(text).strip_prefix("at most ")
    else times.without_preposition(plain(text))
  glossary.phrase(without_the(rest)) is none
    and glossary.phrase(without_the(amounts.without_years_old(rest))) is none
}

// Unless all of `text` is a phrase, the date after its "before" or "after" isn't one.
spec fn ignores_no_phrase(glossary: Glossary, text: Str) -> Bool {
  opaque
  if defined_as(glossary, text) is not none { return true }
  every side in ["after ", "before ", "on or after ", "on or before "] {
    if plain(text).strip_prefix(side) is some(date) { glossary.phrase(date) is none }
  }
}

// "At Christmas" uses the phrase "Christmas".
spec fn defined_as(glossary: Glossary, text: Str) -> Meaning? {
  if glossary.phrase(text) is some(found) { return found.meaning }
  if glossary.phrase(times.without_preposition(plain(text))) is some(found) {
    found.meaning
  } else {
    none
  }
}
