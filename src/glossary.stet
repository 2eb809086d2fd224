// The names and phrases that the editor has declared. A clue can use no others, so a misspelled
// scene or an undefined phrase is a mistake in the notes and never a guess.

import unicode
import ./amounts { Measure, Span }
import ./book { Event }
import ./gaps { Gap }
import ./patterns { Pattern }
import ./times

// Why a line of the notes can't be used.
pub data Unreadable { reason: Text }

pub fn refuse(reason: Str) -> never { fail Unreadable { reason } }

pub type Meaning = span(Span) | age(Gap) | time(Pattern)

// `definition` is as the editor wrote it, for a report to quote.
pub data Phrase { meaning: Meaning, definition: Text }

// What some words are read as: a clue's length of time or age, a clue's date, or a definition's
// range, which may be any of those.
pub type Role = amount | date | range

// A person's name stands for their birth.
type Name = event(Size) | person(birth: Size)

pub type Glossary {
  pub readonly events: List<Event> = [],
  names: Map<Text, Name> = Map(),
  pub readonly phrases: Map<Text, Phrase> = Map(),
  phrase_keys_in_ranges: Set<Text> = Set(),  // Defining one of these would make a range unclear.
}

// Whether `meaning` is what the range in a definition says.
pub spec fn says_range(range: Str, meaning: Meaning) -> Bool {
  opaque
  match meaning {
    :span(span) => amounts.says_span(plain(range), span)
    :age(age) => amounts.says_age(plain(range), age)
    :time(pattern) => times.says_pattern(plain_dates(range), pattern)
  }
}

pub fn Glossary.new() -> Glossary { Glossary {} }

// Returns text in the form that it's read in. Case, spacing, the shape of an apostrophe and a full
// stop after a word make no difference.
pub fn plain(text: Str) -> Text {
  unicode.name_key(text).replace("’", "'").words().map(word => word.trim_suffix(".")).join(" ")
}

// A definition has only one range, so a comma before a year can only be inside a date.
fn plain_dates(range: Str) -> Text {
  var joined = ""
  for at, piece in range.split_text(", ") {
    if at > 0 {
      joined.add(if times.begins_with_year(piece) { " " } else { ", " })
    }

    joined.add(piece)
  }

  plain(joined)
}

pub fn without_the(text: Str) -> Text { plain(text).trim_prefix("the ") }

// The key of a phrase in `phrases`.
pub fn phrase_key(phrase: Str) -> Text { without_the(phrase) }

// The key of a scene, a birth or a person in `names`. A name keeps its "the" if it would be a date
// without it, so that "March" isn't "the march".
fn listed_key(name: Str) -> Text {
  bare = without_the(name)
  if times.parse_pattern(bare) is none { bare } else { plain(name) }
}

// Returns the keys of the phrases that would be ignored if `text` were given its built-in meaning.
// They're like the "a month" in "at least a month", the "twenty" in "twenty years old" and the
// "1912" in "before 1912".
fn phrase_keys_in(text: Str, role: Role) -> List<Text> {
  words = plain(text)
  amount = words.strip_prefix("at least ")
    else words.strip_prefix("at most ")
    else times.without_preposition(words)
  age = amounts.without_years_old(amount)
  date = times.without_opening(words)

  // A key drops one "the". Dropping another here keeps a doubled one from hiding a phrase.
  match role {
    :amount => [text, without_the(amount), without_the(age)].map(phrase_key)
    :date => [date, without_the(date)].map(phrase_key)
    :range => [text, amount, age, date, without_the(date)].map(phrase_key)
  }
}

pub fn Glossary.add_scene(edit self, name: Str) {
  claim if succeeds { @has_scene(name) }
  claim if succeeds {
    @events == old @events + [Event { name, kind: :scene }] and @event(name) == old @events.size
  }

  claim keeps_names(old self, self) and identical(@phrases, old @phrases)

  @add_name(name, :event(@events.size))
  @events.push(Event { name, kind: :scene })
}

pub fn Glossary.add_person(edit self, name: Str) {
  claim if succeeds { @has_person(name) }
  claim if succeeds {
    @events == old @events + [Event { name: "{name}'s birth", kind: :birth }]
      and @birth_of(name) == old @events.size
      and @event("{name}'s birth") == old @events.size
  }

  claim keeps_names(old self, self) and identical(@phrases, old @phrases)

  birth = "{name}'s birth"
  @add_name(name, :person(@events.size))
  @add_name(birth, :event(@events.size))
  @events.push(Event { name: birth, kind: :birth })
}

// Whether a name stands for a scene that a report calls by that name.
pub spec fn Glossary.has_scene(self, name: Str) -> Bool {
  opaque
  @event(name) is some(number)
    and @events.get(number) is some(event)
    and event.name == name
    and event.kind is :scene
}

pub spec fn Glossary.has_person(self, name: Str) -> Bool {
  opaque
  @birth_of(name) is some(number)
    and @events.get(number) is some(event)
    and event.name == name + "'s birth"
    and event.kind is :birth
}

// A name never comes to stand for something else.
pub spec fn keeps_names(before: Glossary, after: Glossary) -> Bool {
  before.events.is_prefix_of(after.events)
    and every name, meaning in before.names { after.names.get(name) == meaning }
}

fn Glossary.add_name(edit self, name: Str, meaning: Name) {
  key = listed_key(name)
  if key.is_empty() { refuse("a name is missing") }
  if @names.has(key) { refuse("\"{name}\" is already listed") }
  @names[key] = meaning
}

pub fn Glossary.define(edit self, phrase: Str, range: Str) {
  // The phrase was new, and now means its range.
  claim if succeeds {
    (old self).phrase(phrase) is none
      and @phrase(phrase) is some(found)
      and says_range(range, found.meaning)
  }

  claim keeps_names(old self, self)

  // No other phrase gains a meaning, or changes its own.
  claim every other: Text {
    if fails or other != phrase_key(phrase) { @phrases.get(other) == (old @phrases).get(other) }
  }

  range_keys = phrase_keys_in(plain_dates(range), :range)
  meaning = @check_definition(phrase, range, range_keys)
  @phrases[phrase_key(phrase)] = Phrase { meaning, definition: "{phrase}: {range}" }
  @phrase_keys_in_ranges.extend(range_keys)
}

fn parse_meaning(range: Str) -> Meaning? {
  claim if result is some(meaning) { says_range(range, meaning) }

  text = plain(range)
  if text.ends_with(" old") { return :age(try amounts.parse_age(text)) }
  if amounts.parse_span(text) is some(span) { return :span(span) }
  :time(try times.parse_pattern(plain_dates(range)))
}

// Finds a scene, or a birth by a name such as "Ada's birth".
pub fn Glossary.event(self, name: Str) -> Size? {
  if @names.get(listed_key(name)) is some(:event(event)) { event } else { none }
}

pub fn Glossary.birth_of(self, person: Str) -> Size? {
  if @names.get(listed_key(person)) is some(:person(birth)) { birth } else { none }
}

pub fn Glossary.phrase(self, text: Str) -> Phrase? { @phrases.get(phrase_key(text)) }

// Finds a phrase that would be ignored if `text` were given its built-in meaning.
pub fn Glossary.phrase_in(self, text: Str, role: Role) -> Phrase? {
  for key in phrase_keys_in(text, role) {
    if @phrases.get(key) is some(found) { return found }
  }

  none
}

// ---- Refusing a definition

// Returns what the range means, unless there's a reason to refuse the definition.
fn Glossary.check_definition(self, phrase: Str, range: Str, range_keys: [Text]) -> Meaning {
  key = phrase_key(phrase)
  if key.is_empty() or phrase.contains(", ") {
    refuse("a phrase needs some words, and can't have a comma")
  }

  if @phrases.has(key) { refuse("\"{phrase}\" is already defined") }
  if times.is_month_or_weekday(key.trim_prefix("a ")) {
    refuse("\"{phrase}\" could be taken for a month or a weekday, so rename it")
  }

  // A range has its built-in meaning, so it would ignore a phrase from an earlier or a later line.
  if range_keys.any(each => @phrases.has(each)) or @phrase_keys_in_ranges.has(key) {
    refuse("a phrase can't be both defined and used as another phrase's range")
  }

  meaning = parse_meaning(range) else refuse(
    "\"{range}\" isn't a range like \"2 to 5 weeks\", \"20 to 29 years old\" or \"June to August\""
  )

  if meaning is :span(_) { refuse_unusable_length(phrase) }
  meaning
}

// A clue's length of time is all that comes before its "after" or "before". These phrases wouldn't
// be found there, so the clues that they were meant for would keep their built-in meaning.
fn refuse_unusable_length(phrase: Str) {
  reason = match plain(phrase).words().list() {
    [.., last] if last is "after" | "before" =>
      "a length of time doesn't include its \"{last}\", so leave that word off \"{phrase}\""
    [.., "same", "day"] | [.., "same", "day", "as"] => "\"the same day\" is always exact, so give \"{phrase}\" a name that can go before \"after\" or \"before\""
    [unit] if Measure.from_name(unit) is not none =>
      "\"{phrase}\" isn't a whole length of time, so put \"a\" or \"the\" before it"
    else => return
  }

  refuse(reason)
}
