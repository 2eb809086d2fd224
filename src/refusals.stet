// Every reason to refuse a sentence. Its words may have no reading, or two, and neither is guessed
// at. A line gets the first reason that's found, so the order of the checks decides its message.

part of sentences

// ---- Words that have no reading
//
// These are called once reading has failed, and always refuse.

fn refuse_without_verb() -> never {
  refuse("a clue needs \"is\" or \"was\", as in \"the fire is in May\"")
}

fn refuse_without_birth_or_age(person: Str, verb: Str) -> never {
  refuse("expected \"{person} {verb} born ...\", or an age and then \"at\" a listed scene")
}

fn refuse_without_person_and_age(part: Str) -> never {
  refuse("expected a listed person and an age in \"{part}\"")
}

fn refuse_unlisted_subject(name: Str) -> never {
  refuse("\"{name}\" isn't a listed scene or person")
}

fn refuse_unlisted_anchor(name: Str, could_be_date: Bool = false) -> never {
  or_date = if could_be_date { ", or a real date with its year" } else { "" }
  refuse("\"{name}\" isn't a listed scene or birth{or_date}")
}

fn refuse_undefined(text: Str, kind: Str) -> never {
  refuse(
    "can't read \"{text}\" as {kind}. If it's a vague phrase, give its range in a \"define\" line"
  )
}

// ---- Where one clue ends and the next begins
//
// From here on, each check returns if it finds only one reading.

// "June 14, 1912 to 1913" could be one range, or 14 June in either year.
fn refuse_split_dates(parts: [Text]) {
  for at in 1..parts.size {
    part = parts[at]
    if not times.begins_with_year(part) { continue }
    words = parts[at - 1].words().list()
    for cut in 0..words.size {
      start = words[cut..].join(" ")
      if times.looks_like_dates(plain("{start} {part}")) {
        refuse(
          "\"{start}, {part}\" can be read in two ways. For one range, leave out the comma. For two clues, put \"from\" after it"
        )
      }
    }
  }
}

// "On a Friday, Saturday or Sunday" could be three days to choose from, or two clues that clash.
// `groups` has each part's statements.
fn refuse_split_weekdays(parts: [Text], groups: [List<Statement>]) {
  for at in 1..parts.size {
    words = plain(parts[at])
    ends_a_list = words.contains(" or ") and times.without_preposition(words) == words
    if ends_a_list and gives_weekdays(groups[at - 1]) and gives_weekdays(groups[at]) {
      refuse(
        "the comma before \"{parts[at]}\" can be read in two ways. For one list, put \"or\" between all of its days. For two clues, put \"on\" after the comma"
      )
    }
  }
}

fn gives_weekdays(statements: [Statement]) -> Bool {
  statements.any(each => each.fact is :falls(_, :weekdays(_)))
}

// "Friday 14 June to 20 June" could be the Fridays in that range, or say that the 14th was one.
fn refuse_weekday_before_range(glossary: Glossary, event: Size, parts: [Text]) {
  for at, part in parts {
    if phrase_for_part(glossary, without_and(part)) is not none { continue }

    // The range goes on in the next part, in "Friday, June 14, 1912 to 1913".
    rest = if parts.get(at + 1) is some(next) and times.begins_with_year(next) { next } else { "" }
    words = part.words().list()
    for cut in 0..words.size {
      start = words[cut..].join(" ")
      if not [start, "{start} {rest}"].any(text => times.is_range_from_a_day(plain(text))) {
        continue
      }

      lead = if cut > 0 { words[..cut].join(" ") } else { parts.get(at - 1) else continue }
      if ends_with_weekdays(glossary, without_and(lead)) {
        refuse(
          "a weekday just before \"{start}\" can be read in two ways. If the weekday is the {glossary.events[event].kind.name}'s, put \"from\" before the range. Otherwise, leave the weekday out"
        )
      }
    }
  }
}

fn ends_with_weekdays(glossary: Glossary, text: Str) -> Bool {
  last = read_pattern(glossary, text)
    else read_weekday_and_date(glossary, text).map(halves => halves[1].1)
    else read_pattern(glossary, plain(text).trim_prefix("from ").trim_prefix("between "))
  last?.value is some(:weekdays(_))
}

// ---- A date that could be a scene or a phrase

// "During the march" could be a month or a scene, and the year in "before 1912" could be the
// calendar's or a defined one.
fn refuse_unclear_date(glossary: Glossary, subject: Size, text: Str) {
  claim if succeeds { ignores_no_phrase(glossary, text) }

  refuse_if_scene(glossary, subject, text)

  // A phrase is never taken apart, so "the run-up to the wedding" doesn't end at a scene.
  if phrase_for_part(glossary, text) is not none { return }
  for date in times.dates_in(plain(text)) { refuse_if_scene(glossary, subject, date) }
  if glossary.phrase_in(text, :date) is some(found) { refuse_for_phrase(text, "a date", found) }
}

// Each half of "on Monday or Friday the 13th" has to be clear by itself. A scene's name can also
// span the two, starting from the first weekday or the last.
fn refuse_unclear_halves(glossary: Glossary, subject: Size, weekdays: Str, date: Str) {
  claim if succeeds {
    ignores_no_phrase(glossary, weekdays) and ignores_no_phrase(glossary, date)
  }

  refuse_unclear_date(glossary, subject, weekdays)
  refuse_unclear_date(glossary, subject, date)

  refuse_if_scene(glossary, subject, "{weekdays} {date}")
  if plain(weekdays).split_text(" or ") is [_, .., last] {
    refuse_if_scene(glossary, subject, "{last} {date}")
  }
}

// A scene can be dated by its own name, as in "4 July is on 4 July".
fn refuse_if_scene(glossary: Glossary, subject: Size, text: Str) {
  words = plain(text)
  for date in [words[..], times.without_preposition(words)] {
    scene = glossary.event(date) else glossary.event(without_the(date)) else continue
    if scene != subject and glossary.events[scene].kind is :scene {
      refuse(
        "\"{date}\" is both a date and a listed scene. Rename the scene, or write the date another way"
      )
    }
  }
}

// ---- A phrase that would lose its meaning

// A part that's all one phrase has to be a date, whatever its words would mean without it.
fn refuse_amount_as_date(glossary: Glossary, part: Str) {
  if phrase_for_part(glossary, part) is some(found) and found.meaning is not :time(_) {
    refuse_for_phrase(part, "a date", found)
  }
}

// With "a month" defined, "at least a month" could mean the calendar's month or the editor's.
fn refuse_defined_amount(glossary: Glossary, text: Str, kind: Str) {
  claim if succeeds {
    glossary.phrase(text) is none and has_no_phrase_inside(glossary, text)
  }

  if glossary.phrase_in(text, :amount) is some(found) { refuse_for_phrase(text, kind, found) }
}

fn refuse_for_phrase(text: Str, kind: Str, phrase: Phrase) -> never {
  refuse("can't read \"{text}\" as {kind}, since you defined \"{phrase.definition}\"")
}
