// Tries the whole way from notes to report against brute force, on made-up books. Their years,
// dates, numbers, definitions, pages and order of lines all vary. One scene can be anywhere in the
// book's years, while the other and the birth are each kept to a few days.

import random { Rng }
import time { Date }
import ./author { Meaning, Part, one_of, plus }
import ./book { Book }
import ./checker
import ./helpers { dates_in_years }
import ./notes { BadNotes, Mistake }
import ./reader
import ./report
import ./sheet

const names: [Str; 3] = ["the fire", "the night before Ada is found", "Ada's birth"]
const birth = 2

// `wording` is how a report should quote it.
data Clue { subject: Size, wording: Text, meaning: Meaning, is_one_date: Bool = false }

// A line of the notes, with its clues and the lines that define their phrases.
data Line { text: Text, page: Int = 0, clues: List<Clue> = [], definitions: List<Text> = [] }

// `days` has the days that brute force tries for each event.
data Story { years: Text, truth: List<Date>, days: List<List<Date>>, lines: List<Line> = [] }

// Leans toward the ends of months, and February most of all.
fn date_in(edit rng: Rng, year: Int) -> Date {
  first = Date.of(year, [2, 3, 1, 1 + rng.below(12), 1 + rng.below(12)][rng.below(5)], 1)
  date = plus(
    first else panic("no such year"),
    if rng.below(2) == 0 { rng.below(31) } else { rng.below(4) - 2 },
    :day,
  )
  if date.year == year { date } else { plus(date, 1, :year) }
}

// Adds `slips` more sentences, each of which is about a slightly different timeline.
fn made_up(seed: Int, slips: Int = 0) -> Story {
  var rng = random.new(seed)
  first = [1899, 1911, 1999, 300 + rng.below(9500)][rng.below(4)] + rng.below(2)
  last = first + rng.below(3)
  fire = date_in(edit rng, first + rng.below(last - first + 1))
  near = plus(fire, rng.below(5) - 2, author.Measure.all[rng.below(5)])
  night = if first <= near.year <= last and rng.below(3) > 0 {
    near
  } else {
    date_in(edit rng, last)
  }

  // A slip about a newborn can be on either side of the birth.
  born = if slips > 0 and rng.below(4) == 0 {
    plus(night, rng.below(5) - 2, :day)
  } else if rng.below(2) == 0 {
    plus(night, -rng.below(99), :year)
  } else {
    date_in(edit rng, first - 1 - rng.below(30))
  }

  in_years = dates_in_years(first, last)
  years = if first == last {
    first.zero_pad(4)
  } else {
    "{first.zero_pad(4)} to {last.zero_pad(4)}"
  }

  var story = Story { years, truth: [fire, night, born], days: [in_years, in_years, []] }
  story.keep_near_the_truth(edit rng, rng.below(2))
  story.keep_near_the_truth(edit rng, birth)
  for _ in 0..1 + rng.below(3) { story.add_sentence(edit rng) }
  for _ in 0..slips {
    story.truth = [fire, night, born].map(date => {
      plus(date, rng.below(5) - 2, author.Measure.all[rng.below(5)])
    })

    story.add_sentence(edit rng)
  }

  for text in story.lines.flat_map(line => line.definitions)
      + ["years: {years}", "# p. 1: the fire is on 31 June", "", "define never used: 3 days"] {
    story.lines.push(Line { text })
  }

  story.lines.push(Line { text: "scenes: {names[0]}, {names[1]}" })
  story.lines.push(Line { text: "person: Ada" })
  rng.shuffle(edit story.lines)
  story
}

fn Story.keep_near_the_truth(edit self, edit rng: Rng, subject: Size) {
  first = plus(@truth[subject], -rng.below(3), :day)
  last = plus(@truth[subject], rng.below(3), :day)
  @days[subject] = first.through(last).filter(day => subject == birth or @days[subject].has(day))

  wording = "{names[subject]} is from {first} to {last}"
  meaning = Meaning.period((first.year, first.month, first.day), (last.year, last.month, last.day))
  @lines.push(Line { text: "p. 0: {wording}", clues: [Clue { subject, wording, meaning }] })
}

// Returns a part's words, and what a report adds to them. Sometimes it defines a phrase for them.
fn Line.words_for(edit self, edit rng: Rng, part: Part) -> (Text, Text) {
  if part.definition is some(range) and rng.below(3) == 0 {
    phrase = "some time or other {@page} {@definitions.size}"
    @definitions.push("define {phrase}: {range}")
    return (part.opening + phrase + part.closing, " ({phrase}: {range})")
  }

  (part.opening + part.range + part.closing, "")
}

// "In June, 1910 to 1912" and "on a Friday, 14 June to 20 June" are refused, since each can be read
// in two ways.
fn Line.would_run_into(self, part: Part, words: Str) -> Bool {
  match @clues.last()?.meaning {
    some(:season(_, _)) => part.meaning is :period(_, _)
      and words.cut(' ').0.to_int() is not none
      and words.find(' ') == 4
    some(:weekdays(_)) => part.meaning is :period(_, _) | :season(_, _)
      and not @text.ends_with(" and")
      and opens_with_a_day(words)
    else => false
  }
}

fn opens_with_a_day(range: Str) -> Bool {
  (first, some(_)) = range.cut_text(" to ") else return false

  // Four digits are a year's.
  not first.starts_with("from ") and first.bytes.count(byte => byte.is_digit()) is not 0 | 4
}

fn Story.add_sentence(edit self, edit rng: Rng) {
  subject = rng.below(3)
  date = @truth[subject]
  verb = one_of(edit rng, ["is", "was"])
  var line = Line { text: "", page: 10 * rng.below(90) + @lines.size }
  if subject != birth and rng.below(6) == 0 {
    part = author.age_part(edit rng, date, birth, @truth[birth])
    (age, aside) = line.words_for(edit rng, part)
    line.text = "Ada {verb} {age} {one_of(edit rng, ["at", "during"])} {names[subject]}"
    line.clues.push(Clue { subject, wording: line.text + aside, meaning: part.meaning })
  } else {
    opening = if subject == birth { "Ada {verb} born" } else { "{names[subject]} {verb}" }
    line.text = opening
    for at in 0..1 + rng.below(3) {
      if at > 0 { line.text += one_of(edit rng, [",", ", and"]) }
      for part in @parts_about(edit rng, subject) {
        (bare, aside) = line.words_for(edit rng, part)
        words = if line.would_run_into(part, bare) { "from {bare}" } else { bare }
        line.text += " {words}"
        line.clues.push(Clue {
          subject,
          wording: "{opening} {words}{aside}",
          meaning: part.meaning,
          is_one_date: part.is_one_date and aside.is_empty(),
        })
      }
    }
  }

  line.text = "p. {line.page}: {line.text}"
  @lines.push(line)
}

// Returns what goes between two commas.
fn Story.parts_about(self, edit rng: Rng, subject: Size) -> List<Part> {
  date = @truth[subject]
  anchor = (subject + 1 + rng.below(2)) % 3
  match rng.below(if subject == birth { 7 } else { 8 }) {
    0 => [author.weekday_part(edit rng, date)]
    1 if rng.below(3) == 0 => [
      author.weekday_part(edit rng, plus(date, rng.below(2), :day)),
      author.one_date_part(edit rng, date),
    ]
    1 => [author.weekday_part(edit rng, date), author.date_part(edit rng, date)]
    2 | 3 => [author.date_part(edit rng, date)]
    4..=6 => [author.elapsed_part(edit rng, date, anchor, names[anchor], @truth[anchor])]
    else => [
      Part { ..author.age_part(edit rng, date, birth, @truth[birth]), opening: "when Ada is " },
    ]
  }
}

fn Clue.is_true(self, timeline: [Date]) -> Bool { @meaning.is_true(timeline[@subject], timeline) }

fn Story.timelines(self, clues: [Clue]) -> List<[Date; 3]> {
  var found = List<[Date; 3]>()
  for fire in @days[0] {
    for night in @days[1] {
      for born in @days[birth] {
        timeline = [fire, night, born]
        if clues.all(clue => clue.is_true(timeline)) { found.push(timeline) }
      }
    }
  }

  found
}

// Returns the days that each event is on, in the timelines that fit.
fn Story.possible_days(self, clues: [Clue]) -> List<List<Date>> {
  timelines = @timelines(clues)
  List.filled_by(3, event => Set.of(timelines.map(timeline => timeline[event])).keys().sorted())
}

// Finds the clue that a report's line quotes, which has to have the right page and line.
fn Story.quoted(self, quote: Str) -> Clue {
  for at, line in @lines {
    for clue in line.clues {
      if quote == "  p. {line.page}: {clue.wording} [line {at + 1}]" { return clue }
    }
  }

  panic("the notes don't say {quote}")
}

fn notes_of(lines: [Line]) -> Text { lines.map(line => line.text).join("\n") }

// Returns whether the clues fit.
fn agrees_with_brute_force(story: Story) -> Bool {
  book = notes.read_book(notes_of(story.lines))
  printed = report.write(book, checker.check(book), true)

  var written = List<(Int, Int, Text)>()
  for at, line in story.lines {
    for clue in line.clues { written.push((line.page, at + 1, clue.wording)) }
  }

  expect book.clues.map(clue => (clue.page, clue.line, clue.wording)) == written

  possible = story.possible_days(story.lines.flat_map(line => line.clues))
  if possible[0].is_empty() {
    expect printed.starts_with("With every scene in {story.years}, ")
    expect story.possible_days(printed.lines()[1..].map(line => story.quoted(line)))[0].is_empty()
    return false
  }

  paragraphs = reader.read_paragraphs(printed)
  expect paragraphs.size == 3
  for event, days in possible {
    expect paragraphs.has(reader.Paragraph {
      name: names[event],
      count: days.size,
      days,
      rest: none,
    })
  }

  true
}

test "any book agrees with brute force" (seed: u32) { _ = agrees_with_brute_force(made_up(seed)) }

test "a thousand books agree with brute force, and both verdicts are common" {
  set_time_limit(120s)
  fitting = List.filled_by(1000, seed => seed).count(seed => agrees_with_brute_force(made_up(seed)))
  expect 300 < fitting < 700
}

test "a clue is refused once its phrase's definition is taken away" {
  for seed in 0..200 {
    story = made_up(seed)
    for at, line in story.lines {
      for definition in line.definitions {
        without = notes_of(story.lines.map(each => if each.text == definition {
          Line { text: "" }
        } else {
          each
        }))

        expect notes.read_book(without) fails BadNotes {
          mistakes: [Mistake { line: some(number), .. }],
        } and number == at + 1
      }
    }
  }
}

test "a stray word anywhere in a clue is reported on its line, and never skipped" {
  for seed in 0..40 {
    story = made_up(seed)
    for at, line in story.lines {
      if line.clues.is_empty() { continue }
      words = line.text.words().list()
      for gap in 0..=words.size {
        var lines = copy story.lines
        stray = ["not", "about", "perhaps,", "or"][(seed + gap) % 4]
        lines[at].text = "{words[..gap].join(" ")} {stray} {words[gap..].join(" ")}"
        expect notes.read_book(notes_of(lines)) fails BadNotes {
          mistakes: [Mistake { line: some(number), .. }],
        } and number == at + 1
      }
    }
  }
}

test "capitals, spacing and curly apostrophes change no fact" (seed: u32) {
  typed = notes_of(made_up(seed).lines)
  retyped = typed.upper_ascii().replace(" ", " \u{a0}").replace("'", "’").replace("\n", "\t\r\n")
  (book, other) = (notes.read_book(typed), notes.read_book(retyped))
  expect other.years == book.years
  expect other.clues.map(clue => (clue.page, clue.line, clue.fact))
    == book.clues.map(clue => (clue.page, clue.line, clue.fact))
}

// ---- Queries

// `place` is a clue's page, line and place in its sentence. `quote` is how a sheet should give it.
data Noted { group: Int, place: (Int, Int, Int), quote: Text, clue: Clue }

// Marks some lines, and returns the clues in the order that they should be taken. Brute force
// assumes the clues on page 0, so those are sure.
fn Story.mark_lines(edit self, edit rng: Rng) -> List<Noted> {
  var noted = List<Noted>()
  for at, edit line in @lines {
    if line.clues.is_empty() { continue }
    group = if line.page == 0 { 0 } else { rng.below(3) }
    line.text.insert("p. {line.page}".size, ["!", "", "?"][group])
    for place, clue in line.clues {
      quote = "p. {line.page}: {clue.wording} [line {at + 1}]"
      noted.push(Noted { group, place: (line.page, at + 1, place), quote, clue })
      if clue.is_one_date and line.clues.get(place - 1)?.meaning is some(:weekdays(_)) {
        noted.swap(noted.size - 2, noted.size - 1)
      }
    }
  }

  noted.sorted_by(each => (each.group, each.place.0, each.place.1))
}

// Returns the choices that a sheet should give for a clue, or none if it should give days.
fn choices_for(clue: Clue, timelines: [[Date; 3]]) -> List<Text>? {
  match clue.meaning {
    :weekdays(_) => reader.weekday_names
      .filter(name => timelines.any(timeline => {
        reader.weekday_names[timeline[clue.subject].weekday() - 1] == name
      }))
      .map(name => "{name}")
    :day_of_month(_) | :season(_, _) | :period(_, _) => none
    :age(person, amount) => {
      ages = timelines.map(timeline => author.age_on(timeline[person], timeline[clue.subject]))
      nearest(ages, age => age < amount.least)
        .map(age => if age < 0 { "not yet born" } else { "aged {age}" })
    }
    :elapsed(anchor, direction, measure, amount) => {
      pairs = Set.of(timelines.map(timeline => (timeline[anchor], timeline[clue.subject]))).keys()
      near = direction * amount.least * (measure.days + measure.months)

      // No possible distance is one that the clue allows, so its near end tells the sides apart.
      if measure.days > 0 {
        distances = pairs.map(((from, date)) => time.days_between(from, date))
        return nearest(distances, days => days < near)
          .map(days => in_own_unit(F64(days), measure, pairs) else days_text(days))
      }

      starts = pairs.flat_map(((from, date)) => month_ranges(from, date))
      nearest(starts, start => start < near)
        .map(start => in_own_unit(F64(start) + 0.5, measure, pairs) else months_text(start))
    }
  }
}

// Rounds a number of days or months, if some pair of dates is exactly that far apart.
fn in_own_unit(distance: F64, measure: author.Measure, pairs: [(Date, Date)]) -> Text? {
  units = distance / F64(measure.days + measure.months)
  if measure is :day | :month or units.abs() < 1.0 { return none }
  count = units.round().to_int() else panic("it's in the calendar")
  if not pairs.any(((from, date)) => date == plus(from, count, measure)) { return none }
  "{count.abs().with_noun(measure.name).replace(",", "")} {if distance < 0.0 { "before" } else { "after" }}"
}

fn nearest(numbers: [Int], is_below: fn(Int) -> Bool) -> List<Int> {
  [numbers.filter(n => is_below(n)).max(), numbers.filter(n => not is_below(n)).min()].filter_map(
    n => n
  )
}

// Returns where each one-month range starts that has `date` in it.
fn month_ranges(from: Date, date: Date) -> List<Int> {
  months = (date.year - from.year) * 12 + date.month - from.month
  [months - 1, months].filter(n => plus(from, n, :month) <= date <= plus(from, n + 1, :month))
}

fn days_text(days: Int) -> Text {
  if days == 0 { return "the same day" }
  "{days.abs()} {if days.abs() == 1 { "day" } else { "days" }} {if days < 0 { "before" } else { "after" }}"
}

fn months_text(start: Int) -> Text {
  (one, other) = (start.abs(), (start + 1).abs())
  "{min(one, other)} to {max(one, other)} months {if start < 0 { "before" } else { "after" }}"
}

// Writes a suggestion as the editor would, in place of its clue.
fn reworded(clue: Clue, choice: Str) -> Text {
  subject = names[clue.subject]
  match clue.meaning {
    :elapsed(anchor, _, _, _) if choice == "the same day" =>
      "{subject} is on the same day as {names[anchor]}"
    :elapsed(anchor, _, _, _) => "{subject} is {choice} {names[anchor]}"
    :age(_, _) if choice == "not yet born" => "{subject} is before Ada's birth"
    :age(_, _) => "Ada is {choice.trim_prefix("aged ")} at {subject}"
    else => "{subject} is on a {choice}"
  }
}

// Returns the sheet.
fn sheet_agrees_with_brute_force(seed: Int) -> Text {
  var story = made_up(seed, slips: 4), rng = random.new(seed)
  noted = story.mark_lines(edit rng)

  // Each queried clue comes with those that were kept before it.
  var timelines = story.timelines([]), kept = List<Noted>(), queried = List<(Noted, List<Noted>)>()
  for next in noted {
    if timelines.any(timeline => next.clue.is_true(timeline)) {
      timelines.retain(timeline => next.clue.is_true(timeline))
      kept.push(next)
    } else {
      queried.push((next, copy kept))
    }
  }

  book = notes.read_book(notes_of(story.lines))
  printed = report.write_sheet(sheet.draw_up(book), true)
  kept_book = Book {
    ..book,
    clues: book.clues.filter(clue => kept.any(each => each.quote == quote_of(clue))),
  }

  usual = report.write(kept_book, checker.check(kept_book), true)
  if queried.is_empty() {
    expect printed == usual
    return printed
  }

  (top, some(rest)) =
    printed.cut_text("\n\nWith the queried clues set aside:\n") else panic("no dates")
  expect rest == usual
  paragraphs = top.split_text("\n\n")
  count = queried.size.with_noun("query", "queries")
  expect paragraphs[0] == "With every scene in {story.years}, {count} in {noted.size} clues."
  expect paragraphs.size == 1 + queried.size
  for at, (slip, earlier) in queried.sorted_by(((slip, _)) => slip.place) {
    lines = paragraphs[1 + at].lines()
    expect lines[0] == "Query {at + 1}: {slip.quote}"

    // A clue that's written twice in one sentence is quoted once at most.
    quotes = lines.filter_map(line => line.strip_prefix("  against "))
    against =
      quotes.map(quote => earlier.first_where(each => each.quote == quote) else panic("not kept"))
    expect against.map(each => each.place).is_sorted()
    expect story.timelines([slip.clue] + against.map(each => each.clue)).is_empty()

    suggestion = lines[1 + quotes.size..].map(line => line[2..])
    choices = choices_for(slip.clue, timelines) else {
      days = Set.of(timelines.map(timeline => timeline[slip.clue.subject])).keys().sorted()
      expect reader.read_paragraphs("\n\n{suggestion.join("\n")}")
        == [reader.Paragraph { name: "could be", count: days.size, days, rest: none }]
      continue
    }

    expect not choices.is_empty() and suggestion == ["could be: {choices.join(" or ")}"]
    for choice in choices {
      mended = notes.read_book("{notes_of(story.lines)}\np. 1: {reworded(slip.clue, choice)}")
      expect checker.can_all_be_true(book, kept_book.clues + mended.clues.last_items(1))
    }
  }

  printed
}

fn quote_of(clue: book.Clue) -> Text { "p. {clue.page}: {clue.wording} [line {clue.line}]" }

test "any book's sheet agrees with brute force" (seed: u32) {
  _ = sheet_agrees_with_brute_force(seed)
}

test "300 sheets agree with brute force, and have every kind of suggestion" {
  set_time_limit(120s)
  sheets = List.filled_by(300, seed => sheet_agrees_with_brute_force(seed))
  suggestions = sheets.flat_map(
    text => text.lines().filter(line => line.starts_with("  could be")).map(line => "{line}")
  )
  for words in [
    "day or ", "possible days", "aged", "not yet born", "the same day", "days after or",
    "days before", "months after", "months before", "weeks after", "weeks before", "fortnight",
    "years after", "years before",
  ] {
    expect suggestions.any(line => line.contains(words))
  }
}
