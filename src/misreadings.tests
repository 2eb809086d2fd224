// Tries notes that could be taken to say something that the editor didn't mean. Each has to be
// read as she meant it, or be refused.

import random
import time
import ./author
import ./book { Book }
import ./checker { Verdict }
import ./facts { Fact }
import ./helpers
import ./reader { weekday_names }

fn read(lines: [Str]) -> Book? {
  helpers.book_of("years: 1912 to 1916", lines) catch _ { return none }
}

// Some things that a scene could be, and the words that go around one or a list of them.
data Choices { opening: Text, items: List<Text>, closing: Text = "" }

fn choices() -> List<Choices> {
  [
    Choices { opening: "on", items: ["a Monday", "Tuesday", "a Friday", "the weekend"] },
    Choices { opening: "on", items: ["Monday", "Tuesday", "Sunday"], closing: " in June" },
    Choices { opening: "on", items: ["Friday the 13th", "Monday", "Sunday"] },
    Choices { opening: "on", items: ["the 1st", "the 2nd", "3 May", "June 4"] },
    Choices { opening: "in", items: ["May", "June", "1912", "1913"] },
    Choices { opening: "when Ada is", items: ["19", "twenty", "101"] },
    Choices { opening: "", items: ["2", "three", "100"], closing: " days after the ball" },
  ]
}

test "a list of choices never clashes with one of them, however it's punctuated" {
  Choices { opening, items, closing } = choices()[each(0..7)]
  listed = List.filled_by(3, _ => items[each(0..items.size)])
  for (first, second) in [(" or", " or"), (",", " or"), (",", ", or"), (" or", ", or")] {
    list = "{listed[0]}{first} {listed[1]}{second} {listed[2]}"
    for item in listed {
      book = read([
        "scenes: the fire, the ball",
        "person: Ada",
        "define the weekend: Saturday or Sunday",
        "p. 1: the fire is {opening} {list}{closing}",
        "p. 2: the fire is {opening} {item}{closing}",
        "p. 3: Ada is at most 200 at the ball",
      ]) else continue
      expect checker.check(book) is :dates(_)
    }
  }
}

fn facts_in(lines: [Str]) -> List<Fact>? {
  read(lines).map(book => book.clues.map(clue => clue.fact))
}

// Returns the facts of a sentence, in notes that have this other line too.
fn facts_beside(line: Str, sentence: Str) -> List<Fact>? {
  facts_in(["person: Ada", "scene: the fire", line, "p. 1: {sentence}"])
}

test "a comma before a year never changes what a date or a range says" {
  dates = [
    "June 14, 1912", "1 May, 1916", "June, 1913", "February 29, 1913", "June 31, 1912", "1914",
  ]
  (first, last) = (dates[each(0..6)], dates[each(0..6)])
  for words in [
    "on {first}",
    "after {first}",
    "{first} to {last}",
    "on Friday {first} to {last}",
    "from {first} to {last}",
    "between {first} and {last}",
    "on Friday from {first} to {last}",
  ] {
    bare = words.replace(",", "")
    expect facts_beside("define then: {words}", "the fire is then")
      == facts_beside("define then: {bare}", "the fire is then")

    // Only a range with no "from" may be refused for its comma.
    facts = facts_beside("", "the fire is {words}")
    if facts is none and words.contains(" to ") and not words.contains("from ") { continue }
    expect facts_beside("", "the fire is {bare}") == facts
  }
}

fn verdict_on(sentence: Str) -> Verdict? {
  book = try read([
    "scene: the fire",
    "define market day: Friday",
    "define the long weekend: Friday or Saturday or Sunday",
    "p. 1: {sentence}",
  ])
  checker.check(book)
}

test "saying what weekday a range begins on rules out none of its days" {
  opening = each("", "on", "in 1912,", "in June, and on", "on the long weekend on")
  range = each(
    "14 June 1912 to 20 June 1912",
    "June 14, 1912 to June 20, 1912",
    "1912-06-14 to 1913",
    "1912 June 14 to 1912 July",
    "the 14th of June to the 20th of June",
    "JUN. 14TH TO AUGUST",
  )

  meant = verdict_on("the fire is {opening} {range.replace(",", "")}") else panic("it's a range")
  for weekday in ["Friday", "a Friday", "FRIDAY.", "Thursday or Friday", "market day"] {
    for gap in [" ", ", ", " , "] {
      verdict = verdict_on("the fire is {opening} {weekday}{gap}{range}")
      expect verdict is none or verdict == meant
    }
  }
}

// Every place in a sentence where a date or a scene could be written, marked by a star.
const places: [Str; 16] = [
  "the fire is *",
  "the fire is on *",
  "the fire is during *",
  "the fire is on a Monday at *",
  "the fire is on a Monday *",
  "the fire is after *",
  "the fire is on or before *",
  "the fire is a week before *",
  "the fire is on the same day as *",
  "the fire is from *",
  "the fire is from * to December",
  "the fire is between 1912 and *",
  "the fire is in May, and *",
  "Ada was born before *",
  "Ada is 19 in *",
  "* is on 5 May",
]

fn facts_with_scene(name: Str, sentence: Str, definition: Str = "") -> List<Fact>? {
  facts_in(["person: Ada", "scenes: the fire, {name}", definition, "p. 1: {sentence}"])
}

test "a clue about a scene says the same whatever the scene is called" {
  name = each("the march", "the 1913 march", "the 13th", "May", "Sunday", "1914", "4 July 1912")
  for place in places {
    facts = facts_with_scene(name, place.replace("*", name)) else continue
    expect facts_with_scene("the ball", place.replace("*", "the ball")) == facts
  }
}

test "a scene that's called by the words of any date is never read as one, even a defined one" {
  var rng = random.new(each(0..60))
  day = author.plus(helpers.date("1912-01-01"), rng.below(1500), :day)
  (weekday, date) = (author.weekday_part(edit rng, day), author.date_part(edit rng, day))
  for name in [
    weekday.range,
    weekday.opening + weekday.range,
    date.range,
    date.opening + date.range,
    "{weekday.range} {date.opening}{date.range}",
    "on {weekday.range} {date.range}",
    "the feast",
  ] {
    for definition in ["", "define {name}: 25 December", "define during {name}: 25 December"] {
      for place in places {
        facts = facts_with_scene(name, place.replace("*", name), definition) else continue
        expect facts_with_scene("the ball", place.replace("*", "the ball")) == facts
      }
    }
  }
}

test "a scene is never read as one of a list of weekdays" {
  name = each("Friday", "a Friday", "Friday the 13th", "Friday in June")
  list = each("Monday or {name}", "{name} or Monday", "Sunday or {name} or Monday")
  expect facts_with_scene(name, "the fire is on {list}") is none
}

test "a date is never taken for a scene that's called \"the\" and that date" {
  date = each("March", "1913 March", "Sunday", "1914", "4th of July")
  for place in places {
    facts = facts_with_scene("the {date}", place.replace("*", date)) else continue
    expect facts_with_scene("the ball", place.replace("*", date)) == facts
  }
}

test "no definition changes what a month or a weekday means" {
  months = time.month_names.flat_map(name => ["{name}", "{name[..3]}"])
  for name in months + weekday_names.map(name => "{name}") {
    meant = facts_beside("", "the fire is during {name}") else panic("it's a date")
    for article in ["", "the ", "a ", "The ", "A "] {
      for spelling in [name, name.upper_ascii(), name.lower_ascii(), "{name}."] {
        line = "define {article}{spelling}: 3 June 1912 to 9 June 1912"
        for words in [name, "{article}{spelling}"] {
          facts = facts_beside(line, "the fire is during {words}")
          expect facts is none or facts == meant
        }
      }
    }
  }
}

test "an age that has a defined phrase in it means that phrase's range" {
  (opening, closing) = (each("", "at least", "at most"), each("", "years old", "year old"))
  number = each("twenty", "20", "a")
  phrase = each(number, "{number} {closing}")
  facts = facts_beside(
    "define {phrase}: 19 to 21 years old",
    "Ada is {opening} {number} {closing} at the fire",
  )
  expect facts is none or facts == facts_beside("", "Ada is 19 to 21 at the fire")
}

// `words` count from the fire. They have to mean this phrase's range, or get the notes refused.
fn expect_heeded(phrase: Str, words: Str) {
  facts =
    facts_beside("define {phrase}: 500 to 600 days", "Ada was born {words} the fire") else return
  side = if words.ends_with("before") { "before" } else { "after" }
  expect facts == facts_beside("", "Ada was born 500 to 600 days {side} the fire")
}

test "a defined length of time is never ignored, whichever words around it are in its phrase" {
  var rng = random.new(each(0..300))
  from = helpers.date("1912-06-01")
  date = author.plus(from, rng.below(5) - 2, author.Measure.all[rng.below(5)])
  part = author.elapsed_part(edit rng, date, 0, "the fire", from)
  words = (part.range + part.closing).trim_suffix(" the fire")
  for whole in [part.range, words, words.trim_suffix(" as")] {
    for phrase in [whole, whole.trim_prefix("on "), whole.trim_prefix("on ").trim_prefix("the ")] {
      expect_heeded(phrase, words)
      expect_heeded("{phrase.upper_ascii()}.", words)
    }
  }
}

test "a defined length of time is never ignored for want of its \"a\" or \"the\"" {
  unit = each(author.Measure.all).name
  for article in ["a", "the"] {
    for spelling in ["{unit}", unit.upper_ascii(), "{unit}."] {
      for phrase in [spelling, "{article} {spelling}"] {
        expect_heeded(phrase, "{article} {unit} after")
        expect_heeded(phrase, "{article} {unit} before")
      }
    }
  }
}

test "a defined date never means the calendar's, whatever word leads to it" {
  var rng = random.new(each(0..60))
  day = author.plus(helpers.date("1912-01-01"), rng.below(1500), :day)
  var date = author.date_part(edit rng, day).range
  for opening in ["on or ", "after ", "before ", "from "] { date = date.trim_prefix(opening) }
  defined = "define {date}: 1 May to 2 May"
  for opening in ["", "in", "from", "after", "before", "on or after", "ON OR BEFORE", "after the"] {
    for lead in ["", "on a Friday", "in May, and"] {
      other = "define then: {opening} {date}"
      for (definitions, words) in [
        (defined, "{opening} {date}"),
        ("{defined}\n{other}", "then"),
        ("{other}\n{defined}", "then"),
      ] {
        facts = facts_beside(definitions, "Ada was born {lead} {words}") else continue
        expect facts_beside("", "Ada was born {lead} from 1 May to 2 May") == facts
      }
    }
  }
}
