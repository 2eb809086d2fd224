import time
import ./author
import ./glossary { Unreadable }
import ./helpers { dates_in_years, period }

const fire = 0
const wedding = 1
const night = 2
const ada = 3

fn sample() -> Glossary {
  var glossary = Glossary.new()
  for name in ["the fire", "the wedding", "the night before Ada is found"] {
    glossary.add_scene(name)
  }

  glossary.add_person("Ada")
  glossary.define("a few weeks", "2 to 5 weeks")
  glossary.define("a month", "28 to 31 days")
  glossary.define("in her twenties", "20 to 29 years old")
  glossary.define("Christmas", "25 December")
  glossary
}

fn facts_in(sentence: Str) -> List<Fact> {
  read_sentence(sample(), sentence).map(each => each.fact)
}

fn wordings(sentence: Str) -> List<Text> {
  read_sentence(sample(), sentence).map(each => each.wording)
}

fn wedding_from_fire(least: Int?, most: Int?) -> List<Fact> {
  [:follows(wedding, fire, :elapsed(:days, least, most))]
}

fn refusal(sentence: Str) -> Text {
  _ = facts_in(sentence) catch e { return e.reason }
  ""
}

test "the spec's sentence is four statements" {
  sentence =
    "the wedding is on a Saturday in June, three weeks after the fire, when Ada is nineteen"
  expect wordings(sentence) == [
    "the wedding is on a Saturday",
    "the wedding is in June",
    "the wedding is three weeks after the fire",
    "the wedding is when Ada is nineteen",
  ]

  expect facts_in(sentence) == [
    :falls(wedding, :weekdays([:saturday])),
    :falls(wedding, times.parse_pattern("june") else panic("it's a month")),
    :follows(wedding, fire, :elapsed(:days, 21, 21)),
    :follows(wedding, ada, :age(19, 19)),
  ]
}

test "the order of two events" {
  expect facts_in("the wedding is after the fire") == wedding_from_fire(1, none)
  expect facts_in("the wedding is before the fire") == wedding_from_fire(none, -1)
  expect facts_in("the wedding is on or after the fire") == wedding_from_fire(0, none)
  expect facts_in("the wedding is on or before the fire") == wedding_from_fire(none, 0)
  expect facts_in("the wedding is on the same day as the fire") == wedding_from_fire(0, 0)
  expect facts_in("The Wedding WAS the day before the fire") == wedding_from_fire(-1, -1)
}

test "only a length of time has a measure, and a phrase has its definition's" {
  parts = [
    "in June",
    "14 days after the fire",
    "at least 2 weeks before the fire",
    "after the fire",
    "a few weeks after the fire",
    "a month after the fire",
    "2 years after Ada's birth",
    "when Ada is 2 years old",
  ]

  expect read_sentence(sample(), "the wedding is {parts.join(", ")}").map(each => each.measure)
    == [none, :day, :week, none, :week, :day, :year, none]
}

test "a weekday waits if the very next statement is one date" {
  (parts, waits) = each(
    ("on Friday 15 June, on a Monday", [true, false, false]),
    ("on Friday, and on June 15, 1912, on 1 May", [true, false, false]),
    ("on Friday Saturday, 15 June", [false, true, false]),
    ("on a Monday, on Friday 15 June", [false, true, false]),
    ("on Friday at Christmas, on 15 June", [false, false, false]),
  )

  expect read_sentence(sample(), "the fire is {parts}").map(each => each.waits_for_date) == waits
}

test "an \"and\" after a comma can be in capitals, like any other word" {
  expect facts_in("THE FIRE IS IN MAY, AND ON A MONDAY")
    == facts_in("the fire is in May, on a Monday")
}

test "births and ages" {
  expect facts_in("Ada is at least 18 at the fire") == [:follows(fire, ada, :age(18, none))]
  expect facts_in(each("Ada was born on Friday the 13th", "Ada's birth is a Friday, and the 13th"))
    == [:falls(ada, :weekdays([:friday])), :falls(ada, :day_of_month(13))]
}

test "every date of a year is read, in every way of writing it" {
  glossary = sample()
  year = each(1, 79, 800, 1900, 1912, 2000, 9999)
  for date in dates_in_years(year, year) {
    (month, nth, digits) =
      (time.month_names[date.month - 1], author.ordinal(date.day), year.zero_pad(4))
    for text in [
      "{date}",
      "{date.day} {month} {digits}",
      "{month} {date.day}, {digits}",
      "{month[..3]}. {nth} {digits}",
      "the {nth} of {month}, {digits}",
    ] {
      expect read_sentence(glossary, "the fire is on {text}").map(each => each.fact)
        == [:falls(fire, period("{date}", "{date}"))]
    }
  }
}

test "a year after a comma belongs to the date before it" {
  expect facts_in("the fire is after June 14, 1912") == facts_in("the fire is after 14 June 1912")
  expect wordings("the fire is on Friday, June 14, 1912")
    == ["the fire is on Friday", "the fire is June 14 1912"]
  expect refusal("the fire is from December 20 to January 5, 1912") != ""
}

test "a range isn't cut in two at the comma in its first date" {
  opening = each("June 14", "on Friday June 14", "the 14th of June", "in June")
  expect refusal("the fire is {opening}, 1912 to June 20, 1912").contains("can be read in two ways")
}

test "a range that starts on a date that never was isn't cut in two either" {
  expect refusal("the fire is February 29, 1913 to June 1916").contains("can be read in two ways")
}

test "after \"from\" or \"between\", a comma before the first year belongs to the date" {
  opening = each("", "on a Friday ", "on a Friday, ", "after the wedding, and ")
  range = each(
    "between June 14, 1912 and June 20, 1912",
    "From Jun. 14th, 1912 to 20 June 1912",
    "from June, 1912 to March, 1913",
    "from the 14th of June, 1912 to 1913",
  )

  closing = each("", ", when Ada is 19")
  expect read_sentence(sample(), "the fire is {opening}{range}{closing}")
    == read_sentence(sample(), "the fire is {opening}{range.replace(",", "")}{closing}")
}

test "a range with a comma is refused if it's unclear, backward or has an end that never was" {
  range = each(
    "June 14, 1912 to 1913",
    "from March to June, 1912 to 1913",
    "between March and June, 1912 and 1913",
    "from, 1912 to 1913",
    "from June 14, 1912 to June 20",
    "from June 20, 1912 to June 14, 1912",
    "from February 29, 1913 to June 1916",
    "between June 14, 1912 and June 31, 1912",
  )

  expect refusal("the fire is {range}") != ""
}

test "a part can still begin with a number that isn't the year of a date before it" {
  parts = each(
    "on a Saturday, 1910 to 1912",
    "when Ada is 19, 1910 to 1912",
    "on June 14, from 1910 to 1912",
    "on June 14, 100 to 200 days after the wedding",
  )

  expect facts_in("the fire is {parts}").size == 2
}

test "a list of weekdays isn't cut into clues at its commas" {
  expect refusal("the fire is on a Friday, Saturday or Sunday").contains("can be read in two ways")
  expect facts_in("the fire is on a Friday or Saturday or Sunday")
    == [:falls(fire, :weekdays([:friday, :saturday, :sunday]))]
  expect facts_in("the fire is {each("on a Friday, on a", "in June,")} Saturday or Sunday").size
    == 2
}

test "a weekday just before a range's first day is refused, with advice for each meaning" {
  parts = each(
    "Friday 14 June 1912 to 20 June 1912",
    "on a Friday, 14 June to 20 June",
    "Friday, June 14, 1912 to June 20, 1912",
    "from Friday 14 June to 20 June",
    "between Friday, 14 June and 20 June",
  )

  expect refusal("the fire is {parts}").ends_with(
    "If the weekday is the scene's, put \"from\" before the range. Otherwise, leave the weekday out"
  )
}

test "a weekday that can only be the scene's is read" {
  parts = each(
    "on a Friday from 14 June to 20 June",
    "on a Friday, between 14 June and 20 June",
    "on a Friday during 14 June to 20 June",
    "on a Friday, and 14 June to 20 June",
    "on a Friday, 1912 to 1913",
    "on a Friday June to 20 August",
    "on Friday, June 14, 1912",
  )

  expect facts_in("the fire is {parts}") is [weekday, _]
    and weekday == :falls(fire, :weekdays([:friday]))
}

test "a name may have keywords in it" {
  expect facts_in("the night before Ada is found is 2 days after the fire")
    == [:follows(night, fire, :elapsed(:days, 2, 2))]
  expect facts_in("the fire is 2 days after the night before Ada is found")
    == [:follows(fire, night, :elapsed(:days, 2, 2))]
}

test "a scene's name may begin with a person's" {
  var glossary = sample()
  glossary.add_scene("Ada is found")
  expect read_sentence(glossary, "Ada is found is on a Monday").map(each => each.fact)
    == [:falls(4, :weekdays([:monday]))]
}

test "a scene isn't taken for a date, nor a date for a scene" {
  var glossary = sample()
  glossary.add_scene("the march")
  glossary.add_scene("the 1913 march")
  part = each("during the march", "after the 1913 march", "before March")
  expect read_sentence(glossary, "the fire is {part}") fails Unreadable { .. }
}

test "a scene that's named like a date can still be used where that's clear" {
  var glossary = sample()
  for name in ["the march", "4 July", "Christmas", "Friday the 13th", "Saturday in June"] {
    glossary.add_scene(name)
  }

  glossary.define("the run-up to the wedding", "May 1912")
  (sentence, like) = each(
    ("the fire is in March", "the fire is in March"),
    ("the fire is on July 4", "the fire is on 4 July"),
    ("the fire is on 25 December", "the fire is at Christmas"),
    ("the fire is on Friday, the 13th", "the fire is on Friday the 13th"),
    ("the fire is on a Saturday in June", "the fire is on Saturday in June"),
    ("the fire is on a Monday in the run-up to the wedding", "the fire is on a Monday in May 1912"),
  )

  expect read_sentence(glossary, sentence).map(each => each.fact) == facts_in(like)
  expect read_sentence(glossary, "4 July is on 4 July, after the march").map(each => each.fact) == [
    :falls(5, times.parse_pattern("4 july") else panic("it's a date")),
    :follows(5, 4, :elapsed(:days, 1, none)),
  ]
}

test "a scene that's also a phrase can be dated by it, and counted from" {
  var glossary = sample()
  glossary.add_scene("Christmas")
  expect read_sentence(glossary, "Christmas is at Christmas").map(each => each.fact)
    == [:falls(4, times.parse_pattern("25 december") else panic("it's a date"))]
  (words, least, most) = each(("a week after", 7, some(7)), ("after", 1, none))
  expect read_sentence(glossary, "the fire is {words} Christmas").map(each => each.fact)
    == [:follows(fire, 4, :elapsed(:days, least, most))]
}

test "a scene isn't taken for a date when \"the\" is put before its name" {
  var glossary = sample()
  glossary.add_scene("march")
  expect read_sentence(glossary, "the fire is during the march") fails Unreadable { .. }
}

test "a phrase means what the editor defined, even if it has a meaning already" {
  expect facts_in("the wedding is a few weeks after the fire") == wedding_from_fire(14, 35)
  expect facts_in("the wedding is a month before the fire") == wedding_from_fire(-31, -28)
  expect facts_in("Ada is in her twenties in the fire") == [:follows(fire, ada, :age(20, 29))]
  expect facts_in("the fire is at Christmas") == facts_in("the fire is on 25 December")
  expect wordings("the fire is at Christmas")
    == ["the fire is at Christmas (Christmas: 25 December)"]
}

test "a phrase that isn't defined, or not as that kind of thing, means nothing" {
  expect refusal("the wedding is a few days after the fire")
    .starts_with("can't read \"a few days\" as a length of time")
  expect refusal("the wedding is Christmas after the fire")
    .starts_with("can't read \"Christmas\" as a length of time")
  expect refusal("the fire is in summer").starts_with("can't read \"in summer\" as a date")
  expect refusal("Ada is about 20 at the fire").starts_with("can't read \"about 20\" as an age")
}

test "words that are defined as another kind of thing lose their built-in meaning" {
  var glossary = sample()
  glossary.define("nineteen", "18 to 20 years")
  glossary.define("a week", "1 June to 7 June")
  glossary.define("May 1912", "3 weeks")
  sentence = each(
    "Ada is nineteen at the fire",
    "the fire is a week after the wedding",
    "the fire is in May 1912",
  )
  expect read_sentence(glossary, sentence) fails Unreadable { .. }
}

test "a defined phrase isn't taken apart, even if it's not a time of year" {
  phrase = each("the day after the fire", "a Saturday in June", "when Ada is nineteen")
  var as_time = sample(), as_length = sample()
  as_time.define(phrase, "the 13th")
  as_length.define(phrase, "1 to 3 days")
  expect read_sentence(as_time, "the wedding is {phrase}").map(each => each.fact)
    == [:falls(wedding, :day_of_month(13))]
  expect read_sentence(as_length, "the wedding is {phrase}") fails Unreadable { .. }
}

test "a phrase doesn't get its built-in meaning back inside a longer amount" {
  expect refusal("the wedding is at least a month after the fire")
    == "can't read \"at least a month\" as a length of time, since you defined \"a month: 28 to 31 days\""

  var glossary = sample()
  glossary.define("twenty", "19 to 21 years old")
  age = each("at most twenty", "twenty years old", "twenty year old", "at least twenty years old")
  expect read_sentence(glossary, "Ada is {age} at the fire") fails Unreadable { .. }
  expect read_sentence(glossary, "the fire is twenty days after the wedding").map(each => each.fact)
    == [:follows(fire, wedding, :elapsed(:days, 20, 20))]
}

test "a defined date is refused as a limit, but not inside a longer date or a longer phrase" {
  var glossary = sample()
  glossary.define("1912", each("September 1912 to June 1913", "3 weeks"))
  expect read_sentence(glossary, "the fire is on a Friday after 1912") fails Unreadable { .. }
  for part in ["before June 1912", "after June 14, 1912", "from 1912 to 1913", "before 1913"] {
    expect read_sentence(glossary, "the fire is {part}").map(each => each.fact)
      == facts_in("the fire is {part}")
  }

  glossary.define("before 1912", "the 13th")
  expect read_sentence(glossary, "the fire is before 1912").map(each => each.fact)
    == [:falls(fire, :day_of_month(13))]
}

test "a doubled \"the\" doesn't hide a defined date" {
  var glossary = sample()
  glossary.define("the 6th of April 1913", "1 May to 2 May")
  words = "{each("after", "on")} the the 6th of April 1913"
  expect read_sentence(glossary, "the fire is {words}") fails Unreadable { .. }
  expect glossary.define("then", words) fails Unreadable { .. }
}

test "a name that isn't listed is refused" {
  expect refusal("the fier is in May") == "\"the fier\" isn't a listed scene or person"
  expect refusal("the fire is a week after Ada") == "\"Ada\" isn't a listed scene or birth"
  expect refusal("the fire is when Ida is 5").starts_with("expected a listed person")
  expect refusal("Ada is 5 at the ball").starts_with("expected \"Ada is born ...\"")
}

test "no words are skipped" {
  expect refusal(
    each(
      "the fire",
      "the fire is",
      "the fire is in May, , in 1912",
      "the fire is not in May",
      "the fire is in May or June",
      "the wedding is a week after the fire in June",
      "Ada is 19 at the wedding, in June",
    )
  ) != ""
}
