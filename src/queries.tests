import time
import ./author
import ./helpers
import ./reader { weekday_names }

// Returns each query's clue, and then those that it's against. The first of `lines` is line 3.
fn queried(lines: [Str]) -> List<List<Text>> {
  book = helpers.book_of("years: 1912\nscenes: the fire, the ball", lines)
  Sorted { kept, queries } = sort_out(book)
  expect kept.clues.size + queries.size == book.clues.size
  queries.map(query => ([query.clue] + query.against()).map(clue => {
    "{clue.line}: {clue.wording.trim_prefix("the fire is ")}"
  }))
}

test "clues that fit are all kept" {
  expect queried([]) == []
  expect queried(["p. 1: the fire is in May", "p. 2?: the ball is after the fire"]) == []
}

test "clues are taken by page, then line, then place in the sentence" {
  expect queried(["p. 10: the fire is in May", "p. 9: the fire is in June"])
    == [["3: in May", "4: in June"]]
  expect queried(["p. 9: the fire is in May", "p. 9: the fire is in June"])
    == [["4: in June", "3: in May"]]
  expect queried(["p. 9: the fire is in May, in June"]) == [["3: in June", "3: in May"]]
}

test "a wrong weekday never costs the date that follows it, however that's written" {
  date = author.plus(helpers.date("1912-01-01"), 5 * each(0..74), :day)
  (month, nth) = (time.month_names[date.month - 1], author.ordinal(date.day))
  (next, previous) = (weekday_names[date.weekday() % 7], weekday_names[(date.weekday() + 5) % 7])
  for weekdays in ["on {next}", "a {previous} or a {next}", "on market day"] {
    for gap in [" ", ", ", ", and on "] {
      for words in [
        "{date}",
        "{date.day} {month}",
        "{month[..3]}. {nth}, 1912",
        "the {nth} of {month.upper_ascii()}",
      ] {
        found = queried(["p. 1: the fire is {weekdays}{gap}{words}", "define market day: {next}"])
        expect found is [[slip, _]] and slip.starts_with("3: {weekdays}")
      }
    }
  }
}

test "weekdays are still taken first if the very next clue isn't one date with a day and a month" {
  (known, parts, slip) = each(
    ("in 1912", "on Friday from 15 June to 15 June", "from 15 June to 15 June"),
    ("in 1912", "on Friday, on or after 31 December 1912", "on or after 31 December 1912"),
    ("in 1912", "on Friday at Christmas", "at Christmas (Christmas: 25 December)"),
    ("in 1912", "on Friday 1 May", "1 May (1 May: 2 May)"),
    ("in June", "on Friday the 13th", "the 13th"),
    ("on the 13th", "on a Friday in June", "in June"),
    ("in 1912", "on Friday, in 1912, on 15 June", "on 15 June"),
    ("on Friday", "on 15 June", "on 15 June"),
  )

  found = queried([
    "p. 1: the fire is {known}",
    "p. 1: the fire is {parts}",
    "define Christmas: 25 December",
    "define 1 May: 2 May",
  ])
  expect found.map(query => query[0]) == ["4: {slip}"]
}

test "sure clues are taken first, and doubtful ones last" {
  (early, late) = each(("", "!"), ("?", ""), ("?", "!"))
  expect queried(["p. 1{early}: the fire is in May", "p. 2{late}: the fire is in June"])
    == [["3: in May", "4: in June"]]
}

test "clues with the same mark go by page, so a sure one can be queried" {
  mark = each("!", "?")
  expect queried(["p. 2{mark}: the fire is in May", "p. 1{mark}: the fire is in June"])
    == [["3: in May", "4: in June"]]
}

test "just the queried clue is set aside, and it counts against no other" {
  expect queried([
    "p. 1: the fire is in May",
    "p. 2: the fire is on a Monday in June",
    "p. 3: the fire is on 7 May",
    "p. 4: the fire is on 6 May",
  ]) == [["4: in June", "3: in May"], ["5: on 7 May", "4: on a Monday"]]
}

test "a query is only against clues that were kept before it" {
  expect queried([
    "p. 1: the ball is in June",
    "p. 1: the fire is after the ball",
    "p. 2: the fire is in May",
    "p. 3: the fire is in July",
  ]) == [["5: in May", "3: the ball is in June", "4: after the ball"]]
}

test "a clue that can't be true alone is against none" {
  slip = each("on 31 June", "in 1913", "after the fire", "a year after the ball")
  expect queried(["p. 1: the fire is in May", "p. 2: the fire is {slip}"]) == [["4: {slip}"]]
}

test "a slip that's repeated is queried each time" {
  expect queried(["p. 1: the fire is in May, in May, in June, in June"])
    == [["3: in June", "3: in May"], ["3: in June", "3: in May"]]
}
