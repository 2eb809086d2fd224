import ./notes

// Returns each query's clue, and then those that it's against. The first of `lines` is line 3.
fn queried(lines: [Str]) -> List<List<Text>> {
  book = notes.read_book("years: 1912\nscenes: the fire, the ball\n{lines.join("\n")}")
  Sorted { kept, queries } = sort_out(book)
  expect kept.clues.size + queries.size == book.clues.size
  queries.map(query => ([query.clue] + query.against()).map(clue => {
    "{clue.line}: {clue.wording.trim_prefix("the fire is ")}"
  }))
}

test "clues that fit are all kept" {
  expect queried([]) == []
  expect queried(["p. 1: the fire is in May", "p. 2?: the ball is after the fire"]) == []
}

test "clues are taken by page, then line, then place in the sentence" {
  expect queried(["p. 10: the fire is in May", "p. 9: the fire is in June"])
    == [["3: in May", "4: in June"]]
  expect queried(["p. 9: the fire is in May", "p. 9: the fire is in June"])
    == [["4: in June", "3: in May"]]
  expect queried(["p. 9: the fire is in May, in June"]) == [["3: in June", "3: in May"]]
}

test "sure clues are taken first, and doubtful ones last" {
  (early, late) = each(("", "!"), ("?", ""), ("?", "!"))
  expect queried(["p. 1{early}: the fire is in May", "p. 2{late}: the fire is in June"])
    == [["3: in May", "4: in June"]]
}

test "clues with the same mark go by page, so a sure one can be queried" {
  mark = each("!", "?")
  expect queried(["p. 2{mark}: the fire is in May", "p. 1{mark}: the fire is in June"])
    == [["3: in May", "4: in June"]]
}

test "just the queried clue is set aside, and it counts against no other" {
  expect queried([
    "p. 1: the fire is in May",
    "p. 2: the fire is on a Monday in June",
    "p. 3: the fire is on 7 May",
    "p. 4: the fire is on 6 May",
  ]) == [["4: in June", "3: in May"], ["5: on 7 May", "4: on a Monday"]]
}

test "a query is only against clues that were kept before it" {
  expect queried([
    "p. 1: the ball is in June",
    "p. 1: the fire is after the ball",
    "p. 2: the fire is in May",
    "p. 3: the fire is in July",
  ]) == [["5: in May", "3: the ball is in June", "4: after the ball"]]
}

test "a clue that can't be true alone is against none" {
  slip = each("on 31 June", "in 1913", "after the fire", "a year after the ball")
  expect queried(["p. 1: the fire is in May", "p. 2: the fire is {slip}"]) == [["4: {slip}"]]
}

test "a slip that's repeated is queried each time" {
  expect queried(["p. 1: the fire is in May, in May, in June, in June"])
    == [["3: in June", "3: in May"], ["3: in June", "3: in May"]]
}
