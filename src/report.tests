import ./notes

fn report_on(clues: Str, lists_all: Bool = false) -> List<Text> {
  book = notes.read_book("years: 1912\nscene: the fire\n{clues}")
  write(book, checker.check(book), lists_all).lines().map(line => "{line}")
}

test "a day, a range and a weekly run" {
  expect report_on("p. 1: the fire is on 15 April")
    == ["No clash in 1 clue.", "", "the fire: 1 possible day", "  Mon 15 Apr 1912"]
  expect report_on("")[2..]
    == ["the fire: 366 possible days", "  Mon 1 Jan 1912 to Tue 31 Dec 1912"]
  expect report_on("p. 1: the fire is on a Saturday in June")[2..]
    == ["the fire: 5 possible days", "  Saturdays from 1 Jun 1912 to 29 Jun 1912"]
}

test "a short report accounts for the days that it doesn't list" {
  expect report_on("p. 1: the fire is on the 13th")[10..] == [
    "  Tue 13 Aug 1912",
    "  and 4 of the days from Fri 13 Sep 1912 to Fri 13 Dec 1912 (--all lists them)",
  ]

  expect report_on("p. 1: the fire is on the 13th", lists_all: true)[3..].size == 12
}

test "a clash is in order of page" {
  expect report_on("p. 90: the fire is on a Monday in May\np. 7: the fire is in June") == [
    "With every scene in 1912, these clues cannot all be true:",
    "  p. 7: the fire is in June [line 4]",
    "  p. 90: the fire is in May [line 3]",
  ]
}

test "a date that never was is a clash by itself" {
  expect report_on("p. 5: the fire is on 31 June") == [
    "With every scene in 1912, this clue cannot be true:",
    "  p. 5: the fire is on 31 June [line 3]",
  ]
}

test "a name can't send commands to the terminal" {
  expect not report_on("scene: \u{1b}[2J").join("").contains("\u{1b}")
}
