import ./notes

fn is_cut_short(years: Str, clues: [Str]) -> Bool {
  lines = clues.map(clue => "p. 1: {clue}").join("\n")
  book = notes.read_book("years: {years}\nscene: the trial\npeople: Ada, Bob\n{lines}")
  cuts_short(book, checker.check(book))
}

test "the calendar's first day is early enough, and the day before it isn't" {
  expect not is_cut_short("0033", ["Ada was born 32 years before the trial"])
  expect is_cut_short("0033", ["Ada is 32 at the trial"])
  expect not is_cut_short("0033", ["Ada is 32 at the trial", "Ada was born in 0001"])
  expect is_cut_short("0033", ["Ada was born before 0001"])
}

test "a birth that's too early is found in a book of any years" {
  expect is_cut_short("1912", ["Ada is {each("2000", "at least 9000")} at the trial"])
  expect is_cut_short("0001 to 9999", ["Ada is at least 18 at the trial"])
}

test "a birth with no limit may run back to the year 1" {
  expect not is_cut_short(each("0079", "1912", "9999"), [
    "Ada is at least 18 at the trial",
    "Bob was born on a Friday, at least 20 years after Ada's birth",
  ])
}

test "a birth that has a limit isn't pushed past it by one that has none" {
  expect is_cut_short("0045", [
    "Bob is 20 to 40 at the trial",
    "Bob was born at least 20 years after Ada's birth",
  ])
}

test "a real clash stands, whenever it's set" {
  expect not is_cut_short("0033", ["Ada is 19 at the trial", "Ada is 20 at the trial"])
}
