import ./helpers { book_of, on_page_one }

pub fn trial_in(years: Str, clues: [Str]) -> Book {
  book_of("years: {years}\nscene: the trial\npeople: Ada, Bob", on_page_one(clues))
}

pub fn overrun_in(years: Str, clues: [Str]) -> Overrun? {
  book = trial_in(years, clues)
  find(book, checker.check(book))
}

fn is_cut_short(years: Str, clues: [Str]) -> Bool { overrun_in(years, clues) is not none }

test "the calendar's first day is early enough, and the day before it isn't" {
  expect not is_cut_short("0033", ["Ada was born 32 years before the trial"])
  expect is_cut_short("0033", ["Ada is 32 at the trial"])
  expect not is_cut_short("0033", ["Ada is 32 at the trial", "Ada was born in 0001"])
  expect is_cut_short("0033", ["Ada was born before 0001"])
}

test "a birth that's too early is found in a book of any years" {
  expect is_cut_short("1912", ["Ada is {each("2000", "at least 9000")} at the trial"])
  expect is_cut_short("0001 to 9999", ["Ada is at least 18 at the trial"])
}

test "a birth with no limit may run back to the year 1" {
  expect not is_cut_short(each("0079", "1912", "9999"), [
    "Ada is at least 18 at the trial",
    "Bob was born on a Friday, at least 20 years after Ada's birth",
  ])
}

test "a birth that has a limit isn't pushed past it by one that has none" {
  expect is_cut_short("0045", [
    "Bob is 20 to 40 at the trial",
    "Bob was born at least 20 years after Ada's birth",
  ])
}

test "a real clash stands, whenever it's set" {
  expect not is_cut_short("0033", ["Ada is 19 at the trial", "Ada is 20 at the trial"])
}

pub const bob = "Bob was born in 1912"

test "the calendar's last day is late enough, and the day after it isn't" {
  expect overrun_in("9998", ["Ada was born 365 days after the trial", bob]) is none
  expect overrun_in("9998", ["Ada was born 366 days after the trial, after 1912", bob])
    == :lost_days(:late)
  expect overrun_in("9998", ["Ada was born 366 days after the trial, 1912 to 9999", bob]) is none
  expect overrun_in("9999", ["Ada was born after the trial", bob]) == :lost_days(:late)
  expect overrun_in("1912", ["Ada was born after 9999"]) == :false_clash(:late)
}

test "a birth may run past 9999 if it has no limit, or costs no day of the calendar" {
  expect overrun_in("9999", ["Ada was born at most 2 years after the trial", bob]) is none
  child = "Bob was born 20 years after Ada's birth"
  expect overrun_in("9900", ["Ada was born after the trial", child]) is none
  expect overrun_in("9900", ["Ada was born at most 90 years after the trial", child])
    == :lost_days(:late)
}

test "a scene never loses a day to a birth, even one with no limit" {
  expect overrun_in("9990", ["Ada was born at least 3400 days after the trial", bob])
    == :lost_days(:late)
  expect overrun_in("0010", ["Ada was born at least 3400 days before the trial", bob])
    == :lost_days(:early)
}

test "births may be too far apart for the calendar, with no date at all" {
  expect is_cut_short("1912", ["Ada was born 10000 years {each("before", "after")} Bob's birth"])
}

test "a real clash stands, however far apart its dates are, or if it has none" {
  (first, second) = each(
    ("Ada was born in 0001", "Ada was born in 9999"),
    ("Ada is 6000 at the trial", "Ada is 6001 at the trial"),
    ("Ada was born after Bob's birth", "Bob was born after Ada's birth"),
    ("Ada was born on 31 June", "Ada was born before 1900"),
  )

  expect overrun_in("0001 to 9999", [first, second]) is none
}

test "a clash is refused if a birth could be too far off to try" {
  expect overrun_in("1912", ["Ada is 999999 at the trial"]) == :false_clash(:early)
  expect overrun_in("1912", ["Ada is 3652058 at the trial"]) == :unknown
  expect overrun_in("1912", ["Ada was born at least 3652058 years after the trial"]) == :unknown
  expect overrun_in("1912", ["the trial is 3652058 years after the trial"]) is none
}
