import time { Date }
import ./author { plus }
import ./helpers { book_of, dates_in_years, day, on_page_one }

// Without this she's tried on every day of the calendar, which is slow.
const born_in_1900 = "Ada was born in 1900"

// Returns the suggestion for the last of these clues, when the others are kept.
fn for_last(clues: [Str], years: Str = "1912 to 1913") -> Suggestion {
  setting = """
    years: {years}
    scenes: the fire, the ball
    person: Ada
    define the weekend: Saturday or Sunday
    define a year: 360 to 370 days
    define a few days: 1 to 2 weeks
    """
  var book = book_of(setting, on_page_one(clues))
  expect checker.check(book) is :clash(_)
  queried = book.clues.pop() else panic("no clue")
  :dates(dates) = checker.check(book) else panic("the kept clues clash")
  suggest(book, dates, queried)
}

fn at_steps(scale: Scale, steps: [Int]) -> Suggestion {
  :nearest(steps.map(step => :step(scale, step)))
}

test "weekdays could be any that the subject can have, from Monday on" {
  queried = "the fire is {each("on a Saturday", "at the weekend")}"
  expect for_last(["the fire is on a Friday or Monday", queried]) == :weekdays([:monday, :friday])
  expect for_last(["the fire is from 4 June 1912 to 6 June 1912", queried])
    == :weekdays([:tuesday, :wednesday, :thursday])
}

test "a range's weekdays run on over a weekend" {
  expect for_last(["the fire is from 6 June 1912 to 11 June 1912", "the fire is on a Wednesday"])
    == :weekdays([:monday, :tuesday, :thursday, :friday, :saturday, :sunday])
}

test "any other date could be any of the subject's days" {
  queried = each("in May", "on the 31st", "before 1912", "on 30 February 1912")
  expect for_last(["Ada was born in June 1912", "Ada was born {queried}"])
    == :days([Range { first: day("1912-06-01"), last: day("1912-06-30") }])
}

test "an age could be the nearest possible on each side" {
  born = "Ada was born on 29 February 1896"
  expect for_last([born, "Ada is 10 to 12 at the fire"]) == at_steps(:age, [15])
  expect for_last([born, "Ada is at least 3652058 at the fire"]) == at_steps(:age, [17])
  expect for_last([
    "Ada was born on 29 February",
    "the fire is on 1 March 1912",
    "Ada is 17 to 19 at the fire",
  ]) == at_steps(:age, [16, 20])
}

test "an age is negative before the birth" {
  expect for_last(["Ada was born after the fire", "Ada is {each(0, 30)} at the fire"])
    == at_steps(:age, [-1])
}

test "a time in days could be the nearest possible on each side" {
  weekdays: List<Str> = ["the fire is on a Saturday", "the ball is on a Friday"]
  expect for_last(weekdays + ["the ball is 7 to 12 days after the fire"])
    == at_steps(:days, [6, 13])
  expect for_last(weekdays + ["the ball is on the same day as the fire"])
    == at_steps(:days, [-1, 6])
  expect for_last(weekdays + ["the ball is a fortnight before the fire"])
    == at_steps(:days, [-15, -8])
}

test "an order has only one side" {
  expect for_last(["the fire is after the ball", "the fire is before the ball"])
    == at_steps(:days, [1])
  expect for_last(["the fire is {each("before", "after")} the fire"]) == at_steps(:days, [0])
}

test "a defined phrase goes by its definition's unit" {
  expect for_last(["the ball is 9 days after the fire", "the ball is a year after the fire"])
    == at_steps(:days, [9])
  expect for_last(["the ball is 35 days after the fire", "the ball is a few days after the fire"])
    == :nearest([:whole(:week, 5)])
}

test "a time in months could be the nearest one-month range, which includes its ends" {
  dates: List<Str> = ["the fire is on 15 January 1912", "the ball is on 15 June 1912"]
  expect for_last(dates + ["the ball is {each(0, 3, 4)} months after the fire"])
    == at_steps(:months, [4])
  expect for_last(dates + ["the ball is {each(6, 7)} months after the fire"])
    == at_steps(:months, [5])
  expect for_last(dates + ["the fire is 2 years after the ball"]) == at_steps(:months, [-5])
  expect for_last([
    "the fire is in June",
    "the ball is in June",
    "the ball is 5 months after the fire",
  ]) == at_steps(:months, [0, 11])
}

test "the nearest may be a whole calendar away" {
  ends: List<Str> = ["the fire is on 1 January 0001", "the ball is on 31 December 9999"]
  expect for_last(ends + ["the ball is 3652058 days before the fire"], "0001 to 9999")
    == at_steps(:days, [last_day])
  expect for_last(ends + ["the fire is 3652058 years after the ball"], "0001 to 9999")
    == at_steps(:months, [-9999 * 12])
}

test "a distance rounds to the nearest whole number, and a half to the larger count" {
  (noun, days, choice) = each(
    ("weeks", 7, Choice.whole(:week, 1)),
    ("weeks", 10, Choice.whole(:week, 1)),
    ("weeks", 11, Choice.whole(:week, 2)),
    ("weeks", 48, Choice.whole(:week, 7)),
    ("fortnights", 14, Choice.whole(:fortnight, 1)),
    ("fortnights", 20, Choice.whole(:fortnight, 1)),
    ("fortnights", 21, Choice.whole(:fortnight, 2)),

    // These are shorter than one, or weren't written in weeks or fortnights.
    ("weeks", 6, Choice.step(:days, 6)),
    ("fortnights", 13, Choice.step(:days, 13)),
    ("days", 14, Choice.step(:days, 14)),
  )

  mirrored: Choice = match choice {
    :whole(measure, count) => :whole(measure, -count)
    :step(scale, step) => :step(scale, -step)
  }

  // The whole number fits, whether it's reached from below or from above.
  (kept, slip) = if choice is :whole(measure, count) and count * measure.size < days {
    ("at most {days} days", "20 {noun}")
  } else {
    ("at least {days} days", "0 {noun}")
  }

  (side, expected) = each(("after", choice), ("before", mirrored))
  expect for_last([
    born_in_1900,
    "the ball is {kept} {side} the fire",
    "the ball is {slip} {side} the fire",
  ]) == :nearest([expected])
}

test "a one-month range rounds to years from its middle" {
  (kept, slip, after, before) = each(
    ("at most 12 months", "5 years", Choice.whole(:year, 1), Choice.whole(:year, -1)),
    ("at most 17 months", "5 years", Choice.whole(:year, 1), Choice.whole(:year, -1)),
    ("at least 19 months", "0 years", Choice.whole(:year, 2), Choice.whole(:year, -2)),
    ("at least 12 months", "0 years", Choice.step(:months, 11), Choice.step(:months, -12)),
    ("at most 12 months", "60 months", Choice.step(:months, 12), Choice.step(:months, -13)),
  )

  (side, expected) = each(("after", after), ("before", before))
  expect for_last(
    [
      born_in_1900,
      "the fire is on 15 June 1915",
      "the ball is {kept} {side} the fire",
      "the ball is {slip} {side} the fire",
    ],
    "1910 to 1920",
  ) == :nearest([expected])
}

test "a distance isn't rounded to one that the kept clues rule out" {
  expect for_last(["the ball is 36 days after the fire", "the ball is 3 weeks after the fire"])
    == at_steps(:days, [36])
  expect for_last(["the ball is 14 months after the fire", "the ball is 3 years after the fire"])
    == at_steps(:months, [14])

  // Seven weeks would fit, but 43 days are nearer to six.
  expect for_last(["the ball is 43 to 60 days after the fire", "the ball is a week after the fire"])
    == at_steps(:days, [43])

  // Both sides would round to the very clue that's queried.
  expect for_last([
    "the fire is on a Saturday",
    "the ball is on a Friday or Sunday",
    "the ball is 3 weeks after the fire",
  ]) == at_steps(:days, [20, 22])
}

test "one side can be rounded when the other can't" {
  expect for_last([
    "the fire is on 15 June 1912",
    "the ball is on the 20th",
    "the ball is 6 weeks after the fire",
  ]) == :nearest([:whole(:week, 5), :step(:days, 66)])
}

// Scenes that come round now and then leave holes among the distances, with a side on each.
table Habit | words: Str {
  leap_day  | "on 29 February"
  month_end | "on the 31st"
  unlucky   | "on Friday the 13th"
  new_year  | "from 30 December to 2 January"
}

fn Habit.days(self) -> List<Date> {
  dates_in_years(1912, 1913).filter(date => match self {
    :leap_day => date.month == 2 and date.day == 29
    :month_end => date.day == 31
    :unlucky => date.day == 13 and date.weekday() == 5
    :new_year => (date.month, date.day) is (12, 30 | 31) | (1, 1 | 2)
  })
}

test "the nearest days and months on both sides agree with brute force" {
  (fire, ball) = (each(Habit.all), each(Habit.all))
  (first, second) = ("the fire is {fire.words}", "the ball is {ball.words}")
  pairs = fire.days().flat_map(from => ball.days().map(date => (from, date)))
  distances = pairs.map(((from, date)) => time.days_between(from, date))
  ranges = List.filled_by(50, n => n - 25).filter(start => pairs.any(((from, date)) => {
    plus(from, start, :month) <= date <= plus(from, start + 1, :month)
  }))

  for count in -24..=24 {
    side = if count < 0 { "before" } else { "after" }
    days = count * 29
    if not distances.has(days) {
      sides = [distances.filter(n => n < days).max(), distances.filter(n => n > days).min()]
      slip = "the ball is {days.abs()} days {side} the fire"
      expect for_last([born_in_1900, first, second, slip])
        == at_steps(:days, sides.filter_map(n => n))
    }

    if not pairs.any(((from, date)) => date == plus(from, count, :month)) {
      sides = [ranges.filter(n => n < count).max(), ranges.filter(n => n >= count).min()]
      slip = "the ball is {count.abs()} months {side} the fire"
      expect for_last([born_in_1900, first, second, slip])
        == at_steps(:months, sides.filter_map(n => n))
    }
  }
}
