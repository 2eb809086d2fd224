// What a clue can say about one date by itself, such as "on a Saturday" or "in June".

import ./calendar { Day, Weekday, cycle, far_ahead }

// A day that comes round every year.
pub data MonthDay { month: Int, day: Int }

pub type Pattern =
  | weekdays(List<Weekday>)
  | day_of_month(Int)
  // It runs over New Year if `last` comes before `first`.
  | yearly(first: MonthDay, last: MonthDay)
  | period(first: Int, last: Int)  // These are day numbers.

pub spec fn Pattern.matches(self, day: Day) -> Bool {
  match self {
    :weekdays(weekdays) => weekdays.has(calendar.weekday_of(day))
    :day_of_month(number) => calendar.day_of_month(day) == number
    :yearly(first, last) => {
      date = (calendar.month_of_year(day), calendar.day_of_month(day))
      start = (first.month, first.day)
      end = (last.month, last.day)
      if start <= end { start <= date and date <= end } else { start <= date or date <= end }
    }
    :period(first, last) => first <= day <= last
  }
}

// Returns the first matching day that's on or after `start`, if there is one.
pub fn Pattern.first_from(self, start: Day) -> Day? {
  claim if result is some(found) { found >= start and @matches(found) }
  claim every day: Day {
    if day >= start and @matches(day) { result is some(found) and found <= day }
  }

  var candidate = start
  loop {
    next = @skip(candidate)
    if next == candidate { return candidate }

    // A date such as 31 June isn't looked for again once the calendar has come round.
    if self is not :period(_, _) and next >= start + cycle {
      prove every day: Day {
        if day >= start { not @matches(day) }
      } by {
        repeats(self, start, day)
      }

      return none
    }

    candidate = try Day.of(next)
  }
}

proof fn repeats(pattern: Pattern, start: Day, day: Day) {
  claim if pattern is not :period(_, _) and day >= start {
    pattern.matches(day) == pattern.matches(start + (day - start) % cycle)
  }

  calendar.dates_repeat(start + (day - start) % cycle, (day - start) / cycle)
}

// Returns `day` if it matches, or else a later day to try.
fn Pattern.skip(self, day: Day) -> Int {
  claim result >= day and (result == day) == @matches(day)
  claim every skipped: Day {
    if day <= skipped < result { not @matches(skipped) }
  }

  match self {
    :weekdays(weekdays) => if weekdays.has(calendar.weekday_of(day)) { day } else { day + 1 }
    :day_of_month(number) => if calendar.date_of(day).day == number { day } else { day + 1 }
    :yearly(first, last) => skip_to_season(first, last, day)
    :period(first, last) => if day > last { far_ahead + 1 } else { max(first, day) }
  }
}

fn skip_to_season(first: MonthDay, last: MonthDay, day: Day) -> Int {
  spec season = Pattern.yearly(first, last)
  claim result >= day and (result == day) == season.matches(day)
  claim every skipped: Day {
    if day <= skipped < result { not season.matches(skipped) }
  }

  date = calendar.date_of(day)
  today = MonthDay { month: date.month, day: date.day }
  has_begun = not today.is_before(first)
  has_ended = last.is_before(today)
  is_inside = if last.is_before(first) {
    has_begun or not has_ended
  } else {
    has_begun and not has_ended
  }

  if is_inside { return day }
  if today.month == first.month { return day + 1 }

  month = calendar.month_holding(day)
  prove every skipped: Day {
    if day <= skipped < calendar.start_of(month + 1) { calendar.month_of(skipped) == month }
  } by {
    calendar.is_in_one_month(skipped, month)
  }

  calendar.month_start(month + 1)
}

fn MonthDay.is_before(self, other: MonthDay) -> Bool {
  @month < other.month or (@month == other.month and @day < other.day)
}
