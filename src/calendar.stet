// The Gregorian calendar. Days and months are both numbered from 0, which is 1 January of the
// year 1, so that the time between two of them is a subtraction.

pub const last_day = 3_652_058  // 31 December 9999

// Dates and their weekdays repeat every 400 years, which is this many days.
pub const cycle = 146_097

// Days are numbered for a million years on each side of the calendar, so that a birth can be tried
// there. Notes and reports never name one of those.
pub const margin = 2500 * cycle
pub const long_ago = -margin
pub const far_ahead = last_day + margin

pub type Day = Int where long_ago <= it <= far_ahead
pub type Year = Int where 1 <= it <= 9999

pub type Weekday = monday | tuesday | wednesday | thursday | friday | saturday | sunday

// The month is 1 for January.
pub data Date { year: Int, month: Int, day: Int }

// ---- What the calendar is

pub spec fn is_leap_year(year: Int) -> Bool {
  year.floor_mod(4) == 0 and (year.floor_mod(100) != 0 or year.floor_mod(400) == 0)
}

pub spec fn length_of(month: Int) -> Int {
  claim 28 <= result <= 31

  match month.floor_mod(12) + 1 {
    2 => if is_leap_year(month.floor_div(12) + 1) { 29 } else { 28 }
    4 | 6 | 9 | 11 => 30
    else => 31
  }
}

// The first day of a month.
pub spec fn start_of(month: Int) -> Int {
  decreases month.abs()

  if month > 0 { return start_of(month - 1) + length_of(month - 1) }
  if month < 0 { return start_of(month + 1) - length_of(month) }
  0
}

// The month that a day is in.
pub spec fn month_of(day: Int) -> Int {
  claim start_of(result) <= day < start_of(result + 1)
  decreases day.abs()

  if day == 0 { return 0 }
  near = month_of(if day > 0 { day - 1 } else { day + 1 })
  proof months_adjoin(near - 1)
  proof months_adjoin(near + 1)
  if day < start_of(near) { near - 1 } else if day < start_of(near + 1) { near } else { near + 1 }
}

pub spec fn year_of(day: Int) -> Int { month_of(day).floor_div(12) + 1 }
pub spec fn month_of_year(day: Int) -> Int { month_of(day).floor_mod(12) + 1 }
pub spec fn day_of_month(day: Int) -> Int { day - start_of(month_of(day)) + 1 }

// Whether the calendar has this date.
pub spec fn is_real(year: Int, month: Int, day: Int) -> Bool {
  1 <= year <= 9999 and 1 <= month <= 12 and 1 <= day <= length_of((year - 1) * 12 + month - 1)
}

pub proof fn months_adjoin(month: Int) {
  claim start_of(month + 1) == start_of(month) + length_of(month)
}

pub proof fn months_are_in_order(earlier: Int, later: Int) {
  claim if earlier < later { start_of(earlier) + length_of(earlier) <= start_of(later) }
  decreases later - earlier

  if earlier + 1 < later { months_are_in_order(earlier, later - 1) }
}

pub proof fn is_in_one_month(day: Int, month: Int) {
  claim (month_of(day) == month) == (start_of(month) <= day < start_of(month) + length_of(month))

  months_are_in_order(month, month_of(day))
}

pub proof fn is_before_month(day: Int, month: Int) {
  claim (month_of(day) < month) == (day < start_of(month))
}

pub proof fn dates_are_in_order(day: Int, other: Int) {
  claim (day < other)
    == ((year_of(day), month_of_year(day), day_of_month(day))
      < (year_of(other), month_of_year(other), day_of_month(other)))

  months_are_in_order(month_of(day), month_of(other))
  months_are_in_order(month_of(other), month_of(day))
}

// ---- Working it out

// Counts years from March, which puts each leap day at the end of one.
spec fn start_by_formula(month: Int) -> Int {
  year = (month + 10).floor_div(12)
  leap_days = year.floor_div(4) - year.floor_div(100) + year.floor_div(400)
  365 * year + leap_days + (153 * (month + 10).floor_mod(12) + 2) / 5 - 306
}

proof fn formula_adds_a_month(month: Int) {
  claim start_by_formula(month + 1) == start_by_formula(month) + length_of(month) by {
    cases month.floor_mod(12)
  }
}

proof fn formula_is_right(month: Int) {
  claim start_by_formula(month) == start_of(month)
  decreases month.abs()

  if month > 0 {
    formula_is_right(month - 1)
    formula_adds_a_month(month - 1)
  }

  if month < 0 { formula_is_right(month + 1) }
}

// `last_day` is the last day of the year 9999.
pub proof fn is_in_the_calendar(day: Int) {
  claim (0 <= day <= last_day) == (1 <= year_of(day) <= 9999)

  is_before_month(day, 0)
  is_before_month(day, 9999 * 12)
  formula_is_right(9999 * 12)
}

pub proof fn dates_repeat(day: Int, cycles: Int) {
  claim month_of_year(day + cycles * cycle) == month_of_year(day)
  claim day_of_month(day + cycles * cycle) == day_of_month(day)

  month = month_of(day)
  months_repeat(month, cycles)
  is_in_one_month(day + cycles * cycle, month + cycles * 4800)
}

proof fn months_repeat(month: Int, cycles: Int) {
  claim start_of(month + cycles * 4800) == start_of(month) + cycles * cycle

  formula_is_right(month)
  formula_is_right(month + cycles * 4800)
}

pub fn month_start(month: Int) -> Int {
  claim result == start_of(month)

  proof formula_is_right(month)
  year = (month + 10).floor_div(12)
  leap_days = year.floor_div(4) - year.floor_div(100) + year.floor_div(400)
  365 * year + leap_days + (153 * (month + 10).floor_mod(12) + 2) / 5 - 306
}

pub fn month_length(month: Int) -> Int {
  claim result == length_of(month)

  month_start(month + 1) - month_start(month)
}

pub fn month_holding(day: Int) -> Int {
  claim result == month_of(day)

  // 400 years have 4,800 months and 146,097 days, so this is at most a month out.
  var month = (day * 4800).floor_div(cycle)
  while day < month_start(month) { month -= 1 }
  while day >= month_start(month + 1) { month += 1 }

  proof is_in_one_month(day, month)
  month
}

pub fn date_of(day: Day) -> Date {
  claim result.year == year_of(day) and result.month == month_of_year(day)
  claim result.day == day_of_month(day)

  month = month_holding(day)
  Date {
    year: month.floor_div(12) + 1,
    month: month.floor_mod(12) + 1,
    day: day - month_start(month) + 1,
  }
}

// Returns none if the calendar has no such date.
pub fn day_of(date: Date) -> Day? {
  claim if result is some(day) {
    year_of(day) == date.year and month_of_year(day) == date.month and day_of_month(day) == date.day
  }

  // Every real date is found, or a true clue would be taken for a date that never was.
  claim every day: Day {
    if 0 <= day <= last_day
        and year_of(day) == date.year
        and month_of_year(day) == date.month
        and day_of_month(day) == date.day {
      result == day
    }
  } by {
    is_in_the_calendar(day)
  }

  claim (result is not none) == is_real(date.year, date.month, date.day)

  if not (1 <= date.year <= 9999 and 1 <= date.month <= 12) { return none }
  month = (date.year - 1) * 12 + date.month - 1
  if not 1 <= date.day <= month_length(month) { return none }
  day = month_start(month) + date.day - 1
  proof is_in_one_month(day, month)
  Day.of(day)
}

pub fn weekday_of(day: Day) -> Weekday { Weekday.all[day.floor_mod(7)] }
