// What a clue can say about the time between two dates, such as "three weeks after" or an age.

import ./calendar { Day, day_of_month, length_of, month_of, start_of }

pub type Unit = days | months

// The time from an anchor to a day. A limit that's none is open.
pub type Gap =
  | elapsed(unit: Unit, least: Int?, most: Int?)  // A negative count is before the anchor.
  | age(least: Int, most: Int?)                   // The anchor is the birth.

// ---- What a gap means

pub spec fn Gap.allows(self, anchor: Day, day: Day) -> Bool {
  @is_long_enough(anchor, day) and @is_short_enough(anchor, day)
}

pub spec fn Gap.is_long_enough(self, anchor: Day, day: Day) -> Bool {
  match self {
    :elapsed(unit, least, _) => if least is some(count) {
      day >= moved(anchor, count, unit)
    } else {
      true
    }
    :age(least, _) => age_on(anchor, day) >= least
  }
}

pub spec fn Gap.is_short_enough(self, anchor: Day, day: Day) -> Bool {
  match self {
    :elapsed(unit, _, most) => if most is some(count) {
      day <= moved(anchor, count, unit)
    } else {
      true
    }
    :age(_, most) => if most is some(years) { age_on(anchor, day) <= years } else { true }
  }
}

// Moving by months keeps the day of the month, or stops at the end of a month that's too short.
pub spec fn moved(day: Int, count: Int, unit: Unit) -> Int {
  match unit {
    :days => day + count
    :months => {
      month = month_of(day) + count
      start_of(month) + min(day_of_month(day), length_of(month)) - 1
    }
  }
}

// Someone born on 29 February has their birthday on the 28th in other years.
pub spec fn age_on(birth: Day, day: Day) -> Int {
  birthday = (calendar.month_of_year(birth), min(day_of_month(birth), length_of(month_of(day))))
  has_had_birthday = (calendar.month_of_year(day), day_of_month(day)) >= birthday
  calendar.year_of(day) - calendar.year_of(birth) - if has_had_birthday { 0 } else { 1 }
}

// ---- The limits that a gap sets

// Returns the first day that's long enough after `anchor`. It may be outside the calendar.
pub fn Gap.earliest_day(self, anchor: Day) -> Int {
  claim every day: Day { @is_long_enough(anchor, day) == (day >= result) }

  match self {
    :elapsed(unit, some(least), _) => move(anchor, least, unit)
    :elapsed(_, none, _) => calendar.long_ago
    :age(least, _) => {
      prove every day: Day {
        (age_on(anchor, day) >= least) == (day >= moved(anchor, 12 * least, :months))
      } by {
        birthdays_are_whole_years(anchor, day, least)
      }

      move(anchor, 12 * least, :months)
    }
  }
}

// Returns the first anchor that `day` isn't too long after. It may be outside the calendar.
pub fn Gap.earliest_anchor(self, day: Day) -> Int {
  claim every anchor: Day { @is_short_enough(anchor, day) == (anchor >= result) }

  match self {
    :elapsed(unit, _, some(most)) => first_to_reach(day, most, unit)
    :age(_, some(most)) => {
      prove every birth: Day {
        (age_on(birth, day) <= most) == (day < moved(birth, 12 * (most + 1), :months))
      } by {
        birthdays_are_whole_years(birth, day, most + 1)
      }

      first_to_reach(day + 1, 12 * (most + 1), :months)
    }
    :elapsed(_, _, none) | :age(_, none) => calendar.long_ago
  }
}

fn move(day: Day, count: Int, unit: Unit) -> Int {
  claim result == moved(day, count, unit)

  if unit is :days { return day + count }
  month = calendar.month_holding(day)
  into_month = day - calendar.month_start(month)
  min(calendar.month_start(month + count) + into_month, calendar.month_start(month + count + 1) - 1)
}

// Returns the first day that's on or after `target` once it has been moved.
fn first_to_reach(target: Int, count: Int, unit: Unit) -> Int {
  claim every day: Day { (moved(day, count, unit) >= target) == (day >= result) } by {
    if unit is :months { reaching_by_months(day, count, target) }
  }

  if unit is :days { return target - count }
  month = calendar.month_holding(target)
  into_month = target - calendar.month_start(month)
  calendar.month_start(month - count) + min(into_month, calendar.month_length(month - count))
}

// ---- Lemmas

// This is what lets the solver push dates one way only, and never go back.
pub proof fn keeps_order(gap: Gap, anchor: Day, day: Day, later_anchor: Day, later_day: Day) {
  require anchor <= later_anchor, day <= later_day
  claim if gap.is_long_enough(later_anchor, later_day) { gap.is_long_enough(anchor, later_day) }
  claim if gap.is_short_enough(later_anchor, later_day) { gap.is_short_enough(later_anchor, day) }

  match gap {
    :elapsed(_, least, _) => if least is some(count) {
      months_keep_order(anchor, later_anchor, count)
    }
    :age(least, most) => {
      months_keep_order(anchor, later_anchor, 12 * least)
      birthdays_are_whole_years(anchor, later_day, least)
      birthdays_are_whole_years(later_anchor, later_day, least)
      if most is some(years) {
        birthdays_are_whole_years(later_anchor, day, years + 1)
        birthdays_are_whole_years(later_anchor, later_day, years + 1)
      }
    }
  }
}

pub proof fn uncrosses(gap: Gap, anchor: Day, day: Day, later_anchor: Day, later_day: Day) {
  require anchor <= later_anchor, day <= later_day
  require gap.allows(anchor, later_day), gap.allows(later_anchor, day)
  claim gap.allows(anchor, day) and gap.allows(later_anchor, later_day)

  keeps_order(gap, anchor, day, later_anchor, day)
  keeps_order(gap, anchor, day, anchor, later_day)
  match gap {
    :elapsed(_, _, most) => if most is some(count) {
      months_keep_order(anchor, later_anchor, count)
    }
    :age(least, most) => {
      birthdays_are_whole_years(later_anchor, day, least)
      birthdays_are_whole_years(later_anchor, later_day, least)
      if most is some(years) {
        months_keep_order(anchor, later_anchor, 12 * (years + 1))
        birthdays_are_whole_years(anchor, later_day, years + 1)
        birthdays_are_whole_years(later_anchor, later_day, years + 1)
      }
    }
  }
}

proof fn months_keep_order(earlier: Int, later: Int, count: Int) {
  require earlier <= later
  claim moved(earlier, count, :months) <= moved(later, count, :months)

  calendar.months_are_in_order(month_of(later), month_of(earlier))
  calendar.months_are_in_order(month_of(earlier) + count, month_of(later) + count)
}

proof fn reaching_by_months(day: Int, count: Int, target: Int) {
  spec month = month_of(target) - count
  claim (moved(day, count, :months) >= target)
    == (day >= start_of(month) + min(day_of_month(target) - 1, length_of(month)))

  calendar.months_are_in_order(month, month_of(day))
  calendar.months_are_in_order(month_of(day) + count, month_of(target))
  calendar.months_are_in_order(month_of(target), month_of(day) + count)
}

proof fn birthdays_are_whole_years(birth: Day, day: Day, years: Int) {
  claim (age_on(birth, day) >= years) == (day >= moved(birth, 12 * years, :months))

  calendar.months_are_in_order(month_of(day), month_of(birth) + 12 * years)
  calendar.months_are_in_order(month_of(birth) + 12 * years, month_of(day))
}
