// Finds what a queried clue could say instead, and be true with all of the kept clues.

import ./amounts { Measure }
import ./book { Book, Clue }
import ./calendar { Day, Weekday, last_day, weekday_of }
import ./checker
import ./day_set { Range, are_in_order, covers }
import ./facts { Fact }
import ./gaps { Gap, age_on, moved }

pub type Suggestion =
  | weekdays(List<Weekday>)
  | days(List<Range>)
  | nearest(List<Choice>)  // at most one on each side, earlier first

// `whole` is exactly that many weeks, fortnights or years. A negative count is before the anchor.
pub type Choice = step(Scale, Int) | whole(Measure, Int)

// What the time from an anchor to an event is counted in. Step 9 is 9 days after, 9 to 10 months
// after, or aged 9. A negative step is before the anchor, so a negative age is not yet born.
pub type Scale = days | months | age

// The time from `anchor` to `event`.
data Distance { event: Size, anchor: Size, scale: Scale }

// ---- What a suggestion says

spec fn Scale.is_at(self, step: Int, anchor: Day, day: Day) -> Bool {
  match self {
    :days => day == anchor + step
    :months => moved(anchor, step, :months) <= day <= moved(anchor, step + 1, :months)
    :age => age_on(anchor, day) == step
  }
}

spec fn Choice.is_at(self, anchor: Day, day: Day) -> Bool {
  match self {
    :step(scale, step) => scale.is_at(step, anchor, day)
    :whole(:week, count) => day == anchor + 7 * count
    :whole(:fortnight, count) => day == anchor + 14 * count
    :whole(:year, count) => day == moved(anchor, 12 * count, :months)
    :whole(:day | :month, _) => false
  }
}

spec fn can_be_on(kept: Book, event: Int, day: Day) -> Bool {
  any timeline: List<Day> {
    kept.fits(kept.clues, timeline) and timeline.get(event) == day
  }
}

spec fn can_be_at(kept: Book, distance: Distance, step: Int) -> Bool {
  any timeline: List<Day> {
    kept.fits(kept.clues, timeline) and distance.is_at(step, timeline)
  }
}

spec fn Distance.is_at(self, step: Int, timeline: [Day]) -> Bool {
  @event < timeline.size
    and @anchor < timeline.size
    and @scale.is_at(step, timeline[@anchor], timeline[@event])
}

spec fn can_be_chosen(kept: Book, event: Size, anchor: Size, choice: Choice) -> Bool {
  any timeline: List<Day> {
    kept.fits(kept.clues, timeline)
      and event < timeline.size
      and anchor < timeline.size
      and choice.is_at(timeline[anchor], timeline[event])
  }
}

pub spec fn are_dates_of(kept: Book, dates: [List<Range>]) -> Bool {
  dates.size == kept.events.size and every event, ranges in dates {
    are_in_order(ranges) and every day: Day { covers(ranges, day) == can_be_on(kept, event, day) }
  }
}

// Whether each choice fits all of the kept clues. No weekday or day that does is left out.
pub spec fn fits_in_place(kept: Book, queried: Fact, suggestion: Suggestion) -> Bool {
  (event, anchor) = queried.events()
  match suggestion {
    :weekdays(weekdays) => every weekday: Weekday {
      weekdays.has(weekday)
        == any day: Day { can_be_on(kept, event, day) and weekday_of(day) == weekday }
    }
    :days(ranges) => are_in_order(ranges)
      and every day: Day { covers(ranges, day) == can_be_on(kept, event, day) }
    :nearest(choices) => every choice in choices { can_be_chosen(kept, event, anchor, choice) }
  }
}

spec fn can_be_within(
  kept: Book,
  distance: Distance,
  from: Int,
  direction: Direction,
  count: Int,
) -> Bool {
  any step: Int {
    can_be_at(kept, distance, step)
      and 0 <= (if direction is :later { step - from } else { from - step }) <= count
  }
}

// Whether `count` is the nearest number of `size`s to `length`, and the larger of two that are as
// near. It's none if `length` is shorter than one.
spec fn is_rounded(length: Int, size: Int, count: Int?) -> Bool {
  whole = count else return length.abs() < size
  length.abs() >= size
    and whole.sign() == length.sign()
    and -size <= 2 * (length.abs() - whole.abs() * size) < size
}

// ---- Finding one

// `dates` has the days that each event can be on in `kept`.
pub fn suggest(kept: Book, dates: [List<Range>], queried: Clue) -> Suggestion {
  proved require are_dates_of(kept, dates)
  claim fits_in_place(kept, queried.fact, result)

  match queried.fact {
    :falls(event, :weekdays(_)) => :weekdays(weekdays_in(dates[event]))
    :falls(event, _) => :days(dates[event])
    :follows(event, anchor, gap) => {
      (scale, below, above) = steps_beside(gap)
      distance = Distance { event, anchor, scale }
      var steps = List<Int>()
      if below is some(from) and nearest(kept, distance, from, :earlier) is some(step) {
        steps.push(step)
      }

      if above is some(from) and nearest(kept, distance, from, :later) is some(step) {
        steps.push(step)
      }

      :nearest(steps.map(step => choice_for(kept, distance, step, queried.measure)))
    }
  }
}

// Puts a step in the author's own measure, unless the kept clues rule out what it rounds to.
fn choice_for(kept: Book, distance: Distance, step: Int, written_in: Measure?) -> Choice {
  proved require can_be_at(kept, distance, step)
  claim can_be_chosen(kept, distance.event, distance.anchor, result)

  // It's rounded whenever that fits, and is otherwise left as it was.
  claim if written_in is some(measure)
      and rounded(distance.scale, step, measure) is some(count)
      and can_be_chosen(kept, distance.event, distance.anchor, :whole(measure, count)) {
    result == :whole(measure, count)
  } else {
    result == :step(distance.scale, step)
  }

  // Rounding never takes an event to the other side of its anchor, or onto the same day.
  claim every from: Day, day: Day, rounded_day: Day {
    if result is :whole(_, _)
        and distance.scale.is_at(step, from, day)
        and result.is_at(from, rounded_day) {
      (day < from and rounded_day < from) or (day > from and rounded_day > from)
    }
  } by {
    months_keep_their_side(from, step)
    months_keep_their_side(from, step + 1)
    if result is :whole(_, count) { months_keep_their_side(from, 12 * count) }
  }

  Distance { event, anchor, scale } = distance
  if written_in is some(measure) and rounded(scale, step, measure) is some(count) {
    length = count * measure.size
    if can_also_hold(kept, :follows(event, anchor, :elapsed(measure.unit, length, length))) {
      return :whole(measure, count)
    }
  }

  :step(scale, step)
}

// Returns the nearest whole number of weeks, fortnights or years, or none if the step is shorter
// than one. A half rounds away from the anchor.
fn rounded(scale: Scale, step: Int, measure: Measure) -> Int? {
  claim match (scale, measure) {
    (:days, :week) => is_rounded(step, 7, result)
    (:days, :fortnight) => is_rounded(step, 14, result)
    (:months, :year) => is_rounded(step + (step + 1), 2 * 12, result)
    else => result is none
  }

  // It's counted in half days or half months, since a one-month range goes by its middle.
  halves = match (scale, measure) {
    (:days, :week | :fortnight) => 2 * step
    (:months, :year) => 2 * step + 1
    else => return none
  }

  if halves.abs() < 2 * measure.size { return none }
  count = (halves.abs() + measure.size) / (2 * measure.size)
  if step < 0 { -count } else { count }
}

fn weekdays_in(ranges: [Range]) -> List<Weekday> {
  proved require are_in_order(ranges)
  claim every weekday: Weekday {
    result.has(weekday) == any day: Day { covers(ranges, day) and weekday_of(day) == weekday }
  }

  Weekday.all.filter(weekday => ranges.any(range => has_weekday(range, weekday)))
}

fn has_weekday(range: Range, weekday: Weekday) -> Bool {
  claim result == any day: Day {
    range.first <= day <= range.last and weekday_of(day) == weekday
  }

  for day in range.first..=range.last {
    if weekday_of(day) == weekday { return true }
  }

  false
}

// Returns a gap's scale, and the steps just below and just above what it allows.
fn steps_beside(gap: Gap) -> (Scale, Int?, Int?) {
  match gap {
    :elapsed(:days, least, most) => (:days, least.map(n => n - 1), most.map(n => n + 1))
    :elapsed(:months, least, most) => (:months, least.map(n => n - 1), most)
    :age(least, most) => (:age, least - 1, most.map(n => n + 1))
  }
}

// Returns the gap that allows every step from `first` to `last`.
fn Scale.gap(self, first: Int, last: Int) -> Gap {
  require first <= last
  claim every anchor: Day, day: Day {
    result.allows(anchor, day) == any step in first..=last { @is_at(step, anchor, day) }
  } by {
    steps_join_up(self, first, last, anchor, day)
  }

  match self {
    :days => :elapsed(:days, first, last)
    :months => :elapsed(:months, first, last + 1)
    :age => :age(first, last)
  }
}

type Direction = earlier | later

// Returns the first possible step, going from `from` in this direction. Single steps can be
// impossible between possible ones, so it asks about whole stretches that begin at `from`.
fn nearest(kept: Book, distance: Distance, from: Int, direction: Direction) -> Int? {
  claim if result is some(step) { can_be_at(kept, distance, step) }

  // No step that's possible on that side is nearer.
  claim every other: Int {
    if can_be_at(kept, distance, other) {
      match direction {
        :earlier => other > from or (result is some(step) and other <= step <= from)
        :later => other < from or (result is some(step) and from <= step <= other)
      }
    }
  }

  // No two days are more steps apart than the calendar has days.
  proof steps_are_few(kept, distance)
  var too_few = -1, enough = from.abs() + last_day + 1
  if not is_within(kept, distance, from, direction, enough) { return none }
  while too_few + 1 < enough {
    invariant can_be_within(kept, distance, from, direction, enough)
    invariant not can_be_within(kept, distance, from, direction, too_few)

    middle = (too_few + enough) / 2
    if is_within(kept, distance, from, direction, middle) {
      enough = middle
    } else {
      too_few = middle
    }
  }

  if direction is :later { from + enough } else { from - enough }
}

// Whether the distance can be at `from`, or up to `count` steps on from there.
fn is_within(kept: Book, distance: Distance, from: Int, direction: Direction, count: Int) -> Bool {
  require count >= 0
  claim result == can_be_within(kept, distance, from, direction, count)

  Distance { event, anchor, scale } = distance
  gap = if direction is :later {
    scale.gap(from, from + count)
  } else {
    scale.gap(from - count, from)
  }

  can_also_hold(kept, :follows(event, anchor, gap))
}

fn can_also_hold(kept: Book, fact: Fact) -> Bool {
  checker.can_all_be_true(kept, kept.clues + [Clue { page: 0, line: 0, wording: "", fact }])
}

// ---- Lemmas

proof fn steps_join_up(scale: Scale, first: Int, last: Int, anchor: Day, day: Day) {
  require first <= last
  claim (any step in first..=last { scale.is_at(step, anchor, day) }) == match scale {
    :days => first <= day - anchor <= last
    :months => moved(anchor, first, :months) <= day <= moved(anchor, last + 1, :months)
    :age => first <= age_on(anchor, day) <= last
  }

  decreases last - first

  month = calendar.month_of(anchor)
  calendar.months_are_in_order(month + first, month + last)
  if first < last { steps_join_up(scale, first, last - 1, anchor, day) }
}

proof fn months_keep_their_side(day: Day, count: Int) {
  claim (moved(day, count, :months) - day).sign() == count.sign()

  month = calendar.month_of(day)
  calendar.months_are_in_order(month, month + count)
  calendar.months_are_in_order(month + count, month)
}

proof fn steps_are_few(kept: Book, distance: Distance) {
  claim every step: Int, timeline: List<Day> {
    if kept.fits(kept.clues, timeline) and distance.is_at(step, timeline) { step.abs() <= last_day }
  } by {
    (anchor, day) = (timeline[distance.anchor], timeline[distance.event])

    // Both days are in the calendar, which has fewer months than days.
    calendar.is_in_the_calendar(anchor)
    calendar.is_in_the_calendar(day)
    calendar.months_are_in_order(calendar.month_of(day), calendar.month_of(anchor) + step)
    calendar.months_are_in_order(calendar.month_of(anchor) + step + 1, calendar.month_of(day))
  }
}
