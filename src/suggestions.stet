// Finds what a queried clue could say instead, and be true with all of the kept clues.

import ./book { Book, Clue }
import ./calendar { Weekday, last_day, weekday_of }
import ./checker
import ./day_set { Range }
import ./facts { Fact }
import ./gaps { Gap }

pub type Suggestion =
  | weekdays(List<Weekday>)
  | days(List<Range>)
  | nearest(scale: Scale, steps: List<Int>)  // at most one on each side, earlier first

// What the time from an anchor to an event is counted in. Step 9 is 9 days after, 9 to 10 months
// after, or aged 9. A negative step is before the anchor, so a negative age is not yet born.
pub type Scale = days | months | age

// The time from `anchor` to `event`.
data Distance { event: Size, anchor: Size, scale: Scale }

// `dates` has the days that each event can be on in `kept`.
pub fn suggest(kept: Book, dates: [List<Range>], queried: Fact) -> Suggestion {
  match queried {
    :falls(event, :weekdays(_)) => :weekdays(weekdays_in(dates[event]))
    :falls(event, _) => :days(dates[event])
    :follows(event, anchor, gap) => {
      (scale, below, above) = steps_beside(gap)
      distance = Distance { event, anchor, scale }
      var steps = List<Int>()
      if below is some(from) and nearest(kept, distance, from, :earlier) is some(step) {
        steps.push(step)
      }

      if above is some(from) and nearest(kept, distance, from, :later) is some(step) {
        steps.push(step)
      }

      :nearest(scale, steps)
    }
  }
}

fn weekdays_in(ranges: [Range]) -> List<Weekday> {
  Weekday.all.filter(weekday => ranges.any(range => has_weekday(range, weekday)))
}

fn has_weekday(range: Range, weekday: Weekday) -> Bool {
  (Int(weekday) - Int(weekday_of(range.first))).floor_mod(7) <= range.last - range.first
}

// Returns a gap's scale, and the steps just below and just above what it allows.
fn steps_beside(gap: Gap) -> (Scale, Int?, Int?) {
  match gap {
    :elapsed(:days, least, most) => (:days, least.map(n => n - 1), most.map(n => n + 1))
    :elapsed(:months, least, most) => (:months, least.map(n => n - 1), most)
    :age(least, most) => (:age, least - 1, most.map(n => n + 1))
  }
}

// Returns the gap that allows every step from `first` to `last`.
pub fn Scale.gap(self, first: Int, last: Int) -> Gap {
  match self {
    :days => :elapsed(:days, first, last)
    :months => :elapsed(:months, first, last + 1)
    :age => :age(first, last)
  }
}

type Direction = earlier | later

// Returns the first possible step, going from `from` in this direction. Single steps can be
// impossible between possible ones, so it asks about whole stretches that begin at `from`.
fn nearest(kept: Book, distance: Distance, from: Int, direction: Direction) -> Int? {
  // No two days are more steps apart than the calendar has days.
  var too_few = -1, enough = from.abs() + last_day + 1
  if not is_within(kept, distance, from, direction, enough) { return none }
  while too_few + 1 < enough {
    middle = (too_few + enough) / 2
    if is_within(kept, distance, from, direction, middle) {
      enough = middle
    } else {
      too_few = middle
    }
  }

  if direction is :later { from + enough } else { from - enough }
}

// Whether the distance can be at `from`, or up to `count` steps on from there.
fn is_within(kept: Book, distance: Distance, from: Int, direction: Direction, count: Int) -> Bool {
  Distance { event, anchor, scale } = distance
  gap = if direction is :later {
    scale.gap(from, from + count)
  } else {
    scale.gap(from - count, from)
  }

  tried = Clue { page: 0, line: 0, wording: "", fact: :follows(event, anchor, gap) }
  checker.can_all_be_true(kept, kept.clues + [tried])
}
