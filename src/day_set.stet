// A set of days, which takes a byte for each day from its start to its last member.

import ./calendar { Day }

pub type DaySet { pub readonly start: Day, marks: List<Bool> = [] }

// Both ends are included.
pub data Range { first: Day, last: Day }

pub const whole_calendar = Range { first: 0, last: calendar.last_day }

pub spec fn Range.holds(self, days: [Day]) -> Bool {
  every day in days { @first <= day <= @last }
}

pub spec fn covers(ranges: [Range], day: Day) -> Bool {
  any range in ranges { range.first <= day <= range.last }
}

// Whether each range has a day in it, and ends before the later ones begin.
pub spec fn are_in_order(ranges: [Range]) -> Bool {
  every at, range in ranges {
    range.first <= range.last
      and every later in at + 1..ranges.size { range.last < ranges[later].first }
  }
}

// Makes an empty set, for days that are on or after `start`.
pub fn DaySet.new(start: Day) -> DaySet { DaySet { start } }

pub fn DaySet.has(self, day: Day) -> Bool {
  0 <= day - @start < @marks.size and @marks[day - @start]
}

pub fn DaySet.add(edit self, day: Day) {
  require day >= @start
  claim every other: Day { @has(other) == (other == day or (old self).has(other)) }

  @marks.grow_to(day - @start + 1, false)
  @marks[day - @start] = true
}

// Returns the first day on or after `from` that isn't in the set, if there is one.
pub fn DaySet.first_missing(self, from: Day) -> Day? {
  claim if result is some(missing) { missing >= from and not @has(missing) }
  claim every day: Day {
    if day >= from and not @has(day) { result is some(missing) and missing <= day }
  }

  var candidate = from
  while @has(candidate) { candidate = try Day.of(candidate + 1) }

  candidate
}

// Returns the longest runs of days in the set, in order.
pub fn DaySet.ranges(self) -> List<Range> {
  claim every day: Day { covers(result, day) == @has(day) }
  claim are_in_order(result)

  var ranges = List<Range>()
  for offset, is_marked in @marks {
    if is_marked { extend(edit ranges, @start + offset) }
  }

  ranges
}

fn extend(edit ranges: List<Range>, day: Day) {
  proved require are_in_order(ranges) and every range in ranges { range.last < day }
  claim are_in_order(ranges) and every range in ranges { range.last <= day }
  claim every other: Day {
    covers(ranges, other) == (other == day or covers(old ranges, other))
  }

  if edit ranges.last() is some(range) and range.first < day and range.last == day - 1 {
    range.last = day
  } else {
    ranges.push(Range { first: day, last: day })
  }
}
