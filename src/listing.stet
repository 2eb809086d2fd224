// Decides what a report says about one event's days, apart from the wording.

import ./calendar { Day, far_ahead, long_ago, weekday_of }
import ./day_set { Range, are_in_order, covers }

// How many runs of days a short report lists for an event, before it sums up the rest.
const short_list = 8

// The days from `first` to `last`, or one in each week.
pub data Run { first: Day, last: Day, is_weekly: Bool = false }

// Stands for `count` of the days from `first` to `last`.
pub data Summary { count: Int, first: Day, last: Day }

pub data Listing { count: Int, runs: List<Run>, rest: Summary? }

// ---- What a reader takes a listing to say

pub spec fn Run.has(self, day: Day) -> Bool {
  @first <= day <= @last and (not @is_weekly or weekday_of(day) == weekday_of(@first))
}

pub spec fn lists(runs: [Run], day: Day) -> Bool {
  any run in runs { run.has(day) }
}

// Whether each run ends on one of its own days, and before the later ones begin.
pub spec fn are_in_turn(runs: [Run]) -> Bool {
  every at, run in runs {
    run.has(run.last) and every later in at + 1..runs.size { run.last < runs[later].first }
  }
}

// Counts the days from `first` to `last` that are in `ranges`, one day at a time.
pub spec fn days_in(ranges: [Range], first: Int, last: Int) -> Int {
  range_list(first, last + 1).count(day => long_ago <= day <= far_ahead and covers(ranges, day))
}

// ---- Making one

pub fn Listing.of(ranges: [Range], lists_all: Bool) -> Listing {
  proved require are_in_order(ranges)

  // The count is the number of days that are left.
  claim result.count == days_in(ranges, long_ago, far_ahead)

  // The lines stand for exactly those days, up to where a summary begins, and have none twice.
  claim every day: Day {
    lists(result.runs, day)
      == (covers(ranges, day) and not (result.rest is some(rest) and day >= rest.first))
  }

  claim are_in_turn(result.runs)

  // A summary counts the days that are left from there, and begins and ends on one of them.
  claim if result.rest is some(rest) {
    rest.count == days_in(ranges, rest.first, rest.last)
      and covers(ranges, rest.first)
      and covers(ranges, rest.last)
      and every day: Day {
        if covers(ranges, day) { day <= rest.last }
      }
  }

  // There's only a summary in a short report, after eight lines.
  claim if result.rest is not none { not lists_all and result.runs.size == 8 }

  runs = runs_of(ranges)
  count = runs.sum(run => run.size())
  proof sizes_add_up(ranges, runs, long_ago, far_ahead)
  if lists_all or runs.size <= short_list + 1 { return Listing { count, runs, rest: none } }

  unlisted = runs[short_list..]
  rest = Summary {
    count: unlisted.sum(run => run.size()),
    first: unlisted[0].first,
    last: unlisted[unlisted.size - 1].last,
  }

  proof sizes_add_up(ranges, unlisted, rest.first, rest.last)
  Listing { count, runs: runs[..short_list], rest }
}

// Joins single days that are a week apart, since a weekday would otherwise take a line each.
fn runs_of(ranges: [Range]) -> List<Run> {
  proved require are_in_order(ranges)
  claim are_in_turn(result)
  claim every day: Day { lists(result, day) == covers(ranges, day) }

  var runs = List<Run>()
  for at, range in ranges {
    // Joining a day to a run never brings in another.
    invariant every day: Day { lists(runs, day) == covers(ranges[..at], day) }

    extend(edit runs, range)
  }

  runs
}

fn extend(edit runs: List<Run>, range: Range) {
  proved require range.first <= range.last
  proved require are_in_turn(runs) and every run in runs { run.last < range.first }
  claim are_in_turn(runs) and every run in runs { run.last <= range.last }
  claim every day: Day {
    lists(runs, day) == (lists(old runs, day) or range.first <= day <= range.last)
  }

  if range.first == range.last
      and edit runs.last() is some(run)
      and (run.is_weekly or run.first == run.last)
      and range.first == run.last + 7 {
    run.last = range.last
    run.is_weekly = true
  } else {
    runs.push(Run { first: range.first, last: range.last })
  }
}

fn Run.size(self) -> Int {
  (@last - @first) / (if @is_weekly { 7 } else { 1 }) + 1
}

// ---- Lemmas

proof fn sizes_add_up(ranges: [Range], runs: [Run], first: Int, last: Int) {
  require long_ago <= first, last <= far_ahead, are_in_turn(runs)
  require every run in runs { first <= run.first and run.last <= last }
  require every day: Day {
    if first <= day <= last { lists(runs, day) == covers(ranges, day) }
  }

  claim runs.sum(run => run.size()) == days_in(ranges, first, last)
  decreases runs.size

  if runs.last() is some(run) {
    sizes_add_up(ranges, runs[..runs.size - 1], first, run.first - 1)
    counts_a_run(ranges, run, run.last)
    prove days_in(ranges, run.last + 1, last) == 0
  }
}

proof fn counts_a_run(ranges: [Range], run: Run, end: Day) {
  require run.first <= end <= run.last
  require every day: Day {
    if run.first <= day <= run.last { run.has(day) == covers(ranges, day) }
  }

  claim days_in(ranges, run.first, end)
    == (end - run.first) / (if run.is_weekly { 7 } else { 1 }) + 1
  decreases end - run.first

  if end > run.first { counts_a_run(ranges, run, end - 1) }
}
