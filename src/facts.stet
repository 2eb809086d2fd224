// A fact is what a clue means. It's about events, which are scenes and births, numbered from 0.
// A timeline gives each event a day.

import ./calendar { Day }
import ./gaps { Gap }
import ./patterns { Pattern }

pub type Fact = falls(event: Size, pattern: Pattern) | follows(event: Size, anchor: Size, gap: Gap)

pub spec fn Fact.holds(self, timeline: [Day]) -> Bool {
  match self {
    :falls(event, pattern) => event < timeline.size and pattern.matches(timeline[event])
    :follows(event, anchor, gap) => {
      event < timeline.size
        and anchor < timeline.size
        and gap.allows(timeline[anchor], timeline[event])
    }
  }
}

pub spec fn all_hold(facts: [Fact], timeline: [Day]) -> Bool {
  every fact in facts { fact.holds(timeline) }
}

// Whether `timeline` has every event on or after its day in `floor`.
pub spec fn is_no_earlier(timeline: [Day], floor: [Day]) -> Bool {
  timeline.size == floor.size and every event in 0..floor.size { timeline[event] >= floor[event] }
}

// The events that a fact is about. They're the same if it's about only one.
pub fn Fact.events(self) -> (Size, Size) {
  match self {
    :falls(event, _) => (event, event)
    :follows(event, anchor, _) => (event, anchor)
  }
}

// What has to happen for a fact to hold, if events can only move later.
pub type Demand = nothing | postpone(event: Size, until: Day) | impossible

pub fn Fact.demand(self, days: [Day]) -> Demand {
  claim (result is :nothing) == @holds(days)
  claim if result is :postpone(event, until) {
    event < days.size and until > days[event] and (event == @events().0 or event == @events().1)
  }

  // No more is demanded than every timeline that fits the fact has to give.
  claim every timeline: List<Day> {
    if @holds(timeline) and is_no_earlier(timeline, days) {
      match result {
        :nothing => true
        :postpone(event, until) => timeline[event] >= until
        :impossible => false
      }
    }
  } by {
    if self is :follows(event, anchor, gap) {
      gaps.keeps_order(gap, days[anchor], days[event], timeline[anchor], timeline[event])
    }
  }

  match self {
    :falls(event, pattern) => {
      day = pattern.first_from(days[event]) else return :impossible
      if day > days[event] { return postpone(event, day) }
    }
    :follows(event, anchor, gap) => {
      day = gap.earliest_day(days[anchor])
      if day > days[event] { return postpone(event, day) }
      anchor_day = gap.earliest_anchor(days[event])
      if anchor_day > days[anchor] { return postpone(anchor, anchor_day) }
    }
  }

  :nothing
}

fn postpone(event: Size, until: Int) -> Demand {
  if Day.of(until) is some(day) { :postpone(event, day) } else { :impossible }
}

// ---- Lemmas

// Gives each event the earlier of its days in two timelines.
pub spec fn earlier_of(one: [Day], other: [Day]) -> [Day] {
  require one.size == other.size
  claim result.size == one.size
    and every event, day in result { day == min(one[event], other[event]) }

  range_list(0, one.size)
    .map(event => if one[event] < other[event] { one[event] } else { other[event] })
}

pub spec fn later_of(one: [Day], other: [Day]) -> [Day] {
  require one.size == other.size
  claim result.size == one.size
    and every event, day in result { day == max(one[event], other[event]) }

  range_list(0, one.size)
    .map(event => if one[event] > other[event] { one[event] } else { other[event] })
}

pub proof fn holds_when_mixed(fact: Fact, one: [Day], other: [Day]) {
  require one.size == other.size, fact.holds(one), fact.holds(other)
  claim fact.holds(earlier_of(one, other)) and fact.holds(later_of(one, other))

  // A gap's two days only come from different timelines if those cross, one way or the other.
  if fact is :follows(event, anchor, gap) {
    if one[anchor] <= other[anchor] and other[event] <= one[event] {
      gaps.uncrosses(gap, one[anchor], other[event], other[anchor], one[event])
    }

    if other[anchor] <= one[anchor] and one[event] <= other[event] {
      gaps.uncrosses(gap, other[anchor], one[event], one[anchor], other[event])
    }
  }
}
