// Finds the earliest timeline that fits some facts.
//
// Every event starts as early as it can, and a fact that doesn't hold postpones one of its events
// as little as it must. That never passes a timeline that fits, so there's no need to backtrack:
// either the facts all come to hold, or one can't be met and no timeline fits.

import bitset { BitSet }
import ./calendar { Day }
import ./day_set { Range, whole_calendar }
import ./facts { Fact, all_hold, holds_when_mixed, is_no_earlier, later_of }
import ./worklist { Worklist }

// Every event has to be in `bounds`. `watchers` has, for each event, the positions of the facts
// that are about it.
pub type Network {
  pub readonly facts: List<Fact>,
  pub readonly bounds: Range,
  watchers: List<List<Size>>,
} where bounds.first <= bounds.last
  claim every at, fact in @facts { is_watched(@watchers, fact, at) }

spec fn is_watched(watchers: [List<Size>], fact: Fact, at: Int) -> Bool {
  (first, second) = fact.events()
  first < watchers.size
    and watchers[first].has(at)
    and second < watchers.size
    and watchers[second].has(at)
}

pub spec fn Network.event_count(self) -> Int { @watchers.size }

pub spec fn Network.allows(self, timeline: [Day]) -> Bool {
  timeline.size == @event_count() and @bounds.holds(timeline) and all_hold(@facts, timeline)
}

// Whether a fact holds, or is still to be looked at.
pub spec fn is_in_hand(fact: Fact, days: [Day], unchecked: Worklist) -> Bool {
  fact.holds(days) or unchecked.has(fact.events().0) or unchecked.has(fact.events().1)
}

pub fn Network.new(
  event_count: Size,
  take facts: List<Fact>,
  bounds: Range = whole_calendar,
) -> Network {
  claim result.event_count() == event_count
    and result.facts == old facts
    and result.bounds == bounds

  var watchers = List.filled(event_count, List<Size>())
  for at, fact in facts {
    (first, second) = fact.events()
    watchers[first].push(at)
    if second != first { watchers[second].push(at) }
  }

  Network { facts, bounds, watchers }
}

// Returns none if no timeline fits.
pub fn Network.earliest_timeline(self) -> List<Day>? {
  claim if result is some(earliest) { @allows(earliest) }
  claim every timeline: List<Day> {
    if @allows(timeline) {
      result is some(earliest) and is_no_earlier(timeline, earliest)
    }
  }

  @earliest_from(List.filled(@watchers.size, @bounds.first))
}

// Returns the earliest timeline that has no event before its day in `floor`, if there is one.
pub fn Network.earliest_from(self, floor: [Day]) -> List<Day>? {
  require floor.size == @watchers.size and floor.all(day => @bounds.first <= day <= @bounds.last)
  claim if result is some(earliest) { @allows(earliest) }
  claim every timeline: List<Day> {
    if @allows(timeline) and is_no_earlier(timeline, floor) {
      result is some(earliest) and is_no_earlier(timeline, earliest)
    }
  }

  event_count = @watchers.size
  var days = copy floor
  var unchecked = Worklist.new(event_count), moved = Worklist.new(event_count)
  for event in 0..event_count {
    invariant every done in 0..event { unchecked.has(done) }

    unchecked.add(event)
  }

  if @settle(edit days, edit unchecked, edit moved) { days } else { none }
}

// Moves one event of a timeline on to `day`, and then any that have to move for it to fit again.
pub fn Network.postponing(self, start: [Day], event: Size, day: Day) -> List<Day>? {
  proved require @allows(start) and event < start.size and start[event] <= day <= @bounds.last
  claim if result is some(later) { @allows(later) and later[event] >= day }
  claim every timeline: List<Day> {
    if @allows(timeline) and timeline[event] >= day { result is not none }
  } by {
    prove every fact in @facts { fact.holds(later_of(timeline, start)) } by {
      holds_when_mixed(fact, timeline, start)
    }

    prove @allows(later_of(timeline, start))
  }

  var days = copy start
  var unchecked = Worklist.new(days.size), moved = Worklist.new(days.size)
  days[event] = day
  unchecked.add(event)
  if @settle(edit days, edit unchecked, edit moved) { days } else { none }
}

// Returns `from` if it suits each fact that's about `event` alone, or else a later day to try.
// Returns none if no later day does.
pub fn Network.next_to_try(self, event: Size, from: Day) -> Day? {
  proved require event < @event_count()
  claim if result is some(day) { day >= from and from <= @bounds.last }
  claim every timeline: List<Day> {
    if @allows(timeline) and timeline[event] >= from {
      result is some(day) and timeline[event] >= day
    }
  }

  if from > @bounds.last { return none }
  for at in @watchers[event] {
    if @facts[at] is :falls(subject, pattern) and subject == event {
      day = try pattern.first_from(from)
      if day > from { return day }
    }
  }

  from
}

// Postpones events until every fact holds, and adds them to `moved`. Returns false if that can't
// be done.
pub fn Network.settle(
  self,
  edit days: List<Day>,
  edit unchecked: Worklist,
  edit moved: Worklist,
) -> Bool {
  proved require days.size == @event_count() and @bounds.holds(days)
  proved require every fact in @facts { is_in_hand(fact, days, unchecked) }
  claim if result { @allows(days) }
  claim is_no_earlier(days, old days)
  claim every timeline: List<Day> {
    if @allows(timeline) and is_no_earlier(timeline, old days) {
      result and is_no_earlier(timeline, days)
    }
  }

  loop {
    // No move has gone past a timeline that fits.
    invariant every timeline: List<Day> {
      if @allows(timeline) and is_no_earlier(timeline, old days) { is_no_earlier(timeline, days) }
    }

    invariant every fact in @facts { is_in_hand(fact, days, unchecked) }

    next = unchecked.pop() else return true
    moved.add(next)
    for done, at in @watchers[next] {
      invariant every position, fact in @facts {
        is_in_hand(fact, days, unchecked) or @watchers[next][done..].has(position)
      }

      match @facts[at].demand(days) {
        :nothing => {}
        :impossible => return false
        :postpone(event, until) => {
          if until > @bounds.last { return false }
          days[event] = until
          unchecked.add(event)
        }
      }
    }
  }
}

// If no timeline fits, returns the positions of some facts that are enough to show it. It postpones
// events as `settle` does, and keeps the facts that have brought each to its day.
pub fn Network.suspects(self) -> BitSet {
  event_count = @watchers.size
  var days = List.filled(event_count, @bounds.first)
  var causes = List.filled(event_count, BitSet.new())
  var unchecked = Worklist.new(event_count)
  for event in 0..event_count { unchecked.add(event) }

  while unchecked.pop() is some(next) {
    for at in @watchers[next] {
      fact = @facts[at]
      (first, second) = fact.events()
      match fact.demand(days) {
        :nothing => {}
        :impossible => {
          var found = BitSet.of([at])
          found.add_all(causes[first])
          found.add_all(causes[second])
          return found
        }
        :postpone(event, until) => {
          // A period's first day is the same whatever came before.
          other = if event == first { second } else { first }
          if fact is :falls(_, :period(_, _)) {
            causes[event].clear()
          } else if other != event {
            causes[event] = causes[other]
          }

          causes[event].add(at)
          if until > @bounds.last { return causes[event] }
          days[event] = until
          unchecked.add(event)
        }
      }
    }
  }

  BitSet.new()
}
