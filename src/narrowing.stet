// Finds exactly the days that each event can be on.
//
// To find an event's days, it's postponed a day at a time, and the timeline is settled again after
// each move. Every timeline on the way shows a possible day for the other events too, which saves
// trying that day when their turn comes.

import ./calendar { Day }
import ./day_set { DaySet, Range, are_in_order, covers }
import ./facts { is_no_earlier }
import ./solver { Network }
import ./worklist { Worklist }

pub spec fn is_possible(network: Network, event: Int, day: Day) -> Bool {
  any timeline: List<Day> { network.allows(timeline) and timeline.get(event) == day }
}

// Returns each event's days, or none if no timeline fits.
pub fn possible_days(network: Network) -> List<List<Range>>? {
  claim (result is not none) == any timeline: List<Day> { network.allows(timeline) }
  claim if result is some(dates) {
    dates.size == network.event_count() and every event, ranges in dates {
      every day: Day { covers(ranges, day) == is_possible(network, event, day) }
    }
  }

  claim if result is some(dates) {
    every ranges in dates { are_in_order(ranges) }
  }

  earliest = try network.earliest_timeline()
  var found = earliest.map(day => DaySet.new(day))

  // Early events go first, because moving them tends to move the later ones as well.
  events = List.filled_by(earliest.size, event => event).sorted_by(event => earliest[event])
  for done, event in events {
    invariant every swept in events[..done] { has_all_days(network, found, swept) }

    sweep(network, earliest, event, edit found)
  }

  found.map(days => days.ranges())
}

// Adds all of one event's days to `found`, and any that it comes across for the others.
fn sweep(network: Network, earliest: [Day], event: Size, edit found: List<DaySet>) {
  require event < earliest.size
  proved require network.allows(earliest) and are_all_possible(network, found)
  proved require every timeline: List<Day> {
    if network.allows(timeline) { is_no_earlier(timeline, earliest) }
  }

  claim are_all_possible(network, found) and has_all_days(network, found, event)
  claim keeps_days(old found, found)

  var days = copy earliest
  var unchecked = Worklist.new(days.size), moved = Worklist.new(days.size)
  loop {
    invariant network.allows(days) and are_all_possible(network, found)
    invariant every timeline: List<Day> {
      if network.allows(timeline) {
        found[event].has(timeline[event]) or is_no_earlier(timeline, days)
      }
    }

    found[event].add(days[event])
    spec before = found
    while moved.pop() is some(other) {
      invariant are_all_possible(network, found) and keeps_days(before, found)

      found[other].add(days[other])
    }

    days[event] = first_untried(network, event, found[event], days[event]) else return
    unchecked.add(event)
    if not network.settle(edit days, edit unchecked, edit moved) { return }
  }
}

// Passes over the days that are already found, and those that the event's own patterns rule out.
// Otherwise a scene on a Monday would move all of the others once a week, and find nothing new.
fn first_untried(network: Network, event: Size, found: DaySet, from: Day) -> Day? {
  proved require event < network.event_count()
  claim if result is some(day) { from <= day <= network.bounds.last }
  claim every timeline: List<Day> {
    if network.allows(timeline) and timeline[event] >= from and not found.has(timeline[event]) {
      result is some(day) and timeline[event] >= day
    }
  }

  var day = from
  loop {
    missing = try found.first_missing(day)
    day = try network.next_to_try(event, missing)
    if day == missing { return day }
  }
}

spec fn are_all_possible(network: Network, found: [DaySet]) -> Bool {
  found.size == network.event_count() and every event, days in found {
    every day: Day {
      if days.has(day) { is_possible(network, event, day) }
    }
  }
}

spec fn has_all_days(network: Network, found: [DaySet], event: Int) -> Bool {
  0 <= event < found.size and every day: Day {
    if is_possible(network, event, day) { found[event].has(day) }
  }
}

spec fn keeps_days(before: [DaySet], after: [DaySet]) -> Bool {
  before.size == after.size and every event, days in before {
    every day: Day {
      if days.has(day) { after[event].has(day) }
    }
  }
}
