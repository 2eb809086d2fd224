// Finds exactly the days that each event can be on.
//
// To find an event's days, it's postponed a day at a time, and the timeline is settled again after
// each move. Every timeline on the way shows a possible day for the other events too, which saves
// trying that day when their turn comes.

import ./calendar { Day }
import ./day_set { DaySet, Range }
import ./solver { Network }
import ./worklist { Worklist }

// Returns each event's days, or none if no timeline fits.
pub fn possible_days(network: Network) -> List<List<Range>>? {
  earliest = try network.earliest_timeline()
  var found = earliest.map(day => DaySet.new(day))

  // Early events go first, because moving them tends to move the later ones as well.
  events = List.filled_by(earliest.size, event => event).sorted_by(event => earliest[event])
  for event in events { sweep(network, earliest, event, edit found) }
  found.map(days => days.ranges())
}

// Adds all of one event's days to `found`, and any that it comes across for the others.
fn sweep(network: Network, earliest: [Day], event: Size, edit found: List<DaySet>) {
  var days = copy earliest
  var unchecked = Worklist.new(days.size), moved = Worklist.new(days.size)
  loop {
    found[event].add(days[event])
    while moved.pop() is some(other) { found[other].add(days[other]) }

    days[event] = found[event].first_missing(days[event]) else return
    unchecked.add(event)
    if not network.settle(edit days, edit unchecked, edit moved) { return }
  }
}
