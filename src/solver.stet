// Finds the earliest timeline that fits some facts.
//
// Every event starts as early as it can, and a fact that doesn't hold postpones one of its events
// as little as it must. That never passes a timeline that fits, so there's no need to backtrack:
// either the facts all come to hold, or one can't be met and no timeline fits.

import ./calendar { Day }
import ./facts { Fact, all_hold, is_no_earlier }
import ./worklist { Worklist }

// `watchers` has, for each event, the positions of the facts that are about it.
pub type Network { pub readonly facts: List<Fact>, watchers: List<List<Size>> }

pub fn Network.new(event_count: Size, take facts: List<Fact>) -> Network {
  var watchers = List.filled(event_count, List<Size>())
  for at, fact in facts {
    (first, second) = fact.events()
    watchers[first].push(at)
    if second != first { watchers[second].push(at) }
  }

  Network { facts, watchers }
}

pub fn Network.earliest_timeline(self) -> List<Day>? {
  event_count = @watchers.size
  var days: List<Day> = List.filled(event_count, 0)
  var unchecked = Worklist.new(event_count), moved = Worklist.new(event_count)
  for event in 0..event_count { unchecked.add(event) }
  if @settle(edit days, edit unchecked, edit moved) { days } else { none }
}

// Postpones events until every fact holds, and adds them to `moved`. Returns false if that can't
// be done. A fact that doesn't hold at the start has to be about an event in `unchecked`.
pub fn Network.settle(
  self,
  edit days: List<Day>,
  edit unchecked: Worklist,
  edit moved: Worklist,
) -> Bool {
  loop {
    next = unchecked.pop() else return true
    moved.add(next)
    for at in @watchers[next] {
      match @facts[at].demand(days) {
        :nothing => {}
        :impossible => return false
        :postpone(event, until) => {
          days[event] = until
          unchecked.add(event)
        }
      }
    }
  }
}
