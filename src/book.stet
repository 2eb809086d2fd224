// What the editor has noted about a book.

import ./calendar { Day, Year }
import ./facts { Fact }

pub type Kind = scene | birth
pub data Event { name: Text, kind: Kind }
pub data Years { first: Year, last: Year } where first <= last

// `line` is in the editor's notes, and `wording` is how a report quotes the clue.
pub data Clue { page: Int, line: Int, wording: Text, fact: Fact }

pub data Book { years: Years, events: List<Event>, clues: List<Clue> }

// Returns what a timeline has to satisfy if it's to fit the book's years and these clues.
pub fn Book.facts_with(self, clues: [Clue]) -> List<Fact> {
  first_day = calendar.month_start((@years.first - 1) * 12)
  last_day = calendar.month_start(@years.last * 12) - 1
  var facts = clues.map(clue => clue.fact)
  for number, event in @events {
    if event.kind is :scene { facts.push(:falls(number, :period(first_day, last_day))) }
  }

  facts
}
