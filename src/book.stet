// What the editor has noted about a book.

import ./amounts { Measure }
import ./calendar { Day, Year }
import ./day_set { whole_calendar }
import ./facts { Fact, all_hold }
import ./patterns { Pattern }

pub type Kind = scene | birth
pub data Event { name: Text, kind: Kind }
pub data Years { first: Year, last: Year } where first <= last

// How far the editor trusts a line, from most to least.
pub type Mark = sure | unmarked | doubtful

// `line` is in the editor's notes, and `wording` is how a report quotes the clue. If it gives a
// length of time, `measure` is what that was written in, there or in its phrase's definition.
pub data Clue {
  page: Int,
  line: Int,
  place: Size = 0,  // how many clues come before it in its sentence
  wording: Text,
  fact: Fact,
  mark: Mark = :unmarked,
  measure: Measure? = none,
  waits_for_date: Bool = false,  // it's the "Friday" in "Friday 15 June", so is taken second
}

pub data Book { years: Years, events: List<Event>, clues: List<Clue> }

pub spec fn Book.fits(self, clues: [Clue], timeline: [Day]) -> Bool {
  @fits_anywhere(clues, timeline) and whole_calendar.holds(timeline)
}

// Whether a timeline has every scene in the book's years, and makes all of `clues` true. Its births
// may be outside the calendar.
pub spec fn Book.fits_anywhere(self, clues: [Clue], timeline: [Day]) -> Bool {
  timeline.size == @events.size
    and (every clue in clues { clue.fact.holds(timeline) })
    and every number, event in @events {
      if event.kind is :scene {
        @years.first <= calendar.year_of(timeline[number]) <= @years.last
      }
    }
}

// Returns what a timeline has to satisfy if it's to fit the book's years and these clues.
pub fn Book.facts_with(self, clues: [Clue]) -> List<Fact> {
  claim every timeline: List<Day> {
    @fits_anywhere(clues, timeline)
      == (timeline.size == @events.size and all_hold(result, timeline))
  }

  years = @years.pattern()
  var facts = clues.map(clue => clue.fact)
  for number, event in @events {
    invariant every timeline: List<Day> {
      if timeline.size == @events.size {
        all_hold(facts, timeline)
          == ((every clue in clues { clue.fact.holds(timeline) }) and every done in 0..number {
            if @events[done].kind is :scene { years.matches(timeline[done]) }
          })
      }
    }

    if event.kind is :scene { facts.push(:falls(number, years)) }
  }

  facts
}

fn Years.pattern(self) -> Pattern {
  claim every day: Day {
    result.matches(day) == (@first <= calendar.year_of(day) <= @last)
  } by {
    calendar.is_before_month(day, (@first - 1) * 12)
    calendar.is_before_month(day, @last * 12)
  }

  :period(calendar.month_start((@first - 1) * 12), calendar.month_start(@last * 12) - 1)
}
