// The calendar begins in the year 1, so the checker never tries a birth before that. This finds out
// whether that has changed its verdict, by moving the book to where there's more room before it.

import ./book { Book }
import ./calendar { cycle }
import ./checker { Verdict }
import ./facts { Fact }
import ./solver { Network }

// Whether the verdict would be different if someone could be born before the year 1. It sees only
// as far back as the book can be moved on, and nothing if that takes a birth past 9999.
pub fn cuts_short(book: Book, verdict: Verdict) -> Bool {
  facts = book.facts_with(if verdict is :clash(clues) { clues } else { book.clues })
  shift = cycle * max((9999 - book.years.last) / 400, 1)
  moved = Network.new(book.events.size, facts.map(fact => postponed(fact, shift)))
  earliest = moved.earliest_timeline() else return false
  :dates(dates) = verdict else return true

  // Any dates that were lost come before an event's first. So it's enough that each first day has
  // moved with the book, apart from those of births that no clue holds to it.
  for number, event in book.events {
    distance = earliest[number] - dates[number][0].first
    if distance != shift and not (event.kind is :birth and distance == 0) { return true }
  }

  false
}

fn postponed(fact: Fact, days: Int) -> Fact {
  :falls(event, :period(first, last)) = fact else return fact
  :falls(event, :period(first + days, last + days))
}
