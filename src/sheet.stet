// Draws up the sheet of queries that's sent to a book's author.

import ./book { Book }
import ./calendar { Day }
import ./checker { is_consistent }
import ./day_set { Range }
import ./overruns
import ./queries { Query, Sorted, accounts_for, is_fair }
import ./suggestions { Suggestion, are_dates_of, fits_in_place, suggest }

pub data Entry { query: Query, suggestion: Suggestion }

// `dates` has the days that each event can be on in `kept`.
pub data Sheet { entries: List<Entry>, kept: Book, dates: List<List<Range>> }

// Fails with an overrun if a birth outside the calendar would change the sheet.
pub fn draw_up(book: Book) -> Sheet {
  claim if succeeds {
    result.kept.years == book.years
      and result.kept.events == book.events
      and accounts_for(book.clues, result.kept.clues, result.entries.map(entry => entry.query))
      and are_dates_of(result.kept, result.dates)
  }

  // The kept clues can all be true, and no queried clue could be put back among them.
  claim if succeeds {
    is_consistent(book, result.kept.clues) and every entry in result.entries {
      not is_consistent(book, result.kept.clues + [entry.query.clue])
    }
  }

  // Each query is a contradiction with only its own clues, and any one suggestion fits those kept.
  claim if succeeds {
    every entry in result.entries {
      is_fair(book, result.kept.clues, entry.query)
        and fits_in_place(result.kept, entry.query.clue.fact, entry.suggestion)
    }
  }

  // No birth outside the calendar would remove a dated clash, or give a scene another day.
  claim if succeeds {
    every entry in result.entries { overruns.stands(book, entry.query.clash) }
  }

  claim if succeeds {
    every timeline: List<Day> {
      if result.kept.fits_anywhere(result.kept.clues, timeline) {
        overruns.can_be_brought_inside(result.kept, timeline)
      }
    }
  }

  Sorted { kept, queries: found } = overruns.sort_out(book)
  :dates(dates) = overruns.check(kept) else panic("the kept clues can all be true")
  entries = found.map(query => Entry { query, suggestion: suggest(kept, dates, query.clue) })
  Sheet { entries, kept, dates }
}
