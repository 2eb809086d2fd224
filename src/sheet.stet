// Draws up the sheet of queries that's sent to a book's author.

import ./book { Book }
import ./checker
import ./day_set { Range }
import ./overruns
import ./queries { Query, Sorted }
import ./suggestions { Suggestion, suggest }

pub data Entry { query: Query, suggestion: Suggestion }

// `dates` has the days that each event can be on in `kept`.
pub data Sheet { entries: List<Entry>, kept: Book, dates: List<List<Range>> }

// Fails with an overrun if a birth outside the calendar would change the sheet.
pub fn draw_up(book: Book) -> Sheet {
  Sorted { kept, queries: found } = queries.sort_out(book)
  if overruns.find_in_queries(book, found) is some(overrun) { fail overrun }

  verdict = checker.check(kept)
  if overruns.find(kept, verdict) is some(overrun) { fail overrun }
  :dates(dates) = verdict else panic("the kept clues can all be true")

  entries = found.map(query => Entry { query, suggestion: suggest(kept, dates, query.clue.fact) })
  Sheet { entries, kept, dates }
}
