// Sorts a book's clues into those that are kept and those that are queried.

import ./book { Book, Clue }
import ./calendar { Day }
import ./checker { is_clash, is_consistent, is_needed }
import ./solver { Network }

// `clash` has the queried clue and those that it's against, in the order that they were taken.
pub data Query { clue: Clue, clash: List<Clue> }

// `kept` is the book without its queried clues.
pub data Sorted { kept: Book, queries: List<Query> }

// ---- What the queries say

// Whether a query is a contradiction with only its own clues, and needs each of them. All but the
// queried one are kept, and none of those has a later turn.
pub spec fn is_fair(book: Book, kept: [Clue], query: Query) -> Bool {
  is_clash(book, query.clash)
    and query.clash.has(query.clue)
    and (every at in 0..query.clash.size { is_needed(book, query.clash, at) })
    and every clue in query.clash {
      clue == query.clue or (kept.has(clue) and turn_of(clue) <= turn_of(query.clue))
    }
}

// Whether every clue of the book is either kept or queried.
pub spec fn accounts_for(clues: [Clue], kept: [Clue], queries: [Query]) -> Bool {
  kept.size + queries.size == clues.size
    and (every clue in kept { clues.has(clue) })
    and every clue in clues {
      kept.has(clue) or any query in queries { query.clue == clue }
    }
}

// ---- Finding them

// Takes the clues in turn, and keeps each that can be true with all of those kept so far.
pub fn sort_out(book: Book) -> Sorted {
  claim result.kept.years == book.years and result.kept.events == book.events
  claim accounts_for(book.clues, result.kept.clues, result.queries)
  claim every query in result.queries { is_fair(book, result.kept.clues, query) }

  // The kept clues can all be true, and no queried clue could be put back among them.
  claim is_consistent(result.kept, result.kept.clues)
  claim every query in result.queries { not is_consistent(book, result.kept.clues + [query.clue]) }

  var kept = List<Clue>(), queries = List<Query>()
  proof has_a_timeline(book)

  in_turn = book.clues.sorted_by(clue => turn_of(clue))
  for done, clue in in_turn {
    invariant is_consistent(book, kept) and accounts_for(in_turn[..done], kept, queries)

    // A query stays fair as more clues are kept.
    invariant every query in queries { is_fair(book, kept, query) }

    tried = kept + [clue]
    if checker.can_all_be_true(book, tried) {
      kept = tried
    } else {
      query = Query { clue, clash: checker.find_clash(book, narrowed(book, tried)) }

      // Taking the new query by itself makes the proof much quicker.
      prove is_fair(book, kept, query) by {
        prove every earlier in kept { turn_of(earlier) <= turn_of(clue) }
      }

      queries.push(query)
    }
  }

  Sorted { kept: Book { ..book, clues: kept }, queries }
}

// Clues are taken by mark, page, line and place. Places are doubled to leave a gap after each clue,
// and a weekday that waits is taken in the gap after its date, which is the next clue.
fn turn_of(clue: Clue) -> (Int, Int, Int, Int) {
  in_sentence = if clue.waits_for_date { 2 * (clue.place + 1) + 1 } else { 2 * clue.place }
  (Int(clue.mark), clue.page, clue.line, in_sentence)
}

// Leaves out most of the clues that have no part in their clash. Finding that some clues still
// clash is slow, and `find_clash` would do that for each run that it drops.
fn narrowed(book: Book, clues: [Clue]) -> List<Clue> {
  proved require is_clash(book, clues)
  claim is_clash(book, result) and every clue in result { clues.has(clue) }

  // The clues' facts come first, and then those for the book's years.
  positions = Network.new(book.events.size, book.facts_with(clues)).suspects().list()
  suspects = positions.filter_map(at => clues.get(at))
  if checker.can_all_be_true(book, suspects) { copy clues } else { suspects }
}

pub fn Query.against(self) -> List<Clue> { @clash.filter(clue => clue != @clue) }

// ---- Lemmas

proof fn has_a_timeline(book: Book) {
  claim is_consistent(book, [])

  month = (book.years.first - 1) * 12
  day = calendar.start_of(month)
  calendar.is_in_one_month(day, month)
  calendar.is_in_the_calendar(day)
  prove book.fits([], book.events.map(_ => day))
}
