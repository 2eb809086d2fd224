// Sorts a book's clues into those that are kept and those that are queried.

import ./book { Book, Clue }
import ./checker
import ./solver { Network }

// `clash` has the queried clue and those that it's against, in the order that they were taken.
pub data Query { clue: Clue, clash: List<Clue> }

// `kept` is the book without its queried clues.
pub data Sorted { kept: Book, queries: List<Query> }

// Takes the clues in turn, and keeps each that can be true with all of those kept so far.
pub fn sort_out(book: Book) -> Sorted {
  var kept = List<Clue>(), queries = List<Query>()

  // The sort is stable, so the clues on one line stay in their sentence's order.
  for clue in book.clues.sorted_by(clue => (Int(clue.mark), clue.page, clue.line)) {
    tried = kept + [clue]
    if checker.can_all_be_true(book, tried) {
      kept = tried
    } else {
      queries.push(Query { clue, clash: checker.find_clash(book, narrowed(book, tried)) })
    }
  }

  Sorted { kept: Book { ..book, clues: kept }, queries }
}

// Leaves out most of the clues that have no part in their clash. Finding that some clues still
// clash is slow, and `find_clash` would do that for each run that it drops.
fn narrowed(book: Book, clues: [Clue]) -> List<Clue> {
  // The clues' facts come first, and then those for the book's years.
  positions = Network.new(book.events.size, book.facts_with(clues)).suspects().list()
  suspects = positions.filter_map(at => clues.get(at))
  if checker.can_all_be_true(book, suspects) { copy clues } else { suspects }
}

pub fn Query.against(self) -> List<Clue> { @clash.filter(clue => clue != @clue) }
