// Checks a book's clues against each other and the calendar.

import ./book { Book, Clue }
import ./day_set { Range }
import ./narrowing
import ./solver { Network }

pub type Verdict =
  | dates(List<List<Range>>)  // the days that each event can be on
  | clash(List<Clue>)

pub fn check(book: Book) -> Verdict {
  network = Network.new(book.events.size, book.facts_with(book.clues))
  if narrowing.possible_days(network) is some(dates) {
    :dates(dates)
  } else {
    :clash(find_clash(book))
  }
}

// Drops clues for as long as the rest still clash. Most have no part in it, so it first tries
// dropping many at once.
fn find_clash(book: Book) -> List<Clue> {
  var clash = copy book.clues, run = clash.size / 2
  while run > 1 {
    drop_runs(book, edit clash, run)
    run /= 2
  }

  drop_runs(book, edit clash, 1)
  clash
}

// Goes through `clash` once, and drops each run of this many clues that it can do without.
fn drop_runs(book: Book, edit clash: List<Clue>, run: Size) {
  var at = 0
  while at < clash.size {
    end = min(at + run, clash.size)
    rest = clash[..at] + clash[end..]
    if can_all_be_true(book, rest) { at = end } else { clash = rest }
  }
}

fn can_all_be_true(book: Book, clues: [Clue]) -> Bool {
  Network.new(book.events.size, book.facts_with(clues)).earliest_timeline() is not none
}
