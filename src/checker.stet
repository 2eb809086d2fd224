// Checks a book's clues against each other and the calendar.

import ./book { Book, Clue }
import ./calendar { Day }
import ./day_set { Range, are_in_order, covers }
import ./narrowing
import ./solver { Network }

pub type Verdict =
  | dates(List<List<Range>>)  // the days that each event can be on
  | clash(List<Clue>)

pub spec fn is_consistent(book: Book, clues: [Clue]) -> Bool {
  any timeline: List<Day> { book.fits(clues, timeline) }
}

pub fn check(book: Book) -> Verdict {
  claim (result is :dates(_)) == is_consistent(book, book.clues)

  // A date that satisfies all the clues is never eliminated.
  claim every timeline: List<Day> {
    if book.fits(book.clues, timeline) {
      result is :dates(dates)
        and dates.size == timeline.size
        and every event, day in timeline { covers(dates[event], day) }
    }
  }

  // Every date that's left is part of a whole timeline that satisfies them.
  claim if result is :dates(dates) {
    every event, ranges in dates {
      every day: Day {
        if covers(ranges, day) {
          any timeline: List<Day> {
            book.fits(book.clues, timeline) and timeline.get(event) == day
          }
        }
      }
    }
  }

  // Each event has its own ranges, which are in order and have no day twice.
  claim if result is :dates(dates) {
    dates.size == book.events.size and every ranges in dates { are_in_order(ranges) }
  }

  // A clash is made of the editor's own clues, is a contradiction with no others, and needs each.
  claim if result is :clash(clues) {
    is_clash(book, clues) and every at in 0..clues.size { is_needed(book, clues, at) }
  }

  network = Network.new(book.events.size, book.facts_with(book.clues))
  if narrowing.possible_days(network) is some(dates) {
    :dates(dates)
  } else {
    :clash(find_clash(book, book.clues))
  }
}

pub spec fn is_clash(book: Book, clues: [Clue]) -> Bool {
  not is_consistent(book, clues) and every clue in clues { book.clues.has(clue) }
}

pub spec fn is_needed(book: Book, clues: [Clue], at: Int) -> Bool {
  0 <= at < clues.size and is_consistent(book, clues[..at] + clues[at + 1..])
}

// Drops clues for as long as the rest still clash. Most have no part in it, so it first tries
// dropping many at once.
pub fn find_clash(book: Book, clues: [Clue]) -> List<Clue> {
  proved require is_clash(book, clues)
  claim is_clash(book, result) and every at in 0..result.size { is_needed(book, result, at) }
  claim every clue in result { clues.has(clue) }

  var clash = copy clues, run = clash.size / 2
  while run > 1 {
    drop_runs(book, edit clash, run)
    run /= 2
  }

  drop_runs(book, edit clash, 1)
  clash
}

// Goes through `clash` once, and drops each run of this many clues that it can do without.
fn drop_runs(book: Book, edit clash: List<Clue>, run: Size) {
  proved require is_clash(book, clash)
  claim is_clash(book, clash) and every clue in clash { (old clash).has(clue) }
  claim if run == 1 {
    every at in 0..clash.size { is_needed(book, clash, at) }
  }

  var at = 0
  while at < clash.size {
    // A clue that was needed is still needed when there are fewer, so one pass is enough.
    invariant if run == 1 {
      every kept in 0..at { is_needed(book, clash, kept) }
    }

    end = min(at + run, clash.size)
    rest = clash[..at] + clash[end..]
    if can_all_be_true(book, rest) { at = end } else { clash = rest }
  }
}

pub fn can_all_be_true(book: Book, clues: [Clue]) -> Bool {
  claim result == is_consistent(book, clues)

  Network.new(book.events.size, book.facts_with(clues)).earliest_timeline() is not none
}
