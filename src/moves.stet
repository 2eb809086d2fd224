// Advises an editor to move a book that has overrun the calendar. Dates and weekdays repeat every
// 400 years, so a move by a multiple of that changes nothing else.

import ./book { Book, Years }
import ./calendar { Year, cycle, far_ahead, last_day, long_ago }
import ./overruns { Overrun }

// Says how to move the book, if a move has been tried that leaves no overrun. `keep` gives a moved
// book with just the clues that would be checked, or fails with an overrun.
pub fn advice(book: Book, overrun: Overrun, keep: fn(Book) -> Book fails Overrun) -> Str? {
  match try overrun.end() {
    :early if fits_if_moved(book, 1, 9999 / 400, keep) =>
      "it repeats every 400 years, so add 400, or a multiple of it, to all of your years"
    :late if fits_if_moved(book, -9999 / 400, -1, keep) =>
      "it repeats every 400 years, so subtract 400, or a multiple of it, from all of your years"
    :early | :late => none
  }
}

// Tries the earliest move first.
fn fits_if_moved(
  book: Book,
  least_cycles: Int,
  most_cycles: Int,
  keep: fn(Book) -> Book fails Overrun,
) -> Bool {
  for cycles in least_cycles..=most_cycles {
    moved = moved_book(book, cycles) else continue
    kept = keep(moved) catch _ { continue }

    // This only saves time. `overruns.check` would find it too, but only after working out every
    // event's days, and as many as 24 moves may be too early.
    if overruns.loses_early_days(kept) { continue }

    _ = overruns.check(kept) catch overrun {
      // A later move would leave even less room for late days.
      if overrun is :lost_days(:late) { return false }
      continue
    }

    return true
  }

  false
}

// Returns none if a year in the notes would leave the calendar.
fn moved_book(book: Book, cycles: Int) -> Book? {
  first = try Year.of(book.years.first + 400 * cycles)
  last = try Year.of(book.years.last + 400 * cycles)
  var moved = Book { ..book, years: Years { first, last } }
  for edit clue in moved.clues {
    // A period with no days is a date that never was, wherever the book is.
    if clue.fact is :falls(event, :period(start, end)) and start <= end {
      clue.fact = :falls(event, :period(try moved_end(start, cycles), try moved_end(end, cycles)))
    }
  }

  moved
}

fn moved_end(day: Int, cycles: Int) -> Int? {
  if day == long_ago or day == far_ahead { return day }
  moved = day + cycles * cycle
  if 0 <= moved <= last_day { moved } else { none }
}
