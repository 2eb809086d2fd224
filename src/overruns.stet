// The checker only tries births in the calendar's years, 1 to 9999. This finds out whether that has
// changed its verdict, by trying them outside it too.

import ./book { Book, Clue, Years }
import ./calendar { Day, Year, cycle, far_ahead, last_day, long_ago, margin }
import ./checker { Verdict }
import ./day_set { Range, whole_calendar }
import ./facts { Fact }
import ./solver { Network }

pub table Overrun | reason: Str {
  early           | "these clues reach back to a birth before the year 1, where the calendar begins"
  late            | "these clues reach on to a birth after the year 9999, where the calendar ends"
  unknown         | "these clues span too many years to tell if a birth outside the calendar fits"
}

const anywhere = Range { first: long_ago, last: far_ahead }

// How many days a clash's gaps can add up to, and leave room in the margin. It's 900,000 years.
const longest_reach = 900_000 * 12 * 31

// Returns none if the verdict stands.
pub fn find(book: Book, verdict: Verdict) -> Overrun? {
  match verdict {
    :clash(clues) => find_in_clash(book, clues)
    :dates(_) if loses_early_days(book) => :early
    :dates(dates) if loses_late_days(book, dates) => :late
    :dates(_) => none
  }
}

fn network_of(book: Book, bounds: Range) -> Network {
  Network.new(book.events.size, book.facts_with(book.clues), bounds)
}

// ---- Lost days
//
// They can only come before an event's first day or after its last. A birth that can move out by
// the whole margin has no limit on that side, and is left to run to the calendar's end.

fn loses_early_days(book: Book) -> Bool {
  inside = network_of(book, whole_calendar).earliest_timeline() else return false
  outside = network_of(book, anywhere).earliest_timeline() else panic("`inside` fits")
  for event, first in inside {
    if first - margin < outside[event] < first { return true }
  }

  false
}

// Whether a scene has lost a day, or a birth has lost one in the calendar to a birth with a limit.
fn loses_late_days(book: Book, dates: [List<Range>]) -> Bool {
  last_days = dates.map(ranges => ranges[ranges.size - 1].last)
  latest = network_of(book, whole_calendar).earliest_from(last_days)
    else panic("the last days fit together")
  network = network_of(book, anywhere)
  var pushed_out = Set<Size>()
  for event, last in latest {
    later = network.postponing(latest, event, last + 1) else continue
    if book.events[event].kind is :scene { return true }
    if later[event] > last_day { continue }
    for birth, day in later {
      if day > last_day { pushed_out.add(birth) }
    }
  }

  pushed_out.any(birth => network.postponing(latest, birth, latest[birth] + margin) is none)
}

// ---- False clashes

// Without any one of its clues, a clash fits in the calendar. So if it fits anywhere, it does
// within the calendar's length twice over, two cycles and the sum of its gaps.
fn find_in_clash(book: Book, clues: [Clue]) -> Overrun? {
  var facts = book.facts_with(clues)

  // Undated clues fit in every cycle or in none. Trying each would take minutes.
  if not clues.any(clue => is_dated(book, clue.fact)) {
    facts.push(:falls(clues[0].fact.events().0, :period(0, cycle - 1)))
  }

  if Network.new(book.events.size, facts, anywhere).earliest_timeline() is none {
    return if clues.sum(clue => reach(book, clue.fact)) > longest_reach { :unknown } else { none }
  }

  up_to_the_end = Network.new(book.events.size, facts, Range { first: long_ago, last: last_day })
  if up_to_the_end.earliest_timeline() is none { :late } else { :early }
}

fn is_dated(book: Book, fact: Fact) -> Bool {
  (event, anchor) = fact.events()
  fact is :falls(_, :period(_, _))
    or book.events[event].kind is :scene
    or book.events[anchor].kind is :scene
}

// At least as many days as a fact's limits can put between a birth and another event.
fn reach(book: Book, fact: Fact) -> Int {
  :follows(event, anchor, gap) = fact else return 0
  if book.events[event].kind is :scene and book.events[anchor].kind is :scene { return 0 }
  match gap {
    :elapsed(unit, least, most) => max((least else 0).abs(), (most else 0).abs())
      * if unit is :months { 31 } else { 1 }
    :age(least, most) => ((most else least) + 1) * 12 * 31
  }
}

// ---- Moving the book

// Says how to move the book, if a move has been tried that leaves no overrun.
pub fn Overrun.advice(self, book: Book) -> Str? {
  match self {
    :early if fits_if_moved(book, 1, 9999 / 400) =>
      "it repeats every 400 years, so add 400, or a multiple of it, to all of your years"
    :late if fits_if_moved(book, -9999 / 400, -1) =>
      "it repeats every 400 years, so subtract 400, or a multiple of it, from all of your years"
    :early | :late | :unknown => none
  }
}

fn fits_if_moved(book: Book, least_cycles: Int, most_cycles: Int) -> Bool {
  for cycles in least_cycles..=most_cycles {
    moved = moved_book(book, cycles) else continue
    if loses_early_days(moved) { continue }
    verdict = checker.check(moved)
    if find(moved, verdict) is none { return true }

    // It has lost late days, and moving on would leave it even less room for them.
    if verdict is :dates(_) { return false }
  }

  false
}

// Returns none if a year in the notes would leave the calendar.
fn moved_book(book: Book, cycles: Int) -> Book? {
  first = try Year.of(book.years.first + 400 * cycles)
  last = try Year.of(book.years.last + 400 * cycles)
  var moved = Book { ..book, years: Years { first, last } }
  for edit clue in moved.clues {
    // A period with no days is a date that never was, wherever the book is.
    if clue.fact is :falls(event, :period(start, end)) and start <= end {
      clue.fact = :falls(event, :period(try moved_end(start, cycles), try moved_end(end, cycles)))
    }
  }

  moved
}

fn moved_end(day: Int, cycles: Int) -> Int? {
  if day == long_ago or day == far_ahead { return day }
  moved = day + cycles * cycle
  if 0 <= moved <= last_day { moved } else { none }
}
