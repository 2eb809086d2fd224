// The checker only tries births in the calendar's years, 1 to 9999. This finds out whether that has
// changed its verdict, by trying them outside it too.

import ./book { Book, Clue }
import ./calendar { Day, cycle, far_ahead, last_day, long_ago, margin }
import ./checker { Verdict }
import ./day_set { Range, whole_calendar }
import ./facts { Fact, earlier_of, holds_when_mixed, later_of }
import ./queries { Query, Sorted }
import ./solver { Network }

// The end of the calendar that a birth would be beyond.
pub type End = early | late

pub type Overrun =
  | lost_days(End)    // The clues fit, but an event could have more days.
  | false_clash(End)  // The clash's clues could all be true.
  | unknown           // The clash's births could be too far off to try.

pub fn Overrun.end(self) -> End? {
  match self {
    :lost_days(end) | :false_clash(end) => end
    :unknown => none
  }
}

pub fn Overrun.reason(self) -> Str {
  match @end() {
    some(:early) => "these clues reach back to a birth before the year 1, where the calendar begins"
    some(:late) => "these clues reach on to a birth after the year 9999, where the calendar ends"
    none => "these clues span too many years to tell if a birth outside the calendar fits"
  }
}

const anywhere = Range { first: long_ago, last: far_ahead }

// How many days a clash's gaps can add up to, and leave room in the margin. It's 900,000 years.
const longest_reach = 900_000 * 12 * 31

// Checks a book, and fails with an overrun unless its verdict stands.
pub fn check(book: Book) -> Verdict {
  verdict = checker.check(book)
  if find(book, verdict) is some(overrun) { fail overrun }
  verdict
}

// Sorts out a book's clues, and fails with an overrun unless each query's clash stands.
pub fn sort_out(book: Book) -> Sorted {
  sorted = queries.sort_out(book)
  if find_in_queries(book, sorted.queries) is some(overrun) { fail overrun }
  sorted
}

// Returns none if the verdict stands.
pub fn find(book: Book, verdict: Verdict) -> Overrun? {
  // Births outside the calendar give the scenes no dates that they can't have with births inside
  // it.
  claim if verdict is :dates(_) and result is none {
    every timeline: List<Day> {
      if book.fits_anywhere(book.clues, timeline) { can_be_brought_inside(book, timeline) }
    }
  } by {
    brings_inside(book)
  }

  // A clash that has a scene or a year in it is still one with births outside the calendar.
  claim if verdict is :clash(clues) and result is none and has_a_date(book, clues) {
    every timeline: List<Day> { not book.fits_anywhere(clues, timeline) }
  }

  match verdict {
    :clash(clues) => find_in_clash(book, clues)
    :dates(_) if loses_early_days(book) => :lost_days(:early)
    :dates(dates) if loses_late_days(book, dates) => :lost_days(:late)
    :dates(_) => none
  }
}

// Returns none if each query's clash stands.
fn find_in_queries(book: Book, found: [Query]) -> Overrun? {
  claim if result is none {
    every query in found { stands(book, query.clash) }
  }

  for query in found {
    if find(book, :clash(query.clash)) is some(overrun) { return overrun }
  }

  none
}

fn network_of(book: Book, bounds: Range) -> Network {
  Network.new(book.events.size, book.facts_with(book.clues), bounds)
}

// ---- Lost days
//
// They can only come before an event's first day or after its last. A birth that can move out by
// the whole margin has no limit on that side, and is left to run to the calendar's end.

pub fn loses_early_days(book: Book) -> Bool {
  claim if not result and checker.is_consistent(book, book.clues) {
    any earliest: List<Day> { has_scenes_first(book, earliest) }
  }

  inside = network_of(book, whole_calendar).earliest_timeline() else return false
  outside = network_of(book, anywhere).earliest_timeline() else panic("`inside` fits")
  for event, first in inside {
    if first - margin < outside[event] < first { return true }
  }

  prove every number, event in book.events {
    if event.kind is :scene { inside[number] <= outside[number] }
  } by {
    calendar.is_in_the_calendar(outside[number])
  }

  prove has_scenes_first(book, inside)
  false
}

// Whether a scene has lost a day, or a birth has lost one in the calendar to a birth with a limit.
fn loses_late_days(book: Book, dates: [List<Range>]) -> Bool {
  claim if not result {
    any latest: List<Day> { has_scenes_last(book, latest) }
  }

  last_days = dates.map(ranges => ranges[ranges.size - 1].last)
  latest = network_of(book, whole_calendar).earliest_from(last_days)
    else panic("the last days fit together")
  network = network_of(book, anywhere)
  var pushed_out = Set<Size>()
  for event, last in latest {
    invariant every timeline: List<Day> {
      if network.allows(timeline) {
        every done in 0..event {
          if book.events[done].kind is :scene { timeline[done] <= latest[done] }
        }
      }
    }

    later = network.postponing(latest, event, last + 1) else continue
    if book.events[event].kind is :scene { return true }
    if later[event] > last_day { continue }
    for birth, day in later {
      if day > last_day { pushed_out.add(birth) }
    }
  }

  pushed_out.any(birth => network.postponing(latest, birth, latest[birth] + margin) is none)
}

// ---- False clashes

// Without any one of its clues, a clash fits in the calendar. So if it fits anywhere, it does
// within the calendar's length twice over, two cycles and the sum of its gaps.
fn find_in_clash(book: Book, clues: [Clue]) -> Overrun? {
  var facts = book.facts_with(clues)

  // Undated clues fit in every cycle or in none. Trying each would take minutes.
  if not clues.any(clue => is_dated(book, clue.fact)) {
    facts.push(:falls(clues[0].fact.events().0, :period(0, cycle - 1)))
  }

  if Network.new(book.events.size, facts, anywhere).earliest_timeline() is none {
    return if clues.sum(clue => reach(book, clue.fact)) > longest_reach { :unknown } else { none }
  }

  up_to_the_end = Network.new(book.events.size, facts, Range { first: long_ago, last: last_day })
  :false_clash(if up_to_the_end.earliest_timeline() is none { :late } else { :early })
}

fn is_dated(book: Book, fact: Fact) -> Bool {
  (event, anchor) = fact.events()
  fact is :falls(_, :period(_, _))
    or book.events[event].kind is :scene
    or book.events[anchor].kind is :scene
}

// At least as many days as a fact's limits can put between a birth and another event.
fn reach(book: Book, fact: Fact) -> Int {
  :follows(event, anchor, gap) = fact else return 0
  if book.events[event].kind is :scene and book.events[anchor].kind is :scene { return 0 }
  match gap {
    :elapsed(unit, least, most) => max((least else 0).abs(), (most else 0).abs())
      * if unit is :months { 31 } else { 1 }
    :age(least, most) => ((most else least) + 1) * 12 * 31
  }
}

// ---- Lemmas

// Whether a clash is still one with births outside the calendar, if it has a scene or a year in it.
pub spec fn stands(book: Book, clues: [Clue]) -> Bool {
  not has_a_date(book, clues)
    or every timeline: List<Day> { not book.fits_anywhere(clues, timeline) }
}

spec fn has_a_date(book: Book, clues: [Clue]) -> Bool {
  any clue in clues {
    (first, second) = clue.fact.events()
    clue.fact is :falls(_, :period(_, _)) or any number, event in book.events {
      event.kind is :scene and (number == first or number == second)
    }
  }
}

spec fn are_scenes_no_later(book: Book, timeline: [Day], other: [Day]) -> Bool {
  every number, event in book.events {
    if event.kind is :scene { timeline[number] <= other[number] }
  }
}

spec fn has_scenes_first(book: Book, earliest: [Day]) -> Bool {
  book.fits(book.clues, earliest) and every timeline: List<Day> {
    if book.fits_anywhere(book.clues, timeline) { are_scenes_no_later(book, earliest, timeline) }
  }
}

spec fn has_scenes_last(book: Book, latest: [Day]) -> Bool {
  book.fits(book.clues, latest) and every timeline: List<Day> {
    if book.fits_anywhere(book.clues, timeline) { are_scenes_no_later(book, timeline, latest) }
  }
}

// Whether a timeline in the calendar has every scene on the same day as this one does.
pub spec fn can_be_brought_inside(book: Book, timeline: [Day]) -> Bool {
  any inside: List<Day> {
    book.fits(book.clues, inside) and every number, event in book.events {
      if event.kind is :scene { inside[number] == timeline[number] }
    }
  }
}

proof fn brings_inside(book: Book) {
  claim every earliest: List<Day>, latest: List<Day>, timeline: List<Day> {
    if has_scenes_first(book, earliest)
        and has_scenes_last(book, latest)
        and book.fits_anywhere(book.clues, timeline) {
      can_be_brought_inside(book, timeline)
    }
  } by {
    // Early births move up to the earliest timeline.
    mixes_fit(book, timeline, earliest)
    raised = later_of(timeline, earliest)

    // Then late ones move back to the latest.
    mixes_fit(book, raised, latest)
    prove book.fits(book.clues, earlier_of(raised, latest))
  }
}

proof fn mixes_fit(book: Book, one: [Day], other: [Day]) {
  require book.fits_anywhere(book.clues, one), book.fits_anywhere(book.clues, other)
  claim book.fits_anywhere(book.clues, earlier_of(one, other))
  claim book.fits_anywhere(book.clues, later_of(one, other))

  prove every clue in book.clues {
    clue.fact.holds(earlier_of(one, other)) and clue.fact.holds(later_of(one, other))
  } by {
    holds_when_mixed(clue.fact, one, other)
  }
}
