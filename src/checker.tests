import ./book { Event, Years }
import ./facts { Fact }
import ./helpers { day }

// Makes a book set in 1912, with two scenes and a birth. Each clue's page is its position.
fn book_of(facts: [Fact]) -> Book {
  Book {
    years: Years { first: 1912, last: 1912 },
    events: [
      Event { name: "the fire", kind: :scene },
      Event { name: "the wedding", kind: :scene },
      Event { name: "Ada's birth", kind: :birth },
    ],
    clues: List.filled_by(facts.size, page => Clue {
      page,
      line: 1,
      wording: "",
      fact: facts[page],
    }),
  }
}

fn clashing_pages(facts: [Fact]) -> List<Int>? {
  :clash(clues) = check(book_of(facts)) else return none
  clues.map(clue => clue.page)
}

test "the book's years hold its scenes, but not its births" {
  year = Range { first: day("1912-01-01"), last: day("1912-12-31") }
  expect check(book_of([:follows(1, 2, :age(19, 19))]))
    == :dates([[year], [year], [Range { first: day("1892-01-02"), last: day("1893-12-31") }]])
}

test "a clash lists only the clues that make it" {
  facts: List<Fact> = [
    :follows(1, 2, :age(19, 19)),
    :falls(1, :weekdays([:saturday])),
    :falls(1, :day_of_month(15)),
    :follows(1, 0, :elapsed(:days, 21, 21)),
    :follows(0, 2, :age(18, 19)),
    :falls(0, :weekdays([:sunday])),
  ]

  expect clashing_pages(facts) == [1, 3, 5]
  expect clashing_pages(facts[..5]) is none
}

test "one clue can clash with the book's years" {
  expect clashing_pages([:falls(0, :day_of_month(1)), :follows(1, 0, :elapsed(:months, 12, none))])
    == [1]
}

test "a leap-day birthday can't make someone two ages at once" {
  expect clashing_pages([:follows(1, 2, :age(18, 18)), :follows(1, 2, :age(19, 19))]) == [0, 1]
}
