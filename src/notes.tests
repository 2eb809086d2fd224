import ./book { Event }

fn lines_with_mistakes(notes: Str) -> List<Int?> {
  _ = read_book(notes) catch e { return e.mistakes.map(mistake => mistake.line) }
  []
}

test "a clue has its page and line, and may come before the names that it uses" {
  notes = """
    # Chapter 1
    p. 12: the fire is on a Monday, soon after Ada's birth.

    years: 1910 to 1914
    scenes: the fire, the wedding
    person: Ada
    define soon: 1 to 9 days
    """
  expect read_book(notes) == Book {
    years: Years { first: 1910, last: 1914 },
    events: [
      Event { name: "the fire", kind: :scene },
      Event { name: "the wedding", kind: :scene },
      Event { name: "Ada's birth", kind: :birth },
    ],
    clues: [
      Clue {
        page: 12,
        line: 2,
        wording: "the fire is on a Monday",
        fact: :falls(0, :weekdays([:monday])),
      },
      Clue {
        page: 12,
        line: 2,
        place: 1,
        wording: "the fire is soon after Ada's birth (soon: 1 to 9 days)",
        fact: :follows(0, 2, :elapsed(:days, 1, 9)),
        measure: :day,
      },
    ],
  }
}

test "text from a word processor is read" {
  page = each("p.\u{a0}7", "P7", "Page 7", "\tp.7 ")
  book = read_book("\u{feff}Year: 1912\r\nScene: the fire\r\n{page}: The fire  was in May.\r\n")
  expect book.clues.map(clue => (clue.page, clue.wording)) == [(7, "The fire was in May")]
}

test "a mark after a page covers every clue on its line" {
  (page, mark) = each(
    ("p. 7!", Mark.sure),
    ("Page 7 ! ", Mark.sure),
    ("p7?", Mark.doubtful),
    ("p. 7", Mark.unmarked),
  )

  book = read_book("years: 1912\nscene: the fire\n{page}: the fire is on a Monday in May, in 1912")
  expect book.clues.map(clue => (clue.page, clue.mark)) == [(7, mark), (7, mark), (7, mark)]
}

test "only a page takes a mark, and only one" {
  heading = each("p. 7!!", "p. 7?!", "p. 7!?", "p. !7", "!p. 7", "p. ?", "scene!", "people?")
  expect lines_with_mistakes("years: 1912\nscene: the fire\n{heading}: the fire is in May") == [3]
}

const line_breaks: [Str; 6] = ["\r", "\u{b}", "\u{c}", "\u{85}", "\u{2028}", "\u{2029}"]

test "a clue after an odd line break isn't lost in the comment or the name before it" {
  line = "{each("# Chapter 1", "scene: the ball")}{each(line_breaks)} p. 1: the fire is in May"
  expect lines_with_mistakes("years: 1912\nscene: the fire\n{line}") == [3]
}

test "an odd line break does no harm at either end of a line" {
  odd = each(line_breaks)
  book = read_book("years: 1912\nscene: the fire\n {odd}p. 1: the fire is in May{odd} \n{odd}")
  expect book.clues.map(clue => clue.wording) == ["the fire is in May"]
}

test "every line with a mistake is reported, in order" {
  notes = """
    p. 1: the fier is in May
    years: 1912
    scenes: the fire, the fire
    the fire is in May
    p. x: the fire is in May
    p. 2: the fire is in May
    define soon: not long
    years: 1913
    p. 99999999999999999999: the fire is in May
    """
  expect lines_with_mistakes(notes) == [1, 3, 4, 5, 7, 8, 9]
}

test "the book's years are needed, and have to be in order" {
  expect lines_with_mistakes(each("", "scene: the fire")) == [none]
  expect lines_with_mistakes("years: {each("1914 to 1910", "12", "", "0000", "1910 to 10000")}")
    == [1]
}

test "a month or a weekday can't be defined" {
  phrase = each("the march", "June", "a Sunday")
  expect read_book("years: 1912\ndefine {phrase}: 3 June 1912 to 9 June 1912") fails BadNotes {
    mistakes: [Mistake { line: some(2), reason }],
  } and reason.contains("rename")
}

test "a phrase can have a month or a weekday among its words" {
  phrase = each("early June", "the hunger march", "Easter Sunday", "June 1912", "the sun")
  expect lines_with_mistakes("years: 1912\ndefine {phrase}: 3 June 1912 to 9 June 1912") == []
}

const vocabulary: [Str; 30] = [
  "fire", "Ada", "Ada's birth", "is", "born", "when", "at", "on", "in", "after", "before", "or",
  "to", "between", "and", "the", "a", "at least", "3652058", "0", "29th", "0001", "9999", "years",
  "days", "February", "Monday", ",", "-", "éth",
]

type Word = Int where 0 <= it < 30

test "any sentence gives a clue or a mistake" (words: List<Word>, junk: Text) {
  opening = each("fire is", "Ada is", "")
  sentence = each(words.map(word => vocabulary[word]).join(" "), junk)
  notes = "years: 1912\nscene: fire\nperson: Ada\np. 1: {opening} {sentence}"
  book = read_book(notes) catch e {
    expect not e.mistakes.is_empty()
    return
  }

  expect not book.clues.is_empty()
}
