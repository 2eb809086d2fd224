// Tries the whole way from notes to report against brute force. The model uses the standard
// library's calendar, and nothing of this program's.

import time { Date }
import ./checker
import ./helpers { book_of, date }
import ./reader
import ./report

// Each event is kept to eight days, around the ends of months and a leap day.
const setting = """
  years: 1913
  scenes: the fire, the wedding
  person: Ada
  define a few weeks: 25 to 30 days
  define month end: 27 February to 1 March
  """

data Timeline { fire: Date, wedding: Date, birth: Date }

table Sentence   | text: Str {
  fire_window    | "the fire is between 27 January 1913 and 3 February 1913"
  wedding_window | "the wedding is from 1913-02-24 to 1913-03-03"
  birth_window   | "Ada was born between February 25 1912 and March 3 1912"
  saturday       | "the wedding is on a Saturday"
  midweek        | "the fire is on a Tuesday or a Thursday"
  january        | "the fire is in January"
  month_end      | "the wedding is at month end"
  first_of_month | "the fire is on the 1st"
  four_weeks     | "the wedding is four weeks after the fire"
  few_weeks      | "the fire is a few weeks before the wedding"
  month_after    | "the wedding is a month after the fire"
  month_before   | "the fire is at least a month before the wedding"
  anniversary    | "the wedding is a year after Ada's birth"
  baby           | "Ada is zero at the wedding"
  toddler        | "the wedding is when Ada is at least one"
  leap_day       | "Ada was born on 29 February"
  before_march   | "Ada was born before March 1912"
}

const windows: List<Sentence> = [:fire_window, :wedding_window, :birth_window]

fn plus_months(start: Date, count: Int) -> Date {
  start.plus_months(count) else panic("it's in the calendar")
}

fn Sentence.is_true(self, timeline: Timeline) -> Bool {
  Timeline { fire, wedding, birth } = timeline
  match self {
    :fire_window | :wedding_window | :birth_window => true  // No timeline is outside them.
    :saturday => wedding.weekday() == 6
    :midweek => fire.weekday() is 2 | 4
    :january => fire.month == 1
    :month_end => wedding.day is 27 | 28 | 1
    :first_of_month => fire.day == 1
    :four_weeks => time.days_between(fire, wedding) == 28
    :few_weeks => 25 <= time.days_between(fire, wedding) <= 30
    :month_after => wedding == plus_months(fire, 1)
    :month_before => not fire.is_after(plus_months(wedding, -1))
    :anniversary => wedding == plus_months(birth, 12)
    :baby => wedding.is_before(plus_months(birth, 12))
    :toddler => not wedding.is_before(plus_months(birth, 12))
    :leap_day => birth.day == 29
    :before_march => birth.month == 2
  }
}

fn timelines_that_fit(sentences: [Sentence]) -> List<Timeline> {
  var found = List<Timeline>()
  for fire in date("1913-01-27").through(date("1913-02-03")) {
    for wedding in date("1913-02-24").through(date("1913-03-03")) {
      for birth in date("1912-02-25").through(date("1912-03-03")) {
        timeline = Timeline { fire, wedding, birth }
        if sentences.all(sentence => sentence.is_true(timeline)) { found.push(timeline) }
      }
    }
  }

  found
}

// Each sentence's page is its position in the table.
fn report_on(sentences: [Sentence]) -> Text {
  clues = sentences.map(sentence => "p. {Int(sentence)}: {sentence.text}")
  book = book_of(setting, clues)
  report.write(book, checker.check(book), true)
}

fn listed_sentences(clash: Str) -> List<Sentence> {
  clash.lines()[1..].map(line => {
    Sentence.all[line.cut(':').0.trim_prefix("  p. ").to_int() else panic("no page")]
  })
}

fn in_order(days: [Date]) -> List<Date> { Set.of(days).keys().sorted_by(day => day.day_number()) }

fn agrees_with_brute_force(chosen: [Sentence]) {
  printed = report_on(windows + chosen)
  timelines = timelines_that_fit(chosen)
  if timelines.is_empty() {
    expect printed.starts_with("With every scene in 1913")
    clash = listed_sentences(printed)
    expect clash.all(sentence => (windows + chosen).has(sentence))
    expect timelines_that_fit(clash).is_empty()
    expect report_on(clash).starts_with("With every scene in 1913")
    return
  }

  expect reader.read_paragraphs(printed).map(paragraph => paragraph.days) == [
    in_order(timelines.map(timeline => timeline.fire)),
    in_order(timelines.map(timeline => timeline.wedding)),
    in_order(timelines.map(timeline => timeline.birth)),
  ]
}

test "every pair of clues agrees with brute force" {
  agrees_with_brute_force([each(Sentence.all), each(Sentence.all)])
}

test "any clues agree with brute force" (chosen: List<Sentence>) {
  agrees_with_brute_force(chosen)
  agrees_with_brute_force(chosen.first_items(4))
}
