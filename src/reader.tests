// Reads a report back as an editor would, with the standard library's calendar and nothing of
// this program's. Whatever is printed twice over, such as a date's weekday, has to agree.

import time { Date }

// What one event's paragraph says. `days` are those that it lists.
pub data Paragraph { name: Text, count: Int, days: List<Date>, rest: Rest? }
pub data Rest { count: Int, first: Date, last: Date }

pub const weekday_names: [Str; 7] = [
  "Monday", "Tuesday", "Wednesday", "Thursday", "Friday", "Saturday", "Sunday",
]

pub fn read_paragraphs(report: Str) -> List<Paragraph> {
  report.split_text("\n\n")[1..].map(text => read_paragraph(text.lines()))
}

fn read_paragraph(lines: [Str]) -> Paragraph {
  (name, some(tally)) = lines[0].cut_text(": ") else panic("no heading")
  count = number(tally.cut(' ').0)
  expect tally.cut(' ').1 == if count == 1 { "possible day" } else { "possible days" }

  var paragraph = Paragraph { name, count, days: [], rest: none }
  for line in lines[1..] {
    expect paragraph.rest is none
    words = line.words().list()
    match words {
      ["and", amount, "of", "the", "days", "from", _, _, _, _, "to", ..] => {
        expect words[15..].join(" ") == "(--all lists them)"
        (first, last) = (day(words[6..10]), day(words[11..15]))
        paragraph.rest = Rest { count: number(amount), first, last }
      }
      [weekdays, "from", _, _, _, "to", _, _, _] => {
        (first, last) = (date(words[2..5]), date(words[6..]))
        days = first.through(last).filter(each => "{weekday_name(each)}s" == weekdays)
        expect days.first() == first and days.last() == last
        paragraph.days.append(days)
      }
      [_, _, _, _, "to", _, _, _, _] =>
        paragraph.days.append(day(words[..4]).through(day(words[5..])))
      else => paragraph.days.push(day(words))
    }
  }

  paragraph
}

fn number(text: Str) -> Int { text.replace(",", "").to_int() else panic("not a number") }

fn weekday_name(date: Date) -> Str { weekday_names[date.weekday() - 1] }

// Reads "Mon 15 Apr 1912".
fn day(words: [Str]) -> Date {
  found = date(words[1..])
  expect words[0] == weekday_name(found)[..3]
  found
}

// Reads "15 Apr 1912".
fn date(words: [Str]) -> Date {
  [day, name, year] = words else panic("not a date")
  month = time.month_names.find_where(each => each[..3] == name) else panic("no such month")
  Date.of(number(year), month + 1, number(day)) else panic("no such date")
}
