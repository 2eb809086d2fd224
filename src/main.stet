import cli
import io
import ./checker
import ./moves
import ./notes { BadNotes }
import ./overruns { Overrun }
import ./report
import ./sheet

// Checks a manuscript's weekdays, ages and elapsed times against the calendar. Prints the dates
// that are still possible, or some clues that cannot all be true. NOTES is a file like this one,
// or - for standard input:
//
//   years: 1910 to 1914
//   scenes: the fire, the wedding
//   people: Ada
//   define a few weeks: 2 to 5 weeks
//   p. 12: the wedding is on a Saturday in June, when Ada is nineteen
//   p. 40: the fire is a few weeks before the wedding
//
// --queries takes the clues by page, and keeps each that can be true with those kept so far. It
// prints a query with a suggestion for each of the others, and then the dates that the kept clues
// leave. Mark a line as sure with "p. 12!:" to have it taken first, or as doubtful with "p. 3?:"
// to have it taken last. Marks change nothing without --queries.
//
// Exits with 0 if the clues fit, 1 if they clash, and 2 if they couldn't be checked.
data Options {
  notes: cli.FileOrDash,
  all: Bool,      // list every range, however many there are
  queries: Bool,  // query every clue that clashes, and set it aside
}

Options is cli.Cli { notes as "NOTES" }

fn main() -> u8 {
  // Nothing is checked unless all of the notes were read, and a report is about those notes.
  claim before checker.check(_) { notes.read_book returned _ }
  claim before report.write(book, _, _) {
    any notes.read_book(_) returned read { read == book }
  }

  claim before report.write(_, _, lists_all) {
    any cli.read<Options>(_, _, _, _, _) returned given { given.all == lists_all }
  }

  // No verdict is reported until it has been tried with births outside the calendar.
  claim before report.write(book, verdict, _) {
    any overruns.find(tried, given) returned none { tried == book and given == verdict }
  }

  // Apart from --help, an exit code of 0 or 1 is that book's verdict, and its report was printed.
  claim result == 2
    or any cli.read<Options>(_, _, _, _, _) returned given { given.queries }
    or cli.read<Options> failed _
    or any checker.check(book) returned verdict {
      result == (if verdict is :clash(_) { 1 } else { 0 })
        and any report.write(reported, shown, _) returned text {
          reported == book and shown == verdict and io.printed() == text.bytes
        }
    }

  // With --queries, they say whether the notes' sheet has a query, and it was printed.
  claim before sheet.draw_up(book) {
    any notes.read_book(_) returned read { read == book }
  }

  claim before report.write_sheet(_, lists_all) {
    any cli.read<Options>(_, _, _, _, _) returned given { given.all == lists_all }
  }

  claim result == 2
    or not any cli.read<Options>(_, _, _, _, _) returned given { given.queries }
    or any sheet.draw_up(_) returned drawn {
      result == (if drawn.entries.is_empty() { 0 } else { 1 })
        and any report.write_sheet(shown, _) returned text {
          shown == drawn and io.printed() == text.bytes
        }
    }

  options = cli.read<Options>("timeline") catch e { return cli.report(e) }
  bytes = io.reader_or_stdin(options.notes.path()).read_all() catch e {
    return io.report(2, "timeline: {e}")
  }

  text = bytes.utf8() else return io.report(2, "timeline: save the notes as plain text, in UTF-8")
  book = notes.read_book(text) catch e {
    print_mistakes(e)
    return 2
  }

  if options.queries {
    drawn = sheet.draw_up(book) catch overrun {
      return refuse(overrun, moves.advice(book, overrun, moved => overruns.sort_out(moved).kept))
    }

    return print_report(report.write_sheet(drawn, options.all), not drawn.entries.is_empty())
  }

  verdict = overruns.check(book) catch overrun {
    return refuse(overrun, moves.advice(book, overrun, moved => moved))
  }

  print_report(report.write(book, verdict, options.all), verdict is :clash(_))
}

// These two return the exit code.
fn print_report(text: Str, has_clash: Bool) -> u8 {
  io.write_stdout(text) catch e {
    return io.report(2, "timeline: the report is incomplete: {e}")
  }

  if has_clash { 1 } else { 0 }
}

fn refuse(overrun: Overrun, advice: Str?) -> u8 {
  io.print_error("timeline: {overrun.reason()}")
  if advice is some(words) { io.print_error("timeline: {words}") }
  2
}

fn print_mistakes(bad: BadNotes) {
  for mistake in bad.mistakes {
    place = if mistake.line is some(line) { "line {line}: " } else { "" }
    io.print_error("timeline: {place}{mistake.reason}")
  }
}
