// Runs the whole command on books whose births may be before the year 1 or after 9999.

import random
import server/scenarios { CommandResult, run_command }
import ./author { one_of }
import ./main { with_tool }
import ./reader

const too_early =
  "timeline: these clues reach back to a birth before the year 1, where the calendar begins\n"

const too_late =
  "timeline: these clues reach on to a birth after the year 9999, where the calendar ends\n"

const move_later =
  "timeline: it repeats every 400 years, so add 400, or a multiple of it, to all of your years\n"

const move_earlier = "timeline: it repeats every 400 years, so subtract 400, or a multiple of it, from all of your years\n"

test "a birth before the year 1 is neither a clash nor a reason to rule out dates" with scenarios {
  years = each("0033", "0030 to 0060")
  input = "years: {years}\nscene: the trial\nperson: Pilate\np. 1: Pilate is 45 at the trial"
  stderr = too_early + move_later
  with_tool(() => {
    expect run_command("-", input: input) == CommandResult { exit_code: 2, stderr }
  })
}

test "a birth outside the calendar is refused at either end, whoever else is born" with scenarios {
  (years, clue, stderr) = each(
    ("0030 to 0060", "Ada is 45 at the fire", too_early + move_later),
    ("1912", "Ada is 10000 at the fire", "{too_early}"),
    ("9999", "Ada was born 2 years after the fire", too_late + move_earlier),
  )

  input =
    "years: {years}\nscene: the fire\npeople: Ada, Tom\np. 1: {clue}\np. 2: Tom was born in 1912"
  with_tool(() => {
    expect run_command("-", input: input) == CommandResult { exit_code: 2, stderr }
  })
}

// Each event's days in a report, moved by this many years.
fn days_moved(printed: Str, years: Int) -> List<List<(Int, Int, Int)>> {
  reader.read_paragraphs(printed).map(paragraph => {
    paragraph.days.map(date => (date.year + years, date.month, date.day))
  })
}

// Writes a book that's set `start` years into the calendar, with ages that may not fit before it.
fn family(start: Int, seed: Int) -> Text {
  var rng = random.new(seed)
  first = start + 1 + rng.below(80)
  (age, older) = (rng.below(50), rng.below(50))
  year = (start + 1 + rng.below(20)).zero_pad(4)
  [
    "years: {first.zero_pad(4)} to {(first + rng.below(3)).zero_pad(4)}",
    "scene: the trial",
    "people: Ada, Bob",
    "p. 1: Ada is {one_of(edit rng, ["{age}", "{age} to 50", "at most {age}"])} at the trial",
    "p. 2: Bob is {one_of(edit rng, ["{older}", "{older} to 50"])} at Ada's birth",
    "p. 3: Bob was born {one_of(edit rng, ["on a Monday", "before {year}", "in {year}", "in May"])}",
  ].join("\n")
}

test "a book in the first century is refused, or gets its answer from 2,000 years on"
    with scenarios {
  with_tool(() => {
    var outcomes = Set<(Int, Int)>()
    for seed in 0..150 {
      early = run_command("--all -", input: family(0, seed))
      late = run_command("--all -", input: family(2000, seed))
      outcomes.add((early.exit_code, late.exit_code))
      if early.exit_code == 2 { continue }
      expect early.exit_code == late.exit_code
      if late.exit_code == 0 {
        expect days_moved(early.stdout, 2000) == days_moved(late.stdout, 0)
      }
    }

    expect outcomes.has((0, 0)) and outcomes.has((1, 1)) and outcomes.has((2, 0))
    expect not outcomes.has((2, 2))
  })
}

// Writes a book that's set within 40 years of `edge`, on the side that `inward` gives. Its births
// may be on the other side.
fn book_beside(edge: Int, inward: Int, seed: Int) -> List<Text> {
  var rng = random.new(seed)
  first = edge + inward * (1 + rng.below(40))
  year = (edge + inward * rng.below(5)).zero_pad(4)
  (outward, back) = if inward > 0 { ("before", "after") } else { ("after", "before") }
  lengths = List.filled_by(2, _ => {
    count = rng.below(25)
    one_of(edit rng, ["{count} years", "{count} to 25 years", "{count * 400} days"])
  })

  limit =
    one_of(edit rng, ["on a Monday", "in May", "{outward} {year}", "{back} {year}", "in {year}"])
  [
    "years: {first.zero_pad(4)} to {(first + 1).zero_pad(4)}",
    "scene: the trial",
    "people: Ada, Bob",
    "p. 1: Ada was born {lengths[0]} {outward} the trial",
    "p. 2: Bob was born {lengths[1]} {outward} Ada's birth",
    "p. 3: Bob was born {limit}",
  ]
}

test "a book at either end gets its answer from mid-calendar, or needs a birth outside and is refused"
    with scenarios {
  (edge, inward) = each((1, 1), (9999, -1))
  with_tool(() => {
    var outcomes = Set<(Int, Int)>()
    for seed in 0..100 {
      toms_year = [1, 400, 401, 1912, 9599, 9600, 9999][seed % 7]
      tom = "person: Tom\np. 4: Tom was born in {toms_year.zero_pad(4)}"
      near = run_command("--all -", input: "{book_beside(edge, inward, seed).join("\n")}\n{tom}")
      lines = book_beside(edge + inward * 4000, inward, seed)

      // A clash has to be one with only the clues that it lists.
      kept = lines[3..].filter(line => near.exit_code != 1 or near.stdout.contains(line[..5]))
      middle = run_command("--all -", input: (lines[..3] + kept).join("\n"))
      outcomes.add((near.exit_code, middle.exit_code))
      expect near.exit_code == 2 or near.exit_code == middle.exit_code
      if middle.exit_code != 0 { continue }

      days = days_moved(middle.stdout, -inward * 4000)
      inside = days.map(dates => dates.filter(date => 1 <= date.0 <= 9999))
      if near.exit_code == 0 {
        expect days_moved(near.stdout, 0)[..3] == inside
      } else {
        expect days != inside and near.stdout == "" and near.stderr.contains("calendar")
        expect near.stderr.contains("400") == (1 <= toms_year + inward * 400 <= 9999)
      }
    }

    expect outcomes.has((0, 0)) and outcomes.has((1, 1)) and outcomes.has((2, 0))
    expect not outcomes.has((2, 2))
  })
}

// ---- With --queries

test "there's no sheet if the kept clues or a clash need a birth outside the calendar"
    with scenarios {
  (years, clue, stderr) = each(
    ("0030 to 0060", "Pilate is 45 at the trial", too_early + move_later),
    ("0033", "Pilate is 45 at the trial", too_early + move_later),
    ("9999", "Pilate was born 2 years after the trial", too_late + move_earlier),
    ("9990", "Pilate was born at least 3400 days after the trial", too_late + move_earlier),

    // Moving these would bring the first clash to light, but still give no sheet.
    ("1912", "Pilate is 10000 at the trial", "{too_early}"),
    ("0001 to 9000", "Pilate is 5000 at the trial", "{too_early}"),
  )

  input = """
    years: {years}
    scenes: the trial
    people: Pilate
    p. 1: the trial is on a Friday
    p. 2: the trial is on a Monday
    p. 3: {clue}
    """
  with_tool(() => {
    expect run_command("--queries -", input: input) == CommandResult { exit_code: 2, stderr }
  })
}

test "a move is advised if it would give a sheet, even one with a query" with scenarios {
  input = """
    years: 9999
    scenes: the fire
    people: Ada
    p. 1: the fire is in May, in June
    p. 2: Ada was born 2 years after the fire
    """
  with_tool(() => {
    expect run_command("--queries -", input: input)
      == CommandResult { exit_code: 2, stderr: too_late + move_earlier }
  })
}

test "a queried clue's birth outside the calendar is no reason to refuse a real clash"
    with scenarios {
  input = """
    years: 0030 to 0060
    scenes: the trial
    people: Pilate
    p. 1: Pilate is 20 at the trial
    p. 2: Pilate is 45 at the trial
    """
  with_tool(() => {
    expect run_command("--queries -", input: input).exit_code == 1
  })
}
