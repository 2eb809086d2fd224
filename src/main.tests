import server/scenarios { CommandResult, run_command }

pub const example: [u8] = embed "../examples/ada.txt"

pub fn with_tool(scene: fn()) {
  files: [(Str, [u8])] = [("ada.txt", example), ("latin1.txt", [0xe9])]
  scenarios.run(main, autostart: false, files: files, scene)
}

test "prints the dates that are left" with scenarios {
  stdout = """
    No clash in 8 clues.

    the fire: 4 possible days
      Saturdays from 1 Jun 1912 to 8 Jun 1912
      Saturdays from 17 May 1913 to 24 May 1913

    the wedding: 4 possible days
      Saturdays from 22 Jun 1912 to 29 Jun 1912
      Saturdays from 7 Jun 1913 to 14 Jun 1913

    the inquest: 4 possible days
      Mondays from 17 Jun 1912 to 24 Jun 1912
      Mondays from 2 Jun 1913 to 9 Jun 1913

    Ada's birth: 1 possible day
      Tue 20 Jun 1893

    """
  with_tool(() => { expect run_command("ada.txt") == CommandResult { stdout } })
}

test "prints a clash, and exits with 1" with scenarios {
  input = "{example.utf8_lossy()}p. 88: the fire is on a Sunday\n"
  stdout = """
    With every scene in 1910 to 1914, these clues cannot all be true:
      p. 12: the wedding is on a Saturday [line 8]
      p. 12: the wedding is three weeks after the fire [line 8]
      p. 88: the fire is on a Sunday [line 10]

    """
  with_tool(() => {
    expect run_command("-", input: input) == CommandResult { exit_code: 1, stdout }
  })
}

test "marks change nothing in a report" with scenarios {
  input = """
    years: 1912 to 1912
    scenes: the fire
    p. 1!: the fire is on a Saturday
    p. 2?: the fire is on a Sunday
    """
  stdout = """
    With every scene in 1912, these clues cannot all be true:
      p. 1: the fire is on a Saturday [line 3]
      p. 2: the fire is on a Sunday [line 4]

    """
  marked = example.utf8_lossy().replace("p. 3:", "p. 3?:").replace("p. 47:", "p. 47!:")
  with_tool(() => {
    expect run_command("-", input: input) == CommandResult { exit_code: 1, stdout }
    expect run_command("-", input: marked) == run_command("ada.txt")
  })
}

test "reads American ranges, in clues and definitions" with scenarios {
  input = """
    years: 1910 to 1914
    scenes: the fire, the ball, the riot
    define the hunger march: June 3, 1912 to June 9, 1912
    p. 1: the fire is between June 14, 1912 and June 20, 1912
    p. 2: the ball is on a Friday from June 14, 1912 to June 28, 1912, after the fire
    p. 3: the riot is during the hunger march, on a Sunday
    """
  dates = """
    No clash in 6 clues.

    the fire: 7 possible days
      Fri 14 Jun 1912 to Thu 20 Jun 1912

    the ball: 2 possible days
      Fridays from 21 Jun 1912 to 28 Jun 1912

    the riot: 1 possible day
      Sun 9 Jun 1912

    """
  clash = """
    With every scene in 1910 to 1914, these clues cannot all be true:
      p. 1: the fire is between June 14 1912 and June 20 1912 [line 4]
      p. 4: the fire is on June 21 1912 [line 7]

    """
  with_tool(() => {
    expect run_command("-", input: input) == CommandResult { stdout: dates }
    expect run_command("-", input: "{input}\np. 4: the fire is on June 21, 1912")
      == CommandResult { exit_code: 1, stdout: clash }
  })
}

test "--all lists every range" with scenarios {
  input = "years: 1912\nscene: the fire\np. 1: the fire is on the 13th"
  with_tool(() => {
    expect run_command("-", input: input).stdout.ends_with("(--all lists them)\n")
    expect run_command("--all -", input: input).stdout.ends_with("  Fri 13 Dec 1912\n")
  })
}

test "a file can have a comment, and a clue before its years and scenes" with scenarios {
  notes = "# Chapter 1\nPage 7: The fire was on the 13th.\n\nyear: 1912\nscene: the fire\n"
  stdout = """
    No clash in 1 clue.

    the fire: 12 possible days
      Sat 13 Jan 1912
      Tue 13 Feb 1912
      Wed 13 Mar 1912
      Sat 13 Apr 1912
      Mon 13 May 1912
      Thu 13 Jun 1912
      Sat 13 Jul 1912
      Tue 13 Aug 1912
      Fri 13 Sep 1912
      Sun 13 Oct 1912
      Wed 13 Nov 1912
      Fri 13 Dec 1912

    """
  with_tool(() => {
    scenarios.write_file("notes.txt", notes)
    expect run_command("--all notes.txt") == CommandResult { stdout }
  })
}

test "28 February is a month after 31 January, and a leap-day child's birthday" with scenarios {
  input = """
    years: 1913
    scenes: the fire, the wedding
    people: Ada
    define winter: December to February
    p. 1: Ada was born on 29 February 1896
    p. 2: the fire is on 31 January
    p. 3: the wedding is a month after the fire, in winter, when Ada is seventeen
    """
  stdout = """
    No clash in 5 clues.

    the fire: 1 possible day
      Fri 31 Jan 1913

    the wedding: 1 possible day
      Fri 28 Feb 1913

    Ada's birth: 1 possible day
      Sat 29 Feb 1896

    """
  with_tool(() => {
    expect run_command("-", input: input) == CommandResult { stdout }
  })
}

test "a file that can't be read, or a wrong command line, exits with 2" with scenarios {
  with_tool(() => {
    expect run_command("none.txt")
      == CommandResult { exit_code: 2, stderr: "timeline: \"none.txt\": no such file or folder\n" }
    expect run_command("latin1.txt") == CommandResult {
      exit_code: 2,
      stderr: "timeline: save the notes as plain text, in UTF-8\n",
    }

    expect run_command("").exit_code == 2 and run_command("--nope ada.txt").exit_code == 2
  })
}

// ---- Queries

pub fn prints_sheet(input: Str, stdout: Str) {
  with_tool(() => {
    expect run_command("--queries -", input: input) == CommandResult { exit_code: 1, stdout }
  })
}

test "a date is kept, and its wrong weekday is queried" with scenarios {
  input = """
    years: 1910 to 1914
    scenes: the fire, the wedding
    p. 1: the fire is on Friday 15 June 1912
    p. 2: the wedding is three weeks after the fire
    """
  stdout = """
    With every scene in 1910 to 1914, 1 query in 3 clues.

    Query 1: p. 1: the fire is on Friday [line 3]
      against p. 1: the fire is 15 June 1912 [line 3]
      could be: Saturday

    With the queried clues set aside:
    No clash in 2 clues.

    the fire: 1 possible day
      Sat 15 Jun 1912

    the wedding: 1 possible day
      Sat 6 Jul 1912

    """
  prints_sheet(input, stdout)
}

test "so is a date with no year, a date after a comma and a birth's" with scenarios {
  input = """
    years: 1910 to 1914
    scenes: the fire
    people: Ada
    p. 1: the fire is in 1913
    p. 2: the fire is on Friday, June 14
    p. 3: Ada was born on a Monday, on 1893-06-20
    """
  stdout = """
    With every scene in 1910 to 1914, 2 queries in 5 clues.

    Query 1: p. 2: the fire is on Friday [line 5]
      against p. 1: the fire is in 1913 [line 4]
      against p. 2: the fire is June 14 [line 5]
      could be: Saturday

    Query 2: p. 3: Ada was born on a Monday [line 6]
      against p. 3: Ada was born on 1893-06-20 [line 6]
      could be: Tuesday

    With the queried clues set aside:
    No clash in 3 clues.

    the fire: 1 possible day
      Sat 14 Jun 1913

    Ada's birth: 1 possible day
      Tue 20 Jun 1893

    """
  prints_sheet(input, stdout)
}

test "a date is kept, and a phrase for its wrong weekday is queried" with scenarios {
  input = """
    years: 1912
    scenes: the fire
    define market day: Friday
    p. 1: the fire is on market day, 15 June
    """
  stdout = """
    With every scene in 1912, 1 query in 2 clues.

    Query 1: p. 1: the fire is on market day (market day: Friday) [line 4]
      against p. 1: the fire is 15 June [line 4]
      could be: Saturday

    With the queried clues set aside:
    No clash in 1 clue.

    the fire: 1 possible day
      Sat 15 Jun 1912

    """
  prints_sheet(input, stdout)
}

test "a weekday is still listed before its date, in queries and in what they're against"
    with scenarios {
  input = """
    years: 1910 to 1914
    scenes: the fire, the ball
    p. 1: the fire is on Saturday 15 June, after 1912
    p. 2: the ball is on Monday 1 June 1912
    p. 3!: the ball is on 2 June 1912
    """
  with_tool(() => {
    lines = run_command("--queries -", input: input).stdout.lines().map(line => "{line}")
    expect lines.filter(line => line.contains("p. ")) == [
      "Query 1: p. 1: the fire is after 1912 [line 3]",
      "  against p. 1: the fire is on Saturday [line 3]",
      "  against p. 1: the fire is 15 June [line 3]",
      "Query 2: p. 2: the ball is on Monday [line 4]",
      "  against p. 3: the ball is on 2 June 1912 [line 5]",
      "Query 3: p. 2: the ball is 1 June 1912 [line 4]",
      "  against p. 3: the ball is on 2 June 1912 [line 5]",
    ]
  })
}

test "a doubtful date gives way to later pages" with scenarios {
  input = """
    years: 1912 to 1912
    scenes: the wedding, the ball
    people: Ada
    p. 3?: Ada was born in 1883
    p. 12: the wedding is on 15 June 1912
    p. 12: Ada is nineteen at the wedding
    p. 60: the ball is on 31 December 1912
    p. 61: Ada was born on a Sunday in June
    """
  stdout = """
    With every scene in 1912, 1 query in 6 clues.

    Query 1: p. 3: Ada was born in 1883 [line 4]
      against p. 12: Ada is nineteen at the wedding [line 6]
      could be: 4 possible days
        Sundays from 19 Jun 1892 to 26 Jun 1892
        Sundays from 4 Jun 1893 to 11 Jun 1893

    With the queried clues set aside:
    No clash in 5 clues.

    the wedding: 1 possible day
      Sat 15 Jun 1912

    the ball: 1 possible day
      Tue 31 Dec 1912

    Ada's birth: 4 possible days
      Sundays from 19 Jun 1892 to 26 Jun 1892
      Sundays from 4 Jun 1893 to 11 Jun 1893

    """
  prints_sheet(input, stdout)
}

test "sure clues come first, and can be queried" with scenarios {
  input = """
    years: 1912 to 1913
    scenes: the wedding, the sailing
    p. 12: the wedding is on 15 June 1912
    p. 20: the sailing is at least a year after the wedding
    p. 190!: the sailing is on 10 April 1913
    p. 195!: the sailing is on a Monday
    """
  stdout = """
    With every scene in 1912 to 1913, 2 queries in 4 clues.

    Query 1: p. 20: the sailing is at least a year after the wedding [line 4]
      against p. 12: the wedding is on 15 June 1912 [line 3]
      against p. 190: the sailing is on 10 April 1913 [line 5]
      could be: 9 to 10 months after

    Query 2: p. 195: the sailing is on a Monday [line 6]
      against p. 190: the sailing is on 10 April 1913 [line 5]
      could be: Thursday

    With the queried clues set aside:
    No clash in 2 clues.

    the wedding: 1 possible day
      Sat 15 Jun 1912

    the sailing: 1 possible day
      Thu 10 Apr 1913

    """
  prints_sheet(input, stdout)
}

test "a name can't send commands to the terminal from a sheet" with scenarios {
  input = "years: 1912\nscene: \u{1b}[2J\np. 1: \u{1b}[2J is in May, in June"
  with_tool(() => {
    printed = run_command("--queries -", input: input)
    expect printed.exit_code == 1 and not printed.stdout.contains("\u{1b}")
  })
}

test "with no query, --queries prints the usual report" with scenarios {
  thirteenths = "years: 1912\nscene: the fire\np. 1?: the fire is on the 13th"
  input = each(example.utf8_lossy(), thirteenths, "years: 1912")
  all = each("", "--all ")
  with_tool(() => {
    usual = run_command("{all}-", input: input)
    expect usual.exit_code == 0 and run_command("{all}--queries -", input: input) == usual
  })
}

test "queries, and what each is against, are listed by page whatever their marks" with scenarios {
  input = """
    years: 1912
    scenes: the fire, the ball
    p. 9!: the fire is on a Monday, on a Friday
    p. 5: the ball is in June, on the 3rd
    p. 2?: the fire is after 1912
    p. 5?: the ball is in May
    p. 1: the fire is in June, on the 4th
    """
  with_tool(() => {
    printed = run_command("--queries -", input: input)
    expect printed.exit_code == 1
    expect printed.stdout.lines().filter(line => line.contains("[line")) == [
      "Query 1: p. 1: the fire is on the 4th [line 7]",
      "  against p. 1: the fire is in June [line 7]",
      "  against p. 9: the fire is on a Monday [line 3]",
      "Query 2: p. 2: the fire is after 1912 [line 5]",
      "Query 3: p. 5: the ball is in May [line 6]",
      "  against p. 5: the ball is in June [line 4]",
      "Query 4: p. 9: the fire is on a Friday [line 3]",
      "  against p. 9: the fire is on a Monday [line 3]",
    ]

    expect printed.stdout.starts_with("With every scene in 1912, 4 queries in 8 clues.\n\n")
    expect printed.stdout.ends_with("""


      With the queried clues set aside:
      No clash in 4 clues.

      the fire: 4 possible days
        Mondays from 3 Jun 1912 to 24 Jun 1912

      the ball: 1 possible day
        Mon 3 Jun 1912

      """)
  })
}

test "the help explains --queries and the marks" with scenarios {
  with_tool(() => {
    help = run_command("--help").stdout
    expect ["--queries", "p. 12!:", "p. 3?:"].all(words => help.contains(words))
  })
}
