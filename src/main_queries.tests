// Runs the whole command with --queries, for which clues are queried and how the sheet lists them.

import server/scenarios { run_command }
import ./main { example, prints_sheet, with_tool }

test "a date is kept, and its wrong weekday is queried" with scenarios {
  input = """
    years: 1910 to 1914
    scenes: the fire, the wedding
    p. 1: the fire is on Friday 15 June 1912
    p. 2: the wedding is three weeks after the fire
    """
  stdout = """
    With every scene in 1910 to 1914, 1 query in 3 clues.

    Query 1: p. 1: the fire is on Friday [line 3]
      against p. 1: the fire is 15 June 1912 [line 3]
      could be: Saturday

    With the queried clues set aside:
    No clash in 2 clues.

    the fire: 1 possible day
      Sat 15 Jun 1912

    the wedding: 1 possible day
      Sat 6 Jul 1912

    """
  prints_sheet(input, stdout)
}

test "a wrong weekday is queried if its date has no year, follows a comma or is a birth's"
    with scenarios {
  input = """
    years: 1910 to 1914
    scenes: the fire
    people: Ada
    p. 1: the fire is in 1913
    p. 2: the fire is on Friday, June 14
    p. 3: Ada was born on a Monday, on 1893-06-20
    """
  stdout = """
    With every scene in 1910 to 1914, 2 queries in 5 clues.

    Query 1: p. 2: the fire is on Friday [line 5]
      against p. 1: the fire is in 1913 [line 4]
      against p. 2: the fire is June 14 [line 5]
      could be: Saturday

    Query 2: p. 3: Ada was born on a Monday [line 6]
      against p. 3: Ada was born on 1893-06-20 [line 6]
      could be: Tuesday

    With the queried clues set aside:
    No clash in 3 clues.

    the fire: 1 possible day
      Sat 14 Jun 1913

    Ada's birth: 1 possible day
      Tue 20 Jun 1893

    """
  prints_sheet(input, stdout)
}

test "a date is kept, and a phrase for its wrong weekday is queried" with scenarios {
  input = """
    years: 1912
    scenes: the fire
    define market day: Friday
    p. 1: the fire is on market day, 15 June
    """
  stdout = """
    With every scene in 1912, 1 query in 2 clues.

    Query 1: p. 1: the fire is on market day (market day: Friday) [line 4]
      against p. 1: the fire is 15 June [line 4]
      could be: Saturday

    With the queried clues set aside:
    No clash in 1 clue.

    the fire: 1 possible day
      Sat 15 Jun 1912

    """
  prints_sheet(input, stdout)
}

test "a weekday is still listed before its date, in queries and in what they're against"
    with scenarios {
  input = """
    years: 1910 to 1914
    scenes: the fire, the ball
    p. 1: the fire is on Saturday 15 June, after 1912
    p. 2: the ball is on Monday 1 June 1912
    p. 3!: the ball is on 2 June 1912
    """
  with_tool(() => {
    lines = run_command("--queries -", input: input).stdout.lines().map(line => "{line}")
    expect lines.filter(line => line.contains("p. ")) == [
      "Query 1: p. 1: the fire is after 1912 [line 3]",
      "  against p. 1: the fire is on Saturday [line 3]",
      "  against p. 1: the fire is 15 June [line 3]",
      "Query 2: p. 2: the ball is on Monday [line 4]",
      "  against p. 3: the ball is on 2 June 1912 [line 5]",
      "Query 3: p. 2: the ball is 1 June 1912 [line 4]",
      "  against p. 3: the ball is on 2 June 1912 [line 5]",
    ]
  })
}

test "a doubtful date gives way to later pages" with scenarios {
  input = """
    years: 1912 to 1912
    scenes: the wedding, the ball
    people: Ada
    p. 3?: Ada was born in 1883
    p. 12: the wedding is on 15 June 1912
    p. 12: Ada is nineteen at the wedding
    p. 60: the ball is on 31 December 1912
    p. 61: Ada was born on a Sunday in June
    """
  stdout = """
    With every scene in 1912, 1 query in 6 clues.

    Query 1: p. 3: Ada was born in 1883 [line 4]
      against p. 12: Ada is nineteen at the wedding [line 6]
      could be: 4 possible days
        Sundays from 19 Jun 1892 to 26 Jun 1892
        Sundays from 4 Jun 1893 to 11 Jun 1893

    With the queried clues set aside:
    No clash in 5 clues.

    the wedding: 1 possible day
      Sat 15 Jun 1912

    the ball: 1 possible day
      Tue 31 Dec 1912

    Ada's birth: 4 possible days
      Sundays from 19 Jun 1892 to 26 Jun 1892
      Sundays from 4 Jun 1893 to 11 Jun 1893

    """
  prints_sheet(input, stdout)
}

test "sure clues come first, and can be queried" with scenarios {
  input = """
    years: 1912 to 1913
    scenes: the wedding, the sailing
    p. 12: the wedding is on 15 June 1912
    p. 20: the sailing is at least a year after the wedding
    p. 190!: the sailing is on 10 April 1913
    p. 195!: the sailing is on a Monday
    """
  stdout = """
    With every scene in 1912 to 1913, 2 queries in 4 clues.

    Query 1: p. 20: the sailing is at least a year after the wedding [line 4]
      against p. 12: the wedding is on 15 June 1912 [line 3]
      against p. 190: the sailing is on 10 April 1913 [line 5]
      could be: 9 to 10 months after

    Query 2: p. 195: the sailing is on a Monday [line 6]
      against p. 190: the sailing is on 10 April 1913 [line 5]
      could be: Thursday

    With the queried clues set aside:
    No clash in 2 clues.

    the wedding: 1 possible day
      Sat 15 Jun 1912

    the sailing: 1 possible day
      Thu 10 Apr 1913

    """
  prints_sheet(input, stdout)
}

test "a name can't send commands to the terminal from a sheet" with scenarios {
  input = "years: 1912\nscene: \u{1b}[2J\np. 1: \u{1b}[2J is in May, in June"
  with_tool(() => {
    printed = run_command("--queries -", input: input)
    expect printed.exit_code == 1 and not printed.stdout.contains("\u{1b}")
  })
}

test "with no query, --queries prints the usual report" with scenarios {
  thirteenths = "years: 1912\nscene: the fire\np. 1?: the fire is on the 13th"
  input = each(example.utf8_lossy(), thirteenths, "years: 1912")
  all = each("", "--all ")
  with_tool(() => {
    usual = run_command("{all}-", input: input)
    expect usual.exit_code == 0 and run_command("{all}--queries -", input: input) == usual
  })
}

test "queries, and what each is against, are listed by page whatever their marks" with scenarios {
  input = """
    years: 1912
    scenes: the fire, the ball
    p. 9!: the fire is on a Monday, on a Friday
    p. 5: the ball is in June, on the 3rd
    p. 2?: the fire is after 1912
    p. 5?: the ball is in May
    p. 1: the fire is in June, on the 4th
    """
  with_tool(() => {
    printed = run_command("--queries -", input: input)
    expect printed.exit_code == 1
    expect printed.stdout.lines().filter(line => line.contains("[line")) == [
      "Query 1: p. 1: the fire is on the 4th [line 7]",
      "  against p. 1: the fire is in June [line 7]",
      "  against p. 9: the fire is on a Monday [line 3]",
      "Query 2: p. 2: the fire is after 1912 [line 5]",
      "Query 3: p. 5: the ball is in May [line 6]",
      "  against p. 5: the ball is in June [line 4]",
      "Query 4: p. 9: the fire is on a Friday [line 3]",
      "  against p. 9: the fire is on a Monday [line 3]",
    ]

    expect printed.stdout.starts_with("With every scene in 1912, 4 queries in 8 clues.\n\n")
    expect printed.stdout.ends_with("""


      With the queried clues set aside:
      No clash in 4 clues.

      the fire: 4 possible days
        Mondays from 3 Jun 1912 to 24 Jun 1912

      the ball: 1 possible day
        Mon 3 Jun 1912

      """)
  })
}
