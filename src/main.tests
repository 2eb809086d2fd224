// Runs the whole command, for its report and its command line. Each main_*.tests file runs it for
// another subject, with the helpers here.

import server/scenarios { CommandResult, run_command }

pub const example: [u8] = embed "../examples/ada.txt"

pub fn with_tool(scene: fn()) {
  files: [(Str, [u8])] = [("ada.txt", example), ("latin1.txt", [0xe9])]
  scenarios.run(main, autostart: false, files: files, scene)
}

pub fn prints_sheet(input: Str, stdout: Str) {
  with_tool(() => {
    expect run_command("--queries -", input: input) == CommandResult { exit_code: 1, stdout }
  })
}

test "prints the dates that are left" with scenarios {
  stdout = """
    No clash in 8 clues.

    the fire: 4 possible days
      Saturdays from 1 Jun 1912 to 8 Jun 1912
      Saturdays from 17 May 1913 to 24 May 1913

    the wedding: 4 possible days
      Saturdays from 22 Jun 1912 to 29 Jun 1912
      Saturdays from 7 Jun 1913 to 14 Jun 1913

    the inquest: 4 possible days
      Mondays from 17 Jun 1912 to 24 Jun 1912
      Mondays from 2 Jun 1913 to 9 Jun 1913

    Ada's birth: 1 possible day
      Tue 20 Jun 1893

    """
  with_tool(() => { expect run_command("ada.txt") == CommandResult { stdout } })
}

test "prints a clash, and exits with 1" with scenarios {
  input = "{example.utf8_lossy()}p. 88: the fire is on a Sunday\n"
  stdout = """
    With every scene in 1910 to 1914, these clues cannot all be true:
      p. 12: the wedding is on a Saturday [line 8]
      p. 12: the wedding is three weeks after the fire [line 8]
      p. 88: the fire is on a Sunday [line 10]

    """
  with_tool(() => {
    expect run_command("-", input: input) == CommandResult { exit_code: 1, stdout }
  })
}

test "marks change nothing in a report" with scenarios {
  input = """
    years: 1912 to 1912
    scenes: the fire
    p. 1!: the fire is on a Saturday
    p. 2?: the fire is on a Sunday
    """
  stdout = """
    With every scene in 1912, these clues cannot all be true:
      p. 1: the fire is on a Saturday [line 3]
      p. 2: the fire is on a Sunday [line 4]

    """
  marked = example.utf8_lossy().replace("p. 3:", "p. 3?:").replace("p. 47:", "p. 47!:")
  with_tool(() => {
    expect run_command("-", input: input) == CommandResult { exit_code: 1, stdout }
    expect run_command("-", input: marked) == run_command("ada.txt")
  })
}

test "reads American ranges, in clues and definitions" with scenarios {
  input = """
    years: 1910 to 1914
    scenes: the fire, the ball, the riot
    define the hunger march: June 3, 1912 to June 9, 1912
    p. 1: the fire is between June 14, 1912 and June 20, 1912
    p. 2: the ball is on a Friday from June 14, 1912 to June 28, 1912, after the fire
    p. 3: the riot is during the hunger march, on a Sunday
    """
  dates = """
    No clash in 6 clues.

    the fire: 7 possible days
      Fri 14 Jun 1912 to Thu 20 Jun 1912

    the ball: 2 possible days
      Fridays from 21 Jun 1912 to 28 Jun 1912

    the riot: 1 possible day
      Sun 9 Jun 1912

    """
  clash = """
    With every scene in 1910 to 1914, these clues cannot all be true:
      p. 1: the fire is between June 14 1912 and June 20 1912 [line 4]
      p. 4: the fire is on June 21 1912 [line 7]

    """
  with_tool(() => {
    expect run_command("-", input: input) == CommandResult { stdout: dates }
    expect run_command("-", input: "{input}\np. 4: the fire is on June 21, 1912")
      == CommandResult { exit_code: 1, stdout: clash }
  })
}

test "--all lists every range" with scenarios {
  input = "years: 1912\nscene: the fire\np. 1: the fire is on the 13th"
  with_tool(() => {
    expect run_command("-", input: input).stdout.ends_with("(--all lists them)\n")
    expect run_command("--all -", input: input).stdout.ends_with("  Fri 13 Dec 1912\n")
  })
}

test "a file can have a comment, and a clue before its years and scenes" with scenarios {
  notes = "# Chapter 1\nPage 7: The fire was on the 13th.\n\nyear: 1912\nscene: the fire\n"
  stdout = """
    No clash in 1 clue.

    the fire: 12 possible days
      Sat 13 Jan 1912
      Tue 13 Feb 1912
      Wed 13 Mar 1912
      Sat 13 Apr 1912
      Mon 13 May 1912
      Thu 13 Jun 1912
      Sat 13 Jul 1912
      Tue 13 Aug 1912
      Fri 13 Sep 1912
      Sun 13 Oct 1912
      Wed 13 Nov 1912
      Fri 13 Dec 1912

    """
  with_tool(() => {
    scenarios.write_file("notes.txt", notes)
    expect run_command("--all notes.txt") == CommandResult { stdout }
  })
}

test "28 February is a month after 31 January, and a leap-day child's birthday" with scenarios {
  input = """
    years: 1913
    scenes: the fire, the wedding
    people: Ada
    define winter: December to February
    p. 1: Ada was born on 29 February 1896
    p. 2: the fire is on 31 January
    p. 3: the wedding is a month after the fire, in winter, when Ada is seventeen
    """
  stdout = """
    No clash in 5 clues.

    the fire: 1 possible day
      Fri 31 Jan 1913

    the wedding: 1 possible day
      Fri 28 Feb 1913

    Ada's birth: 1 possible day
      Sat 29 Feb 1896

    """
  with_tool(() => {
    expect run_command("-", input: input) == CommandResult { stdout }
  })
}

test "a file that can't be read, or a wrong command line, exits with 2" with scenarios {
  with_tool(() => {
    expect run_command("none.txt")
      == CommandResult { exit_code: 2, stderr: "timeline: \"none.txt\": no such file or folder\n" }
    expect run_command("latin1.txt") == CommandResult {
      exit_code: 2,
      stderr: "timeline: save the notes as plain text, in UTF-8\n",
    }

    expect run_command("").exit_code == 2 and run_command("--nope ada.txt").exit_code == 2
  })
}

test "the help explains --queries and the marks" with scenarios {
  with_tool(() => {
    help = run_command("--help").stdout
    expect ["--queries", "p. 12!:", "p. 3?:"].all(words => help.contains(words))
  })
}
