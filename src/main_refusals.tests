// Runs the whole command on notes that can't be read, and on some like them that can.

import server/scenarios { CommandResult, run_command }
import ./main { with_tool }

test "checks nothing while the notes have mistakes" with scenarios {
  stderr = """
    timeline: give the book's years, as in "years: 1910 to 1914"
    timeline: line 2: "the fier" isn't a listed scene or person

    """
  with_tool(() => {
    expect run_command("-", input: "scene: the fire\np. 1: the fier is in May")
      == CommandResult { exit_code: 2, stderr }
  })
}

fn refuses(input: Str, mistake: Str) {
  with_tool(() => {
    expect run_command(each("-", "--queries -"), input: input)
      == CommandResult { exit_code: 2, stderr: "timeline: {mistake}\n" }
  })
}

test "a vague phrase is refused until it's defined" with scenarios {
  refuses(
    "years: 1912\nscenes: the fire, the wedding\np. 1: the wedding is a few weeks after the fire",
    `line 3: can't read "a few weeks" as a length of time. If it's a vague phrase, give its range in a "define" line`,
  )
}

test "a list of weekdays can't have a comma" with scenarios {
  refuses(
    "years: 1912\nscenes: the fire\np. 1: the fire is on a Friday, Saturday or Sunday",
    `line 3: the comma before "Saturday or Sunday" can be read in two ways. For one list, put "or" between all of its days. For two clues, put "on" after the comma`,
  )
}

test "a length of time can't be defined with its \"after\"" with scenarios {
  input = """
    years: 1910 to 1914
    scenes: the fire, the wedding
    define a year after: 11 to 13 months
    p. 1: the fire is on 1 June 1912
    p. 2: the wedding is on 3 June 1913
    p. 3: the wedding is a year after the fire
    """
  refuses(
    input,
    `line 3: a length of time doesn't include its "after", so leave that word off "a year after"`,
  )
}

test "a unit can't be defined without its \"a\"" with scenarios {
  input = """
    years: 1910 to 1914
    scenes: the fire, the wedding
    define fortnight: 12 to 16 days
    p. 1: the fire is on 1 June 1912
    p. 2: the wedding is on 16 June 1912
    p. 3: the wedding is a fortnight after the fire
    """
  refuses(input, `line 3: "fortnight" isn't a whole length of time, so put "a" or "the" before it`)
}

test "a defined date can't follow \"before\"" with scenarios {
  input = """
    years: 1910 to 1914
    scenes: the fire
    define 1912: September 1912 to June 1913
    p. 1: the fire is on 3 March 1913
    p. 2: the fire is on or before 1912
    """
  refuses(
    input,
    `line 5: can't read "on or before 1912" as a date, since you defined "1912: September 1912 to June 1913"`,
  )
}

test "a defined date can't follow \"before\" in another definition" with scenarios {
  input = """
    years: 1910 to 1914
    scenes: the fire
    define 1912: September 1912 to June 1913
    define early: before 1912
    p. 1: the fire is early
    """
  stderr = """
    timeline: line 4: a phrase can't be both defined and used as another phrase's range
    timeline: line 5: can't read "early" as a date or a weekday. If it's a vague phrase, give its range in a "define" line

    """
  with_tool(() => {
    expect run_command("-", input: input) == CommandResult { exit_code: 2, stderr }
  })
}

const scene_or_date =
  "is both a date and a listed scene. Rename the scene, or write the date another way"

test "a scene isn't taken for a weekday and a date" with scenarios {
  name = each("Friday the 13th", "Saturday in June", "Sunday 1 June 1913")
  input = """
    years: 1910 to 1914
    scenes: {name}, the fire
    p. 1: {name} is on 13 September 1912
    p. 2: the fire is on {name}
    p. 3: the fire is in 1913
    """
  refuses(input, "line 4: \"{name.lower_ascii()}\" {scene_or_date}")
}

test "a scene isn't taken for a defined date" with scenarios {
  input = """
    years: 1910 to 1914
    scenes: Christmas, the fire
    define Christmas: 25 December
    p. 1: Christmas is on 25 December 1912
    p. 2: the fire is at Christmas
    p. 3: the fire is in 1913
    """
  refuses(input, "line 5: \"christmas\" {scene_or_date}")
}

test "\"after Christmas\" counts from the scene, though it's a defined date too" with scenarios {
  input = """
    years: 1912 to 1913
    scenes: Christmas, the fire
    define Christmas: 25 December
    p. 1: Christmas is at Christmas, in 1912
    p. 2: the fire is after Christmas, on or before 2 January 1913
    """
  stdout = """
    No clash in 4 clues.

    Christmas: 1 possible day
      Wed 25 Dec 1912

    the fire: 8 possible days
      Thu 26 Dec 1912 to Thu 2 Jan 1913

    """
  with_tool(() => {
    expect run_command("-", input: input) == CommandResult { stdout }
  })
}

test "phrases that are like the refused ones are still read" with scenarios {
  input = """
    years: 1910 to 1914
    scenes: Christmas, the fire, the inquest, the fair
    define Christmas: 25 December
    define the week: 1 to 13 days
    define the summer before: June 1912 to August 1912
    p. 1: Christmas is at Christmas, in 1912
    p. 2: the fire is a week after Christmas
    p. 3: the inquest is the week after the fire
    p. 4: the fair is in the summer before
    """
  stdout = """
    No clash in 5 clues.

    Christmas: 1 possible day
      Wed 25 Dec 1912

    the fire: 1 possible day
      Wed 1 Jan 1913

    the inquest: 13 possible days
      Thu 2 Jan 1913 to Tue 14 Jan 1913

    the fair: 92 possible days
      Sat 1 Jun 1912 to Sat 31 Aug 1912

    """
  with_tool(() => {
    expect run_command("-", input: input) == CommandResult { stdout }
  })
}

test "--queries refuses unreadable notes as usual" with scenarios {
  input =
    "years: 1912\nscene: the fire\np. 1: the fire is in May, in June\np. 2!: the fier is in May"
  with_tool(() => {
    usual = run_command("-", input: input)
    expect usual.exit_code == 2 and run_command("--queries -", input: input) == usual
  })
}
