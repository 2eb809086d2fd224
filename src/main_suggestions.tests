// Runs the whole command with --queries, for what each kind of clue "could be".

import server/scenarios { run_command }
import ./main { prints_sheet, with_tool }

test "a weekday could be another" with scenarios {
  input = """
    years: 1912 to 1913
    scenes: the fire, the wedding, the inquest
    people: Ada
    define a few weeks: 2 to 5 weeks
    p. 3: Ada was born on 20 June 1893
    p. 12: the wedding is on a Saturday in June, three weeks after the fire, when Ada is nineteen
    p. 47: the inquest is on a Monday, a few weeks after the fire
    p. 88: the fire is on a Sunday in 1912
    """
  stdout = """
    With every scene in 1912 to 1913, 1 query in 9 clues.

    Query 1: p. 88: the fire is on a Sunday [line 8]
      against p. 12: the wedding is on a Saturday [line 6]
      against p. 12: the wedding is three weeks after the fire [line 6]
      could be: Saturday

    With the queried clues set aside:
    No clash in 8 clues.

    the fire: 2 possible days
      Saturdays from 1 Jun 1912 to 8 Jun 1912

    the wedding: 2 possible days
      Saturdays from 22 Jun 1912 to 29 Jun 1912

    the inquest: 4 possible days
      Mondays from 17 Jun 1912 to 8 Jul 1912

    Ada's birth: 1 possible day
      Tue 20 Jun 1893

    """
  prints_sheet(input, stdout)
}

test "each wrong age is queried" with scenarios {
  input = """
    years: 1912 to 1912
    scenes: the wedding, the ball
    people: Ada
    p. 3: Ada was born in 1883
    p. 12: the wedding is on 15 June 1912
    p. 12: Ada is nineteen at the wedding
    p. 60: the ball is on 31 December 1912
    p. 61: Ada is twenty at the ball
    """
  stdout = """
    With every scene in 1912, 2 queries in 5 clues.

    Query 1: p. 12: Ada is nineteen at the wedding [line 6]
      against p. 3: Ada was born in 1883 [line 4]
      could be: aged 28

    Query 2: p. 61: Ada is twenty at the ball [line 8]
      against p. 3: Ada was born in 1883 [line 4]
      could be: aged 29

    With the queried clues set aside:
    No clash in 3 clues.

    the wedding: 1 possible day
      Sat 15 Jun 1912

    the ball: 1 possible day
      Tue 31 Dec 1912

    Ada's birth: 365 possible days
      Mon 1 Jan 1883 to Mon 31 Dec 1883

    """
  prints_sheet(input, stdout)
}

test "a date that never was, and a time in days" with scenarios {
  input = """
    years: 1912 to 1912
    scenes: the ball, the funeral
    p. 170: the funeral is on a Friday, ten days after the ball
    p. 9: the ball is on a Saturday
    p. 200: the ball is in June
    p. 201: the funeral is in June
    p. 30: the ball is on 31 June
    """
  stdout = """
    With every scene in 1912, 2 queries in 6 clues.

    Query 1: p. 30: the ball is on 31 June [line 7]
      could be: 5 possible days
        Saturdays from 1 Jun 1912 to 29 Jun 1912

    Query 2: p. 170: the funeral is ten days after the ball [line 3]
      against p. 9: the ball is on a Saturday [line 4]
      against p. 170: the funeral is on a Friday [line 3]
      could be: 6 days after or 13 days after

    With the queried clues set aside:
    No clash in 4 clues.

    the ball: 5 possible days
      Saturdays from 1 Jun 1912 to 29 Jun 1912

    the funeral: 4 possible days
      Fridays from 7 Jun 1912 to 28 Jun 1912

    """
  prints_sheet(input, stdout)
}

test "an order could be the same day, and a person not yet born" with scenarios {
  input = """
    years: 1912 to 1912
    scenes: the fire, the flight
    people: Tom
    p. 1: Tom was born in 1913
    p. 2: the fire is on 1 June 1912
    p. 3: the flight is at most 3 days before the fire
    p. 4: the flight is after the fire, when Tom is two
    """
  stdout = """
    With every scene in 1912, 2 queries in 5 clues.

    Query 1: p. 4: the flight is after the fire [line 7]
      against p. 3: the flight is at most 3 days before the fire [line 6]
      could be: the same day

    Query 2: p. 4: the flight is when Tom is two [line 7]
      against p. 1: Tom was born in 1913 [line 4]
      could be: not yet born

    With the queried clues set aside:
    No clash in 3 clues.

    the fire: 1 possible day
      Sat 1 Jun 1912

    the flight: 4 possible days
      Wed 29 May 1912 to Sat 1 Jun 1912

    Tom's birth: 365 possible days
      Wed 1 Jan 1913 to Wed 31 Dec 1913

    """
  prints_sheet(input, stdout)
}

test "a time in weeks could be whole weeks" with scenarios {
  input = """
    years: 1912 to 1912
    scenes: the fire, the wedding
    p. 4: the fire is on 1 June 1912
    p. 12: the wedding is on 6 July 1912
    p. 30: the wedding is three weeks after the fire
    """
  stdout = """
    With every scene in 1912, 1 query in 3 clues.

    Query 1: p. 30: the wedding is three weeks after the fire [line 5]
      against p. 4: the fire is on 1 June 1912 [line 3]
      against p. 12: the wedding is on 6 July 1912 [line 4]
      could be: 5 weeks after

    With the queried clues set aside:
    No clash in 2 clues.

    the fire: 1 possible day
      Sat 1 Jun 1912

    the wedding: 1 possible day
      Sat 6 Jul 1912

    """
  prints_sheet(input, stdout)
}

test "a phrase that's defined in weeks could be the nearest whole week" with scenarios {
  input = """
    years: 1912 to 1912
    scenes: the fire, the inquest
    define a few weeks: 2 to 5 weeks
    p. 4: the fire is on 1 June 1912
    p. 40: the inquest is from 19 July to 31 July
    p. 47: the inquest is a few weeks after the fire
    """
  stdout = """
    With every scene in 1912, 1 query in 3 clues.

    Query 1: p. 47: the inquest is a few weeks after the fire (a few weeks: 2 to 5 weeks) [line 6]
      against p. 4: the fire is on 1 June 1912 [line 4]
      against p. 40: the inquest is from 19 July to 31 July [line 5]
      could be: 7 weeks after

    With the queried clues set aside:
    No clash in 2 clues.

    the fire: 1 possible day
      Sat 1 Jun 1912

    the inquest: 13 possible days
      Fri 19 Jul 1912 to Wed 31 Jul 1912

    """
  prints_sheet(input, stdout)
}

test "half a fortnight rounds up, and one is singular" with scenarios {
  input = """
    years: 1912 to 1912
    scenes: the fire, the ball
    define in term: 6 July to 1 June
    p. 4: the fire is on 15 June 1912
    p. 20: the ball is in term
    p. 21: the ball is a fortnight after the fire
    """
  stdout = """
    With every scene in 1912, 1 query in 3 clues.

    Query 1: p. 21: the ball is a fortnight after the fire [line 6]
      against p. 4: the fire is on 15 June 1912 [line 4]
      against p. 20: the ball is in term (in term: 6 July to 1 June) [line 5]
      could be: 1 fortnight before or 2 fortnights after

    With the queried clues set aside:
    No clash in 2 clues.

    the fire: 1 possible day
      Sat 15 Jun 1912

    the ball: 332 possible days
      Mon 1 Jan 1912 to Sat 1 Jun 1912
      Sat 6 Jul 1912 to Tue 31 Dec 1912

    """
  prints_sheet(input, stdout)
}

test "a one-month range could be whole years" with scenarios {
  input = """
    years: 1900 to 1912
    scenes: the drowning, the wedding
    p. 9: the drowning is in 1900
    p. 12: the wedding is on 20 November 1912
    p. 80: the drowning is ten years before the wedding
    """
  stdout = """
    With every scene in 1900 to 1912, 1 query in 3 clues.

    Query 1: p. 80: the drowning is ten years before the wedding [line 5]
      against p. 9: the drowning is in 1900 [line 3]
      against p. 12: the wedding is on 20 November 1912 [line 4]
      could be: 12 years before

    With the queried clues set aside:
    No clash in 2 clues.

    the drowning: 365 possible days
      Mon 1 Jan 1900 to Mon 31 Dec 1900

    the wedding: 1 possible day
      Wed 20 Nov 1912

    """
  prints_sheet(input, stdout)
}

test "a side that's shorter than a week stays in days" with scenarios {
  input = """
    years: 1912 to 1912
    scenes: the fire, the fair
    p. 4: the fire is on 15 June 1912
    p. 15: the fair is on the 20th
    p. 16: the fair is two weeks after the fire
    """
  stdout = """
    With every scene in 1912, 1 query in 3 clues.

    Query 1: p. 16: the fair is two weeks after the fire [line 5]
      against p. 4: the fire is on 15 June 1912 [line 3]
      against p. 15: the fair is on the 20th [line 4]
      could be: 5 days after or 5 weeks after

    With the queried clues set aside:
    No clash in 2 clues.

    the fire: 1 possible day
      Sat 15 Jun 1912

    the fair: 12 possible days
      Sat 20 Jan 1912
      Tue 20 Feb 1912
      Wed 20 Mar 1912
      Sat 20 Apr 1912
      Mon 20 May 1912
      Thu 20 Jun 1912
      Sat 20 Jul 1912
      Tue 20 Aug 1912
      and 4 of the days from Fri 20 Sep 1912 to Fri 20 Dec 1912 (--all lists them)

    """
  prints_sheet(input, stdout)
}

test "one year and one week are singular" with scenarios {
  input = """
    years: 1912 to 1912
    scenes: the fire, the letter
    people: Ada, Tom
    p. 1: Ada was born on 20 June 1893
    p. 2: Tom was born on 20 June 1894
    p. 3: Tom was born three years after Ada's birth
    p. 4: the fire is on 15 June 1912
    p. 5: the letter is on 8 June 1912
    p. 6: the letter is at least two weeks before the fire
    """
  stdout = """
    With every scene in 1912, 2 queries in 6 clues.

    Query 1: p. 3: Tom was born three years after Ada's birth [line 6]
      against p. 1: Ada was born on 20 June 1893 [line 4]
      against p. 2: Tom was born on 20 June 1894 [line 5]
      could be: 1 year after

    Query 2: p. 6: the letter is at least two weeks before the fire [line 9]
      against p. 4: the fire is on 15 June 1912 [line 7]
      against p. 5: the letter is on 8 June 1912 [line 8]
      could be: 1 week before

    With the queried clues set aside:
    No clash in 4 clues.

    the fire: 1 possible day
      Sat 15 Jun 1912

    the letter: 1 possible day
      Sat 8 Jun 1912

    Ada's birth: 1 possible day
      Tue 20 Jun 1893

    Tom's birth: 1 possible day
      Wed 20 Jun 1894

    """
  prints_sheet(input, stdout)
}

test "days, orders, months and less than a year aren't rounded" with scenarios {
  input = """
    years: 1912 to 1914
    scenes: the fire, the inquest, the sailing
    define a fortnight: 12 to 16 days
    p. 1: the fire is on 1 June 1912
    p. 2: the inquest is on 29 June 1912
    p. 3: the sailing is on 1 June 1914
    p. 4: the inquest is a fortnight after the fire
    p. 5: the inquest is before the fire
    p. 6: the sailing is six months after the fire
    p. 7: the inquest is a year after the fire
    """
  stdout = """
    With every scene in 1912 to 1914, 4 queries in 7 clues.

    Query 1: p. 4: the inquest is a fortnight after the fire (a fortnight: 12 to 16 days) [line 7]
      against p. 1: the fire is on 1 June 1912 [line 4]
      against p. 2: the inquest is on 29 June 1912 [line 5]
      could be: 28 days after

    Query 2: p. 5: the inquest is before the fire [line 8]
      against p. 1: the fire is on 1 June 1912 [line 4]
      against p. 2: the inquest is on 29 June 1912 [line 5]
      could be: 28 days after

    Query 3: p. 6: the sailing is six months after the fire [line 9]
      against p. 1: the fire is on 1 June 1912 [line 4]
      against p. 3: the sailing is on 1 June 1914 [line 6]
      could be: 23 to 24 months after

    Query 4: p. 7: the inquest is a year after the fire [line 10]
      against p. 2: the inquest is on 29 June 1912 [line 5]
      could be: 0 to 1 months after

    With the queried clues set aside:
    No clash in 3 clues.

    the fire: 1 possible day
      Sat 1 Jun 1912

    the inquest: 1 possible day
      Sat 29 Jun 1912

    the sailing: 1 possible day
      Mon 1 Jun 1914

    """
  prints_sheet(input, stdout)
}

test "a suggestion's days are summed up unless --all is given" with scenarios {
  input = "years: 1912\nscene: the fire\np. 1: the fire is on the 13th, on the 14th"
  rest =
    "\n    and 4 of the days from Fri 13 Sep 1912 to Fri 13 Dec 1912 (--all lists them)\n\nWith"
  with_tool(() => {
    short = run_command("--queries -", input: input).stdout
    expect short.contains("\n  could be: 12 possible days\n    Sat 13 Jan 1912\n")
    expect short.contains(rest)
    long = run_command("--queries --all -", input: input).stdout
    expect long.contains("\n    Fri 13 Dec 1912\n\nWith")
      and long.ends_with("\n  Fri 13 Dec 1912\n")
  })
}
