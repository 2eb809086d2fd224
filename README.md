# Novel Timeline Checker

`timeline` tests a manuscript's weekdays, ages and elapsed times against the calendar. Note each clue with its page as you read. It prints the dates that each scene and birth can still have, or some clues that cannot all be true.

## Running it
Build it with `stet build`, which writes tmp/main. Your notes are a plain text file, such as examples/ada.txt:

    years: 1910 to 1914
    scenes: the fire, the wedding, the inquest
    people: Ada
    define a few weeks: 2 to 5 weeks

    p. 3: Ada was born on 20 June 1893
    p. 12: the wedding is on a Saturday in June, three weeks after the fire, when Ada is nineteen
    p. 47: the inquest is on a Monday, a few weeks after the fire, before the wedding

Check them:

    $ tmp/main examples/ada.txt
    No clash in 8 clues.

    the fire: 4 possible days
      Saturdays from 1 Jun 1912 to 8 Jun 1912
      Saturdays from 17 May 1913 to 24 May 1913

    the wedding: 4 possible days
      Saturdays from 22 Jun 1912 to 29 Jun 1912
      Saturdays from 7 Jun 1913 to 14 Jun 1913

    the inquest: 4 possible days
      Mondays from 17 Jun 1912 to 24 Jun 1912
      Mondays from 2 Jun 1913 to 9 Jun 1913

    Ada's birth: 1 possible day
      Tue 20 Jun 1893

One more clue makes a clash. Here `-` reads the notes from standard input:

    $ (cat examples/ada.txt; echo "p. 88: the fire is on a Sunday") | tmp/main -
    With every scene in 1910 to 1914, these clues cannot all be true:
      p. 12: the wedding is on a Saturday [line 8]
      p. 12: the wedding is three weeks after the fire [line 8]
      p. 88: the fire is on a Sunday [line 10]

It shows one clash at a time, so mend that and run it again, or add `--queries` to see them all. A long list of dates is summed up after its first eight lines, unless you add `--all`. The exit code is 0 if the clues fit, 1 if they clash, and 2 if they couldn't be checked.

## Every query for the author
`--queries` prints one sheet of queries, each with a suggestion, and then the dates that the other clues leave:

    $ (cat examples/ada.txt; echo "p. 88: the fire is on a Sunday") | tmp/main --queries -
    With every scene in 1910 to 1914, 1 query in 9 clues.

    Query 1: p. 88: the fire is on a Sunday [line 10]
      against p. 12: the wedding is on a Saturday [line 8]
      against p. 12: the wedding is three weeks after the fire [line 8]
      could be: Saturday

    With the queried clues set aside:
    No clash in 8 clues.
    ...

It exits with 1 if there's a query. If there's none, you get the usual report.

The clues are taken by page, then line, then place in the sentence. Each is kept if it can be true with all those kept so far. Any other is queried, and just that clue is set aside. A query is against clues that were kept before it, or against none if it can't be true alone.

There's one exception. If weekdays come just before one date with a day and a month, the date is taken first. So "on Friday 15 June 1912" keeps its date, and its weekday gets `could be: Saturday`. That doesn't apply to a range, a defined date, "Friday the 13th" or "a Saturday in June". The sheet still lists clues in their sentence's order.

An early slip can get good passages queried. To prevent that, mark a line as sure or doubtful:

    p. 12!: the wedding is on 15 June 1912
    p. 3?: Ada was born in 1883

Sure clues are all taken first, and doubtful ones last. A sure clue can still be queried. Reports never show marks, and marks change nothing without `--queries`.

"Could be" goes by all the kept clues, later ones too, and by no queried one. Any one suggestion fits them, but two may not fit each other, so run it again once the author has answered.

| If the clue or its phrase gives | It could be | As in |
|-|-|-|
| weekdays | every weekday that its subject can have | `Monday or Friday` |
| any other date or range | its subject's days, as in the report, and `--all` applies | `4 possible days` |
| an age | the nearest younger and older ages that are possible | `aged 16 or aged 20`, `not yet born` |
| an order or days | the nearest possible distance on each side | `6 days after or 13 days after`, `the same day` |
| weeks or fortnights | the same, rounded to whole weeks or fortnights | `5 days after or 5 weeks after`, `1 fortnight before` |
| months | the nearest one-month range on each side that can be true | `9 to 10 months after` |
| years | the same, rounded from its middle to whole years | `12 years before` |

Each side is rounded by itself, to the nearest whole number, and a half goes to the larger count. It stays in days or months if it's shorter than one of the unit, or if the rounded distance wouldn't fit the kept clues. So scenes that are exactly 36 days apart get `36 days after`, since `5 weeks after` would clash too.

There's no sheet if the notes can't be read, or if a birth outside the calendar would get the kept clues or any query's clash refused, as described below.

## Writing clues
List every scene and person, so that a misspelled name is caught. Lines can come in any order, and one that starts with `#` is a comment. The book's years have to hold every scene, flashbacks included, but not the births.

The calendar runs from the year 1 to 9999. Notes are refused if a birth outside it would remove their clash or give a scene another day, and you're told if moving the book would help. There's one limit. If a clash has ages, or lengths of time to or from births, that add up to more than about 900,000 years, it may be real but is refused too. And a birth that could be a million years outside the calendar counts as having no limit.

A clue is a page and a sentence, which has one of three forms. "Was" will do for "is".

    p. 1: the fire is PART, PART, ...
    p. 2: Ada was born PART, PART, ...
    p. 3: Ada is nineteen at the fire

| A part can give | As in |
|-|-|
| a weekday | `on a Saturday`, `on a Saturday or Sunday` |
| a date, or some of one | `on 15 June 1912`, `on June 15, 1912`, `on 1912-06-15`, `in June 1912`, `in 1912`, `in June`, `on 25 December`, `on the 13th` |
| both | `on a Saturday in June`, `on Friday the 13th` |
| a range of dates | `from November to February`, `between 1910 and March 1912`, `from June 14, 1912 to June 20, 1912`, `before 1914`, `on or after 1 May 1912` |
| an order | `after the fire` (on a later day), `on or before the fire`, `on the same day as Ada's birth` |
| an elapsed time | `three weeks after the fire`, `the day before the fire`, `2 to 5 months after the fire`, `at least a year before the fire`, `at most 10 days after the fire` |
| an age | `when Ada is nineteen`, `when Ada is 20 to 29`, `when Ada is at least 18` |

For the Fridays in a range, write `on a Friday from 14 June to 20 June`. `Friday 14 June to 20 June` is refused, since it may only say that the 14th was one. A range with a comma before its first year needs "from" or "between" too, except in a definition.

Numbers are exact: three weeks is 21 days, and two years is the anniversary. A vague phrase is refused until you define it, as a length of time, an age or a time of year:

    define a few weeks: 2 to 5 weeks
    define in her twenties: 20 to 29 years old
    define summer: June to August

A month or a weekday can't be defined, so call it "the hunger march" and not "the march".

A defined date can't follow "before" or "after", even if it reads as a date, as a school year called "1912" does. Write out the date that you mean, as in "before September 1912".

A scene can be called "Friday the 13th", or share its name with a phrase such as "Christmas". Then "the fire is at Christmas" is refused, since it could mean the scene or the date. Write "on the same day as Christmas" or "on 25 December". "Christmas is at Christmas" dates the scene itself, and "a week after Christmas" counts from the scene.

A length of time includes its "a" or "the", but not its "after" or "before". So define "a year", since "year" and "a year after" are refused, as is "the same day". A date or an age can have such a name, as "the summer before" does.

## What's proved, and what's only tested
**Reading your notes** (`read_book` in src/notes.stet, with what the words mean in src/meanings.stet, src/amounts.stet and src/times.stet). These are proved of any notes that are accepted:
- No line is skipped but a blank or a comment. Every part of every clue's line becomes a clue with that line's page and number, and there are no other clues.
- A defined phrase means the range on its `define` line and nothing else, wherever it's a whole part, length of time or age. It's never read as the calendar's date after "before" or "after" in a clue. No phrase has a meaning unless your notes define it.
- Any other length of time or age is exact numbers in a form from the table above. It has the unit, the limits ("at least", "at most", "to") and the side ("before", "after") that it says.
- A date, a range of dates or a side of a date allows exactly the days that it says, given the year, month and day that were read. Every real date is found in the calendar.
- A clue is about the scenes and births that it names.

If a name has "is" or "after" in it, or reads as a date, a sentence may have two readings, and the proofs allow either.

These are only tested:
- Reading single words: the names of numbers, months and weekdays, the digits of a date, the headings, and which mark is sure and which is doubtful.
- Finding the two ends of a range of dates, or of the book's years.
- Ignoring case and spacing, and telling a comment from other lines.
- Deciding which commas divide a sentence into parts, and dropping those in a definition's dates.
- Never taking a scene for a date, and refusing a weekday before a range or a phrase named like a month or weekday.
- Refusing a length of time that's defined with its "after" or without its "a", and a defined date after "from" or in another phrase's range.
- That the whole of your file is read, that good notes are accepted, and that each mistake is reported on its own line.

**Checking them** (`check` in src/checker.stet). These are proved for every book, of timelines in the years 1 to 9999:
- A date that satisfies all the clues is never eliminated.
- Every date that's left is part of a whole timeline that satisfies all the clues.
- A clash is reported exactly when no timeline satisfies them.
- A clash's clues are your own, and are still a contradiction with only each other and the book's years. Without any one of them, the rest can all be true.

**Births outside the calendar** (`find` in src/overruns.stet). These are proved of any notes that get a report or a sheet, for births up to a million years outside it:
- No such birth would give a scene another day.
- No such birth would remove a clash or a query whose clues name a scene or a year.

The rest is only tested: a clash among undated births, the days that births themselves lose, the limit of 900,000 years, that other notes aren't refused, and the advice to move a book.

**Queries** (`draw_up` in src/sheet.stet, with src/queries.stet and src/suggestions.stet). These are proved of every sheet, for timelines in the years 1 to 9999:
- Every clue is kept or queried. The kept clues can all be true, and no queried clue could be put back among them.
- Each query is a contradiction with only its own clues and the book's years, and has none to spare. The clues that it's against are kept ones.
- Any one suggestion fits all the kept clues. Suggested weekdays and days are exactly those that the subject can have.
- The sheet's dates are exactly those that the kept clues leave.

A sheet also gives the nearest age or distance on each side, in the clue's own unit. Two steps of that are proved:
- From wherever it starts, the search passes over no age or distance that's possible.
- Given a unit, a distance is rounded as described above, exactly when the rounded one fits. That never moves it from before to after, or the other way.

It's only tested that the sheet uses those steps properly: that it searches each side from just outside what the clue allows, keeps what it finds, and rounds to the unit in the clue or its phrase's definition. So are the order that clues are taken in, including a date before its weekday, which kind of suggestion a clue gets, and that there always is one.

**The report** (src/listing.stet, src/report.stet and src/main.stet). These are proved too:
- Each event has its own paragraph, whose count is the number of days that are left.
- Its days, ranges and weekly runs stand for exactly those days, in order and with none twice. A summary counts exactly the rest, and begins and ends on one of them. A paragraph that's made for `--all` has no summary.
- A clash has a line for each of its clues, and for no other.
- Nothing is checked if a line couldn't be read. Apart from `--help`, an exit code of 0 or 1 is the verdict on the notes, and means that the report was printed. With `--queries`, it says whether there's a query, and means that the sheet was printed.

The last step, from those answers to the text that you see, is only tested. That includes:
- That every paragraph, clashing clue, query, "against" line and suggestion is printed, in order, and that `--all` applies throughout.
- How dates, quoted clues and pages are spelled out, and a suggestion's number, unit and "before" or "after".

All of the proofs rest on short definitions of the calendar and of what a clue means, in src/calendar.stet, src/patterns.stet and src/gaps.stet. Those are tested against the standard library's dates. Indexes and arithmetic are checked as the program runs where they aren't proved, and it isn't proved that a run ends. A few claims about reading and the report assume that the code they call comes to an end too.

Two tests compare the whole way from notes to report with brute force. One of them, in src/stories.tests, makes up over a thousand books of two scenes and a birth, with different years, dates, numbers, phrases and pages. It also makes up 300 with slips and marks, checks their sheets, and writes each suggested weekday, age or distance back into the notes. Another test reads reports of any days back into dates.

A hundred scenes in ten years take a fraction of a second. The slow case is many linked scenes that can slide over many years, when only some of them have weekdays: 300 of those, loose in a century, took 5 seconds, and 1,000 took a minute. Narrower years make it quicker. Each birth that no clue ties to a date or a scene adds 0.15 to 0.6 seconds. Before it advises moving a book, it checks the moved one, which takes as long again.

With `--queries`, 300 scenes in ten years with 20 slips took 1 to 5 seconds, and up to 15 when every slip clashed across most of the book. A thousand scenes in a century, with five such slips, took 15 seconds too. Before it advises a move, it sorts out the clues again for each move that it tries, of which there may be 24.
