# Novel Timeline Checker

This command is for a fiction editor who wants to know whether a manuscript's weekdays, ages and elapsed times can all be true. You note each clue with its page as you read. The command tests your notes against the calendar, and prints either the dates that each scene and birth can still have, or some clues that cannot all be true.

## Checking your notes
Run `stet build` in this folder, which writes the command to tmp/main. Your notes are a plain text file, such as examples/ada.txt:

    years: 1910 to 1914
    scenes: the fire, the wedding, the inquest
    people: Ada
    define a few weeks: 2 to 5 weeks

    p. 3: Ada was born on 20 June 1893
    p. 12: the wedding is on a Saturday in June, three weeks after the fire, when Ada is nineteen
    p. 47: the inquest is on a Monday, a few weeks after the fire, before the wedding

Give that file to the command:

    $ tmp/main examples/ada.txt
    No clash in 8 clues.

    the fire: 4 possible days
      Saturdays from 1 Jun 1912 to 8 Jun 1912
      Saturdays from 17 May 1913 to 24 May 1913

    the wedding: 4 possible days
      Saturdays from 22 Jun 1912 to 29 Jun 1912
      Saturdays from 7 Jun 1913 to 14 Jun 1913

    the inquest: 4 possible days
      Mondays from 17 Jun 1912 to 24 Jun 1912
      Mondays from 2 Jun 1913 to 9 Jun 1913

    Ada's birth: 1 possible day
      Tue 20 Jun 1893

One more clue makes a clash. Here `-` reads the notes from standard input:

    $ (cat examples/ada.txt; echo "p. 88: the fire is on a Sunday") | tmp/main -
    With every scene in 1910 to 1914, these clues cannot all be true:
      p. 12: the wedding is on a Saturday [line 8]
      p. 12: the wedding is three weeks after the fire [line 8]
      p. 88: the fire is on a Sunday [line 10]

The command shows one clash at a time, so mend that one and run it again, or add `--queries` to see them all. A long list of dates is summed up after its first eight lines, unless you add `--all`. The exit code is 0 if the clues fit, 1 if they clash, and 2 if they couldn't be checked.

## Writing clues
Give the book's years, and list every scene and person, so that a misspelled name is caught. The years have to hold every scene, flashbacks included, but not the births. Lines can come in any order, and one that starts with `#` is a comment.

Each other line has a page and a sentence, which dates a scene, dates a birth or gives an age. You can write "was" for "is".

    p. 1: the fire is on a Saturday, in June, before the wedding
    p. 2: Ada was born in 1893, on a Tuesday
    p. 3: Ada is nineteen at the fire

Commas divide the first two kinds into parts. Each part is about the sentence's subject, and counts as a clue of its own.

| A part can give | As in |
|-|-|
| a weekday | `on a Saturday`, `on a Saturday or Sunday` |
| a date, or some of one | `on 15 June 1912`, `on June 15, 1912`, `on 1912-06-15`, `in June 1912`, `in 1912`, `in June`, `on 25 December`, `on the 13th` |
| both | `on a Saturday in June`, `on Friday the 13th` |
| a range of dates | `from November to February`, `between 1910 and March 1912`, `from June 14, 1912 to June 20, 1912`, `before 1914`, `on or after 1 May 1912` |
| an order | `after the fire` (on a later day), `on or before the fire`, `on the same day as Ada's birth` |
| an elapsed time | `three weeks after the fire`, `the day before the fire`, `2 to 5 months after the fire`, `at least a year before the fire`, `at most 10 days after the fire` |
| an age | `when Ada is nineteen`, `when Ada is 20 to 29`, `when Ada is at least 18` |

Numbers are exact, so three weeks is 21 days, and two years is the anniversary. To use a vague phrase, define it as a length of time, an age or a time of year:

    define a few weeks: 2 to 5 weeks
    define in her twenties: 20 to 29 years old
    define summer: June to August

## Getting every query for the author
With `--queries`, the command prints one sheet of queries, each with a suggestion, and then the dates that the other clues leave. Here `head` shows just the top of the sheet:

    $ (cat examples/ada.txt; echo "p. 88: the fire is on a Sunday") | tmp/main --queries - | head -n 9
    With every scene in 1910 to 1914, 1 query in 9 clues.

    Query 1: p. 88: the fire is on a Sunday [line 10]
      against p. 12: the wedding is on a Saturday [line 8]
      against p. 12: the wedding is three weeks after the fire [line 8]
      could be: Saturday

    With the queried clues set aside:
    No clash in 8 clues.

The command exits with 1 if there's a query. If there's none, you get the usual report.

### Which clue is queried
The clues are taken by page, then line, then place in the sentence. Each is kept if it can be true with all those kept so far. Any other is queried, and just that clue is set aside. A query is against clues that were kept before it, or against none if it can't be true alone.

There's one exception. If weekdays come just before one date with a day and a month, in the same sentence, the date is taken first. So "on Friday 15 June 1912" keeps its date, and its weekday gets `could be: Saturday`. That doesn't apply to a range, a defined date, "Friday the 13th" or "a Saturday in June".

An early slip can get good passages queried. To prevent that, mark a line as sure with `!`, or as doubtful with `?`:

    p. 12!: the wedding is on 15 June 1912
    p. 3?: Ada was born in 1883

A mark covers every clue on its line. Sure clues are all taken first, and doubtful ones last, but a sure clue can still be queried. Reports never show marks, and marks change nothing without `--queries`. Whatever order the clues were taken in, the sheet lists them by page, line and place in the sentence.

### What it could be
"Could be" goes by all the kept clues, later ones too, and by no queried one. Any one suggestion fits them, but two may not fit each other, so run the command again once the author has answered.

| If the clue or its phrase gives | It could be | As in |
|-|-|-|
| weekdays | every weekday that its subject can have | `Monday or Friday` |
| any other date or range | its subject's days, as in the report, and `--all` applies | `4 possible days` |
| an age | the nearest younger and older ages that are possible | `aged 16 or aged 20`, `not yet born` |
| an order or days | the nearest possible distance on each side | `6 days after or 13 days after`, `the same day` |
| weeks or fortnights | the same, rounded to whole weeks or fortnights | `5 days after or 5 weeks after`, `1 fortnight before` |
| months | the nearest one-month range on each side that can be true | `9 to 10 months after` |
| years | the same, rounded from its middle to whole years | `12 years before` |

Each side is rounded by itself, to the nearest whole number, and a half goes to the larger count. It stays in days or months if it's shorter than one of the unit, or if the rounded distance wouldn't fit the kept clues. So scenes that are exactly 36 days apart get `36 days after`, since `5 weeks after` would clash too.

## If your notes are refused
The command never guesses. If it can't read a line, or can read it in two ways, it says why and checks nothing until you've mended it. The usual causes are a name that isn't listed and a phrase that isn't defined. The rest of this section covers rarer ones, and NOTES.md has their exact limits.

### Words that have two readings
- A list of weekdays needs "or" between all of its days, since `on a Friday, Saturday or Sunday` could be two clues.
- `Friday 14 June to 20 June` may only say that the 14th was a Friday. For the Fridays in that range, write `on a Friday from 14 June to 20 June`.
- A range with a comma before its first year needs "from" or "between", except in a definition.
- A scene can be called "Friday the 13th", or share its name with a phrase such as "Christmas". Then `the fire is at Christmas` could mean the scene or the date, so write `on the same day as Christmas` or `on 25 December`. `Christmas is at Christmas` dates the scene itself, and `a week after Christmas` counts from the scene.

### Phrases that can't be used
- A month or a weekday can't be defined, so call it "the hunger march" and not "the march".
- A defined date can't follow "before" or "after", even if it reads as a date, as a school year called "1912" does. Write out the date that you mean, as in `before September 1912`.
- A length of time includes its "a" or "the", but not its "after" or "before". So define "a year", since "year" and "a year after" are refused, as is "the same day". A date or an age can have such a name, as "the summer before" does.

### Births outside the calendar
The calendar runs from the year 1 to 9999. Notes are refused if a birth outside it would remove their clash or give a scene another day, and you're told if moving the book would help. With `--queries`, that goes for the kept clues and for each query's clash, and there's then no sheet.

This check has two limits. If a clash has ages, or lengths of time to or from births, that add up to more than about 900,000 years, it's refused even though it may be real. And a birth that could be a million years outside the calendar counts as having no limit.

## How long it takes
A hundred scenes in ten years take a fraction of a second. With `--queries`, 300 scenes in ten years with 20 slips took 1 to 5 seconds, and up to 15 when every slip clashed across most of the book. A thousand scenes in a century, with five such slips, took 15 seconds too.

These kinds of notes are slow:
- **Many linked scenes can slide over many years, and only some of them have weekdays.** Three hundred of those, loose in a century, took 5 seconds, and 1,000 took a minute. Narrower years make it quicker.
- **No clue ties some births to a date or a scene,** so each is tried over the whole calendar. Listing 200 people with no clues took 20 seconds. Related births take longer each, and more so in a larger family. Forty took 46 seconds, when each was born while a parent was 20 to 40, and a third of them on a Monday.
- **With `--queries`, slips in a family tree come before the clue that dates it.** A family of 60, with five slips about who is older and one age on a later page, took 49 seconds with `--queries` and 2 without. Marking that age as sure brought it down to 5.
- **The notes need a birth outside the calendar.** Before the command advises moving the book, it checks the moved one, which takes as long again. It may try 24 moves, and with `--queries` it sorts out the clues again for each.

## What's proved, and what's only tested
Stet's compiler proves the claims that are written beside the code, for every input. It's proved that a date which fits all of your clues is never eliminated, and that a clash really is one, for timelines in the years 1 to 9999. Reading your words is partly proved and partly tested, and the wording of a report is only tested. This section gives the details.

### Reading your notes
These are proved of any notes that are accepted, by `read_book` in src/notes.stet. What the words mean is stated in src/meanings.stet, src/amounts.stet and src/times.stet.
- No line is skipped but a blank or a comment. Every part of every clue's line becomes a clue with that line's page and number, and there are no other clues.
- A defined phrase means the range on its `define` line and nothing else, wherever it's a whole part, length of time or age. It's never read as the calendar's date after "before" or "after" in a clue. No phrase has a meaning unless your notes define it.
- Any other length of time or age is exact numbers in a form from the table under "Writing clues". It has the unit, the limits ("at least", "at most", "to") and the side ("before", "after") that it says.
- A date, a range of dates or a side of a date allows exactly the days that it says, given the year, month and day that were read. Every real date is found in the calendar.
- A clue is about the scenes and births that it names.

If a name has "is" or "after" in it, or reads as a date, a sentence may have two readings, and the proofs allow either.

These are only tested:
- Single words are read correctly. That covers the names of numbers, months and weekdays, the digits of a date, the headings, and which mark is sure and which is doubtful.
- The two ends of a range of dates, or of the book's years, are found.
- Case and spacing are ignored, and a comment is told from other lines.
- The right commas divide a sentence into parts, and those in a definition's dates are dropped.
- A scene is never taken for a date. A weekday before a range is refused, and so are a list of weekdays with a comma and a phrase that's named like a month or a weekday.
- A length of time is refused if it's defined with its "after" or without its "a". So is a defined date after "from", or in another phrase's range.
- The whole of your file is read, good notes are accepted, and each mistake is reported on its own line.

### Checking them
These are proved of `check` in src/checker.stet, for every book and for timelines in the years 1 to 9999:
- A date that satisfies all the clues is never eliminated.
- Every date that's left is part of a whole timeline that satisfies all the clues.
- A clash is reported exactly when no timeline satisfies them.
- A clash's clues are your own, and are still a contradiction with only each other and the book's years. Without any one of them, the rest can all be true.

### Births outside the calendar
These are proved of `find` in src/overruns.stet, for any notes that get a report or a sheet, and for births up to a million years outside the calendar:
- No such birth would give a scene another day.
- No such birth would remove a clash or a query whose clues name a scene or a year.

It's only tested that a clash among undated births stands, that births themselves lose only the days that NOTES.md allows, and that other notes aren't refused. The limit of 900,000 years and the advice to move a book are only tested too.

### Queries
These are proved of every sheet, by `draw_up` in src/sheet.stet, for timelines in the years 1 to 9999:
- Every clue is kept or queried. The kept clues can all be true, and no queried clue could be put back among them.
- Each query is a contradiction with only its own clues and the book's years, and has none to spare. The clues that it's against are kept ones.
- Any one suggestion fits all the kept clues. Suggested weekdays and days are exactly those that the subject can have.
- The sheet's dates are exactly those that the kept clues leave.

A sheet also gives the nearest age or distance on each side, in the clue's own unit. Two steps of that are proved:
- From wherever it starts, the search passes over no age or distance that's possible.
- Given a unit, a distance is rounded as described above, exactly when the rounded one fits. That never moves it from before to after, or the other way.

It's only tested that the sheet uses those steps properly: that it searches each side from just outside what the clue allows, keeps what it finds, and rounds to the unit in the clue or its phrase's definition. So are the order that clues are taken in, including a date before its weekday, which kind of suggestion a clue gets, and that there always is one.

### The report
These are proved in src/listing.stet, src/report.stet and src/main.stet:
- Each event has its own paragraph, whose count is the number of days that are left.
- Its days, ranges and weekly runs stand for exactly those days, in order and with none twice. A summary counts exactly the rest, and begins and ends on one of them. A paragraph that's made for `--all` has no summary.
- A clash has a line for each of its clues, and for no other.
- Nothing is checked if a line couldn't be read. Apart from `--help`, an exit code of 0 or 1 is the verdict on the notes, and means that the report was printed. With `--queries`, it says whether there's a query, and means that the sheet was printed.

The last step, from those answers to the text that you see, is only tested:
- Every paragraph, clashing clue, query, "against" line and suggestion is printed, in order, and `--all` applies throughout.
- Dates, quoted clues and pages are spelled out correctly, and so are a suggestion's number, unit and "before" or "after".

### What the proofs rest on
All of the proofs rest on short definitions of the calendar and of what a clue means, in src/calendar.stet, src/patterns.stet and src/gaps.stet. Those are tested against the standard library's dates. Indexes and arithmetic are checked as the program runs where they aren't proved, and it isn't proved that a run ends. A few claims about reading and the report assume that the code they call comes to an end too.

Two tests compare the whole way from notes to report with brute force. One of them, in src/stories.tests, makes up over a thousand books of two scenes and a birth, with different years, dates, numbers, phrases and pages. It also makes up 300 with slips and marks, checks their sheets, and writes each suggested weekday, age or distance back into the notes. Another test reads reports of any days back into dates.

## Changing the program
Run `stet test --scripts` for the tests, and `stet prove` for the proofs. NOTES.md has the rules that a change has to keep. The code is in src, and begins at main.stet.

| To change | Start at |
|-|-|
| the lines of the notes, or the names and phrases that they declare | notes.stet and glossary.stet |
| how a sentence is cut, read or refused | commas.stet, sentences.stet and refusals.stet |
| how dates are narrowed, or a clash is found | checker.stet |
| births outside the calendar, or the advice to move a book | overruns.stet and moves.stet |
| which clues are queried, or what's suggested | queries.stet and suggestions.stet |
| what's printed | report.stet |

A module's tests are beside it, and helpers.tests makes their dates and books. The files whose names begin with "main" and end in ".tests" run the whole command, and the scripts in test run the built one on large books.
