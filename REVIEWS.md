# Reviews
Each review describes the commit that it names. Of their bugs, only the first review's 2 and 3, about speed, are still open. A wrong weekday and a phrase without its "a" have been dealt with too.

## 7 January 2027, of commit 0952f05
**Tried, with nothing wrong:**
- The 23 given cases.
- 2,000 random books of two scenes, with marks, phrases, month ends and leap years, against a separate brute force. It agreed on which clues were queried, all 3,757 suggestions, the counts of days and the exit codes.
- About 90 odd sentences: commas before years, lists of weekdays, names that read as dates or have "after" in them, huge numbers and a scene that's dated from itself.
- Files that were empty, cut short, doubled, linked or saved with CR LF, the report piped back in, and a full disk.
- Made-up novels of 60 and 200 scenes, with 15 and 40 people and up to ten slips. Within two centuries, each took under 10 seconds.

### Bug 1: a defined phrase that ends in "after" or "before" is ignored without a word

    years: 1910 to 1914
    scenes: the fire, the wedding
    define a year after: 11 to 13 months
    p. 1: the fire is on 1 June 1912
    p. 2: the wedding is on 3 June 1913
    p. 3: the wedding is a year after the fire

**Right answer:** no clash, as with `define a year: 11 to 13 months`, or else a refusal of the notes. SPEC.md and rule 5 in NOTES.md say that a phrase means only the range that the editor defined. NOTES.md lets a phrase's words keep their built-in meaning only inside a longer date or a range with "to".

**It did:** accepted the definition, read p. 3 as exactly a year, and reported that pages 1, 2 and 3 cannot all be true, with exit code 1. Nothing mentions the definition. `--queries` queries p. 3. Without p. 2, the wedding is left 1 possible day where 62 fit.

The same happens with `define the day after: 1 to 3 days`, with `the day before`, and with `define the same day: 0 to 1 days` and "on the same day as the fire".

### Bug 2: `--queries` takes minutes over a few slips about who is older
This is a family tree on page 1, five pairs of siblings who are each called both older and younger, and one age that dates them all:

    awk 'BEGIN {
      print "years: 1910 to 1914\nscene: the fire"
      for (i = 0; i < 60; i++) print "person: P" i
      for (i = 1; i < 60; i++) print "p. 1: P" i " was born when P" int((i - 1) / 3) " is 20 to 40"
      for (i = 1; i < 15; i += 3) {
        print "p. 10: P" i " was born before P" i + 1 "\047s birth"
        print "p. 20: P" i " was born after P" i + 1 "\047s birth"
      }
      print "p. 30: P59 is 18 at the fire"
    }' | tmp/main --queries -

**Right answer:** the sheet in a few seconds. There are only 70 clues, each query is against just one other, and every birth is tied to a scene. README.md's slowest sheet, of 1,000 scenes, takes 15 seconds.

**It did:** printed its five queries after 71 seconds, or 112 with 100 people. One such slip took 14. The same notes take 7 seconds with the age on page 2, and 3 without `--queries`.

### Bug 3, minor: undated births take longer than README.md says

    awk 'BEGIN {
      print "years: 1912"
      for (i = 0; i < 40; i++) print "person: P" i
      for (i = 1; i < 40; i++) print "p. 1: P" i " was born " (i % 3 ? "" : "on a Monday, ") "when P" int((i - 1) / 3) " is 20 to 40"
    }' | tmp/main -

**Right answer:** a report within about 24 seconds, at README.md's "0.15 to 0.6 seconds" for each such birth.

**It did:** took 66 seconds. Ten such people took 7, so the time for each grows with the family.

### For the owner to decide
README.md or NOTES.md gives each of these, but they could hurt an editor. All were tried.
- **Many suggestions aren't in the author's units.** This is the open question in NOTES.md. With scenes on 1 June 1900 and 7 June 1912, "ten years before" could be "144 to 145 months before", the very wording that the ticket complains of. In the random books, 234 of the 542 distances that the ticket would round were left as they were.
- **Exactly a year may be shown in months.** With scenes on 1 June 1912 and 1 June 1913, a mistaken "a year before" could be "11 to 12 months after", and not "1 year after".
- **A suggestion can clash when it's copied in.** With `define 2 weeks: 10 to 12 days` and scenes 14 days apart, "three weeks after" could be "2 weeks after". Written into the notes, that clashes, against rule 10.
- **"After" and "before" disagree at a month's end.** With the fire on 31 January 1913 and the wedding on 28 February, the wedding is "a month after the fire", but "the fire is a month before the wedding" is queried. So is "a year before", for 29 February 1912 and 28 February 1913.
- **A Julian date gets a clash with no hint of why,** as "Tuesday 5 November 1605" does.
- **A range with no years that's written backward is taken to run over New Year.** "Between 20 June and 14 June" allows 361 days of 1912, and rules out the 15th to the 19th.
- **An editor who doesn't know the years waits, and gets no report.** With `years: 0001 to 9999`, 60 scenes and 15 people took 47 to 82 seconds to be refused, and 200 scenes were stopped after 100. With `1800 to 2000`, those 60 scenes got a report in 2.

## 7 January 2027, a second review, of commit 2f06612
The code hasn't changed since the review above, so its three bugs are still open. This one looked elsewhere.

**Tried, with nothing wrong:**
- 2,000 random books of three scenes and two births, against a separate brute force. They had ages, phrases, marks, four ways of writing a date, years from 0200 to 9804, and awkward names such as "after the ball", "Ada is found", "Mr. Was" and "Friday". It agreed on every day listed by `--all`, which clues were queried, all 4,249 suggestions and the exit codes.
- 400 random books at the calendar's two ends, with and without `--queries`. Each that got an answer had the same counts of days for its scenes, and the same pages queried, as in the middle of the calendar. Each of the 260 refusals advised a move that worked.
- Odd arguments and file names, a folder, a pipe as the file, closed input and output, UTF-16, lone CRs, terminal escapes in a name, and a clue of 2,000 words.
- Novels of 100 to 1,000 scenes, listed in order, backward or shuffled, with up to 20 slips. Those of up to 300 scenes took under 10 seconds, and those of 1,000 took up to 25.

### Bug 1: some scenes' names are taken for dates without a word

    years: 1910 to 1914
    scenes: Friday the 13th, the fire
    p. 1: Friday the 13th is on 13 September 1912
    p. 2: the fire is on Friday the 13th
    p. 3: the fire is in 1913

**Right answer:** a refusal of p. 2. NOTES.md says "Where a date could go, words that are also another scene's name are refused", and a scene called "13 September" does get that. If p. 2 means the scene, these clues clash.

**It did:** printed "No clash in 4 clues", put the fire on 13 June 1913 and exited with 0. Scenes called "Saturday in June" and "Sunday 1 June 1913" go the same way.

So does a scene whose name is also a defined phrase. With a scene called "Christmas" on 25 December 1912, and `define Christmas: 25 December`, "the fire is at Christmas" and "the fire is in 1913" put the fire on 25 December 1913. If the phrase is meant to win there, NOTES.md should say so.

### Bug 2, minor: a defined date is ignored after "before" or "after"
Here the editor has defined a school year:

    years: 1910 to 1914
    scene: the fire
    define 1912: September 1912 to June 1913
    p. 1: the fire is on 3 March 1913
    p. 2: the fire is on or before 1912

**Right answer:** no clash, or else a refusal of p. 2, as "on or before the war" gets. "The fire is in 1912" fits p. 1, so "on or before 1912" must too. NOTES.md says that a phrase takes the place of a built-in meaning where it's the whole date.

**It did:** reported that pages 1 and 2 cannot both be true, with exit code 1 and no mention of the definition. It also finds no clash between "the fire is in 1912" and "the fire is after 1912", and leaves those 181 days.

### For the owner to decide
All were tried, and none breaks a written rule.
- **A wrong weekday gets the date queried, and not the weekday.** "The fire is on Friday 15 June 1912" is one of the likeliest slips. Its query says that the date could be any of 260 Fridays, never says that the 15th was a Saturday, and drops the date from the rest of the sheet. Written as "on 15 June 1912, a Friday", it gets "could be: Saturday".
- **A weekday that follows a limit is taken for the scene's.** "The fire is after 14 June 1912, a Friday" allows only Fridays, and so clashes with 15 June. The same doubt before a range is refused.
- **A phrase that's defined without its "a" goes unused.** With `define fortnight: 12 to 16 days`, "a fortnight after" is still exactly 14 days, and scenes 15 days apart clash. Nothing warns of a definition that no clue uses.
- **Births that are open at one end, or at both, are costly.** Listing 200 people with no clues took 17 seconds and 700 MB. Eight people who are only "an adult" (at least 18), in 533 clues over 200 scenes, took 14 seconds. An undated family of 20 took 9, and 32 with `--queries` and two more clues about a gap between siblings, one of which was queried.
