# Notes

## Rules that must always hold
1. A date that fits all of my clues is never ruled out. The one exception is that a birth with no limit may cost another birth days at the calendar's ends.
2. When I'm shown a clash, the clues that it lists can't all be true, even with every other clue left out.
3. If my clues can't all be true, I'm told so, and every date that I'm offered really does fit them all. With `--queries`, it fits all that were kept.
4. A clash sends me to no page that has nothing to do with it.
5. A vague phrase means the range that I defined, and nothing if I defined none.
6. No clue is skipped or guessed at. A line that can't be read is reported, and nothing is checked until it's mended.
7. A comma before a year never changes which days an accepted date or range means.
8. With `--queries`, the kept clues can all be true, and no queried clue could be put back among them.
9. Each query is a contradiction with only its own listed clues.
10. Any one suggestion, put in place of its queried clue, fits all the kept clues.
11. Rounding never changes a suggestion from "before" to "after", or the other way.
12. Where a phrase that I've defined is a clue's whole length of time, age or date, it means my range or the notes are refused.
13. Another scene's name is never silently read as a date.

## Other rules that an editor would notice
- The book's years hold every scene, flashbacks included, and not the births. Only clues limit a birth.
- "After" means a later day. The editor writes "on or after" to allow the same day.
- "Two years after" is exact to the day.
- The calendar is Gregorian, for all of the years 1 to 9999. A book that gives Julian dates will get the wrong weekdays.
- A defined number keeps its own meaning before a unit, as in "twenty days".
- Months and years are counted from the event that's named after "after" or "before". If the month that's reached is too short, its last day is used, so a month after 31 January 1913 is 28 February.
- Someone born on 29 February has their birthday on 28 February in other years.
- An age means that the person has been born, so "at most 5" is 0 to 5. Likewise "at most 10 days after" is 0 to 10 days.
- A date that never was, such as "on 31 June", is a clash and not a mistake in the notes. With a year, it's refused as the end of a range, or after "before" or "after".
- A range with no years comes round every year, and runs over New Year if its end comes before its start.
- "Before 1914" and "after June 1912" leave out the whole of that year or month.
- Every part of a sentence is about its subject, and counts as a clue of its own.
- A year has three or four digits, so the year 79 is written 0079.
- Names and phrases match whatever their case, with or without a leading "the". They can't have a comma, and each is listed or defined once.
- A defined phrase takes the place of a built-in meaning, such as "a month", where it's the whole length of time, age or date. It's refused there if it was defined as another kind of thing. As a length of time or an age, it's also refused after "at least" or "at most", or before "years old" or "year old". As a date, it's refused after "before" or "after", or as the whole range after "from". Inside a longer date, or as one end of a range, its words keep their built-in meaning. No phrase can be another phrase's range, even after those words.
- `define early: before 1912` is refused if "1912" is defined too, since "early" would otherwise ignore that definition.
- A phrase can't be just a month or a weekday, apart from a leading "the" or "a". That includes a month's first three letters, but not a weekday's, which no clue accepts.
- A length of time can't be defined by a phrase whose last words are "after", "before", "same day" or "same day as", even if no clue uses it. Only whole words count, so "soon thereafter" can be.
- Nor can it be defined by just "day", "week", "fortnight", "month" or "year". "A week", "the week" and "weeks" are three phrases, and defining one leaves the others alone.
- "In June" and "on Sunday" can be defined. With "in June" defined, "in June, 1912" is still the calendar's June.
- When a range opens with "from" or "between", a comma between its first date and that date's year belongs to the date, and a clash quotes the clue without it. Other ranges with such a comma are refused, since "June 14, 1912 to 1913" or "from March to June, 1912 to 1913" could be two clues.
- A definition can have a comma before any year. A clash quotes a definition as it was written.
- "On a Friday, Saturday or Sunday" is refused, since it could be one list or two clues. A list of weekdays has "or" between all of its days.
- "Friday 14 June to 20 June" is refused, since the weekday could be the scene's or the 14th's. That's whenever only a space or a comma separates weekdays, or a phrase defined as weekdays, from a range's first date, and that date has a day number.
- Where a date could go, words that are also another scene's name are refused, as in "during the march". That covers a whole part, with or without its "on" or "from", a defined phrase, a weekday with its date, each of those two, each end of a range and each weekday in a list. It doesn't cover some words of a longer date or phrase, so a scene called "June" leaves "15 June" alone. A definition's range never names a scene. A name that reads as a date has to be written as it was listed, with or without "the", so "March" is never "the march".
- "After Christmas" counts from the scene if Christmas is both a scene and a defined phrase. If the name also reads as a date with its year, as "1912" does, the clue is refused.
- A line is refused if it has a line break of another kind between its words, such as a lone CR, even if it's a comment.
- A clash always gives the book's years, even if it would be a clash in any years. It has no clue to spare, but there may be a shorter one.
- A birth that no clue limits is shown as running to the ends of the calendar, in the years 1 and 9999.
- If Bob was born 20 years after Ada, and nothing limits how late, her birth is shown as ending in 9979 so that his fits. Likewise his begins in 0021 if nothing limits how early. A scene never loses a day that way.
- Notes are refused if a birth outside the years 1 to 9999 would give a scene another day, or remove the clash that was found, even if they have another clash.
- They're also refused if a birth with an early limit could be earlier but for the year 1, as with "at most 100" in 0079. A birth with a late limit may run past 9999, and is shown up to there, unless that costs another event a day of the calendar.
- Moving the book is advised only if adding or subtracting a multiple of 400, in every year of the notes, was tried and got an answer. With `--queries`, it's tried with `--queries`.
- A mark, `!` or `?`, goes between a page's number and its colon, and covers every clue on that line. A line has one mark at most, and no other heading takes one.
- `--queries` takes sure clues, then unmarked ones, then doubtful ones, each by page, line and place in the sentence. It keeps each that can be true with those kept so far, and queries the rest.
- Where weekdays are followed at once, in the same sentence, by one date with a day and a month, `--queries` takes the date and then the weekdays. A range doesn't count, even of one day, and nor does a defined date. A date that never was does. Queries and their "against" lines are listed by page, line and place in the sentence.
- The date is also taken first in "on market day, 15 June", if market day is defined as weekdays.
- A query is against clues that were kept before it was taken, with none to spare. Its suggestion goes by all the kept clues, and by no queried one, so two suggestions may not fit each other.
- A suggested range of months includes both its ends, as in a clue. So if a scene is exactly 5 months after another, "3 months after" could be "4 to 5 months after", and "7 months after" could be "5 to 6 months after".
- For a clue in weeks, fortnights or years, each side's distance is rounded to the nearest whole number of that unit, if exactly that many fits the kept clues. Otherwise it stays in days or months, and no other whole number is tried. A half rounds to the larger count, and a one-month range goes by its middle. A defined phrase goes by its definition's unit.
- A distance shorter than one of the unit isn't rounded. That includes "11 to 12 months after", even where exactly a year fits.
- A suggestion only counts births in the years 1 to 9999. A nearer age or distance that needs any other birth is passed over, and that alone doesn't get the notes refused.
- A suggestion's numbers are exact, even if its words, such as "40 days" or "2 weeks", are also a defined phrase.
- No suggested age or distance has a comma, so that it can be copied into the notes.
- With `--queries`, notes are refused, with no sheet, if births outside the calendar would get the kept clues or any query's clash refused.
