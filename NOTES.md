# Notes

## Rules that must always hold
1. A date that fits all of my clues is never ruled out. The one exception is that a birth with no limit may cost another birth days at the calendar's ends.
2. The clues that a clash or a query lists can't all be true, even with every other clue left out. It sends me to no page that has nothing to do with it.
3. If my clues can't all be true, I'm told so, and every date that I'm offered really does fit them all. With `--queries`, it fits all that were kept, those can all be true, and no queried clue could be put back among them.
4. Any one suggestion, put in place of its queried clue, fits all the kept clues. Rounding never changes it from "before" to "after", or the other way.
5. A vague phrase means nothing until I define it. Where a phrase that I've defined is a clue's whole length of time, age or date, it means my range or the notes are refused.
6. No clue is skipped or guessed at. A line that can't be read is reported, and nothing is checked until it's mended.
7. A comma before a year never changes which days an accepted date or range means.
8. Another scene's name is never silently read as a date.

## Other rules that an editor would notice

### Dates and ages
- The calendar is Gregorian in every year, so a book that gives Julian dates will get the wrong weekdays.
- A year has three or four digits, so the year 79 is written 0079.
- Months and years are counted from the event that's named after "after" or "before". If the month that's reached is too short, its last day is used, so a month after 31 January 1913 is 28 February.
- Someone born on 29 February has their birthday on 28 February in other years.
- An age means that the person has been born, so "at most 5" is 0 to 5. Likewise "at most 10 days after" is 0 to 10 days.
- A date that never was, such as "on 31 June", is a clash and not a mistake in the notes. With a year, it's refused as the end of a range, or after "before" or "after".
- A range with no years comes round every year, and runs over New Year if its end comes before its start.
- "Before 1914" and "after June 1912" leave out the whole of that year or month.

### Lines and commas
- A line is refused if it has a line break of another kind between its words, such as a lone CR, even if it's a comment.
- A line has one mark at most, and only a page takes one.
- A comma between a date and its year belongs to the date, and a clash quotes the clue without it. A definition is quoted as it was written.
- In a clue's range, a comma can come before the first year only if that year's date is just after "from" or "between". So "from March to June, 1912 to 1913" is refused, since it could be two clues.
- A weekday before a range is refused whenever only a space or a comma separates it from the first date, and that date has a day number. That goes for a list of weekdays, or a phrase defined as weekdays, too.

### Names and phrases
- Names and phrases match whatever their case, with or without a leading "the". They can't have a comma, and each is listed or defined once. A name that reads as a date has to be written as it was listed, so "March" is never "the march".
- Another scene's name is refused as a whole part, with or without its "on" or "from", as a defined phrase, as a weekday with its date or either of those two, as an end of a range, and as a weekday in a list. Some words of a longer date or phrase don't count, so a scene called "June" leaves "15 June" alone. A definition's range never names a scene.
- "After Christmas" counts from the scene if Christmas is both a scene and a defined phrase. If the name also reads as a date with its year, as "1912" does, the clue is refused.
- A defined phrase takes the place of a built-in meaning, such as "a month", only where it's the whole length of time, age or date. So defining "twenty", "in June" or "1912" doesn't change "twenty days", "in June, 1912" or "1912 to 1913".
- A phrase is refused where another kind of thing is expected. A length of time or an age is also refused after "at least" or "at most", or before "years old" or "year old". A date is also refused as the whole range after "from".
- No phrase can be another phrase's range, even with those words, "before" or "after" around it. So `define early: before 1912` is refused if "1912" is defined too.
- A phrase counts as a month or a weekday if that's all it is, apart from a leading "the" or "a". A month's first three letters count, but a weekday's don't.
- A length of time's phrase can't end in the whole words "after", "before", "same day" or "same day as", or be just "day", "week", "fortnight", "month" or "year", even if no clue uses it. "A week", "the week" and "weeks" are three different phrases.

### Clashes and queries
- A clash always gives the book's years, even if it would be a clash in any years. There may be a shorter clash than the one that's shown.
- A date is also taken before a phrase that's defined as weekdays, as in "on market day, 15 June". A date that never was is taken first too, but a range of one day isn't.
- A suggested range of months includes both its ends, as in a clue. So if a scene is exactly 5 months after another, "3 months after" could be "4 to 5 months after", and "7 months after" could be "5 to 6 months after".
- Only the nearest whole number of a unit is tried for a suggestion. "11 to 12 months after" counts as shorter than a year, even where exactly a year fits.
- A suggestion's numbers are exact, even if its words, such as "2 weeks", are also a defined phrase. An age or a distance has no comma, so that it can be copied into the notes.

### The calendar's ends
- A birth that no clue limits is shown as running from the year 1 to 9999.
- If Bob was born 20 years after Ada, and nothing limits how late, her birth is shown as ending in 9979 so that his fits. Likewise his begins in 0021 if nothing limits how early. A scene never loses a day that way.
- Notes are refused if a birth outside the calendar would remove the clash that was found, even if they have another clash.
- They're also refused if a birth with an early limit could be earlier but for the year 1, as with "at most 100" in 0079. A birth with a late limit may run past 9999, and is shown up to there, unless that costs another event a day of the calendar.
- Moving the book is advised only if adding or subtracting a multiple of 400, in every year of the notes, was tried and got an answer. With `--queries`, it's tried with `--queries`.
- A suggestion passes over a nearer age or distance that needs a birth outside the calendar.
