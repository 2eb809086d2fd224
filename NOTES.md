# Notes

## Open questions about the spec
- **Do the book's years hold births too?** We assume not, since someone who is nineteen in the first chapter was born before it. They hold every scene, flashbacks included. Only clues limit a birth.
- **Can "after" mean later on the same day?** We assume not. The editor writes "on or after" for that.
- **Is "two years after" exact to the day?** We assume so, because anything looser would be a range that the editor didn't define.
- **Which calendar?** The Gregorian, for all of the years 1 to 9999. A book that gives Julian dates will get the wrong weekdays.

## Rules that must always hold
1. A date that fits all of my clues is never ruled out.
2. When I'm shown a clash, the clues that it lists can't all be true, even with every other clue left out.
3. If my clues can't all be true, I'm told so, and every date that I'm offered really does fit them all.
4. A clash sends me to no page that has nothing to do with it.
5. A vague phrase means the range that I defined, and nothing if I defined none.
6. No clue is skipped or guessed at. A line that can't be read is reported, and nothing is checked until it's mended.
