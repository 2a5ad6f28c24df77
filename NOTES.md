# Notes

## Open questions about the spec
- **Who shares a habit?** The spec says "seem to". By default a series is narrow: one folder, one
  wording, one trap number. A series that's too narrow leaves a doubt open, while one that's too
  wide gives a wrong date, so widening it is the user's choice.
- **Is one odd name a slip, or a second writer?** Nothing in a name tells them apart, so it's taken
  for a second writer, and the series' names then say nothing about each other.
- **Is year-day-month a habit?** It's taken not to be. So 2011-04-03 is unambiguous, and 2011-25-04
  is impossible.
- **How much better must one habit fit?** The spec only rules out a tie. A slight lead is treated as
  a tie too.

## Rules that must always hold
1. Every date that a file is given is a real calendar date, and a valid reading of its name.
2. No valid reading of a date is left off its list.
3. A name that can be read only one way gets that date, whatever the file times say.
4. A series that fits two habits equally well stays undecided.
5. Times that were flattened by copying count for nothing.
6. Opening a file that the survey chose settles at least as many doubts as it promised.
7. The survey changes nothing in the archive, and loses no record from the index without saying so.
