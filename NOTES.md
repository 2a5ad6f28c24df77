# Notes

## Rules that must always hold
1. Every date that a file is given is a real calendar date that its own name spells. Only if that has no
   date, and with `--folder-dates`, it's one that the name of the nearest folder with a date spells.
2. No valid reading of a date is left off its list, except at a place that's passed over as below.
3. A name that can be read only one way gets that date, whatever the file times say.
4. A series that fits two habits equally well stays undecided.
5. Times that were flattened by copying count for nothing.
6. Opening a file that the survey chose settles at least as many doubts as it promised.
7. The survey changes nothing in the archive, and no file or folder that it has seen is lost from the index
   without a warning. README.md lists the changes that a run can't see.
8. An answer that's accepted is that file's date.
9. An answer only changes which numbers are read in names that are alike to its file's or, with
   `--folder-dates`, to a folder's above it.
10. The files that take their readings from one folder all get the same date, or all stay undecided.
11. A date with the basis `habit` is the file's reading in the order stated for it.
12. A file below no stated folder has the same row as without `--habit`.
13. Once a file is answered, no file of its series that spells that date with the same numbers in the
    same place gets another date by `habit`.

## Other rules
These are the ones that neither SPEC.md nor README.md gives.

**Files**
- Only regular files are records, and a file or a folder is hidden if its name starts with a dot. The folder
  that the command line names may be a link.
- A folder that's renamed while it's being read keeps its old name in the index, and its unread folders may
  be named as left out. If another folder has taken a seen one's name, that one's files are listed.
- A byte of a name that isn't UTF-8 is printed as a private-use character, which an answer can repeat.
- A name that a spreadsheet would run as a formula gets a `'` before it in a CSV.

**What's written like a date**
- A two-digit year is the one such year in the period, and a four-digit one is from 1800 to 2199. A single
  digit is never a year, so the answer 2003-04-11 for `03-04-11` doesn't reach `3-4-11`.
- Year-day-month is no habit. So 2011-04-03 is unambiguous, and 2011-25-04 is impossible.
- Three numbers need the same separator twice: `-`, `.`, `_`, a space, or a dot and a space. Any kind
  of dash or space will do, an accent may be a character of its own, and invisible marks are ignored.
- Fourteen digits are read and grouped like `20110403_103000`, if they're a real year, month, day and time.
- Months' names are known in English, French, German, Spanish, Italian, Portuguese and Dutch. Their
  abbreviations are the English ones, and janv, ene, févr, fev, mär, mrz, mrt, avr, abr, juil, okt, déc,
  dez and dic. A month's name may run into a day and a four-digit year, as in `Apr032011`.
- Beside a month's name, a number with an ordinal's ending (`3rd`, `1er`, `2e`, `1º`) is the day, and
  the links in `3rd of April` and `3 de abril de 2011` are passed over. After a month, the number
  may still be a year, as in `30Apr11ST02`, unless a four-digit year follows.
- A time with colons is only passed over before a year that has four digits. It may have a fraction of a second,
  and a zone's offset such as `+0100`, `-05:00` or `GMT-5`. None of it separates series.
- The hour that's never read after a space is at most 24, and has two digits of minutes after its colon.
- A night's catch is read and grouped as if only the last day were written. A month that a space follows may
  have a dot, the days may be ordinals, the dash may have a space on each side, and the space before a short year
  may follow other punctuation, as in `Apr. 25th - 26th, 11`. But where the days and the year are a real date by
  themselves, with a dash before the year, they're read as that date. So `Jan 03-04-2011` has two readings.
- An extension is up to five letters and digits. It starts with a letter, apart from `.3gp`, its kin
  and `.7z`, and isn't a month and a number, as in `3.Apr11`. A folder's name has none.

**The first guess at where the date is**
- A *place* is any part of a name that's written like a date, even one that's passed over as a label, a
  counter or a time. It's known by the word or number at which it starts. Numbers with colons between them
  aren't one, and no place has a night's first day, or an hour that's never read.
- Each place that's read has its own readings (DMY#1, DMY#2).
- Of two overlapping places, one is passed over if its first number is tied more tightly to what's before it,
  or its last to minutes or to the other place. From tightest, the ties are no gap, `-` or `.`, `_`, and
  anything else. A date that ends in a four-digit year is never passed over. One that begins with it is only
  passed over for a real date with the same year, and never if a time of day follows it.
- A four-digit year may end one date and begin another, as in `trap_2_14_2011_04_03`, and both are
  read. Otherwise, numbers after a date with such a year aren't tried as part of it, unless the year
  could be a counter, because it follows a camera's word or is tied to a label.
- What could be hours, minutes and seconds, straight after a date, is taken for a time of day. Six digits that
  start with 00, or follow a camera's word such as IMG, are taken for a counter.
- So the first guess misses a date that's written exactly like one of these *lookalikes*:
  - A tighter date: `fox03-04-11-07` is read like `trap07-03-04-11`, `trap-2-14-2011_04_03` like
    `25-04-2011_10_30`, and the name in `Jan25-04-99` as January.
  - A year and a counter: `t_2011_03_04_11` is 2011-03-04, and not trap 2011.
  - A time of day: `t_07_03_04_11_10_30` ends in 11:10:30, and not in 10:30. The date in
    `10-30-00_03-04-11` or `SN120312_030411` is taken for 03:04:11.
  - A camera's counter: `IMG_030411` has no date.

**Moving a date**
- Names are alike however their accents and punctuation were typed. A month's name and an ordinal's ending
  are words, and a file's name is never alike to a folder's.
- Once a date has moved, the numbers before it are labels, apart from a camera's counter, and those straight
  after it are counters.
- `report` names a file to check in a series if no answer has moved the date of any of its names. It's the
  first, by path, in which a passed-over place spells a date in the period that isn't among its readings.
  That place may be in the file's own name, or in that of the folder whose readings it takes.

**Series**
- Case, punctuation outside the date, the extension, a camera's counter, and numbers that trail the
  date or a label after it don't separate series. So `03-04-11_7` and `03-04-11_8` are one series. Nor do the
  numbers around a year that two dates share, since either pair may be the day and month.
- Under `--group folder`, a name with two dates keeps its words too, and a month's name that may or may
  not be part of the date is one of them. A name that answers have left with one place loses them.
- An impossible date is in no series, and says nothing about its neighbors.
- If no one habit fits all of a series' names and answers, it's mixed, even for one odd name. Then only
  files with the very same written date inform each other. If even their answers differ, only those
  that take one folder's readings do.
- A file in an undecided series is still dated if all the remaining habits agree on it.

**Rhythm**
- Rhythm isn't used until the names leave only one place for the date.
- A rhythm is steady if two thirds of its gaps, and at least three, are near one interval of up to a
  year. Near is within a sixth, and five days at most. With `--every`, only that interval counts, and
  two gaps are enough.
- A steady rhythm beats an unsteady one that has at most half as many gaps near any interval. Three or
  more gaps with a median of up to 45 days beat an unsteady rhythm with a median of over 400,
  unless `--every` is more than 45. Any slighter lead is a tie.

**File times**
- A time supports a reading from the day before it to 14 days after, in UTC. Each visit counts once.
  Files are of one visit if they have the same numbers, with or without leading zeros, in every place
  where the series' names could have their date. So while the place is in doubt, `03_04_2011_09_15` and
  `03_04_2011_10_15` are two visits.
- A habit wins if it leaves fewer than half as many visits unsupported as another, and any slighter lead
  is a tie. So a lone file can be dated by its own time.
- Times are flattened if files anywhere were saved at most a minute apart, and the time of any of them
  supports no reading, or if a series' different visits were saved at most an hour apart. Only files
  with a readable date are looked at, so those with none show no copy. A flattened time can still show
  that one beside it is too, and so can a slip's.

**Asking and answering**
- A round asks about one file of each series, or of each written date in a mixed one or among slips.
  `settles` counts files, and is the worst case among the dates listed as still possible. An empty file is
  chosen last.
- Of two files that can't share a round, the better-ranked one is asked about. These can't:
  - Two slips whose answers could both reach one undecided slip, unless answers about it already differ.
  - A file whose answer could make a slip of one that fits, and a file of its series that fits. `settles`
    leaves out what a new slip would change.
  - A file whose answer could narrow the places that a date was moved to, and either another such file with an
    alike name or a file that promises more than itself. That answer would change the series, so the file
    only promises itself.
- An answer can put a file back in doubt, if it rules out the habit whose clue had dated that file, makes
  a slip of it or of its neighbor, or differs from another for its visit. `settles` doesn't subtract those.
- An answer may be any reading of the name, even one that a clue had put out. The run stops, and names a file,
  for an answer that no place spells, that contradicts another, or that names no file.

**Folders' dates, with `--folder-dates`**
- A folder is *dated* if its name has a reading. `--group folder` shortens its pattern as it does a file's.
  Files with one title are one series.
- A file that takes a folder's readings counts for neighbors, rhythm, file times and flattening as if its own
  name had the folder's date, so a folder is one visit. An answer for it dates the others by `neighbors`.
- An answer only moves a date if it isn't among the readings that the folder has after other answers have moved
  its date, whatever their order. So an answer for `fox02-05-11-12/IMG_020511.jpg` moves the date in the
  picture's name, until another answer moves the folder's date to 02-05-11. From then on it's for the folder.
- A move can leave a name with no date, so that a file takes its readings from further up. An answer that
  one of the names on the way there spells can still be taken for that name's, and may stop the run. So
  `ask` doesn't choose a file for which it would list such a date, even if its series has no other.
- Under a series' heading, `report` names a file by its path from the first dated folder on.
- Without the option, `report` says under its totals how many files with no date it would give readings
  to, if there are any.

**Stated habits, with `--habit FOLDER=ORDER`**
- FOLDER ends at the last `=`, and may end in a slash. It's the folder of exactly that path if there is one,
  and otherwise the one that the index prints that way.
- Neither a stated order nor an answer changes the evidence for the habits that it leaves.
- The basis is `name` if the name has one date, or else `answer` if the file was opened, or else `habit` if
  the stated order gives it one date, even where its neighbors would have too.
- An answer that's in the stated order at any place reaches no other file. But a file is a slip if rule 13
  forbids its date. So under `month`, the answer 2011-04-11 for `11-04-11-11` makes `11-04-11-1` an undecided slip.
- A file that an answer reaches stays undecided if any file that the answer reaches has a different one, or
  if a different one reaches it at another place. Then only an answer for it, or for its folder, dates it.
- In `report`, a stated series' heading gives the order and no place, even if all its files are slips.
- A habit that stops the run has its folder named. A folder counts as dated once answers have moved dates.
- The run also stops if one series' files would follow different habits, since rule 12 couldn't be kept. That
  takes `--folder-dates`, and a folder that's literally named like a dated one's pattern, as `NN-NN-NN` is.
