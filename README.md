# dayfirst

Is `03-04-11` the 3rd of April, the 4th of March or a day in 2003? `dayfirst` answers that for an archive whose
files were named by people from many countries, such as a conservation charity's trap records.

It sorts the files below a folder into *series* of similar names, and works out each series' *habit*: whether
its dates are written day, month or year first. It prints a dated index, and chooses the few files that someone
should open to settle the most doubts. It only reads names and metadata, and never opens or changes a record.
Links and hidden files are passed over.

## Try it

Build the program with `stet build`, and put tmp/main on your PATH as `dayfirst`. Then, in bash, make a small
archive for three volunteers, and ask for a report on it:

    $ mkdir -p traps/ann traps/bo traps/cy
    $ touch traps/ann/t7_{04,11,18,25}-04-11.csv traps/cy/{03-04,05-06}-11.csv
    $ touch -d '2011-03-04 18:00' traps/bo/03-04-11.jpg
    $ dayfirst report traps
    7 files: 5 dated, 2 undecided, 0 impossible, 0 with no date

    ann/t 7 NN-NN-NN (4 files): day first
      day first: fits; 3 of 3 gaps are about 7 days; file times were flattened
      month first: ruled out by t7_18-04-11.csv and 1 more
      year first: fits worse; no steady rhythm, with a typical gap of 2,557 days; file times were flattened

    bo/NN-NN-NN (1 file): month first
      day first: fits worse; one visit; file times match 0 of 1 visit
      month first: fits; one visit; file times match 1 of 1 visit
      year first: fits worse; one visit; file times match 0 of 1 visit

    cy/NN-NN-NN (2 files): undecided
      day first: fits; no steady rhythm, with a typical gap of 63 days; file times were flattened
      month first: fits; no steady rhythm, with a typical gap of 63 days; file times were flattened
      year first: fits; no steady rhythm, with a typical gap of 792 days; file times were flattened

    Open these next:
      cy/03-04-11.csv  settles at least 2

Ann's weekly rhythm shows that she writes the day first, and Bo's file time shows that he writes the month
first. The other files' times are *flattened*: they were all saved at once, as in a copy, so they count for
nothing. Cy's series fits three habits equally well, so someone has to open one of its files. `ask` prints the
files to open as a sheet:

    $ dayfirst ask traps > opened.csv
    $ cat opened.csv
    file,date,still_possible,settles,series
    cy/03-04-11.csv,,2011-04-03 | 2011-03-04 | 2003-04-11,2,cy/NN-NN-NN

Open that file, and write the date that you find in the sheet's `date` column, as YYYY-MM-DD. Here `sed` does
it. With that *answer*, `index` dates the rest of the series too:

    $ sed -i 's/csv,,/csv,2011-04-03,/' opened.csv
    $ dayfirst index traps --answers opened.csv
    date,file,basis,still_possible,readings,series
    2011-03-04,bo/03-04-11.jpg,file times,,DMY 2011-04-03 | MDY 2011-03-04 | YMD 2003-04-11,bo/NN-NN-NN
    2011-04-03,cy/03-04-11.csv,answer,,DMY 2011-04-03 | MDY 2011-03-04 | YMD 2003-04-11,cy/NN-NN-NN
    2011-04-04,ann/t7_04-04-11.csv,rhythm,,DMY 2011-04-04 | MDY 2011-04-04 | YMD 2004-04-11,ann/t 7 NN-NN-NN
    2011-04-11,ann/t7_11-04-11.csv,neighbors,,DMY 2011-04-11 | MDY 2011-11-04 | YMD 2011-04-11,ann/t 7 NN-NN-NN
    2011-04-18,ann/t7_18-04-11.csv,rhythm,,DMY 2011-04-18 | YMD 2018-04-11,ann/t 7 NN-NN-NN
    2011-04-25,ann/t7_25-04-11.csv,rhythm,,DMY 2011-04-25 | YMD 2025-04-11,ann/t 7 NN-NN-NN
    2011-06-05,cy/05-06-11.csv,neighbors,,DMY 2011-06-05 | MDY 2011-05-06 | YMD 2005-06-11,cy/NN-NN-NN

In a larger archive, repeat `ask` with the sheets so far, until it has no more questions. Each sheet is one
*round*. Before you rely on the index, read [how a date can be wrong](#how-a-date-can-be-wrong).

A row's *readings* are all the dates that its name could mean, and its *basis* says why one was chosen:

| Basis | Meaning |
|-|-|
| name | Only one reading is a real day in the period. |
| answer | Someone opened the file. |
| habit | The order that was stated for its folder gives only one date. |
| neighbors | The series' other names and answers rule out the other readings. |
| rhythm | One habit makes the visits clearly more regular, or keeps them from scattering over decades. |
| file times | The files were saved soon after one habit's dates, and not by a copy. |
| undecided, impossible, no date | The file isn't dated. |

## Options

| Option | Meaning |
|-|-|
| `--answers FILE` | Read a CSV with the columns `file` and `date`. Give one for each round of `ask`. |
| `-n N` | Have `ask` or `report` choose at most N files to open. The default is five. |
| `--from DATE`, `--until DATE` | Say when the records could have been made. By default, that period is from 1950 until tomorrow. It may touch at most 100 calendar years, counting the defaults. A tight period settles many names by itself. |
| `--every DAYS` | Give the usual interval between visits. By default, each series' own is looked for. |
| `--group folder` | Ignore trap numbers, and most names' words, in an archive in which each folder is one person's. |
| `--habit FOLDER=ORDER` | State that the dates below FOLDER are written `day`, `month` or `year` first. Give one for each folder that you know. |
| `--folder-dates` | Give a file with no date that of the nearest folder above it that has one. |

The program exits with 1 if part of the archive couldn't be read, and still prints the rest. It exits with 2 for
a wrong option, folder, answer or habit, and with 3 if output was lost.

### When you know a volunteer's habit

State the habit, and you needn't open a file for each of their traps:

    mkdir -p moths/ann/{t1,t2} moths/bo
    touch moths/ann/{t1,t2}/03-04-11.csv moths/bo/{03,13}-04-11.csv

    dayfirst index moths --habit ann=day --habit bo=month   # three files are dated by habit
    dayfirst ask moths --habit ann=day --habit bo=month     # only bo/13-04-11.csv is left

FOLDER is a path as the index prints it, or `.` for the whole archive, and a file follows the nearest
stated folder above it. The stated order rules out the others, whatever rhythm or file times suggest. If
the date could still be in several places in a name, the usual evidence chooses among them.

A file that has readings, but none in the stated order, is a *slip*. It says nothing about the files that
fit, and stays undecided until you answer for it or for another file of its visit. But a name with only
one date, such as `30-04-11`, still gets it.

An answer in another order is accepted, and reaches every file of its series that spells that date with the
same numbers in the same place, whatever its counter, time or leading zeros. So one for `03-04-11-1.jpg`
reaches `03-04-11-2.jpg`. Those files are slips too, and get that date by `neighbors`, unless the answers
among them differ. `ask` lists one slip of a visit in each round, and `report` names a series' first slip,
dated or not:

    bo/NN-NN-NN (2 files): month first, as stated
      slip: 13-04-11.csv

The run stops for a missing or unknown order, a folder with no file below it, or two orders for one folder.
With `--folder-dates`, it also stops if you state a dated folder or one inside it, since a series runs across
those.

### A folder for each visit

Camera-trap volunteers often date a folder, and leave the pictures' names alone:

    mkdir -p cameras/ann/{03-04-11,30-04-11}/DCIM cameras/bo/{03-04-11,05-06-11}
    touch cameras/ann/{03-04-11,30-04-11}/DCIM/IMG_000{1,2}.JPG
    touch cameras/bo/{03-04-11,05-06-11}/IMG_000{1,2}.JPG

    dayfirst report cameras                 # --folder-dates would give readings to 8 more files
    dayfirst index cameras --folder-dates   # Ann's 30-04-11 shows that she writes the day first
    dayfirst ask cameras --folder-dates     # one of Bo's pictures settles all four

A file with no date takes the readings of the nearest folder above it whose name has one. If that date
is impossible, so is the file. A file with a date of its own, even an impossible one, keeps its own.
In a series' title, a folder whose name has a reading stands as its pattern. So Ann's pictures are the
series `ann/NN-NN-NN/`, and a sheet in each of her folders would be in `ann/NN-NN-NN/sheet NN-NN-NN`.

An answer for one picture settles all that take their date from its folder, and two different answers
for them stop the run. **The date is the visit's,** so answer with that, and not with the day of one picture.
The folder on the command line is never read, and nor is a date that's spread over folders, as in `2011/04/03`.

## How it decides

A date is three numbers (`03-04-11`, `3. 4. 2011`, `2011_04_03`), six or eight digits, fourteen with
the time, or two numbers and a month's name (`3rd April 11`, `3 de abril de 2011`, `3 Okt 2011`). It's
read day first, month first and year first. A time with colons may come before the year, as in
`Mon Apr 25 10:30:15 GMT+01:00 2011`. After a space its hour is never read, so `Apr 25 10:30:15` has no date.

A night's catch gets its last day. It's a month's name, two rising days joined by a dash, and a year:
- Before a four-digit year, the month is followed by a space, `_` or nothing: `Apr 25-26 2011`,
  `moths_Apr_25-26_2011`, `Apr25-26 2011`.
- A two-digit year counts only if the days are consecutive, a space follows the month, and the year is
  the name's last number and follows a space: `Apr 25-26 11`.

A series is the names in one folder that have the same words, trap numbers and date layout.
Names such as `03_04_11_1` split into a series for each day, since the 03 could be a trap's number.
Use `--group folder` for those. It ignores trap numbers, and also a name's words unless its date could be
in several places. So `trap_7_25_04_11` and `25_04_11_1` stay apart.

A series' names, its answers and any stated order rule habits out. Rhythm and file times, the two *clues*, only
choose among the habits that are left, and if they contradict each other, neither counts. NOTES.md has the exact
thresholds.

### When other numbers could be the date

Where the date could be in several places, as in `trap_2_14_2011_04_03`, each is read. But the program's *first
guess* passes over numbers that are written like a label, a counter or a time of day. If those spell another
date, `report` says so under the series' heading, though `index` and `ask` don't:

      check fox25-04-11-1.csv: other numbers in it could be the date

Open that file, and add its path and true date to a sheet of answers. If that date is spelled by the
other numbers, they're read instead, in every name that's *alike*: in the same folder, and differing
only in its numbers, case and extension. If the first guess was right, nothing moves and the line
stays. An ordinary time of day or trap number can bring that line too.
- Each folder and wording needs its own answer, and alike names can't have their dates in different
  places. If no one place spells all their answers, the run stops.
- An answer that the first guess spells too, as `11-11-11` often is, moves nothing. Open another file.
- A file whose first guess is "no date" or "impossible", such as `IMG_030411`, is in no series and gets
  no line. Look for those at the end of the index, and answer for them in the same way.
- With `--folder-dates`, a folder's name gets such a line too. An answer moves the date in the picture's own
  name if that spells it, and otherwise in the folder's and in the alike folders' beside it. But it can't find
  a date in a folder whose first guess is "no date", such as `photo 030411`.

## How a date can be wrong

**The clues can mislead.** In made-up archives, they misdate fewer than 1 in 500 of the doubtful files. That
covers series of up to 12 plainly named visits, about one in ten of them missed, with no options given. The
visits are daily, twice weekly, weekly, monthly, 360 to 370 days apart, or at random gaps of 1 to 60 or of 30
to 500 days. The files are saved within days, at any time in two years, or all at once. The figure doesn't cover
anything in this section's lists, and most of those bring no warning.
- A survey on the same dates each year (`15-04-11`, `15-04-12` and so on) can be taken for daily visits. With
  `15-06-11` and `15-09-11` kept each year too, they're all put in 2015. Answer for one of its files.
- `--every` holds for the whole archive, so it can misdate a volunteer with another routine. With `--every 30`,
  a run of nights in July 2005 (`01-07-05`, `02-07-05` and so on) is spread over the months.
- A copy that's made soon after a wrong reading can pass for evidence, if no other dated file shows that it's a copy.

**A neighbor or a stated habit can mislead.**
- One odd name, such as `00-05-11`, can turn a short series to year first, whatever the clues say. `report`
  names it after "ruled out by".
- With `--group folder`, names with the same words can be confused. `7_25_04_11` and `25_04_11_1` are one series,
  and misdate each other.
- A wrong `--habit` can misdate a whole folder.
- A counter can hide a slip. Under `month`, `13-04-11-01` is 2001-04-11, since its last three numbers fit that order.

**The wrong numbers can be read.**
- A date that's written exactly like a commoner kind of name is passed over, so `trap_07_03_04_11_10_30` is taken
  for 07_03_04 at 11:10:30. `report` gives it a `check` line, and one answer corrects the alike names. NOTES.md
  lists the four kinds of lookalike.
- A date that's incomplete, or in a form that isn't known, isn't read, and other numbers can be read in its
  place. `2011_0425_103015_001`, `25:04:2011 10.30.15` and `2011年4月3日 10-30-15` are all dated 2015-10-30.
  `10:30 Apr 25` is dated 2025-04-30, and `trap 7 April 2011` is 7 April.
- Two days after a month are taken for a day and a year, unless they're in a night's form. So `Apr-25-26_2011`
  is put in 2026.
- A name in a night's form is always a night, even if `Apr 10-11 12` was the twelfth picture of 10 April 2011. A
  time that could be a year makes a night of `Apr10-11_1930`, which is then in 1930, and by default impossible.

An answer can't correct the last three of those, so rename such files.

**`--folder-dates` has ways of its own.**
- A folder such as `backup 2019-06-01` is taken for a visit, and a folder's name can be misread as a file's can.
- A picture named `10-30-15.jpg` is dated by that, as 2015-10-30, and not by its folder.
- Pictures' times can favor a date before the visit, since they were taken before the card was collected.
  Pictures from February make the folder `02-03-2005` the 3rd of February, and not the 2nd of March.
- Folders that are named by six-digit ids look dated, and so share a series. One person's `100203/30-04-11.csv`
  then makes another's `110304/04-03-11.csv` day first.

## If the archive changes during a run

A run reads the archive a folder at a time. If a file or a folder that it has seen is renamed or removed
before it's read, or another folder takes that folder's name, the run names it on standard error and exits
with 1. **These changes can't be noticed,** so survey an archive that's at rest:
- Anything that's added, renamed or removed in a folder that has already been read.
- A file or a folder that leaves its folder before the run lists that one. If it moves to one that has been
  read, it's in neither. That includes a folder that's being emptied, but is still there.
- A name that changes, or passes to another folder, in the moment when its own folder is being listed.
- On a disk that keeps no creation times, a folder that's removed and made again under the same name.

## What's proved, and what's tested

`stet prove --thorough` checks the proofs, which hold for every archive, and `stet test --thorough --scripts`
runs the tests, which only try some.

The proofs cover runs that finish. They don't rule out a crash, or that a good answer or `--habit` stops
the run. **Nor do they show that a date is the true one:** finding the date in a name is only tested, and
the rules below take the numbers that were found as given.

**These are proved of the index,** before it's written as CSV:
- Each file that was listed has exactly one row, and there are no others.
- A row lists every reading of the numbers found that's a real date in the period, and no other.
- The numbers come from the file's own name. With `--folder-dates`, if that has no date, they come from the
  nearest folder above it that has one.
- A name is read at its first guess, unless it's alike to an answered file's name or, with
  `--folder-dates`, to the name of a folder above an answered file.
- A row's date is one of its readings. A name with only one date gets it, and an answered file gets
  its own answer, whatever the rhythm, the file times and any stated habit say.
- Once a file is answered, no file of its series that spells that date with the same numbers in the same
  place gets another date by `habit`. That such files get the answer's date is only tested.
- A date with the basis `habit` is the file's only date in the order of the nearest stated folder above it.
  Rhythm and file times never give such a file a date in another order.
- A file below no stated folder has the same row as without `--habit`.

The last two need all of a series' files to follow the same stated order, or none. That's checked on every run.

**These are proved of single steps.** What's passed to these steps is only tested:
- *Moving a date.* Alike names are read at other numbers if, and only if, an answer for one of them doesn't
  fit the first guess. They're then read at every place that spells all their answers, and no other. This
  step only stops the run if there's no such place.
- *Giving answers to files.* None is ignored. This step only refuses one that contradicts another, isn't
  among its file's readings, or names no file with a readable date.
- *Answers for a folder.* This step stops the run if, and only if, two files that take one folder's readings
  have different answers.
- *Choosing among a name's possible dates.* One that ends in a four-digit year is always kept. So is one that
  begins with such a year, unless the punctuation ties it to something else. An earlier step leaves out
  cameras' counters, and it's only tested that it spares these dates.

**These are proved of weighing the evidence** in a series, or in each part of one that's mixed or has slips:
- A habit is dropped only if a name, an answer or the stated order rules it out, or a clue favors another.
- Two possible habits with the same rhythm and file-time scores are kept or dropped together, and a file
  isn't dated while two kept habits disagree about it.
- A habit's file-time score counts each visit once, and takes nothing from the times that are marked
  as flattened.
- The files that take their readings from one folder are weighed together, and all get the same date or none.

**The rest is only tested:**
- Finding the fields in a name is tested with known dates. They're written after labels, and before counters and
  times of day, and have to be among the readings, apart from the four kinds of lookalike in NOTES.md and those
  that are written just as a night's catch is. So do dates with ordinals, and those from `date`, with a
  zone's letters or its offset. Accents, dashes and extensions mustn't change them, and nor may an hour
  after a space. Two days, fourteen digits and short months are compared with the forms that they stand for.
- Those names also test which names are alike, and which places spell an answer. A known date has to be accepted
  in any of them, lookalikes included, and to correct the names that were written the same way and no
  others. A name whose readings miss its true date has to get a `check` line.
- Tests check whether an answer is for a file's own name or a folder's, and that the order of answers doesn't matter.
- A file has to be dated by its folder just as it would be if its own name had that date, and a folder's files
  still have to have one date in the index.
- Tests cover reading and refusing `--habit`, which files are slips, that no clue dates one, that the others get
  their stated order's date, and that their readings and series stay the same. Rows are compared with a plain
  model, and with those of the archive without its slips. So is which files an answer reaches, and the
  date that they get, in names with counters, times, two dates and missing zeros.
- The times that are marked as flattened are compared with a plain model, and tests check which files are of
  one visit.
- Tests cover sorting names into series, scoring rhythms, and how large a lead counts. Swapping every day and
  month mustn't change a date, and a series that's its own mirror image has to stay undecided. One
  person's differently worded names mustn't misdate each other, with or without `--group folder`.
- The files to open, and the number that each promises to settle, are compared with trying
  each date that's still possible, over several series and rounds, with and without `--every`,
  `--folder-dates` and `--habit`, and with whole sheets answered at once. Where an answer could move dates,
  or make a slip of a file that fits its stated order, the promise is only a minimum.
- Listing the folder is tested on a failing disk, where the index has to be whole or the exit code not 0. A folder
  that's renamed, removed or replaced before any step of a run has to be listed or named, once the run has seen it.
- Plain cases test refusing a long period, reading sheets of answers, each row's basis and dates still possible,
  and writing the CSV and the report.

**One thing is checked as it runs:** the program's limits let it read only what its command line names, and write
no file.

## Speed

An archive of 800,000 files takes about 3 seconds, once it's in the disk's cache, and 780 MB, or
900 MB if they take their dates from folders. Stating 10,000 habits adds about a tenth to the time.
