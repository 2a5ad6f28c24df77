# dayfirst

Is `03-04-11` the 3rd of April, the 4th of March or a day in 2003? `dayfirst` surveys the files below
a folder, sorts their names into series that seem to share a habit, and works out each habit. It
prints a dated index, and chooses the few files that someone should open to settle the most doubts.
It only reads names and metadata, and never opens or changes a record. Links and hidden files are
passed over.

Build it with `stet build`, and put tmp/main on your PATH as `dayfirst`.

## Try it

    mkdir -p traps/ann traps/bo traps/cy
    touch traps/ann/t7_{04,11,18,25}-04-11.csv traps/cy/{03-04,05-06}-11.csv
    touch -d '2011-03-04 18:00' traps/bo/03-04-11.jpg

    dayfirst report traps               # each series' habit, and the evidence for it
    dayfirst index traps > index.csv    # each file's date, its basis and all its readings
    dayfirst ask traps > opened.csv     # the files to open: five at most, or -n N

Ann's weekly rhythm shows that she writes the day first, and Bo's file time that he writes the month
first. Cy's series fits three habits equally well, so `ask` chooses one of its files. Open that,
write its date in the sheet as YYYY-MM-DD, and the rest of the series follows:

    sed -i 's/csv,,/csv,2011-04-03,/' opened.csv
    dayfirst index traps --answers opened.csv

| Option | Meaning |
|-|-|
| `--answers FILE` | A CSV with the columns `file` and `date`. Give one for each round of `ask` |
| `--from DATE`, `--until DATE` | When the records could have been made. By default, from 1950 until tomorrow. It may touch at most 100 calendar years. A tight period settles many names by itself |
| `--every DAYS` | The usual interval between visits. By default, each series' own is looked for |
| `--group folder` | Ignore trap numbers, and most names' words, for an archive in which each folder is one person's |
| `--folder-dates` | Give a file with no date that of the nearest folder above it that has one |
| `--habit FOLDER=ORDER` | The dates below FOLDER are written `day`, `month` or `year` first. Give one for each folder that you know |

It exits with 1 if part of the archive couldn't be read (the rest is still printed), with 2 for a
wrong option, folder, answer or habit, and with 3 if output was lost.

A run reads the archive a folder at a time. If a file or a folder that it has seen is renamed or removed
before it's read, or another folder takes that folder's name, the run names it on standard error and exits
with 1. **These changes can't be noticed,** so survey an archive that's at rest:
- Anything that's added, renamed or removed in a folder that has already been read.
- A file or a folder that leaves its folder before the run lists that one. If it moves to one that has been
  read, it's in neither. That includes a folder that's being emptied, but is still there.
- A name that changes, or passes to another folder, in the moment when its own folder is being listed.
- On a disk that keeps no creation times, a folder that's removed and made again under the same name.

## When you know a volunteer's habit

State it, and you needn't open a file for each of their traps:

    mkdir -p moths/ann/{t1,t2} moths/bo
    touch moths/ann/{t1,t2}/03-04-11.csv moths/bo/{03,13}-04-11.csv

    dayfirst index moths --habit ann=day --habit bo=month   # three files are dated by habit
    dayfirst ask moths --habit ann=day --habit bo=month     # only bo/13-04-11.csv is left

FOLDER is a path as the index prints it, or `.` for the whole archive, and a file follows the nearest
stated folder above it. The stated order rules out the others, whatever rhythm or file times suggest, so
**a wrong habit can misdate a whole folder.** If the date could still be in several places in a
name, the usual evidence chooses among them.

A file that has readings, but none in the stated order, is a *slip*. It says nothing about the files that
fit, and stays undecided until you answer for it or for another file of its visit. But a name with only
one date, such as `30-04-11`, still gets it.

An answer in another order is accepted, and reaches every file of its series that spells that date with the
same numbers in the same place, whatever its counter, time or leading zeros. So one for `03-04-11-1.jpg`
reaches `03-04-11-2.jpg`. Those files are slips too, and get that date by `neighbors`, unless the answers
among them differ. `ask` lists one slip of a visit in each round, and `report` names a series' first slip,
dated or not:

    bo/NN-NN-NN (2 files): month first, as stated
      slip: 13-04-11.csv

The run stops for a missing or unknown order, a folder with no file below it, or two orders for one folder.
With `--folder-dates`, it also stops if you state a dated folder or one inside it, since a series runs across
those.

## A folder for each visit

Camera-trap volunteers often date a folder, and leave the pictures' names alone:

    mkdir -p cameras/ann/{03-04-11,30-04-11}/DCIM cameras/bo/{03-04-11,05-06-11}
    touch cameras/ann/{03-04-11,30-04-11}/DCIM/IMG_000{1,2}.JPG
    touch cameras/bo/{03-04-11,05-06-11}/IMG_000{1,2}.JPG

    dayfirst report cameras                 # --folder-dates would give readings to 8 more files
    dayfirst index cameras --folder-dates   # Ann's 30-04-11 shows that she writes the day first
    dayfirst ask cameras --folder-dates     # one of Bo's pictures settles all four

A file with no date takes the readings of the nearest folder above it whose name has one. If that date
is impossible, so is the file. A file with a date of its own, even an impossible one, keeps its own.
In a series' title, a folder whose name has a reading stands as its pattern. So Ann's pictures are the
series `ann/NN-NN-NN/`, and a sheet in each of her folders would be in `ann/NN-NN-NN/sheet NN-NN-NN`.

An answer for one picture settles all that take their date from its folder, and two different answers
for them stop the run. The option has these limits:
- **The date is the visit's,** so answer with that, and not with the day of one picture.
- **A folder such as `backup 2019-06-01` is taken for a visit,** unless it's the one on the command
  line, which is never read.
- A date that's spread over folders, as in `2011/04/03`, isn't read.
- A folder's name can be misread as a file's can (see below), and then gets a `check` line. An answer
  moves the date in the picture's own name if that spells it, and otherwise in the folder's and in the
  alike folders' beside it. But it can't find a date in a folder whose first guess is "no date", such
  as `photo 030411`.

## How it decides

A date is three numbers (`03-04-11`, `3. 4. 2011`, `2011_04_03`), six or eight digits, fourteen with
the time, or two numbers and a month's name (`3rd April 11`, `3 de abril de 2011`, `3 Okt 2011`). It's
read day first, month first and year first. A time with colons may come before the year, as in
`Mon Apr 25 10:30:15 GMT+01:00 2011`. After a space its hour is never read, so `Apr 25 10:30:15` has no date.

A night's catch gets its last day. It's a month's name, two rising days joined by a dash, and a year:
- Before a four-digit year, the month is followed by a space, `_` or nothing: `Apr 25-26 2011`,
  `moths_Apr_25-26_2011`, `Apr25-26 2011`.
- A two-digit year counts only if the days are consecutive, a space follows the month, and the year is
  the name's last number and follows a space: `Apr 25-26 11`.

**In any other form, two days after a month are taken for a day and a year,** so `Apr-25-26_2011` is put in
2026. And a name in one of these forms is always a night, even if `Apr 10-11 12` was the twelfth picture of
10 April 2011. An answer can't correct either, so rename such files.

A series is the names in one folder that have the same words, trap numbers and date layout.
Names such as `03_04_11_1` split into a series for each day, since the 03 could be a trap's number.
Use `--group folder` for those. It ignores trap numbers, and also a name's words unless its date could be
in several places. So `trap_7_25_04_11` and `25_04_11_1` stay apart, but **names with the same words can
still be confused:** `7_25_04_11` and `25_04_11_1` are one series, and misdate each other.

Where the date could be in several places, as in `trap_2_14_2011_04_03`, each is read. But a date
that's written exactly like a commoner kind of name is passed over, and **its files can be misdated
until you answer for one of them**: `trap_07_03_04_11_10_30` is taken for 07_03_04 at 11:10:30.
`index` and `ask` don't warn of that, but `report` does, under the series' heading:

      check fox25-04-11-1.csv: other numbers in it could be the date

Open that file, and add its path and true date to a sheet of answers. If that date is spelled by the
other numbers, they're read instead, in every name that's *alike*: in the same folder, and differing
only in its numbers, case and extension. If the first guess was right, nothing moves and the line
stays. An ordinary time of day or trap number can bring that line too.
- Each folder and wording needs its own answer, and alike names can't have their dates in different
  places. If no one place spells all their answers, the run stops.
- An answer that the first guess spells too, as `11-11-11` often is, moves nothing. Open another file.
- A file whose first guess is "no date" or "impossible", such as `IMG_030411`, is in no series and gets
  no line. Look for those at the end of the index, and answer for them in the same way.

The index gives each date's basis:

| Basis | Meaning |
|-|-|
| name | Only one reading is a real day in the period |
| answer | Someone opened the file |
| habit | The order that was stated for its folder gives only one date |
| neighbors | The series' other names and answers rule out the other readings |
| rhythm | One habit makes the visits clearly more regular, or keeps them from scattering over decades |
| file times | The files were saved soon after one habit's dates, and not by a copy |
| undecided, impossible, no date | The file isn't dated |

Rhythm and file times only choose among the habits that names, answers and any stated order leave, and
if they contradict each other, neither counts. They're good evidence but not certain: in made-up
archives, they misdate fewer than 1 in 500 of the doubtful files. NOTES.md has the exact thresholds.

## What's proved, and what's tested

The proofs cover runs that finish. They don't rule out a crash, or that a good answer or `--habit` stops
the run. **Nor do they show that a date is the true one:** finding the date in a name is only tested, and
the rules below take the numbers that were found as given.

**Proved of the index,** before it's written as CSV:
- Each file that was listed has exactly one row, and there are no others.
- A row lists every reading of the numbers found that's a real date in the period, and no other.
- The numbers come from the file's own name. With `--folder-dates`, if that has no date, they come from the
  nearest folder above it that has one.
- A name is read at its first guess, unless it's alike to an answered file's name or, with
  `--folder-dates`, to the name of a folder above an answered file.
- A row's date is one of its readings. A name with only one date gets it, and an answered file gets
  its own answer, whatever the rhythm, the file times and any stated habit say.
- Once a file is answered, no file of its series that spells that date with the same numbers in the same
  place gets another date by `habit`. That such files get the answer's date is only tested.
- A date with the basis `habit` is the file's only date in the order of the nearest stated folder above it.
  Rhythm and file times never give such a file a date in another order.
- A file below no stated folder has the same row as without `--habit`.

The last two need all of a series' files to follow the same stated order, or none. That's checked on every run.

**Proved of single steps.** What's passed to these steps is only tested:
- *Moving a date.* Alike names are read at other numbers if, and only if, an answer for one of them doesn't
  fit the first guess. They're then read at every place that spells all their answers, and no other. This
  step only stops the run if there's no such place.
- *Giving answers to files.* None is ignored. This step only refuses one that contradicts another, isn't
  among its file's readings, or names no file with a readable date.
- *Answers for a folder.* This step stops the run if, and only if, two files that take one folder's readings
  have different answers.
- *Choosing among a name's possible dates.* One that ends in a four-digit year is always kept. So is one that
  begins with such a year, unless the punctuation ties it to something else. An earlier step leaves out
  cameras' counters, and it's only tested that it spares these dates.

**Proved of weighing the evidence** in a series, or in each part of one that's mixed or has slips:
- A habit is dropped only if a name, an answer or the stated order rules it out, or a clue favors another.
- Two possible habits with the same rhythm and file-time scores are kept or dropped together, and a file
  isn't dated while two kept habits disagree about it.
- A habit's file-time score counts each visit once, and takes nothing from the times that are marked
  as flattened.
- The files that take their readings from one folder are weighed together, and all get the same date or none.

**Only tested:**
- Finding the fields in a name. Known dates are written after labels, and before counters and times of
  day, and have to be among the readings, apart from the four kinds of lookalike in NOTES.md and those
  that are written just as a night's catch is. So do dates with ordinals, and those from `date`, with a
  zone's letters or its offset. Accents, dashes and extensions mustn't change them, and nor may an hour
  after a space. Two days, fourteen digits and short months are compared with the forms that they stand for.
- Which names are alike, and which places spell an answer. A known date has to be accepted in any of
  those names, lookalikes included, and to correct the names that were written the same way and no
  others. A name whose readings miss its true date has to get a `check` line.
- Whether an answer is for a file's own name or a folder's, and that the order of answers doesn't matter.
- That a file is dated by its folder just as it would be if its own name had that date, and that a
  folder's files still have one date in the index.
- Reading and refusing `--habit`, which files are slips, that no clue dates one, that the others get their
  stated order's date, and that their readings and series stay the same. Rows are compared with a plain
  model, and with those of the archive without its slips. So is which files an answer reaches, and the
  date that they get, in names with counters, times, two dates and missing zeros.
- Which times are marked as flattened, which is compared with a plain model, and which files are of
  one visit.
- Sorting names into series, scoring rhythms, and how large a lead counts. Swapping every day and
  month mustn't change a date, and a series that's its own mirror image has to stay undecided. One
  person's differently worded names mustn't misdate each other, with or without `--group folder`.
- The files to open, and the number that each promises to settle. These are compared with trying
  each date that's still possible, over several series and rounds, with and without `--every`,
  `--folder-dates` and `--habit`, and with whole sheets answered at once. Where an answer could move dates,
  or make a slip of a file that fits its stated order, the promise is only a minimum.
- Listing the folder. On a failing disk, the index is whole or the exit code isn't 0. A folder that's
  renamed, removed or replaced before any step of a run is listed or named, once the run has seen it.
- Refusing a long period, reading sheets of answers, each row's basis and dates still possible, and
  writing the CSV and the report.

**Checked as it runs:** the program's limits let it read only what its command line names, and write
no file.

An archive of 800,000 files takes about 3 seconds, once it's in the disk's cache, and 780 MB, or
900 MB if they take their dates from folders. Stating 10,000 habits adds about a tenth to the time.
