# Reviews

## 2027-01-09, at 0412145

### What I tried
- The README's examples, and about 60 names as cameras, phones and people write them.
- 90,000 drawn archives, with and without `--habit`, `--folder-dates` and `--group folder`, over rounds of
  `ask`. No panic, lost row, refused answer that `ask` had listed, or broken promise. The index, fed back as
  answers, was always accepted.
- Odd names (quotes, newlines, formulas, bytes that aren't UTF-8) through `ask`, `--answers` and `--habit`.
  Sheets that are cut short, piped, or saved with semicolons, tabs or a byte-order mark.
- Links, loops, pipes, a full disk for the output, file times in 1901 and 2400, and the ends of the calendar.
- 200,000 files in one folder or in dated folders, with a sheet of answers as long, and folders 600 deep. No
  run took 3 seconds. I didn't try a folder that can't be read, or an archive that changes during a run.

### Bugs
**1. An answer against the stated order makes no slips of files with the same date and another counter or
time. They keep a wrong date, with the basis `habit`.**

    mkdir -p a/bo; touch a/bo/03-04-11-{1,2,3}.jpg
    printf 'file,date\nbo/03-04-11-1.jpg,2011-04-03\n' > opened.csv
    dayfirst index a --habit bo=month --answers opened.csv

- *Right:* all three are slips, dated 2011-04-03. They're one series, and the ticket and README.md say that
  such an answer "makes slips of its series' files with that written date". That's what happens to
  `03-04-11_{1,2,3}.jpg`, and without `--habit` these three get 2011-04-03 too.
- *Seen:* `-2.jpg` and `-3.jpg` are dated 2011-03-04. `report` names only `-1.jpg` as a slip, and `ask` has no
  question, so nothing points to the other two.
- *Likewise,* with `03_04_2011_09_15.jpg` answered 2011-04-03, `03_04_2011_10_30.jpg` is dated 2011-03-04.
  With `03-04-11.csv` answered so, `3-4-11.jpg` is too. With `13-04-11-01.jpg` answered 2011-04-13,
  `13-04-11-02.jpg` is dated 2002-04-11, and `report` has no `slip` line.

**2. Such slips are asked about one file at a time, and not by written date.**

    mkdir -p b/bo; touch b/bo/13-04-11-{1..9}.jpg
    printf 'file,date\nbo/13-04-11-1.jpg,2011-04-13\n' > opened.csv
    dayfirst index b --habit bo=month --answers opened.csv

- *Right:* all nine are dated 2011-04-13, as they are without `--habit`. README.md says that a slip is undecided
  "until you answer for it, or for another in its series with the same written date".
- *Seen:* eight stay undecided, and `ask` lists them one by one, each settling 1. So stating the habit means
  opening every picture of the visit. `13-04-11.csv` and `13-4-11.jpg` are two questions too.

### Gaps, for the owner to decide
Each follows the ticket, README.md or NOTES.md, and each gave a wrong date or could.
1. **A counter can hide a slip.** Under `--habit bo=month`, `13-04-11-01.jpg` and `13-04-11-02.jpg` are dated
   2001-04-11 and 2002-04-11 by `habit`, since their last three numbers read month first. There's no `slip` or
   `check` line, and no question. Should a name be a slip if only one of its places lacks the stated order?
2. **A night's catch is only known after a space, and with a four-digit year.** `moths_Apr_25-26_2011.csv`,
   `Apr25-26 2011.csv` and `Apr 25-26 11.csv` are dated 2026-04-25 by `name`, with no `check` line. For the
   first I tried the true answer, 2011-04-26, and it stops the run. An earlier `--until` makes them impossible.
3. **With `--folder-dates`, a picture that's named for its time of day is dated by that.**
   `30-04-11/10-30-15.jpg` gets 2015-10-30 by `name`, with no `check` line, and the answer 2011-04-30 stops the run.
4. **A slip's file time can change a file that fits,** though the ticket says that a slip says nothing about
   those. Under `month`, `04-03-11 to 05-06-11.csv`, saved on 2011-04-04, is dated by its time. It's undecided if
   the slip `13-04-11 to 14-04-11.csv` was saved half an hour later. That errs on the safe side.
5. **A slip with only one date gets it,** as `30-04-11` does under `month`. It's the open question in NOTES.md.
   That date is the only real one, so I'd keep it.
6. **A volunteer's folder that's a link, or hidden, is left out with no word,** and the run exits with 0.

These also misdate files, but the owner has already accepted them or README.md warns of them:
- `t1/25-04-11.csv` and `t2/25-04-11.csv`, copied on 2025-04-15 with 50 pictures that have no date, are dated
  2025-04-11 by `file times`.
- `trap_07_03_04_11_10_30.csv` is put in 2004, `trap 7 April 2011.csv` on 7 April, and
  `2011年4月3日 10-30-15.jpg` on 2015-10-30. With `--folder-dates`, `backup 2019-06-01` dates the pictures below it.

## 2027-01-09, at 98eedbc
A second look at the same code, where the review above didn't go. Its findings aren't repeated.

### What I tried
- Folders that can't be read or entered, and files and folders that are renamed during a run.
- 92,000 drawn volunteers whose true dates are known, with one or two wordings each, answering every question
  and `check` line truthfully. About 1 in 1,000 still ended with a misread name or a refused answer, mostly as
  in bug 1 and gap 6.
- Visiting routines and file times that the tests' made-up archives lack, and one odd name in a good series.
- About 130 more names, malformed sheets and options, odd paths for the archive, and 64-bit file times.
- 200,000 files as a mixed series, as slips and as 100,000 series, and 100,000 answers that each move a date:
  under 3 seconds a run. With twelve short numbers in each of 200,000 names, `report` took 26 seconds.

### Bugs
**1. With `--group folder`, a trap's number in one name and a counter in another misdate both.**

    mkdir a; touch a/trap_7_25_04_11.csv a/25_04_11_1.jpg
    dayfirst index a --group folder

- *Right:* both are 2011-04-25, or both stay undecided, as they do without the option. They're one person's, both
  spell 25 April 2011 day first, and neither is unambiguous. README.md recommends the option for just such names.
- *Seen:* the sheet is dated 2025-04-11 and the picture 2004-11-01, both by `neighbors`. `report` says "year
  first" with no `check` line, and `ask` has no question.
- Of 2,000 drawn volunteers' 40,000 files, with a sheet and three pictures named like these each week, 15% were
  misdated. Without the option, none was.

**2. A folder that's renamed during a run is lost from the index, with no warning and exit code 0.**

    mkdir -p b/ann b/zed; touch b/zed/30-04-11.csv
    (cd b/ann; seq -f IMG_%06g.JPG 200000 | xargs touch)    # so that listing takes a moment
    dayfirst index b > index.csv & sleep 0.2; mv b/zed b/zoe; wait $!; echo $?
    grep -c 30-04-11 index.csv

- *Right:* the file is listed, or the run names the folder and exits with 1. Rule 7 in NOTES.md says that no
  record is lost "without saying so", and a *file* that's renamed at that moment does get a warning and a 1.
- *Seen:* no row under either name, nothing on standard error, and 0, in six runs of six.

**3. The hour of a time with colons is taken for the year, and the true date is refused as an answer.**

    mkdir c; touch 'c/Mon Apr 25 '{10:30:15,14:02:00}' GMT+01:00 2011.jpg'    # as Java prints a date
    dayfirst index c

- *Right:* both are 2011-04-25, as they are with `BST` or `+0100` for the zone. NOTES.md says that a time with
  colons may come before a four-digit year, and that such a time isn't a place for a date.
- *Seen:* they're dated 2010-04-25 and 2014-04-25 by `name`, with no `check` line. The answer 2011-04-25 stops
  the run, since it "isn't a reading of its name".
- *Likewise* with `GMT-05:00`, `UTC+0100` or `10:30:15.123`. `Apr 25 10:30:15.jpg`, which has no year, is dated
  2010-04-25 too.

### Gaps, for the owner to decide
Each follows README.md or NOTES.md, and each gave a wrong date with no `check` line or question.
1. **A survey on the same dates each year is taken for daily visits.** `15-{04,06,09}-{11,12,13}.csv`, for the
   15th of April, June and September in 2011 to 2013, are all put in 2015 by `rhythm`. In drawn series like it,
   76% of the doubtful files were misdated, and 37% with one fixed date a year and many years missed. README.md's
   "fewer than 1 in 500" covers neither routine. Should a yearly pattern count as a rhythm?
2. **One odd name can turn a whole series to year first,** against its rhythm and file times. Beside the weekly
   `{04,11,18,25}-04-11.csv`, each saved on its day, `00-05-11.csv` (day unknown) puts three of them in 2004, 2018
   and 2025 by `neighbors`. So does next week's blank sheet: with `--until 2027-01-10`, `16-01-27.csv` makes
   `02-01-27.csv` 2002-01-27. Only `report`'s "ruled out by" shows it. Should one name against both clues be asked about?
3. **With `--folder-dates`, pictures' times come before the visit, but support only a date before them.**
   `02-03-2005/`, a card collected on 2 March with pictures of 10 and 24 February, is dated 2005-02-03 by
   `file times`. With ten pictures on a volunteer's only card, that misdated 4% of the doubtful files, and with
   three cards each, none.
4. **With `--folder-dates`, volunteers' folders that are named by a six-digit id share one series.**
   `100203/30-04-11.csv` makes another person's `110304/04-03-11.csv` day first, by `neighbors`.
5. **`--every` holds for the whole archive.** With `--every 30`, one volunteer's run of nights,
   `{01,02,03,05}-07-05.csv`, is spread from January to May by `rhythm`.
6. **More names whose date is missed while other numbers are read.** `2011_0425_103015_001.JPG` and
   `25:04:2011 10.30.15.jpg` (a Mac stores a typed slash as a colon) are dated 2015-10-30. `foxOct_28_2019_04_08.csv`
   is dated 2019-04-08, and `trap5-Dec2012.csv`, for 20 December, 2012-12-05. With `--folder-dates`, the 1,987th
   picture of 25 April, `30-04-11/04251987.JPG`, is put in 1987.
