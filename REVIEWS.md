# Reviews

## 2027-01-09, at 0412145

### What I tried
- The README's examples, and about 60 names as cameras, phones and people write them.
- 90,000 drawn archives, with and without `--habit`, `--folder-dates` and `--group folder`, over rounds of
  `ask`. No panic, lost row, refused answer that `ask` had listed, or broken promise. The index, fed back as
  answers, was always accepted.
- Odd names (quotes, newlines, formulas, bytes that aren't UTF-8) through `ask`, `--answers` and `--habit`.
  Sheets that are cut short, piped, or saved with semicolons, tabs or a byte-order mark.
- Links, loops, pipes, a full disk for the output, file times in 1901 and 2400, and the ends of the calendar.
- 200,000 files in one folder or in dated folders, with a sheet of answers as long, and folders 600 deep. No
  run took 3 seconds. I didn't try a folder that can't be read, or an archive that changes during a run.

### Bugs
**1. An answer against the stated order makes no slips of files with the same date and another counter or
time. They keep a wrong date, with the basis `habit`.**

    mkdir -p a/bo; touch a/bo/03-04-11-{1,2,3}.jpg
    printf 'file,date\nbo/03-04-11-1.jpg,2011-04-03\n' > opened.csv
    dayfirst index a --habit bo=month --answers opened.csv

- *Right:* all three are slips, dated 2011-04-03. They're one series, and the ticket and README.md say that
  such an answer "makes slips of its series' files with that written date". That's what happens to
  `03-04-11_{1,2,3}.jpg`, and without `--habit` these three get 2011-04-03 too.
- *Seen:* `-2.jpg` and `-3.jpg` are dated 2011-03-04. `report` names only `-1.jpg` as a slip, and `ask` has no
  question, so nothing points to the other two.
- *Likewise,* with `03_04_2011_09_15.jpg` answered 2011-04-03, `03_04_2011_10_30.jpg` is dated 2011-03-04.
  With `03-04-11.csv` answered so, `3-4-11.jpg` is too. With `13-04-11-01.jpg` answered 2011-04-13,
  `13-04-11-02.jpg` is dated 2002-04-11, and `report` has no `slip` line.

**2. Such slips are asked about one file at a time, and not by written date.**

    mkdir -p b/bo; touch b/bo/13-04-11-{1..9}.jpg
    printf 'file,date\nbo/13-04-11-1.jpg,2011-04-13\n' > opened.csv
    dayfirst index b --habit bo=month --answers opened.csv

- *Right:* all nine are dated 2011-04-13, as they are without `--habit`. README.md says that a slip is undecided
  "until you answer for it, or for another in its series with the same written date".
- *Seen:* eight stay undecided, and `ask` lists them one by one, each settling 1. So stating the habit means
  opening every picture of the visit. `13-04-11.csv` and `13-4-11.jpg` are two questions too.

### Gaps, for the owner to decide
Each follows the ticket, README.md or NOTES.md, and each gave a wrong date or could.
1. **A counter can hide a slip.** Under `--habit bo=month`, `13-04-11-01.jpg` and `13-04-11-02.jpg` are dated
   2001-04-11 and 2002-04-11 by `habit`, since their last three numbers read month first. There's no `slip` or
   `check` line, and no question. Should a name be a slip if only one of its places lacks the stated order?
2. **A night's catch is only known after a space, and with a four-digit year.** `moths_Apr_25-26_2011.csv`,
   `Apr25-26 2011.csv` and `Apr 25-26 11.csv` are dated 2026-04-25 by `name`, with no `check` line. For the
   first I tried the true answer, 2011-04-26, and it stops the run. An earlier `--until` makes them impossible.
3. **With `--folder-dates`, a picture that's named for its time of day is dated by that.**
   `30-04-11/10-30-15.jpg` gets 2015-10-30 by `name`, with no `check` line, and the answer 2011-04-30 stops the run.
4. **A slip's file time can change a file that fits,** though the ticket says that a slip says nothing about
   those. Under `month`, `04-03-11 to 05-06-11.csv`, saved on 2011-04-04, is dated by its time. It's undecided if
   the slip `13-04-11 to 14-04-11.csv` was saved half an hour later. That errs on the safe side.
5. **A slip with only one date gets it,** as `30-04-11` does under `month`. It's the open question in NOTES.md.
   That date is the only real one, so I'd keep it.
6. **A volunteer's folder that's a link, or hidden, is left out with no word,** and the run exits with 0.

These also misdate files, but the owner has already accepted them or README.md warns of them:
- `t1/25-04-11.csv` and `t2/25-04-11.csv`, copied on 2025-04-15 with 50 pictures that have no date, are dated
  2025-04-11 by `file times`.
- `trap_07_03_04_11_10_30.csv` is put in 2004, `trap 7 April 2011.csv` on 7 April, and
  `2011年4月3日 10-30-15.jpg` on 2015-10-30. With `--folder-dates`, `backup 2019-06-01` dates the pictures below it.
