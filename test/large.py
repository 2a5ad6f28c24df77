#!/usr/bin/env python3
# Runs each command on a large archive, and follows `ask` until no doubt is left.
# An argument sets the number of volunteers.
import csv, datetime, io, os, subprocess, sys, time

volunteers = int(sys.argv[1]) if len(sys.argv) > 1 else 500
truth = {}


def add(path, date):
    os.makedirs(os.path.dirname("traps/" + path), exist_ok=True)
    open("traps/" + path, "w").close()
    truth[path] = date.isoformat()


def run(*arguments):
    start = time.monotonic()
    command = [os.environ["PROGRAM"], *arguments, "traps", "--until", "2027-01-09"]
    output = subprocess.run(command, check=True, stdout=subprocess.PIPE, text=True).stdout
    print(f"{arguments[0]}: {len(truth)} files in {time.monotonic() - start:.1f} s")
    return output


def rows(*arguments):
    return list(csv.DictReader(io.StringIO(run(*arguments))))


# Each volunteer visits one trap every week, and another on the 3rd of every month.
for volunteer in range(volunteers):
    layout = ["%d-%m-%y", "%m-%d-%y", "%y-%m-%d"][volunteer % 3]
    for week in range(28):
        date = datetime.date(2005, 1, 1) + datetime.timedelta(days=volunteer % 3000 + 7 * week)
        add(f"{volunteer}/trap1_{date.strftime(layout)}.csv", date)
    for month in range(1, 13):
        date = datetime.date(2011, month, 3)
        add(f"{volunteer}/trap2_{date.strftime(layout)}.csv", date)

# One camera makes a single huge series, all of it in doubt.
for frame in range(40 * volunteers):
    add(f"camera/IMG_{frame:05}_03-04-11.jpg", datetime.date(2011, 4, 3))

assert run("report").startswith(f"{len(truth):,} files: ")
assert all(row["date"] in ("", truth[row["file"]]) for row in rows("index"))

questions = rows("ask", "-n", str(len(truth)))
assert questions[0]["file"].startswith("camera/")
assert questions[0]["settles"] == str(40 * volunteers)
with open("opened.csv", "w") as sheet:
    sheet.write("file,date\n")
    sheet.writelines(f"{row['file']},{truth[row['file']]}\n" for row in questions)

assert rows("ask", "--answers", "opened.csv") == []
assert {row["file"]: row["date"] for row in rows("index", "--answers", "opened.csv")} == truth

# Stating each volunteer's habit leaves nothing to ask. One answer then overrules a wrong habit.
habits = [f"--habit={each}={['day', 'month', 'year'][each % 3]}" for each in range(volunteers)]
habits.append("--habit=.=day")
assert rows("ask", *habits) == []
assert {row["file"]: row["date"] for row in rows("index", *habits)} == truth
assert run("report", *habits).count(", as stated\n") == 2 * volunteers + 1

with open("slip.csv", "w") as sheet:
    sheet.write("file,date\ncamera/IMG_00007_03-04-11.jpg,2011-04-03\n")

options = [*habits, "--habit=camera=month", "--answers", "slip.csv"]
assert f"  slip: IMG_00000_03-04-11.jpg and {40 * volunteers - 1} more\n" in run("report", *options)
assert {row["file"]: row["date"] for row in rows("index", *options)} == truth

# One answer moves the date in a huge series whose first guess is wrong.
for frame in range(10 * volunteers):
    date = datetime.date(2011, 4, 30) - datetime.timedelta(days=frame % 3000)
    add(f"fox/fox{date.strftime('%d-%m-%y')}-1 ({frame}).csv", date)

assert "\n  check fox" in run("report", "--answers", "opened.csv")
with open("opened.csv", "a") as sheet:
    sheet.write("fox/fox30-04-11-1 (0).csv,2011-04-30\n")

assert "\n  check fox" not in run("report", "--answers", "opened.csv")
assert {row["file"]: row["date"] for row in rows("index", "--answers", "opened.csv")} == truth

# Each volunteer makes a folder for each visit, on the 3rd of every month. One writes a lookalike.
os.mkdir("cameras")
os.chdir("cameras")
truth.clear()
for volunteer in range(volunteers // 5):
    layout = ["%d-%m-%y", "%m-%d-%y", "%y-%m-%d"][volunteer % 3] if volunteer else "fox%d-%m-%y-1"
    for month in range(1, 11):
        date = datetime.date(2011, month, 3)
        visit = f"{volunteer}/{date.strftime(layout)}"
        add(f"{visit}/sheet {date.strftime('%d-%m-%y')}.csv", date)
        for frame in range(39):
            add(f"{visit}/DCIM/100MEDIA/IMG_{frame:04}.JPG", date)

hint = f"--folder-dates would give readings to {len(truth) // 40 * 39:,} more files"
assert run("report").splitlines()[1] == hint
assert "\n  check fox03-01-11-1/DCIM/100MEDIA/IMG_0000.JPG: " in run("report", "--folder-dates")

with open("opened.csv", "w") as sheet:
    sheet.write("file,date\n0/fox03-02-11-1/DCIM/100MEDIA/IMG_0007.JPG,2011-02-03\n")

options = ["--folder-dates", "--answers", "opened.csv"]
questions = rows("ask", "-n", str(len(truth)), *options)
assert questions[0]["settles"] == str(39 * 10)
with open("opened.csv", "a") as sheet:
    sheet.writelines(f"{row['file']},{truth[row['file']]}\n" for row in questions)

assert rows("ask", *options) == []
assert {row["file"]: row["date"] for row in rows("index", *options)} == truth

# A picture is taken every minute, and named against the stated habit. One answer dates a visit.
os.mkdir("../slips")
os.chdir("../slips")
truth.clear()
for day in range(13, 29):
    for minute in range(1440):
        add(f"{day}_04_2011_{minute // 60:02}_{minute % 60:02}.jpg", datetime.date(2011, 4, day))

options = ["--habit=.=month", "--answers", "opened.csv"]
with open("opened.csv", "w") as sheet:
    sheet.write("file,date\n")
    sheet.writelines(f"{day}_04_2011_09_15.jpg,2011-04-{day}\n" for day in range(13, 28))

assert [row["file"] for row in rows("ask", "-n", "100", *options)] == ["28_04_2011_01_01.jpg"]
with open("opened.csv", "a") as sheet:
    sheet.write("28_04_2011_01_01.jpg,2011-04-28\n")

assert {row["file"]: row["date"] for row in rows("index", *options)} == truth
