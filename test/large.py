#!/usr/bin/env python3
# Runs each command on large archives. Each scenario makes its own, and can be read by itself.
# An argument sets the number of volunteers.
import csv, datetime, io, os, subprocess, sys, time

VOLUNTEERS = int(sys.argv[1]) if len(sys.argv) > 1 else 500
CAMERA_FRAMES = 40 * VOLUNTEERS
ORDERS = ["day", "month", "year"]
LAYOUTS = ["%d-%m-%y", "%m-%d-%y", "%y-%m-%d"]


class Archive:
    """A folder of files whose true dates are known, and its sheet of answers."""

    def __init__(self, folder):
        self.folder = folder
        self.sheet = f"{folder}.csv"
        self.truth = {}
        with open(self.sheet, "w") as sheet:
            sheet.write("file,date\n")

    def add(self, path, date):
        os.makedirs(os.path.dirname(f"{self.folder}/{path}"), exist_ok=True)
        open(f"{self.folder}/{path}", "w").close()
        self.truth[path] = date.isoformat()

    def answer(self, paths):
        with open(self.sheet, "a") as sheet:
            sheet.writelines(f"{path},{self.truth[path]}\n" for path in paths)

    def run(self, command, *options):
        start = time.monotonic()
        arguments = [command, self.folder, "--until", "2027-01-09", "--answers", self.sheet, *options]
        output = subprocess.check_output([os.environ["PROGRAM"], *arguments], text=True)
        print(f"{command} {self.folder}: {len(self.truth)} files in {time.monotonic() - start:.1f} s")
        return output

    def rows(self, command, *options):
        return list(csv.DictReader(io.StringIO(self.run(command, *options))))

    def questions(self, *options):
        return self.rows("ask", "-n", str(len(self.truth)), *options)

    def dates(self, *options):
        return {row["file"]: row["date"] for row in self.rows("index", *options)}


def traps_and_a_camera(folder):
    archive = Archive(folder)

    # Each volunteer visits one trap every week, and another on the 3rd of every month.
    for volunteer in range(VOLUNTEERS):
        layout = LAYOUTS[volunteer % 3]
        for week in range(28):
            date = datetime.date(2005, 1, 1) + datetime.timedelta(days=volunteer % 3000 + 7 * week)
            archive.add(f"{volunteer}/trap1_{date.strftime(layout)}.csv", date)
        for month in range(1, 13):
            date = datetime.date(2011, month, 3)
            archive.add(f"{volunteer}/trap2_{date.strftime(layout)}.csv", date)

    # One camera makes a single huge series, all of it in doubt.
    for frame in range(CAMERA_FRAMES):
        archive.add(f"camera/IMG_{frame:05}_03-04-11.jpg", datetime.date(2011, 4, 3))

    return archive


def one_round_settles_every_doubt():
    archive = traps_and_a_camera("rounds")
    assert archive.run("report").startswith(f"{len(archive.truth):,} files: ")
    assert all(row["date"] in ("", archive.truth[row["file"]]) for row in archive.rows("index"))

    questions = archive.questions()
    assert questions[0]["file"].startswith("camera/")
    assert questions[0]["settles"] == str(CAMERA_FRAMES)

    archive.answer(row["file"] for row in questions)
    assert archive.questions() == []
    assert archive.dates() == archive.truth


def stated_habits_leave_nothing_to_ask_and_an_answer_overrules_a_wrong_one():
    archive = traps_and_a_camera("habits")
    habits = [f"--habit={each}={ORDERS[each % 3]}" for each in range(VOLUNTEERS)] + ["--habit=.=day"]
    assert archive.questions(*habits) == []
    assert archive.dates(*habits) == archive.truth
    assert archive.run("report", *habits).count(", as stated\n") == 2 * VOLUNTEERS + 1

    habits.append("--habit=camera=month")
    archive.answer(["camera/IMG_00007_03-04-11.jpg"])
    slips = f"  slip: IMG_00000_03-04-11.jpg and {CAMERA_FRAMES - 1} more\n"
    assert slips in archive.run("report", *habits)
    assert archive.dates(*habits) == archive.truth


def one_answer_moves_the_date_in_a_huge_series():
    archive = traps_and_a_camera("moves")
    archive.answer(row["file"] for row in archive.questions())

    # The first guess takes the day for the number of a fox.
    for frame in range(10 * VOLUNTEERS):
        date = datetime.date(2011, 4, 30) - datetime.timedelta(days=frame % 3000)
        archive.add(f"fox/fox{date.strftime('%d-%m-%y')}-1 ({frame}).csv", date)

    assert "\n  check fox" in archive.run("report")
    archive.answer(["fox/fox30-04-11-1 (0).csv"])
    assert "\n  check fox" not in archive.run("report")
    assert archive.dates() == archive.truth


def pictures_are_dated_by_their_folders():
    archive = Archive("folders")

    # Each volunteer makes a folder for each visit, on the 3rd of every month. One writes a lookalike.
    for volunteer in range(VOLUNTEERS // 5):
        layout = LAYOUTS[volunteer % 3] if volunteer else "fox%d-%m-%y-1"
        for month in range(1, 11):
            date = datetime.date(2011, month, 3)
            visit = f"{volunteer}/{date.strftime(layout)}"
            archive.add(f"{visit}/sheet {date.strftime('%d-%m-%y')}.csv", date)
            for frame in range(39):
                archive.add(f"{visit}/DCIM/100MEDIA/IMG_{frame:04}.JPG", date)

    hint = f"--folder-dates would give readings to {len(archive.truth) // 40 * 39:,} more files"
    assert archive.run("report").splitlines()[1] == hint
    check = "\n  check fox03-01-11-1/DCIM/100MEDIA/IMG_0000.JPG: "
    assert check in archive.run("report", "--folder-dates")

    archive.answer(["0/fox03-02-11-1/DCIM/100MEDIA/IMG_0007.JPG"])
    questions = archive.questions("--folder-dates")
    assert questions[0]["settles"] == str(39 * 10)

    archive.answer(row["file"] for row in questions)
    assert archive.questions("--folder-dates") == []
    assert archive.dates("--folder-dates") == archive.truth


def one_answer_dates_a_day_of_slips():
    archive = Archive("slips")

    # A picture is taken every minute, and named against the stated habit.
    for day in range(13, 29):
        for minute in range(1440):
            name = f"{day}_04_2011_{minute // 60:02}_{minute % 60:02}.jpg"
            archive.add(name, datetime.date(2011, 4, day))

    archive.answer(f"{day}_04_2011_09_15.jpg" for day in range(13, 28))
    assert [row["file"] for row in archive.questions("--habit=.=month")] == ["28_04_2011_01_01.jpg"]

    archive.answer(["28_04_2011_01_01.jpg"])
    assert archive.dates("--habit=.=month") == archive.truth


one_round_settles_every_doubt()
stated_habits_leave_nothing_to_ask_and_an_answer_overrules_a_wrong_one()
one_answer_moves_the_date_in_a_huge_series()
pictures_are_dated_by_their_folders()
one_answer_dates_a_day_of_slips()
