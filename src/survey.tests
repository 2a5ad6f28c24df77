import time { Date }
import ./helpers { answer, copied, first_among, survey_of, usual_period, verdict }
import ./index

test "an unambiguous neighbor shows the habit" {
  expect first_among(["03-04-11", "30-04-11"]) == "2011-04-03 by neighbors"
  expect first_among(["03-04-11", "04-30-11"]) == "2011-03-04 by neighbors"
  expect first_among(["03-04-11", "99-12-31"]) == "2003-04-11 by neighbors"
}

test "neighbors that each rule out one habit can settle it together" {
  expect first_among(["03-04-11", "25-04-11"]) == "2011-04-03 or 2003-04-11"
  expect first_among(["03-04-11", "25-04-11", "5-05-11"]) == "2011-04-03 by neighbors"
}

test "a date that reads the same both ways needs no habit" {
  expect first_among(["04-04-2011", "03-04-2011"]) == "2011-04-04 by name"
  expect first_among(["03-04-2011", "04-04-2011"]) == "2011-04-03 or 2011-03-04"
}

test "another folder, trap or layout isn't a neighbor" {
  other = each("bob/t7_30-04-2011", "ann/t8_30-04-2011", "ann/t7_30.04.2011", "ann/t7_2011-04-30")
  expect first_among(["ann/t7_03-04-2011", other]) == "2011-04-03 or 2011-03-04"
}

test "a month's name can only be the month" {
  expect first_among(["3 Apr 2011"]) == "2011-04-03 by name"
  expect first_among(["Apr 03 11"]) == "2011-04-03 by name"
  expect first_among(["03 Apr 11"]) == "2011-04-03 or 2003-04-11"
}

test "a date may be written as it's spoken" {
  expect first_among([
    each("trap 7 April 13th 2011", "13th April 11 10.30", "13 de abril de 2011", "13thApr11"),
  ]) == "2011-04-13 by name"
}

test "a code or a colon after a short year doesn't turn it into a day or an hour" {
  expect first_among([each("30Apr11ST2", "30-04-11e_Jan", "30 Apr 11:2 2015")])
    == "2011-04-30 by name"
}

test "the hour in what the date command prints isn't the year" {
  expect first_among(["Mon Apr  4 10:30:00 UTC 2011.csv"]) == "2011-04-04 by name"
}

test "a name is read however its accents, dashes and spaces were typed" {
  expect first_among([each("25 fe\u{301}vrier 2011", "25–02–2011", "25\u{a0}Feb\u{a0}2011")])
    == "2011-02-25 by name"
  expect first_among(["pie\u{300}ge – 03-04-11", "piège - 30-04-11"]) == "2011-04-03 by neighbors"
}

test "an extension isn't part of the date, and the date isn't an extension" {
  expect first_among([each("30.04.11.3gp", "fox30.04.11.3gp", "30.04.11.7z", "30.Apr11")])
    == "2011-04-30 by name"
  expect first_among(["03-04-11.3gp", "30-04-11.csv"]) == "2011-04-03 by neighbors"
}

test "in a mixed series, each name speaks only for itself" {
  survey = survey_of(copied(["03-04-2011", "25-04-2011", "26-04-2011", "04-27-2011"]))
  expect verdict(survey, "03-04-2011") == "2011-04-03 or 2011-03-04"
  expect verdict(survey, "25-04-2011") == "2011-04-25 by name"
  expect verdict(survey, "04-27-2011") == "2011-04-27 by name"
}

test "an impossible date doesn't spoil its series" {
  expect first_among(["03-04-11", "30-04-11", "31-04-11"]) == "2011-04-03 by neighbors"
  expect first_among(["31-04-11", "30-04-11"]) == "impossible"
}

test "neighbors can show where in the name the date is" {
  expect first_among(["t_17_03_04_11", "t_17_30_04_11"]) == "2011-04-03 by neighbors"
}

test "labels before a year don't hide the date that it begins" {
  paths = ["trap_2_14_2011_04_03.csv", "trap_2_14_2011_04_10.csv", "trap_2_14_2011_04_17.csv"]
  expect first_among(paths) == "2011-02-14 or 2011-04-03"
  answered = survey_of(copied(paths), [answer(paths[0], "2011-04-03")])
  expect verdict(answered, paths[2]) == "2011-04-17 by neighbors"
  expect first_among(["trap_45_67_2011_04_03"]) == "2011-04-03 by name"
}

test "a neighbor shows that the numbers after a year are a time of day" {
  expect first_among(["25_04_2011_10_30_00", "26_04_2011_14_30_00"]) == "2011-04-25 by neighbors"
}

test "an hour and minutes that are tied to the year don't replace the day and month" {
  expect first_among(["25_04_2011-10-30"]) == "2011-04-25 or 2011-10-30"
  expect first_among(["25_04_2011-10-30", "26_04_2011-14-30"]) == "2011-04-25 by neighbors"
}

test "weekly visits show the habit" {
  expect first_among(["04-04-11", "11-04-11", "18-04-11", "25-04-11"]) == "2011-04-04 by rhythm"
  expect first_among(["11-04-04", "11-04-11", "11-04-18", "11-04-25"]) == "2011-04-04 by rhythm"
}

test "visits within a season beat the same visits scattered over decades" {
  expect first_among(["14-04-11", "19-04-11", "02-05-11", "22-05-11"]) == "2011-04-14 by rhythm"
}

test "two steady rhythms are a tie" {
  expect first_among(["01-03-2011", "01-04-2011", "01-05-2011", "01-06-2011", "01-07-2011"])
    == "2011-03-01 or 2011-01-03"
  expect first_among(["13-04-11", "13-04-12", "13-04-13", "13-04-14"]) == "2011-04-13 or 2013-04-11"
}

test "a rhythm never overrules a neighbor" {
  expect first_among(["11-04-04", "11-04-11", "11-04-18", "11-04-25", "30-04-04"])
    == "2004-04-11 by neighbors"
}

test "a counter's rhythm doesn't make it part of the date" {
  expect first_among(["25-04-11-01", "25-04-11-02", "25-04-11-03", "25-04-11-04"])
    .starts_with("2011-04-25 or ")
}

// Days and months that can pass for each other. They're few, so that visits often keep a rhythm.
type Small = Int where 1 <= it <= 6
data Visit { first: Small, second: Small, saved: (Small, Small) }
type Visits = List<Visit> where it.size <= 10

fn files_of(visits: [Visit]) -> List<File> {
  var files = List<File>()
  for at, Visit { first, second, saved: (month, day) } in visits {
    modified = Date { year: 2011, month, day }.start_of_day() + 61m * at
    files.push(File { path: "{first}-{second}-2011 ({at})", modified })
  }

  files
}

fn swapped(visits: [Visit]) -> List<Visit> {
  visits.map(visit => Visit { ..visit, first: visit.second, second: visit.first })
}

fn dates_of(files: [File], usual_interval: Days?) -> List<Date?> {
  rows = index.of(files, [], Settings { period: usual_period(), usual_interval })
  files.map(file => rows.first_where(row => row.file == file.path)?.date)
}

test "no habit is favored, and nor is the order in which files are listed" (visits: Visits) {
  interval: Days? = each(none, 1, 31)
  dates = dates_of(files_of(visits), interval)
  expect dates_of(files_of(swapped(visits)), interval) == dates
  expect dates_of(files_of(visits).reversed(), interval) == dates.reversed()
}

test "a series that's its own mirror image stays undecided" (visits: Visits) {
  mirrored = visits + swapped(visits)
  for at, date in dates_of(files_of(mirrored), each(none, 1, 31)) {
    expect (date is none) == (mirrored[at].first != mirrored[at].second)
  }
}

data Retake { visit: u8, first_width: Width = 1, second_width: Width = 1, hour: Hour = 0 }
type Width = Int where 1 <= it <= 2
type Hour = Int where 0 <= it < 24

// The minutes are no day of a month, so the names show that the time isn't part of the date.
fn Retake.name(self, visit: Visit) -> Text {
  (first, second) = (visit.first.zero_pad(@first_width), visit.second.zero_pad(@second_width))
  "{first}_{second}_2011_{@hour.zero_pad(2)}_45"
}

test "more files of a visit change no date, however they write it" (
  visits: Visits,
  retakes: List<Retake>,
) {
  if visits.is_empty() { return }

  // Each time suits one habit or the other, so that files that are saved together aren't a copy.
  originals = files_of(visits.map(visit => Visit {
    ..visit,
    saved: if visit.saved.0 % 2 == 0 {
      (visit.first, visit.second)
    } else {
      (visit.second, visit.first)
    },
  }))

  var files = List<File>()
  for retake in List.filled_by(visits.size, at => Retake { visit: u8(at) }) + retakes {
    at = Int(retake.visit) % visits.size
    files.push(File { ..originals[at], path: "{retake.name(visits[at])} ({files.size})" })
  }

  expect dates_of(files, none)[..visits.size] == dates_of(files[..visits.size], none)
}
