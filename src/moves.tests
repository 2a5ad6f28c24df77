import ./answers { BadAnswer }
import ./helpers { answer, copied, on, survey_of, survey_with_folders, verdict }
import ./index { Row }

fn row_of(path: Str, others: [Str], known: [Answer]) -> Row {
  rows = index.rows(survey_of(copied([path] + others), known))
  rows.first_where(row => row.file == path) else panic("every file has a row")
}

test "names are alike if only their numbers, case and extension differ" {
  likeness = likeness_of("a1/piège25-04-11-1.csv")
  expect likeness_of(each("a1/PIÈGE2-5-2011-100.JPG", "a1/pie\u{300}ge0–0–0–0")) == likeness
  expect likeness_of(
    each(
      "a2/piège25-04-11-1",
      "A1/piège25-04-11-1",
      "a1/fox25-04-11-1",
      "a1/piège25-04-11_1",
      "a1/piège25-04-11",
      "a1/piège25-04-11-1)",
    )
  ) != likeness
}

test "an answer finds the date in each kind of lookalike" {
  (name, series) = each(
    ("fox25-04-11-07", "fox NN-NN-NN"),
    ("Jan25-04-11", "jan NN-NN-NN"),
    ("trap-2-14-2011_04_25", "trap 2 14 YYYY_NN_NN"),
    ("t_2011_25_04_11", "t 2011 NN_NN_NN"),
    ("10-30-00_11-04-25", "10 30 00 NN-NN-NN"),
    ("SN120312_110425", "sn 120312 NNNNNN"),
    ("IMG_250411_7", "img NNNNNN"),
  )
  expect not row_of(name, [], []).readings.any(reading => reading.date == on("2011-04-25"))
  row = row_of(name, [], [answer(name, "2011-04-25")])
  expect row.date == on("2011-04-25") and row.series == series
}

test "an answer that fits the first guess moves nothing" {
  known = [answer("t_07_03_04_11", "2011-04-03")]
  expect row_of("t_08_05_06_11", ["t_07_03_04_11"], known).stamp_count == 2
}

test "names are read at each place that spells all their answers" {
  others = ["IMG_030411_IMG_030411", "IMG_250411_IMG_260411"]
  first = answer(others[0], "2011-04-03")
  expect row_of("IMG_300411_IMG_290411", others, [first]).still_possible
    == [on("2011-04-30"), on("2011-04-29")]
  second = answer(others[1], "2011-04-26")
  row = row_of("IMG_300411_IMG_290411", others, each([first, second], [second, first]))
  expect row.date == on("2011-04-29") and row.stamp_count == 1
}

test "a name that has no date at the new place loses its guess" {
  paths = ["fox25-04-11-1", "fox31-04-11-1", "fox125-04-11-1"]
  survey = survey_of(copied(paths), [answer(paths[0], "2011-04-25")])
  expect verdict(survey, paths[1]) == "impossible"
  expect verdict(survey, paths[2]) == "no date"
}

test "a place is the same in names that lose different words" {
  paths = ["3rd Apr 1930 IMG_030411", "103rd Apr 1930 IMG_300411"]
  expect row_of(paths[1], paths[..1], [answer(paths[0], "2011-04-03")]).date == on("2011-04-30")
}

test "the two halves of fourteen digits are different places" {
  row = row_of("20090101201112", ["20090101101112"], [answer("20090101101112", "2012-11-10")])
  expect row.date == on("2012-11-20") and row.series == "20090101 NNNNNN"
}

test "a mistaken answer is blamed on its own file, and not on one that moves the date" {
  files = copied(["fox25-04-11-1", "fox02-05-11-12"])
  (good, mistaken) = (answer("fox25-04-11-1", "2011-04-25"), answer("fox02-05-11-12", "2011-05-03"))
  expect survey_of(files, each([good, mistaken], [mistaken, good])) fails BadAnswer {
    message: "fox02-05-11-12: 2011-05-03 isn't a reading of its name",
  }
}

// Returns the verdict on each of these files, which mustn't depend on the order of the answers.
fn with_folders(paths: [Str], known: [Answer]) -> List<Text> {
  survey = survey_with_folders(copied(paths), known)
  expect index.rows(survey_with_folders(copied(paths), known.reversed())) == index.rows(survey)
  paths.map(path => verdict(survey, path))
}

test "an answer that's among a folder's readings moves nothing, though the file's name spells it" {
  paths = ["03-04-11/IMG_030411.jpg", "03-04-11/IMG_050611.jpg"]
  expect with_folders(paths, [answer(paths[0], "2011-04-03")])
    == ["2011-04-03 by answer", "2011-04-03 by neighbors"]
}

test "the same goes for the readings that another answer has given the folder" {
  paths = ["fox25-04-11-1/a", "fox02-05-11-12/IMG_020511", "fox02-05-11-12/IMG_300611"]
  expect with_folders(paths, [answer(paths[0], "2011-04-25"), answer(paths[1], "2011-05-02")])
    == ["2011-04-25 by answer", "2011-05-02 by answer", "2011-05-02 by neighbors"]
}

test "a file's own name is tried before the other places in its folder's" {
  paths = ["fox25-04-11-1/IMG_250411", "fox25-04-11-1/IMG_0001"]
  expect with_folders(paths, [answer(paths[0], "2011-04-25")])
    == ["2011-04-25 by answer", "2004-11-01 by name"]
}

test "once its own name has a date, a file's answer says nothing about its folder" {
  paths = ["3-4-2011/IMG_300611", "3-4-2011/IMG_030411", "3-4-2011/a"]
  known = [answer(paths[0], "2011-06-30"), answer(paths[1], "2011-04-03")]
  expect with_folders(paths, known)[2] == "2011-04-03 or 2011-03-04"
}

test "a folder's date is only moved in the folders that are beside it" {
  paths = [
    "2018-01-02/fox25-04-11-1/a",
    "2018-01-02/Fox30-04-11-1/DCIM/a",
    "2018-01-02/fox30-04-11-1.csv",
    "2018-01-02/fox30-04-11-1.old/a",
    "2018-01-03/fox30-04-11-1/a",
  ]
  expect with_folders(paths, [answer(paths[0], "2011-04-25")])[1..]
    == ["2011-04-30 by name", "2004-11-01 by name", "2004-11-01 by name", "2004-11-01 by name"]
}

test "a moved folder has its new pattern in every title" {
  paths = ["fox25-04-11-1/a", "fox25-04-11-1/25-04-11", "fox02-05-11-12/02-05-11"]
  survey = survey_with_folders(copied(paths), [answer(paths[0], "2011-04-25")])
  expect survey.series.map(series => copy series.title)
    == ["fox NN-NN-NN/", "fox NN-NN-NN/NN-NN-NN"]
}

test "an answer can move an impossible date in a folder's name" {
  path = "fox25-04-11-45/a"
  expect with_folders([path], []) == ["impossible"]
  expect with_folders([path], [answer(path, "2011-04-25")]) == ["2011-04-25 by answer"]
}

test "a name that loses its date gives way to the next folder, which then takes its answers" {
  (moved, lost) = each(("fox25-04-11-1", "fox125-04-11-1"), ("fox25-04-11-1/a", "fox125-04-11-1/a"))
  paths: List<Text> = ["t20-06-11-1/{moved}", "t20-06-11-1/{lost}", "t20-06-11-1/a"]
  known = [answer(paths[0], "2011-04-25"), answer(paths[1], "2011-06-20")]
  expect with_folders(paths.map(path => path[..]), known)
    == ["2011-04-25 by answer", "2011-06-20 by answer", "2011-06-20 by neighbors"]
}

test "an answer that neither the file's name nor its folder's spells is refused" {
  path =
    each("30-06-11/a", "25-04-11/30-06-11/a", "fox25-04-11-1/30-06-11/a", "30-06-11/photo 250411/a")
  expect survey_with_folders(copied([path]), [answer(path, "2011-04-25")]) fails BadAnswer {
    message: "{path}: 2011-04-25 isn't a reading of its folder's name",
  }
}

test "a folder's date is no answer for a file that has its own, or without the option" {
  path = each("25-04-11/26-04-11", "fox25-04-11-1/31-02-2011", "photo 250411/a")
  expect survey_with_folders(copied([path]), [answer(path, "2011-04-25")]) fails BadAnswer { .. }
  expect survey_of(copied(["25-04-11/a"]), [answer("25-04-11/a", "2011-04-25")]) fails BadAnswer {
    ..,
  }
}

test "alike folders can't have their dates in different places" {
  known = [answer("fox25-04-11-1/a", "2011-04-25"), answer("fox02-05-11-12/a", "2012-11-05")]
  expect survey_with_folders(copied(known.map(each => each.file[..])), known) fails BadAnswer { .. }
}
