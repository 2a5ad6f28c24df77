import ./answers { BadAnswer }
import ./helpers { copied, on, survey_of, verdict }
import ./index { Row }

fn answer(file: Str, date: Str) -> Answer { Answer { file, date: on(date) } }

fn row_of(path: Str, others: [Str], known: [Answer]) -> Row {
  rows = index.rows(survey_of(copied([path] + others), known))
  rows.first_where(row => row.file == path) else panic("every file has a row")
}

test "names are alike if only their numbers, case and extension differ" {
  likeness = likeness_of("a1/piège25-04-11-1.csv")
  expect likeness_of(each("a1/PIÈGE2-5-2011-100.JPG", "a1/pie\u{300}ge0–0–0–0")) == likeness
  expect likeness_of(
    each(
      "a2/piège25-04-11-1",
      "A1/piège25-04-11-1",
      "a1/fox25-04-11-1",
      "a1/piège25-04-11_1",
      "a1/piège25-04-11",
      "a1/piège25-04-11-1)",
    )
  ) != likeness
}

test "an answer finds the date in each kind of lookalike" {
  (name, series) = each(
    ("fox25-04-11-07", "fox NN-NN-NN"),
    ("Jan25-04-11", "jan NN-NN-NN"),
    ("trap-2-14-2011_04_25", "trap 2 14 YYYY_NN_NN"),
    ("t_2011_25_04_11", "t 2011 NN_NN_NN"),
    ("10-30-00_11-04-25", "10 30 00 NN-NN-NN"),
    ("SN120312_110425", "sn 120312 NNNNNN"),
    ("IMG_250411_7", "img NNNNNN"),
  )
  expect not row_of(name, [], []).readings.any(reading => reading.date == on("2011-04-25"))
  row = row_of(name, [], [answer(name, "2011-04-25")])
  expect row.date == on("2011-04-25") and row.series == series
}

test "an answer that fits the first guess moves nothing" {
  known = [answer("t_07_03_04_11", "2011-04-03")]
  expect row_of("t_08_05_06_11", ["t_07_03_04_11"], known).stamp_count == 2
}

test "names are read at each place that spells all their answers" {
  others = ["IMG_030411_IMG_030411", "IMG_250411_IMG_260411"]
  first = answer(others[0], "2011-04-03")
  expect row_of("IMG_300411_IMG_290411", others, [first]).still_possible
    == [on("2011-04-30"), on("2011-04-29")]
  second = answer(others[1], "2011-04-26")
  row = row_of("IMG_300411_IMG_290411", others, each([first, second], [second, first]))
  expect row.date == on("2011-04-29") and row.stamp_count == 1
}

test "a name that has no date at the new place loses its guess" {
  paths = ["fox25-04-11-1", "fox31-04-11-1", "fox125-04-11-1"]
  survey = survey_of(copied(paths), [answer(paths[0], "2011-04-25")])
  expect verdict(survey, paths[1]) == "impossible"
  expect verdict(survey, paths[2]) == "no date"
}

test "a place is the same in names that lose different words" {
  paths = ["3rd Apr 1930 IMG_030411", "103rd Apr 1930 IMG_300411"]
  expect row_of(paths[1], paths[..1], [answer(paths[0], "2011-04-03")]).date == on("2011-04-30")
}

test "the two halves of fourteen digits are different places" {
  row = row_of("20090101201112", ["20090101101112"], [answer("20090101101112", "2012-11-10")])
  expect row.date == on("2012-11-20") and row.series == "20090101 NNNNNN"
}

test "a slip is blamed on its own file, and not on an answer that moves the date" {
  files = copied(["fox25-04-11-1", "fox02-05-11-12"])
  (good, slip) = (answer("fox25-04-11-1", "2011-04-25"), answer("fox02-05-11-12", "2011-05-03"))
  expect survey_of(files, each([good, slip], [slip, good])) fails BadAnswer {
    message: "fox02-05-11-12: 2011-05-03 isn't a reading of its name",
  }
}
