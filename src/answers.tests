import ./helpers { answer, copied, saved, survey_of, survey_with_folders, verdict }
import ./rounds

test "a sheet is read as a spreadsheet may have saved it" {
  expect parse(
    each(
      "file,date\n=a,2011-04-03\nb,\n",
      "\u{feff}file;date;note\r\n'=a; 2011-04-03 ;seen, twice\r\n;;\r\n",
    )
  ) == [answer("=a", "2011-04-03")]
}

test "an answer has to be unambiguous itself" {
  expect parse(
    each("file,date\na,03/04/2011\n", "file,date\na,2011-02-30\n", "file\na\n", "")
  ) fails BadAnswer { .. }
}

test "one answer settles its series" {
  survey = survey_of(copied(["03-04-11", "05-06-11"]), [answer("03-04-11", "2011-03-04")])
  expect verdict(survey, "03-04-11") == "2011-03-04 by answer"
  expect verdict(survey, "05-06-11") == "2011-05-06 by neighbors"
}

test "an answer overrules a rhythm" {
  files = copied(["04-04-11", "11-04-11", "18-04-11", "25-04-11"])
  survey = survey_of(files, [answer("18-04-11", "2018-04-11")])
  expect verdict(survey, "25-04-11") == "2025-04-11 by neighbors"
}

test "answers that show two habits make a series mixed" {
  files =
    copied(["3-4-2011 (1)", "3-4-2011 (2)", "3-4-2011 (3)", "5-6-2011", "5-6-2011 (2)", "7-8-2011"])
  survey = survey_of(files, [
    answer("3-4-2011 (1)", "2011-04-03"),
    answer("3-4-2011 (2)", "2011-03-04"),
    answer("5-6-2011", "2011-06-05"),
  ])
  expect verdict(survey, "3-4-2011 (1)") == "2011-04-03 by answer"
  expect verdict(survey, "3-4-2011 (2)") == "2011-03-04 by answer"
  expect verdict(survey, "3-4-2011 (3)") == "2011-04-03 or 2011-03-04"
  expect verdict(survey, "5-6-2011 (2)") == "2011-06-05 by neighbors"
  expect verdict(survey, "7-8-2011") == "2011-08-07 or 2011-07-08"
}

test "an answer that can't be right is refused" {
  files = copied(["03-04-11", "notes"])
  good = answer("03-04-11", "2011-04-03")
  expect survey_of(files, [good, good]).series.size == 1
  expect survey_of(files, [answer("03-04-11", "2011-04-04")]) fails BadAnswer {
    message: "03-04-11: 2011-04-04 isn't a reading of its name",
  }

  expect survey_of(files, [good, answer("03-04-11", "2011-03-04")]) fails BadAnswer {
    message: "03-04-11: it's answered with both 2011-04-03 and 2011-03-04",
  }

  expect survey_of(files, [answer(each("notes", "gone"), "2011-04-03")]) fails BadAnswer { .. }
}

test "a folder's files may be answered alike, and a file with its own date differently" {
  files = copied(["3-4-2011/a", "3-4-2011/b", "3-4-2011/x/c", "3-4-2011/3-4-2011"])
  survey = survey_with_folders(files, [
    answer("3-4-2011/a", "2011-04-03"),
    answer("3-4-2011/b", "2011-04-03"),
    answer("3-4-2011/3-4-2011", "2011-03-04"),
  ])
  expect files.map(file => verdict(survey, file.path)) == [
    "2011-04-03 by answer",
    "2011-04-03 by answer",
    "2011-04-03 by neighbors",
    "2011-03-04 by answer",
  ]
}

test "a folder's files stay together where folders with the very same date have different answers" {
  files = copied([
    "3-4-2011 (1)/a", "3-4-2011 (1)/b",
    "3-4-2011 (2)/a", "3-4-2011 (2)/x/b",
    "3-4-2011 (3)/a", "3-4-2011 (3)/b",
  ])
  survey = survey_with_folders(files, [
    answer("3-4-2011 (1)/a", "2011-04-03"),
    answer("3-4-2011 (2)/a", "2011-03-04"),
  ])
  expect verdict(survey, "3-4-2011 (1)/b") == "2011-04-03 by neighbors"
  expect verdict(survey, "3-4-2011 (2)/x/b") == "2011-03-04 by neighbors"
  expect verdict(survey, "3-4-2011 (3)/b") == "2011-04-03 or 2011-03-04"
  expect rounds.choose(survey, 5).map(question => question.settles) == [2]
}

test "an answer can put a file back in doubt" {
  // Two times suit month first and one suits day first, so only month first beats year first.
  files = [saved("04-04-11", "2011-04-04T12:00"), saved("11-05-11", "2011-11-05T12:00")]
    + copied(["01-02-11"])
  expect verdict(survey_of(files), "04-04-11") == "2011-04-04 by file times"
  answered = survey_of(files, [answer("11-05-11", "2011-05-11")])
  expect verdict(answered, "04-04-11") == "2011-04-04 or 2004-04-11"
}
