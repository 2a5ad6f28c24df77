import ./drawn_archives { Archive }
import ./helpers { answer, copied, on, saved, survey_of, usual_settings, verdict }
import ./rounds { choose }

fn asked(files: [File], limit: Size = 5) -> Text {
  choose(survey_of(files), limit).map(each => "{each.file.path}={each.settles}").join(" ")
}

test "the series with the most doubts come first, with one file each" {
  files = copied(["a/3-4-2011", "b/3-4-2011", "b/5-6-2011", "c/25-4-2011", "d/3-4-2011", "notes"])
  expect asked(files) == "b/3-4-2011=2 a/3-4-2011=1 d/3-4-2011=1"
  expect asked(files, limit: 1) == "b/3-4-2011=2"
  expect asked([]) == ""
}

test "a file that can't tell every habit apart is passed over" {
  expect asked(copied(["04-04-11", "05-06-11"])) == "05-06-11=2"
}

test "an empty file is a last resort" {
  var files = copied(["a/3-4-2011", "a/5-6-2011", "b/3-4-2011", "c/3-4-2011"])
  files[0].is_empty = true
  files[2].is_empty = true
  expect asked(files) == "a/5-6-2011=2 c/3-4-2011=1 b/3-4-2011=1"
}

test "a promise counts what the clues settle after the answer" {
  // 11-05-11 can't tell day first from year first, but the times can.
  files = [
    saved("04-04-11", "2011-04-04T12:00"),
    saved("11-05-11", "2011-11-05T12:00"),
    saved("12-06-11", "2011-06-12T12:00"),
  ]
  expect asked(files) == "11-05-11=2"
}

// Promises are worked out from the clues as they stand, so an answer mustn't change those.
test "an answer that shows where the date is doesn't bring the rhythm in" {
  files = copied(["t_11_04_04_11", "t_11_11_04_11", "t_11_18_04_11", "t_11_25_04_11"])
  survey = survey_of(files, [answer("t_11_11_04_11", "2011-04-11")])
  expect verdict(survey, "t_11_18_04_11") == "2011-04-18 or 2018-04-11"
}

// A few values, so that fields are often equal, and times often fall near a reading.
table Number | digits: Str {
  ten        | "10"
  eleven     | "11"
  twelve     | "12"
  nine       | "09"
  twenty     | "20"
}

data Sample { fields: (Number, Number, Number), saved: (Number, Number, Number) }

fn files_of(samples: [Sample]) -> List<File> {
  var files = List<File>()
  for at, Sample { fields: (a, b, c), saved: (year, month, day) } in samples.first_items(8) {
    date = Date.parse("20{year.digits}-{month.digits}-{day.digits}") else on("2026-01-01")
    path = "{a.digits}-{b.digits}-{c.digits} ({at})"
    files.push(File { path, modified: date.start_of_day() + 2h * at })
  }

  files
}

test "each promise is kept exactly, and no file would settle more" (samples: List<Sample>) {
  archive = Archive { files: files_of(samples), settings: usual_settings() }
  doubts = archive.doubts()
  questions = choose(survey_of(archive.files), 100)
  for question in questions {
    doubt = doubts.first_where(row => row.file == question.file.path) else panic("it's in doubt")
    expect question.dates == doubt.still_possible
    expect question.settles == archive.worst_case(doubt)
  }

  expect questions.first()?.settles == doubts.map(doubt => archive.worst_case(doubt)).max()
}
