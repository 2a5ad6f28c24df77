// The dates that people found by opening files.
import csv
import time { Date }
import ./records { Record }

pub data Answer { file: Text, date: Date }

// An answer that can't be right. Going on without it would print a date that someone has seen to be
// wrong, so it stops the survey.
pub data BadAnswer { message: Text }

data AnswerRow { file: Text, date: Text }

AnswerRow is csv.Csv

// Reads a sheet with the columns `file` and `date`. A row whose date is blank isn't answered yet.
pub fn parse(sheet: Str) -> List<Answer> {
  options = csv.RecordOptions { unescape_formulas: true }
  rows = csv.decode<AnswerRow>(sheet, csv.guess_separator(sheet), options) catch e {
    fail BadAnswer { message: "{e}" }
  }

  var answers = List<Answer>()
  for row in rows {
    if row.date.is_blank() { continue }
    date = Date.parse(row.date.trim())
      else fail refusal(row.file, "\"{row.date}\" isn't a real date in the form YYYY-MM-DD")
    answers.push(Answer { file: row.file, date })
  }

  answers
}

// Gives each answer to its record.
pub fn apply(answers: [Answer], edit records: [Record]) {
  var unused = Map<Text, Date>()
  for Answer { file, date } in answers {
    if unused.get(file) is some(earlier) and earlier != date {
      fail refusal(file, "it's answered with both {earlier} and {date}")
    }

    unused[file] = date
  }

  for edit record in records {
    date = unused.swap_remove(record.file.path) else continue
    if not record.confirm(date) {
      fail refusal(record.file.path, "{date} isn't a reading of its name")
    }
  }

  for file, _ in unused {
    fail refusal(file, "the archive has no such file with a readable date")
  }
}

fn refusal(file: Str, reason: Str) -> BadAnswer { BadAnswer { message: "{file}: {reason}" } }
