// The dates that people found by opening files.
import csv
import time { Date }
import ./records { Record }

pub data Answer { file: Text, date: Date }

// An answer that can't be right. Going on without it would print a date that someone has seen to be
// wrong, so it stops the survey.
pub data BadAnswer { message: Text }

data AnswerRow { file: Text, date: Text }

AnswerRow is csv.Csv

// Reads a sheet with the columns `file` and `date`. A row whose date is blank isn't answered yet.
pub fn parse(sheet: Str) -> List<Answer> {
  options = csv.RecordOptions { unescape_formulas: true }
  rows = csv.decode<AnswerRow>(sheet, csv.guess_separator(sheet), options) catch e {
    fail BadAnswer { message: "{e}" }
  }

  var answers = List<Answer>()
  for row in rows {
    if row.date.is_blank() { continue }
    date = Date.parse(row.date.trim())
      else fail refusal(row.file, "\"{row.date}\" isn't a real date in the form YYYY-MM-DD")
    answers.push(Answer { file: row.file, date })
  }

  answers
}

// Says that this is the date that the answers give for the file, or none if they give none.
pub spec fn is_answer_for(path: Str, found: Date?, answers: [Answer]) -> Bool {
  (found is none or any answer in answers { answer.file == path })
    and every answer in answers { answer.file != path or found == answer.date }
}

// Gives each answer to its record.
pub fn apply(answers: [Answer], edit records: [Record]) {
  proved require every record in records { record.answer is none }

  claim every at, record in records {
    record.file == (old records)[at].file
      and record.period == (old records)[at].period
      and record.folder == (old records)[at].folder
      and record.moved_to == (old records)[at].moved_to
  }

  // Each record gets its own answer and no other, and no answer goes unused.
  claim if succeeds {
    every record in records { is_answer_for(record.file.path, record.answer, answers) }
  }

  claim if succeeds {
    every answer in answers {
      any record in records { record.file.path == answer.file }
    }
  }

  // Answers are only refused if one of them can't be right.
  claim succeeds or any answer in answers { is_wrong(answer, answers, old records) }

  dates = by_file(answers)
  var used = Set<Text>()
  for at, edit record in records {
    invariant every file in used {
      any done in records[..at] { done.file.path == file }
    }

    invariant every done in records[..at] {
      if dates.has(done.file.path) { used.has(done.file.path) }
    }

    date = dates.get(record.file.path) else continue
    if not record.confirm(date) {
      name = if record.folder is none { "its name" } else { "its folder's name" }
      fail refusal(record.file.path, "{date} isn't a reading of {name}")
    }

    used.add(record.file.path)
  }

  for file, _ in dates {
    if not used.has(file) {
      fail refusal(file, "the archive has no such file with a readable date")
    }
  }
}

spec fn is_wrong(answer: Answer, answers: [Answer], records: [Record]) -> Bool {
  answers.any(other => other.file == answer.file and other.date != answer.date)
    or records.all(record => record.file.path != answer.file)
    or records.any(
      record => record.file.path == answer.file and not record.has_reading(answer.date)
    )
}

fn by_file(answers: [Answer]) -> Map<Text, Date> {
  claim if succeeds {
    (every answer in answers { result.get(answer.file) == answer.date })
      and every file, date in result { answers.has(Answer { file, date }) }
  } else {
    any answer in answers {
      any other in answers { other.file == answer.file and other.date != answer.date }
    }
  }

  var dates = Map<Text, Date>()
  for Answer { file, date } in answers {
    if dates.get(file) is some(earlier) and earlier != date {
      fail refusal(file, "it's answered with both {earlier} and {date}")
    }

    dates[file] = date
  }

  dates
}

// A folder is one visit, so the files that take its readings can't have different answers.
pub fn check_folders(records: [Record]) {
  claim fails == any first in records {
    any second in records { contradict_each_other(first, second) }
  }

  var dates = Map<Text, Date>()
  for at, record in records {
    invariant every done in records[..at] {
      if done.folder is some(its) and done.answer is not none { dates.get(its) == done.answer }
    }

    invariant every its, given in dates {
      any done in records[..at] { done.folder == its and done.answer == given }
    }

    (some(folder), some(date)) = (record.folder, record.answer) else continue
    earlier = dates.get_or_insert(folder, date)
    if earlier != date {
      fail refusal(
        record.file.path,
        "its folder's files are answered with both {earlier} and {date}",
      )
    }
  }
}

spec fn contradict_each_other(first: Record, second: Record) -> Bool {
  first.folder is not none
    and first.folder == second.folder
    and first.answer is some(date)
    and second.answer is some(other)
    and date != other
}

pub fn refusal(file: Str, reason: Str) -> BadAnswer { BadAnswer { message: "{file}: {reason}" } }
