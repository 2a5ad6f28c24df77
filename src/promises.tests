// Answers rounds of `ask` in a drawn archive, and holds it to each promise.
import csv
import random { Rng }
import ./answers { Answer }
import ./drawn_archives { Archive }
import ./questions { Question }
import ./rounds { choose }
import ./survey { Survey }

// Prints the sheet, writes a date in each row, and reads it back.
fn fill_in(asked: [Question], edit rng: Rng) -> List<Answer> {
  var rows = csv.rows(questions.as_csv(asked), ','), given = List<Answer>()
  for at, question in asked {
    date = question.dates[rng.below(question.dates.size)]
    rows[at + 1][1] = "{date}"
    given.push(Answer { file: question.file.path, date })
  }

  var sheet = csv.Writer.for_programs(',')
  for row in rows { sheet.write_row(row) }
  expect answers.parse(sheet.take_text()) == given
  given
}

// Answers one round, whose promises have to be exact.
pub fn play_round(edit archive: Archive, limit: Size, edit rng: Rng) {
  doubts = archive.doubts()
  asked = choose(Survey(archive.files, archive.known, archive.settings), limit)

  // Each promise is exact by itself, and the first is the best that any file could make.
  for question in asked {
    doubt = doubts.first_where(row => row.file == question.file.path) else panic("it's in doubt")
    expect question.dates == doubt.still_possible
    expect question.settles == archive.worst_case(doubt)
  }

  expect asked.first()?.settles == doubts.map(doubt => archive.worst_case(doubt)).max()

  // Answered together, they're all kept: no doubt is promised twice, and none is left to another.
  sheet = fill_in(asked, edit rng)
  settled = archive.settled_by(sheet)
  for question in asked {
    promised = asked.filter(other => other.series == question.series).sum(other => other.settles)
    expect settled.count(row => row.series == question.series) >= promised
  }

  archive.known += sheet
}

pub fn play_rounds(edit archive: Archive, edit rng: Rng) {
  while not archive.doubts().is_empty() {
    // Each round answers a new file, so the rounds have to end.
    answered = Set.of(archive.known.map(answer => copy answer.file))
    expect archive.doubts().all(doubt => not answered.has(doubt.file))
    play_round(edit archive, if rng.below(2) == 0 { 1 + rng.below(2) } else { 100 }, edit rng)
    if rng.below(2) == 0 { archive.open_any(edit rng) }
  }
}

// Tries each date of each question, and then answers the whole round, whose promises need only be
// minimums. Returns how many were asked.
pub fn keep_promises(edit archive: Archive, edit rng: Rng) -> Size {
  asked = choose(Survey(archive.files, archive.known, archive.settings), 100)
  for question in asked {
    for date in question.dates {
      answer = Answer { file: question.file.path, date }
      expect archive.settled_by([answer]).size >= question.settles
    }
  }

  sheet = fill_in(asked, edit rng)
  expect archive.settled_by(sheet).size >= asked.sum(question => question.settles)
  archive.known += sheet
  asked.size
}
