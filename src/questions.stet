// Finds the file that's most worth opening in each group that has doubts.
import csv
import time { Date }
import ./archive { File }
import ./evidence { habits_of }
import ./groups { Group }
import ./moves { Moves, likeness_of }
import ./reach { Doubts, Reach }

// Whichever of `dates` is found in the file, at least `settles` doubtful files get a date, counting
// this one. `may_move` is the likeness of the names whose places one of them would change.
pub data Question { file: File, dates: List<Date>, settles: Size, series: Text, may_move: Text? }

// Returns none if the group has no file to ask about. A second question about a group is seldom
// needed, and which it should be depends on the first answer.
pub fn best_question(group: Group, series: Str, moves: Moves, edit reach: Reach) -> Question? {
  questions_about(group, series, moves, edit reach).min_by(rank)
}

// An empty file is a last resort, since it has no date in it to find.
pub fn rank(question: Question) -> (Bool, Int, Str) {
  (question.file.is_empty, -question.settles, question.file.path)
}

fn questions_about(group: Group, series: Str, moves: Moves, edit reach: Reach) -> List<Question> {
  remaining = habits_of(group.remaining)
  doubtful = group.records.filter(record => record.agreed_date(remaining) is none)
  var doubts = Doubts(group, doubtful), questions = List<Question>()
  for record in doubtful {
    dates = record.dates_under(remaining)
    if moves.would_miss_folder(record.file.path, dates, record.period) { continue }

    // After a move, the names are sorted into series afresh, and only this file's date is certain.
    may_move: Text? = if dates.any(date => record.would_lose_a_place(date)) {
      likeness_of(record.source())
    } else {
      none
    }

    settles = if may_move is not none {
      1
    } else {
      dates.map(date => reach.settled_by(date, record, edit doubts)).min()
        else panic("a doubt has dates")
    }

    questions.push(Question { file: record.file, dates, settles, series, may_move })
  }

  questions
}

// The sheet can be read back as answers, once its `date` column is filled in.
pub fn as_csv(questions: [Question]) -> Text {
  var sheet = csv.Writer.for_people(',', line_ending: :lf)
  sheet.write_row(["file", "date", "still_possible", "settles", "series"])
  for question in questions {
    dates = question.dates.map(date => "{date}").join(" | ")
    sheet.write_row([question.file.path, "", dates, "{question.settles}", question.series])
  }

  sheet.take_text()
}
