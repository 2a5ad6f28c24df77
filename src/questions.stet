// Chooses the files that are most worth opening.
import csv
import time { Date }
import ./archive { File }
import ./evidence { habits_of }
import ./groups { Group }
import ./moves { Moves, likeness_of }
import ./reach { Doubts, Reach, Round }
import ./survey { Series, Survey }

// Whichever of `dates` is found in the file, at least `settles` doubtful files get a date, counting
// this one. `may_move` is the likeness of the names whose places one of them would change.
pub data Question { file: File, dates: List<Date>, settles: Size, series: Text, may_move: Text? }

// Returns the best question of each group that has doubts, with the best first. A second question
// about a group is seldom needed, and which it should be depends on the first answer.
pub fn choose(survey: Survey, limit: Size) -> List<Question> {
  var best = survey.series.flat_map(series => best_questions(series, survey.moves))
  best.sort_by(rank)
  var round = without_clashes(best)
  round.truncate(limit)
  round
}

fn best_questions(series: Series, moves: Moves) -> List<Question> {
  if not series.groups.any(group => group.has_doubts()) { return [] }
  var reach = Reach(series)
  var best = List<(Question, Size)>()
  for at, group in series.groups {
    questions = questions_about(group, series.title, moves, edit reach)
    if questions.min_by(rank) is some(question) { best.push((question, at)) }
  }

  // The slips of one visit may be in several groups, and one question does for them all.
  if series.stated_order is not none {
    var round = Round()
    best.sort_by(((question, _)) => rank(question))
    best.retain(((question, at)) => round.admit(series.groups[at], question.dates, reach))
  }

  best.map(((question, _)) => copy question)
}

// An answer that moves a date can change other series' names and clues. So it shares a round only
// with questions that promise just their own file, and with none that could move it elsewhere.
fn without_clashes(take ranked: List<Question>) -> List<Question> {
  var round = List<Question>(), moving = Set<Text>(), promises_others = false
  for question in take ranked {
    if question.may_move is some(likeness) {
      if promises_others or not moving.add(likeness) { continue }
    } else if question.settles > 1 {
      if not moving.is_empty() { continue }
      promises_others = true
    }

    round.push(question)
  }

  round
}

// An empty file is a last resort, since it has no date in it to find.
fn rank(question: Question) -> (Bool, Int, Str) {
  (question.file.is_empty, -question.settles, question.file.path)
}

fn questions_about(group: Group, series: Str, moves: Moves, edit reach: Reach) -> List<Question> {
  remaining = habits_of(group.remaining)
  doubtful = group.records.filter(record => record.agreed_date(remaining) is none)
  var doubts = Doubts(group, doubtful), questions = List<Question>()
  for record in doubtful {
    dates = record.dates_under(remaining)
    if moves.would_miss_folder(record.file.path, dates, record.period) { continue }

    // After a move, the names are sorted into series afresh, and only this file's date is certain.
    may_move: Text? = if dates.any(date => record.would_lose_a_place(date)) {
      likeness_of(record.source())
    } else {
      none
    }

    settles = if may_move is not none {
      1
    } else {
      dates.map(date => reach.settled_by(date, record, edit doubts)).min()
        else panic("a doubt has dates")
    }

    questions.push(Question { file: record.file, dates, settles, series, may_move })
  }

  questions
}

// The sheet can be read back as answers, once its `date` column is filled in.
pub fn as_csv(questions: [Question]) -> Text {
  var sheet = csv.Writer.for_people(',', line_ending: :lf)
  sheet.write_row(["file", "date", "still_possible", "settles", "series"])
  for question in questions {
    dates = question.dates.map(date => "{date}").join(" | ")
    sheet.write_row([question.file.path, "", dates, "{question.settles}", question.series])
  }

  sheet.take_text()
}
