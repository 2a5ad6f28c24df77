// Follows `ask` through whole archives, round after round, and holds it to each promise.
import csv
import random { Rng }
import time { Date }
import ./answers { Answer }
import ./archive { File }
import ./drawn_archives { Archive }
import ./helpers { copied, on, saved, survey_of, survey_with_folders, usual_period, verdict }
import ./index { Row }
import ./moves { Moves }
import ./readings { Order, Stamp }
import ./survey { Settings }

// Prints the sheet, writes a date in each row, and reads it back.
fn fill_in(asked: [Question], edit rng: Rng) -> List<Answer> {
  var rows = csv.rows(questions.as_csv(asked), ','), given = List<Answer>()
  for at, question in asked {
    date = question.dates[rng.below(question.dates.size)]
    rows[at + 1][1] = "{date}"
    given.push(Answer { file: question.file.path, date })
  }

  var sheet = csv.Writer.for_programs(',')
  for row in rows { sheet.write_row(row) }
  expect answers.parse(sheet.take_text()) == given
  given
}

fn play_round(edit archive: Archive, limit: Size, edit rng: Rng) {
  doubts = archive.doubts()
  asked = choose(Survey(archive.files, archive.known, archive.settings), limit)

  // Each promise is exact by itself, and the first is the best that any file could make.
  for question in asked {
    doubt = doubts.first_where(row => row.file == question.file.path) else panic("it's in doubt")
    expect question.dates == doubt.still_possible
    expect question.settles == archive.worst_case(doubt)
  }

  expect asked.first()?.settles == doubts.map(doubt => archive.worst_case(doubt)).max()

  // Answered together, they're all kept: no doubt is promised twice, and none is left to another.
  sheet = fill_in(asked, edit rng)
  settled = archive.settled_by(sheet)
  for question in asked {
    promised = asked.filter(other => other.series == question.series).sum(other => other.settles)
    expect settled.count(row => row.series == question.series) >= promised
  }

  archive.known += sheet
}

fn play_rounds(edit archive: Archive, edit rng: Rng) {
  while not archive.doubts().is_empty() {
    // Each round answers a new file, so the rounds have to end.
    answered = Set.of(archive.known.map(answer => copy answer.file))
    expect archive.doubts().all(doubt => not answered.has(doubt.file))
    play_round(edit archive, if rng.below(2) == 0 { 1 + rng.below(2) } else { 100 }, edit rng)
    if rng.below(2) == 0 { archive.open_any(edit rng) }
  }
}

test "every round keeps its promises, until no doubt is left" (seed: u32) {
  uses_folders = each(false, true)
  var rng = random.new(seed)
  for _ in 0..5 {
    var archive = Archive.draw(edit rng)
    if uses_folders { archive = archive.in_folders() }
    play_rounds(edit archive, edit rng)
  }
}

test "a file is dated by its folder as if its own name had that date" (seed: u32) {
  var rng = random.new(seed)
  for _ in 0..10 {
    archive = Archive.draw(edit rng)
    moved = archive.in_folders()
    rows = Map.of(archive.rows(), row => (copy row.file, copy row))
    moved_rows = Map.of(moved.rows(), row => (copy row.file, copy row))
    for at, file in archive.files {
      (row, path) = (rows[file.path], moved.files[at].path)
      expect moved_rows[path] == Row { ..row, file: path, series: "{row.series}/" }
    }
  }
}

test "an answer can put a file back in doubt" {
  // Two times suit month first and one suits day first, so only month first beats year first.
  files = [saved("04-04-11", "2011-04-04T12:00"), saved("11-05-11", "2011-11-05T12:00")]
    + copied(["01-02-11"])
  expect verdict(survey_of(files), "04-04-11") == "2011-04-04 by file times"
  answered = survey_of(files, [Answer { file: "11-05-11", date: on("2011-05-11") }])
  expect verdict(answered, "04-04-11") == "2011-04-04 or 2004-04-11"
}

test "a promise allows for an answer that narrows the places, and so splits a series" {
  archive = Archive {
    files: copied(["000403_000403", "050611_070611", "080611_090611"]),
    settings: Settings { period: usual_period() },
    known: [Answer { file: "000403_000403", date: on("2000-04-03") }],
  }

  [question] = choose(Survey(archive.files, archive.known, archive.settings), 5)
    else panic("one series is in doubt")
  expect question.settles == archive.worst_case(archive.doubts()[0])
}

// Tries each date of each question, and then answers the whole round. Returns how many were asked.
fn Archive.keep_promises(edit self, edit rng: Rng) -> Size {
  asked = choose(Survey(@files, @known, @settings), 100)
  for question in asked {
    for date in question.dates {
      answer = Answer { file: question.file.path, date }
      expect @settled_by([answer]).size >= question.settles
    }
  }

  sheet = fill_in(asked, edit rng)
  expect @settled_by(sheet).size >= asked.sum(question => question.settles)
  @known += sheet
  asked.size
}

test "promises are kept while answers move dates, until no doubt is left" (seed: u32) {
  var rng = random.new(seed)
  for _ in 0..3 {
    var archive = Archive.draw(edit rng)
    archive.add_moved_names(edit rng)
    while not archive.doubts().is_empty() { expect archive.keep_promises(edit rng) > 0 }
  }
}

test "once a date has been moved to one place, its series is asked about as any other is" {
  files = copied(["fox01-01-11-1", "fox03-04-11-1", "fox05-06-11-1", "a/3-4-2011", "a/5-6-2011"])
  survey = survey_of(files, [Answer { file: "fox01-01-11-1", date: on("2011-01-01") }])
  expect choose(survey, 5).map(question => question.settles) == [2, 2]
}

test "a round has one file that may move the date in alike names, and no promise that it could break" {
  paths = ["1 000403_000403", "2 050611_070611", "3 050611_070611", "a/3-4-2011"]
  known = [Answer { file: paths[0], date: on("2000-04-03") }]
  expect choose(survey_of(copied(paths), known), 5).map(each => copy each.file.path)
    == ["2 050611_070611", "a/3-4-2011"]
  asked = choose(survey_of(copied(paths + ["a/5-6-2011"]), known), 5)
  expect asked.map(each => copy each.file.path) == ["a/3-4-2011"]
}

test "a round has one file that may move the date in alike folders" {
  paths = ["1 000403_000403 050505/a", "2 050611_070611 060606/b", "3 050611_070611 060606/c"]
  survey = survey_with_folders(copied(paths), [Answer { file: paths[0], date: on("2000-04-03") }])
  expect choose(survey, 5).map(each => (copy each.file.path, each.settles)) == [(paths[1], 1)]
}

test "a file isn't chosen if a date of its folder's would be taken for its own name's" {
  paths = ["3-4-2011/IMG_300611_7", "3-4-2011/IMG_7_030411", "3-4-2011/IMG_8_1"]
  survey = survey_with_folders(copied(paths), [Answer { file: paths[0], date: on("2011-06-30") }])
  expect choose(survey, 5).map(each => (copy each.file.path, each.settles)) == [(paths[2], 2)]
}

test "in nested folders, promises are kept and each folder has one date" (seed: u32) {
  var rng = random.new(seed)
  for _ in 0..40 {
    var archive = Archive.draw_nested(edit rng)
    for _ in 0..2 {
      for _ in 0..=rng.below(4) { archive.answer_at_random(edit rng) }
      archive.expect_one_date_in_each_folder()
      expect Archive { ..archive, known: archive.known.reversed() }.rows() == archive.rows()
      _ = archive.keep_promises(edit rng)
    }
  }
}

fn Archive.order_for(self, path: Str) -> Order? {
  @settings.orders.get("{path.cut('/').0}/") else @settings.orders.get("")
}

fn dates_in(row: Row, order: Order? = none) -> List<Date> {
  readings = row.readings.filter(reading => order is none or reading.habit.order == order)
  Set.of(readings.map(reading => reading.date)).keys()
}

fn stamps_of(row: Row, moves: Moves) -> List<Stamp> { moves.stamps_at(moves.source_of(row.file)) }

// Lists the positions at which a row spells this date, with the numbers there, as in "#1 3-4-11".
fn spellings_of(date: Date?, row: Row, moves: Moves) -> List<Text> {
  row.readings.filter(reading => reading.date == date).map(reading => {
    Stamp { first, second, third } = stamps_of(row, moves)[reading.habit.position]
    "#{reading.habit.position} {first.value}-{second.value}-{third.value}"
  })
}

// Returns whether a file is in an opened one's series, and spells its date with the same numbers at
// the same position.
fn spells_answer_of(opened: Row, row: Row, moves: Moves) -> Bool {
  row.series == opened.series
    and spellings_of(opened.date, row, moves)
      .any(spelling => spellings_of(opened.date, opened, moves).has(spelling))
}

// Works out each row from the ticket's words, and the row that the file has with no habit stated.
fn Archive.expect_stated_rows(self) {
  plain = Archive { ..self, settings: Settings { ..@settings, orders: Map() } }.rows()
  rows = Map.of(@rows(), row => (copy row.file, copy row))
  moves = Survey(@files, @known, @settings).moves
  opened = plain.filter(row => @known.any(answer => answer.file == row.file))
  for before in plain {
    (row, source) = (rows[before.file], moves.source_of(before.file))
    order = @order_for(row.file) else {
      expect row == before
      continue
    }

    if before.basis is :own_name | :answer | :impossible | :no_date {
      expect row == before
      continue
    }

    of_visit = opened.filter(other => spells_answer_of(other, row, moves))
    against = of_visit.filter(other => dates_in(other, order).all(date => date != other.date))
    fitting = dates_in(row, order)
    undecided = Row { ..before, date: none, basis: :undecided, still_possible: dates_in(row) }
    dated = Row { ..before, date: fitting.first(), basis: :habit, still_possible: [] }
    if not against.is_empty() {
      among = opened.filter(other => against.any(each => spells_answer_of(each, other, moves)))
      agree = among.all(other => other.date == among[0].date)
      expect row
        == match among.first_where(other => agree or moves.source_of(other.file) == source) {
          some(other) => Row { ..dated, date: other.date, basis: :neighbors }
          none => undecided
        }
    } else if fitting.size <= 1
        and (fitting.is_empty() or of_visit.any(other => other.date != fitting[0])) {
      twin = of_visit.first_where(other => stamps_of(other, moves) == stamps_of(row, moves))
      expect row == if twin is none { undecided } else { Row { ..dated, basis: :neighbors } }
    } else if fitting.size == 1 {
      expect row == dated
    } else if row.date is some(date) {
      expect fitting.has(date) and row.basis is :neighbors | :file_times
      expect row == Row { ..dated, date, basis: row.basis }
    } else {
      expect row.still_possible.all(date => fitting.has(date))
      expect row == Row { ..undecided, still_possible: row.still_possible }
    }
  }
}

test "stated habits give the rows that the ticket describes, and ask keeps its promises" (
  seed: u32,
) {
  uses_folders = each(false, true)
  var rng = random.new(seed)
  for _ in 0..5 {
    var archive = Archive.draw(edit rng)
    if uses_folders { archive = archive.in_folders() }
    archive.state_habits(edit rng)
    for _ in 0..=rng.below(4) {
      archive.expect_stated_rows()
      archive.open_any(edit rng)
    }

    play_rounds(edit archive, edit rng)
    archive.expect_stated_rows()
  }
}

test "stated habits are followed while answers move dates" (seed: u32) {
  var rng = random.new(seed)
  var archive = Archive.draw(edit rng)
  archive.add_moved_names(edit rng)
  archive.state_habits(edit rng)
  while not archive.doubts().is_empty() {
    archive.expect_stated_rows()
    expect archive.keep_promises(edit rng) > 0
  }
}

test "stated habits are followed in nested folders" (seed: u32) {
  var rng = random.new(seed)
  for _ in 0..20 {
    var archive = Archive.draw_nested(edit rng)
    archive.settings.orders[""] = Order.all[rng.below(3)]
    for _ in 0..2 {
      for _ in 0..=rng.below(4) { archive.answer_at_random(edit rng) }
      archive.expect_stated_rows()
      archive.expect_one_date_in_each_folder()
      _ = archive.keep_promises(edit rng)
    }
  }
}

// Numbers that can be a month, and one that can only be a day or a year.
const numbers = ["03", "04", "13"]

test "leaving out slips that were saved at other times changes no other row" (seed: u32) {
  var rng = random.new(seed)
  for _ in 0..20 {
    var archive = Archive { files: [], settings: Settings { period: usual_period() } }
    order = Order.all[rng.below(3)]
    archive.settings.orders[""] = order
    for at in 0..=rng.below(6) {
      [a, b, c, d] = List.filled_by(4, _ => numbers[rng.below(3)]) else panic("there are four")
      day = Date { year: 2011, month: 3 + rng.below(2), day: 4 }
      path = "{a}-{b}-11 to {c}-{d}-11 ({at})"
      archive.files.push(File { path, modified: day.start_of_day() + 25m * at })
    }

    slips = archive.rows().filter(row => dates_in(row, order).is_empty()).map(row => copy row.file)
    for at, edit file in archive.files {
      if slips.has(file.path) { file.modified += 2h * (at + 3) }
    }

    others = Archive { ..archive, files: archive.files.filter(file => not slips.has(file.path)) }
    expect archive.rows().filter(row => not slips.has(row.file)) == others.rows()
  }
}

test "no file that spells an answer in the same place gets another date by habit" (seed: u32) {
  var rng = random.new(seed)
  for _ in 0..30 {
    var archive = Archive.draw_visits(edit rng)
    for _ in 0..=rng.below(3) { archive.open_any(edit rng) }
    (rows, moves) = (archive.rows(), Survey(archive.files, archive.known, archive.settings).moves)
    for opened in rows.filter(row => archive.known.any(answer => answer.file == row.file)) {
      for row in rows.filter(row => row.basis is :habit and spells_answer_of(opened, row, moves)) {
        expect (row.file, row.date) == (row.file, opened.date)
      }
    }
  }
}

test "answers reach their visits as the ticket describes, and ask keeps its promises" (seed: u32) {
  var rng = random.new(seed)
  for _ in 0..15 {
    var archive = Archive.draw_visits(edit rng)
    for _ in 0..rng.below(4) { archive.open_any(edit rng) }
    archive.expect_stated_rows()
    while not archive.doubts().is_empty() {
      expect archive.keep_promises(edit rng) > 0
      archive.expect_stated_rows()
      archive.expect_one_date_in_each_folder()
    }
  }
}

test "among slips, each promise is exact, and the first is the best" (seed: u32) {
  var rng = random.new(seed)
  for _ in 0..15 {
    var archive = Archive.draw_visits(edit rng)
    slips = archive.rows().filter(row => dates_in(row, archive.settings.orders[""]).is_empty())
    archive.files.retain(file => slips.any(row => row.file == file.path))
    while not archive.doubts().is_empty() {
      play_round(edit archive, 100, edit rng)
      archive.open_any(edit rng)
    }
  }
}

test "no file is asked about beside one whose answer could settle it" (seed: u32) {
  var rng = random.new(seed)
  for _ in 0..15 {
    var archive = Archive.draw_visits(edit rng)
    for _ in 0..rng.below(3) { archive.open_any(edit rng) }
    asked = choose(Survey(archive.files, archive.known, archive.settings), 100)
    for question in asked {
      for date in question.dates {
        settled = archive.settled_by([Answer { file: question.file.path, date }])
        expect settled
            .filter(row => asked.any(each => each.file.path == row.file))
            .map(row => copy row.file)
          == [question.file.path]
      }
    }
  }
}
