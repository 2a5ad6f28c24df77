// Compares the rows of drawn archives that have stated habits with a slow, plain model of the
// rules.
import random
import time { Date }
import ./archive { File }
import ./drawn_archives { Archive, dates_in }
import ./helpers { usual_period }
import ./index { Row }
import ./moves { Moves }
import ./promises { keep_promises, play_rounds }
import ./readings { Order, Stamp }
import ./survey { Settings, Survey }

fn Archive.order_for(self, path: Str) -> Order? {
  @settings.orders.get("{path.cut('/').0}/") else @settings.orders.get("")
}

fn stamps_of(row: Row, moves: Moves) -> List<Stamp> { moves.stamps_at(moves.source_of(row.file)) }

// Lists the positions at which a row spells this date, with the numbers there, as in "#1 3-4-11".
fn spellings_of(date: Date?, row: Row, moves: Moves) -> List<Text> {
  row.readings.filter(reading => reading.date == date).map(reading => {
    Stamp { first, second, third } = stamps_of(row, moves)[reading.habit.position]
    "#{reading.habit.position} {first.value}-{second.value}-{third.value}"
  })
}

// Returns whether a file is in an opened one's series, and spells its date with the same numbers at
// the same position.
fn spells_answer_of(opened: Row, row: Row, moves: Moves) -> Bool {
  row.series == opened.series
    and spellings_of(opened.date, row, moves)
      .any(spelling => spellings_of(opened.date, opened, moves).has(spelling))
}

// Works out each row from the rules in README.md and NOTES.md, and the row that the file has with
// no habit stated.
fn Archive.expect_stated_rows(self) {
  plain = Archive { ..self, settings: Settings { ..@settings, orders: Map() } }.rows()
  rows = Map.of(@rows(), row => (copy row.file, copy row))
  moves = Survey(@files, @known, @settings).moves
  opened = plain.filter(row => @known.any(answer => answer.file == row.file))
  for before in plain {
    (row, source) = (rows[before.file], moves.source_of(before.file))
    order = @order_for(row.file) else {
      expect row == before
      continue
    }

    if before.basis is :own_name | :answer | :impossible | :no_date {
      expect row == before
      continue
    }

    same_spelling = opened.filter(other => spells_answer_of(other, row, moves))
    against = same_spelling.filter(other => dates_in(other, order).all(date => date != other.date))
    fitting = dates_in(row, order)
    undecided = Row { ..before, date: none, basis: :undecided, still_possible: dates_in(row) }
    dated = Row { ..before, date: fitting.first(), basis: :habit, still_possible: [] }
    if not against.is_empty() {
      among = opened.filter(other => against.any(each => spells_answer_of(each, other, moves)))
      agree = among.all(other => other.date == among[0].date)
      expect row
        == match among.first_where(other => agree or moves.source_of(other.file) == source) {
          some(other) => Row { ..dated, date: other.date, basis: :neighbors }
          none => undecided
        }
    } else if fitting.size <= 1
        and (fitting.is_empty() or same_spelling.any(other => other.date != fitting[0])) {
      twin = same_spelling.first_where(other => stamps_of(other, moves) == stamps_of(row, moves))
      expect row == if twin is none { undecided } else { Row { ..dated, basis: :neighbors } }
    } else if fitting.size == 1 {
      expect row == dated
    } else if row.date is some(date) {
      expect fitting.has(date) and row.basis is :neighbors | :file_times
      expect row == Row { ..dated, date, basis: row.basis }
    } else {
      expect row.still_possible.all(date => fitting.has(date))
      expect row == Row { ..undecided, still_possible: row.still_possible }
    }
  }
}

test "stated habits give the rows that the model gives, and ask keeps its promises" (seed: u32) {
  uses_folders = each(false, true)
  var rng = random.new(seed)
  for _ in 0..5 {
    var archive = Archive.draw(edit rng)
    if uses_folders { archive = archive.in_folders() }
    archive.state_habits(edit rng)
    for _ in 0..=rng.below(4) {
      archive.expect_stated_rows()
      archive.open_any(edit rng)
    }

    play_rounds(edit archive, edit rng)
    archive.expect_stated_rows()
  }
}

test "stated habits are followed while answers move dates" (seed: u32) {
  var rng = random.new(seed)
  var archive = Archive.draw(edit rng)
  archive.add_moved_names(edit rng)
  archive.state_habits(edit rng)
  while not archive.doubts().is_empty() {
    archive.expect_stated_rows()
    expect keep_promises(edit archive, edit rng) > 0
  }
}

test "stated habits are followed in nested folders" (seed: u32) {
  var rng = random.new(seed)
  for _ in 0..20 {
    var archive = Archive.draw_nested(edit rng)
    archive.settings.orders[""] = Order.all[rng.below(3)]
    for _ in 0..2 {
      for _ in 0..=rng.below(4) { archive.answer_at_random(edit rng) }
      archive.expect_stated_rows()
      archive.expect_one_date_in_each_folder()
      _ = keep_promises(edit archive, edit rng)
    }
  }
}

test "answers reach the files that the model says, and ask keeps its promises" (seed: u32) {
  var rng = random.new(seed)
  for _ in 0..15 {
    var archive = Archive.draw_visits(edit rng)
    for _ in 0..rng.below(4) { archive.open_any(edit rng) }
    archive.expect_stated_rows()
    while not archive.doubts().is_empty() {
      expect keep_promises(edit archive, edit rng) > 0
      archive.expect_stated_rows()
      archive.expect_one_date_in_each_folder()
    }
  }
}

test "no file that spells an answer in the same place gets another date by habit" (seed: u32) {
  var rng = random.new(seed)
  for _ in 0..30 {
    var archive = Archive.draw_visits(edit rng)
    for _ in 0..=rng.below(3) { archive.open_any(edit rng) }
    (rows, moves) = (archive.rows(), Survey(archive.files, archive.known, archive.settings).moves)
    for opened in rows.filter(row => archive.known.any(answer => answer.file == row.file)) {
      for row in rows.filter(row => row.basis is :habit and spells_answer_of(opened, row, moves)) {
        expect (row.file, row.date) == (row.file, opened.date)
      }
    }
  }
}

// Numbers that can be a month, and one that can only be a day or a year.
const numbers = ["03", "04", "13"]

test "leaving out slips that were saved at other times changes no other row" (seed: u32) {
  var rng = random.new(seed)
  for _ in 0..20 {
    var archive = Archive { files: [], settings: Settings { period: usual_period() } }
    order = Order.all[rng.below(3)]
    archive.settings.orders[""] = order
    for at in 0..=rng.below(6) {
      [a, b, c, d] = List.filled_by(4, _ => numbers[rng.below(3)]) else panic("there are four")
      day = Date { year: 2011, month: 3 + rng.below(2), day: 4 }
      path = "{a}-{b}-11 to {c}-{d}-11 ({at})"
      archive.files.push(File { path, modified: day.start_of_day() + 25m * at })
    }

    slips = archive.rows().filter(row => dates_in(row, order).is_empty()).map(row => copy row.file)
    for at, edit file in archive.files {
      if slips.has(file.path) { file.modified += 2h * (at + 3) }
    }

    others = Archive { ..archive, files: archive.files.filter(file => not slips.has(file.path)) }
    expect archive.rows().filter(row => not slips.has(row.file)) == others.rows()
  }
}
