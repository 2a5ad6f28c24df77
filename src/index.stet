// The dated index, which has a row for each file.
import csv
import time { Date }
import ./answers { Answer }
import ./archive { File, name_of }
import ./evidence { habits_of, leaders }
import ./groups { Group, Standing }
import ./moves { Moves, likeness_of, may_move }
import ./names { stamps_in }
import ./readings { Order, Reading, is_valid }
import ./records { Record }
import ./series { Series, count_in, respects_answers }
import ./slips { spells_answer_of }
import ./stated { order_for }
import ./survey { Settings, Survey }

// Why a file has its date, or has none.
pub table Basis | words: Str {
  own_name      | "name"
  answer        | "answer"
  habit         | "habit"
  neighbors     | "neighbors"
  rhythm        | "rhythm"
  file_times    | "file times"
  both_clues    | "rhythm and file times"
  undecided     | "undecided"
  impossible    | "impossible"
  no_date       | "no date"
}

pub data Row {
  date: Date? = none,
  file: Text,
  basis: Basis,
  still_possible: List<Date> = [],
  readings: List<Reading> = [],
  stamp_count: Size = 0,
  series: Text = "",
}

// Surveys the files, and returns their index. Its claims are the rules as a user sees them.
pub fn of(files: [File], known: [Answer], settings: Settings) -> List<Row> {
  claim succeeds or not known.is_empty() or not settings.orders.is_empty()

  // Each file has one row, and there are no others.
  claim if succeeds {
    every path: Text {
      rows_for(result, path) == files.count(file => file.path == path)
    }
  }

  // A row lists just the valid readings of the name that its file takes them from, where the
  // answers put its date.
  claim if succeeds {
    Moves(known, settings.period, settings.reads_folders) returns moves and every each in result {
      if moves.source_of(each.file) returns source {
        every reading: Reading {
          each.readings.has(reading)
            == is_valid(reading, stamps_in(name_of(source), moves.of(source)), settings.period)
        }
      }
    }
  }

  // An answer changes no reading of a name that isn't alike to its file's, or to a folder's
  // that's read above it.
  claim if succeeds {
    Moves(known, settings.period, settings.reads_folders) returns moves and every each in result {
      if moves.source_of(each.file) returns source and every answer in known {
        not may_move(answer, likeness_of(source), settings.reads_folders)
      } {
        every reading: Reading {
          each.readings.has(reading)
            == is_valid(reading, stamps_in(name_of(source)), settings.period)
        }
      }
    }
  }

  claim if succeeds {
    every each in result { keeps_to_its_readings(each) }
  }

  // A file that someone has opened has the date that they found.
  claim if succeeds {
    every each in result {
      every answer in known {
        if answer.file == each.file { each.date == answer.date }
      }
    }
  }

  claim if succeeds {
    every each in result { keeps_to_order(each, order_for(each.file, settings.orders)) }
  }

  rows(Survey(files, known, settings))
}

// A file below no stated folder has the same row as if no habit were stated at all.
pub proof fn other_rows_are_unchanged(files: [File], known: [Answer], settings: Settings) {
  spec plain = Settings { ..settings, orders: Map() }
  claim if of(files, known, settings) returns with_habits
      and of(files, known, plain) returns without {
    every each in with_habits {
      order_for(each.file, settings.orders) is not none or without.has(each)
    }
  }

  survey.other_series_are_unchanged(files, known, settings)
}

// Once a file is answered, no file of its series that spells that date with the same numbers at the
// same position gets another date by habit.
pub proof fn habit_overrules_no_answer(survey: Survey, series: Series, group: Group, at: Size) {
  require survey.series.has(series), series.groups.has(group), at < group.records.size

  claim if row(series.title, group, at) returns shown and shown.basis is :habit {
    every other in series.groups {
      every opened in other.records {
        if spells_answer_of(opened, group.records[at]) { shown.date == opened.answer }
      }
    }
  }

  prove respects_answers(series)

  shown = row(series.title, group, at)
  if shown.basis is not :habit { return }
  :fitting(order) = group.standing else return
  prove any only in group.records[at].readings {
    slips.is_only_date(only, order, group.records[at]) and shown.date == only.date
  }
}

spec fn rows_for(all: [Row], path: Str) -> Int { all.count(each => each.file == path) }

// A row's date is one of its readings, and a name that can be read only one way has that date.
spec fn keeps_to_its_readings(shown: Row) -> Bool {
  match shown.date {
    some(date) => any reading in shown.readings { reading.date == date }
    none => shown.readings.is_empty()
      or any reading in shown.readings { reading.date != shown.readings[0].date }
  }
}

// A date with the basis `habit` is the file's only one in the order that's stated for it, and no
// clue gives a file a date that isn't in that order.
spec fn keeps_to_order(shown: Row, stated: Order?) -> Bool {
  order = stated else return shown.basis is not :habit
  is_in_order = any reading in shown.readings {
    reading.habit.order == order and reading.date == shown.date
  }

  match shown.basis {
    :habit => is_in_order and every reading in shown.readings {
      reading.habit.order != order or reading.date == shown.date
    }
    :rhythm | :file_times | :both_clues => is_in_order
    else => true
  }
}

spec fn shows(shown: Row, record: Record) -> Bool {
  shown.file == record.file.path
    and shown.readings == record.readings
    and (record.answer is none or shown.date == record.answer)
    and keeps_to_its_readings(shown)
}

spec fn keeps_to_standing(shown: Row, standing: Standing) -> Bool {
  match standing {
    :unstated => shown.basis is not :habit
    :fitting(order) => keeps_to_order(shown, order)
    :slips(_) => shown.basis is :own_name | :answer | :neighbors | :undecided
  }
}

spec fn shows_one_of(shown: Row, series: Series) -> Bool {
  any group in series.groups {
    any record in group.records {
      shows(shown, record) and keeps_to_standing(shown, group.standing)
    }
  }
}

// Lists the dated files by date, and then the others.
pub fn rows(survey: Survey) -> List<Row> {
  claim every path: Text { rows_for(result, path) == survey.count_at(path) }
  claim every each in result {
    (each.basis is :no_date | :impossible and any record in survey.unread { shows(each, record) })
      or any series in survey.series { shows_one_of(each, series) }
  }

  // A row depends only on its own record or series.
  claim every each in result {
    (any record in survey.unread { unread_row(record) == each })
      or any series in survey.series { is_row_of(each, series) }
  }

  claim every record in survey.unread { result.has(unread_row(record)) }
  claim every series in survey.series {
    every each: Row {
      if is_row_of(each, series) { result.has(each) }
    }
  }

  var all = survey.unread.map(unread_row)
  for series in survey.series { add_rows(edit all, series) }
  all.sort_by(each => (each.date is none, (each.date?.day_number() else 0), each.file[..]))
  all
}

spec fn is_row_of(shown: Row, series: Series) -> Bool {
  any group in series.groups {
    any at in 0..group.records.size {
      row(series.title, group, at) returns _ and row(series.title, group, at) == shown
    }
  }
}

fn add_rows(edit all: List<Row>, series: Series) {
  claim every path: Text {
    rows_for(all, path) == rows_for(old all, path) + count_in(series.groups, path)
  }

  claim every each in all { (old all).has(each) or shows_one_of(each, series) }
  claim every each: Row {
    all.has(each) == ((old all).has(each) or is_row_of(each, series))
  }

  for group in series.groups {
    for at in 0..group.records.size { all.push(row(series.title, group, at)) }
  }
}

fn unread_row(record: Record) -> Row {
  claim result.file == record.file.path and result.date is none
  claim if record.readings.is_empty() { shows(result, record) }

  Row {
    file: record.file.path,
    basis: if record.stamps.is_empty() { :no_date } else { :impossible },
  }
}

fn row(series: Str, group: Group, at: Size) -> Row {
  require at < group.records.size

  // This carries the claims on `date_of` through to the row that's printed.
  claim shows(result, group.records[at]) and result.date == group.date_of(at)
  claim keeps_to_standing(result, group.standing)

  record = group.records[at]
  date = group.date_of(at)
  prove date == record.agreed_date(habits_of(group.remaining))
  prove if date is not none {
    any reading in record.readings {
      group.standing.admits(reading.habit, record) and reading.date == date
    }
  }

  Row {
    date,
    file: record.file.path,
    basis: if date is none { :undecided } else { basis_of_date(record, group) },
    still_possible: if date is none { record.dates_under(habits_of(group.remaining)) } else { [] },
    readings: record.readings,
    stamp_count: record.stamps.size,
    series,
  }
}

fn basis_of_date(record: Record, group: Group) -> Basis {
  claim if result is :habit {
    group.standing is :fitting(order) and every one in record.readings {
      every other in record.readings {
        if one.habit.order == order and other.habit.order == order { one.date == other.date }
      }
    }
  }

  claim if record.agreed_date(habits_of(group.possible)) is not none {
    result is :own_name | :answer | :habit | :neighbors
  }

  if record.agreed_date(record.habits()) is not none { return :own_name }
  if record.answer is not none { return :answer }
  if group.standing is :fitting(order) and record.date_in(order) is not none { return :habit }
  if record.agreed_date(habits_of(group.possible)) is not none { return :neighbors }

  // Only the clues that spoke against this record's other dates are named.
  date = record.agreed_date(habits_of(group.remaining))
  rivals = group.possible.filter(fit => record.date_under(fit.habit) != date)
  best = leaders(group.possible)
  by_rhythm = best.any(fit => rivals.any(rival => fit.evidence.has_better_rhythm(rival.evidence)))
  by_times = best.any(fit => rivals.any(rival => fit.evidence.has_better_times(rival.evidence)))
  if by_rhythm and by_times { return :both_clues }
  if by_rhythm { :rhythm } else { :file_times }
}

fn Row.readings_text(self) -> Text {
  @readings.map(each => "{each.habit.code(@stamp_count)} {each.date}").join(" | ")
}

pub fn as_csv(all: [Row]) -> Text {
  var sheet = csv.Writer.for_people(',', line_ending: :lf)
  sheet.write_row(["date", "file", "basis", "still_possible", "readings", "series"])
  for each in all {
    date = if each.date is some(known) { "{known}" } else { "" }
    still_possible = each.still_possible.map(day => "{day}").join(" | ")
    sheet.write_row([
      date,
      each.file,
      each.basis.words,
      still_possible,
      each.readings_text(),
      each.series,
    ])
  }

  sheet.take_text()
}
