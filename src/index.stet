// The dated index, which has a row for each file.
import csv
import time { Date }
import ./evidence { habits_of, leaders }
import ./groups { Group }
import ./records { Record }
import ./survey { Survey }

// Why a file has its date, or has none.
pub table Basis | words: Str {
  own_name      | "name"
  answer        | "answer"
  neighbors     | "neighbors"
  rhythm        | "rhythm"
  file_times    | "file times"
  both_clues    | "rhythm and file times"
  undecided     | "undecided"
  impossible    | "impossible"
  no_date       | "no date"
}

pub data Row {
  date: Date? = none,
  file: Text,
  basis: Basis,
  still_possible: List<Date> = [],
  readings: Text = "",
  series: Text = "",
}

// Lists the dated files by date, and then the others.
pub fn rows(survey: Survey) -> List<Row> {
  var all = survey.unread.map(unread_row)
  for series in survey.series {
    for group in series.groups {
      for at in 0..group.records.size { all.push(row(series.title, group, at)) }
    }
  }

  all.sort_by(each => (each.date is none, (each.date?.day_number() else 0), each.file[..]))
  all
}

fn unread_row(record: Record) -> Row {
  claim result.date is none

  Row {
    file: record.file.path,
    basis: if record.stamps.is_empty() { :no_date } else { :impossible },
  }
}

fn row(series: Str, group: Group, at: Size) -> Row {
  require at < group.records.size

  // This carries the claims on `date_of` through to the row that's printed.
  claim result.file == group.records[at].file.path and result.date == group.date_of(at)

  record = group.records[at]
  date = group.date_of(at)
  Row {
    date,
    file: record.file.path,
    basis: if date is none { :undecided } else { basis_of_date(record, group) },
    still_possible: if date is none { record.dates_under(habits_of(group.remaining)) } else { [] },
    readings: readings_text(record),
    series,
  }
}

fn basis_of_date(record: Record, group: Group) -> Basis {
  if record.agreed_date(record.habits()) is not none { return :own_name }
  if record.answer is not none { return :answer }
  if record.agreed_date(habits_of(group.possible)) is not none { return :neighbors }

  // Only the clues that spoke against this record's other dates are named.
  date = record.agreed_date(habits_of(group.remaining))
  rivals = group.possible.filter(fit => record.date_under(fit.habit) != date)
  best = leaders(group.possible)
  by_rhythm = best.any(fit => rivals.any(rival => fit.evidence.has_better_rhythm(rival.evidence)))
  by_times = best.any(fit => rivals.any(rival => fit.evidence.has_better_times(rival.evidence)))
  if by_rhythm and by_times { return :both_clues }
  if by_rhythm { :rhythm } else { :file_times }
}

fn readings_text(record: Record) -> Text {
  record.readings.map(each => "{each.habit.code(record.stamps.size)} {each.date}").join(" | ")
}

pub fn as_csv(all: [Row]) -> Text {
  var sheet = csv.Writer.for_people(',', line_ending: :lf)
  sheet.write_row(["date", "file", "basis", "still_possible", "readings", "series"])
  for each in all {
    date = if each.date is some(known) { "{known}" } else { "" }
    still_possible = each.still_possible.map(day => "{day}").join(" | ")
    sheet.write_row([date, each.file, each.basis.words, still_possible, each.readings, each.series])
  }

  sheet.take_text()
}
