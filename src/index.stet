// The dated index, which has a row for each file.
import csv
import time { Date }
import ./records { Record }

// Why a file has its date, or has none.
pub table Basis | words: Str {
  own_name      | "name"
  undecided     | "undecided"
  impossible    | "impossible"
  no_date       | "no date"
}

pub data Row { date: Date?, file: Text, basis: Basis, readings: Text }

// Lists the dated files by date, and then the others.
pub fn rows(records: [Record]) -> List<Row> {
  var all = records.map(row)
  all.sort_by(each => (each.date is none, each.date?.day_number() else 0, each.file[..]))
  all
}

fn row(record: Record) -> Row {
  date = record.agreed_date(record.habits())
  basis: Basis = if date is not none {
    :own_name
  } else if record.stamps.is_empty() {
    :no_date
  } else if record.readings.is_empty() {
    :impossible
  } else {
    :undecided
  }

  Row { date, file: record.file.path, basis, readings: readings_text(record) }
}

fn readings_text(record: Record) -> Text {
  record.readings.map(each => "{each.habit.code(record.stamps.size)} {each.date}").join(" | ")
}

pub fn as_csv(all: [Row]) -> Text {
  var sheet = csv.Writer.for_people(',', line_ending: :lf)
  sheet.write_row(["date", "file", "basis", "readings"])
  for each in all {
    date = if each.date is some(known) { "{known}" } else { "" }
    sheet.write_row([date, each.file, each.basis.words, each.readings])
  }

  sheet.take_text()
}
