// Helpers that several modules' tests share.
import time { Date }
import ./answers { Answer }
import ./archive { File }
import ./index
import ./readings { Order, Period }
import ./survey { Settings, Survey }

pub fn on(text: Str) -> Date { Date.parse(text) else panic("the test names a real date") }

pub fn usual_period() -> Period { Period { from: on("1950-01-01"), until: on("2027-01-09") } }

// Files that were all copied at one moment, long after they were made.
pub fn copied(paths: [Str]) -> List<File> {
  paths.map(path => File { path, modified: on("2026-12-25").start_of_day() })
}

// A file that was last saved at a time such as 2011-04-03T12:00, in UTC.
pub fn saved(path: Str, minute: Str) -> File {
  File { path, modified: time.parse("{minute}:00Z") else panic("the test names a real time") }
}

pub fn answer(file: Str, date: Str) -> Answer { Answer { file, date: on(date) } }

pub fn usual_settings() -> Settings { Settings { period: usual_period() } }

pub fn folder_dates() -> Settings { Settings { ..usual_settings(), reads_folders: true } }

// States one order for the whole archive.
pub fn stating(order: Order) -> Settings {
  Settings { ..usual_settings(), orders: Map.of_pairs([("", order)]) }
}

pub fn survey_of(files: [File], known: [Answer] = []) -> Survey {
  Survey(files, known, usual_settings())
}

pub fn survey_with_folders(files: [File], known: [Answer] = []) -> Survey {
  Survey(files, known, folder_dates())
}

pub fn survey_with_habit(order: Order, files: [File], known: [Answer] = []) -> Survey {
  Survey(files, known, stating(order))
}

// Returns what the index says of one file, as in "2011-04-03 by neighbors".
pub fn verdict(survey: Survey, path: Str) -> Text {
  rows = index.rows(survey)
  row = rows.first_where(each => each.file == path) else panic("every file has a row")
  if row.date is some(date) { return "{date} by {row.basis.words}" }
  if row.basis is :undecided {
    row.still_possible.map(date => "{date}").join(" or ")
  } else {
    row.basis.words
  }
}

pub fn verdict_on_first(
  files: [File],
  settings: Settings = usual_settings(),
  known: [Answer] = [],
) -> Text {
  verdict(Survey(files, known, settings), files[0].path)
}

// The same, for names whose files' times say nothing.
pub fn first_among(
  paths: [Str],
  settings: Settings = usual_settings(),
  known: [Answer] = [],
) -> Text {
  verdict_on_first(copied(paths), settings, known)
}

pub fn name_for(date: Date, order: Order, has_full_year: Bool) -> Text {
  year = if has_full_year { "{date.year}" } else { (date.year % 100).zero_pad(2) }
  (month, day) = (date.month.zero_pad(2), date.day.zero_pad(2))
  match order {
    :day_first => "{day}-{month}-{year}"
    :month_first => "{month}-{day}-{year}"
    :year_first => "{year}-{month}-{day}"
  }
}
