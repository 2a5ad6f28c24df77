// An archive that a test can survey and answer for, and the ways to draw one.
import random { Rng }
import time { Date }
import ./answers { Answer }
import ./archive { File }
import ./helpers { name_for, on, usual_period }
import ./index { Row }
import ./names
import ./patterns { Grouping }
import ./readings { Order, readings_of }
import ./rhythm { Days }
import ./survey { Settings, Survey }

pub data Archive { files: List<File>, settings: Settings, known: List<Answer> = [] }

// Returns the index, as it would be with these answers too.
pub fn Archive.rows(self, more: [Answer] = []) -> List<Row> {
  index.of(@files, @known + more, @settings)
}

pub fn Archive.doubts(self) -> List<Row> { @rows().filter(row => row.basis is :undecided) }

// Lists the doubtful files that these answers would give a date.
pub fn Archive.settled_by(self, more: [Answer]) -> List<Row> {
  dated = Set.of(@rows(more).filter(row => row.date is not none).map(row => copy row.file))
  @doubts().filter(doubt => dated.has(doubt.file))
}

// Tries each answer for real, and returns the fewest doubts that one settles.
pub fn Archive.worst_case(self, doubt: Row) -> Int {
  counts = doubt.still_possible.map(date => @settled_by([Answer { file: doubt.file, date }]).size)
  counts.min() else panic("a doubt has dates")
}

pub fn Archive.expect_one_date_in_each_folder(self) {
  moves = Survey(@files, @known, @settings).moves
  var dates = Map<Text, Date?>()
  for row in @rows() {
    expect dates.get_or_insert(moves.source_of(row.file), row.date) == row.date
  }
}

// Returns the name that has a drawn file's date, which is its visit's folder's if it's in one.
fn Archive.source_of(self, path: Str) -> Text {
  if @settings.reads_folders { path.replace("/IMG_(", "/DCIM/").cut_text("/DCIM/").0 } else { path }
}

// Someone opens a file that wasn't asked for, and may find any of its readings there. That can
// overrule a clue, or make a series mixed.
pub fn Archive.open_any(edit self, edit rng: Rng) {
  row = rng.choice(@rows()) else return
  reading = rng.choice(row.readings) else return
  if @known.all(answer => @source_of(answer.file) != @source_of(row.file)) {
    @known.push(Answer { file: row.file, date: reading.date })
  }
}

// Someone opens a file, and finds a date that's anywhere in its path. It's kept unless it stops the
// run.
pub fn Archive.answer_at_random(edit self, edit rng: Rng) {
  file = @files[rng.below(@files.size)].path
  places = file.split('/').list().flat_map(name => names.places_in(name))
  spelled = readings_of(places.map(((_, stamp)) => stamp), usual_period())
  reading = rng.choice(spelled) else return
  answer = Answer { file, date: reading.date }
  _ = @rows([answer]) catch _ { return }
  @known.push(answer)
}

const intervals: List<Days> = [1, 7, 31, 365]

// A sheet has to carry these to a spreadsheet and back.
const folders = ["ann/", "=bo; \"cy\", di/", " e\n/", "'+f/"]
const labels = ["", "", "t7 ", "t8 ", "t_11_"]

// Adds one person's visits. They start where a day, a month and a year can pass for each other, and
// some files were saved near a wrong reading, so that the clues often disagree.
fn add_visits(edit files: List<File>, edit rng: Rng) {
  prefix = folders[rng.below(folders.size)] + labels[rng.below(labels.size)]
  (order, has_full_year) = (Order.all[rng.below(3)], rng.below(4) == 0)
  interval = intervals[rng.below(intervals.size)]
  first = Date { year: 2004 + rng.below(3), month: 4 + rng.below(3), day: 4 + rng.below(3) }
  for visit in 0..=rng.below(6) {
    date = Date.from_day_number(first.day_number() + interval * visit)
    name = name_for(date, order, has_full_year).replace("-", "_")
    saved_on = match rng.below(4) {
      0 => date
      1 => Date.of(date.year, date.day, date.month) else date
      2 => Date.of(2000 + date.day, date.month, date.year % 100) else date
      else => on("2026-12-25")
    }

    for _ in 0..=rng.below(4) / 3 {
      files.push(File { path: "{prefix}{name} ({files.size})", modified: saved_on.start_of_day() })
    }
  }
}

// A few volunteers, whose files have their dates in their own names.
pub fn Archive.draw(edit rng: Rng) -> Archive {
  var files = List<File>()
  for _ in 0..=rng.below(4) { add_visits(edit files, edit rng) }
  settings = Settings {
    period: usual_period(),
    grouping: Grouping.all[rng.below(2)],
    usual_interval: intervals.get(rng.below(2 * intervals.size)),
  }

  Archive { files, settings }
}

// Puts each file in a folder of its name. The files of one visit are then in one folder.
pub fn Archive.in_folders(self) -> Archive {
  files = @files.map(file => File {
    ..file,
    path: file.path.replace(" (", if file.path.size % 2 == 0 { "/IMG_(" } else { "/DCIM/(" }),
  })

  Archive { files, settings: Settings { ..@settings, reads_folders: true } }
}

// States orders for the top and the volunteers' folders, whatever order their names really have.
pub fn Archive.state_habits(edit self, edit rng: Rng) {
  if rng.below(3) == 0 { @settings.orders[""] = Order.all[rng.below(3)] }
  for folder in folders {
    if rng.below(2) == 0 { @settings.orders[folder] = Order.all[rng.below(3)] }
  }
}

// Each layout has a name whose answer is spelled in two places that the first guess passes over.
const doubled = [
  ("t1 ##_##", "t1 000403_000403", "2000-04-03"),
  ("IMG_##_IMG_##", "IMG_030411_IMG_030411", "2011-04-03"),
  ("t_7_#_#_#_#_30", "t_7_03_04_11_03_30", "2003-04-11"),
]

// Adds names in one layout, where # is two digits and ## is six, and the answer that moves them.
pub fn Archive.add_moved_names(edit self, edit rng: Rng) {
  (layout, opened, date) = doubled[rng.below(doubled.size)]
  folder = folders[rng.below(2)]
  @known.push(Answer { file: "{folder}{opened}", date: on(date) })
  var paths = Set<Text>()
  paths.add("{folder}{opened}")
  for _ in 0..rng.below(10) {
    var path = "{folder}"
    for c in layout.replace("##", "###").replace("1", "{1 + rng.below(2)}").chars {
      path.add(if c is '#' { (3 + rng.below(3)).zero_pad(2) } else { "{c}" })
    }

    // A name that isn't alike to them may still be in their series.
    paths.add(
      if rng.below(5) == 0 { path.replace("t_7_", "t 7 ").replace("_30", "") } else { path }
    )
  }

  for path in paths {
    saved_on = Date { year: 2003 + rng.below(3), month: 3 + rng.below(3), day: 5 }
    @files.push(File { path, modified: saved_on.start_of_day() })
  }
}

// Names with a date, a passed-over one or none. Each # is a number, and each % six digits or one.
const folder_layouts = ["a", "#-#-# (#)", "t#-#-#-#", "t_#_#_#_#_#_30", "IMG_%_IMG_%_x%"]
const file_layouts = ["a%", "t#-#-#-#", "IMG_%", "IMG_%_%", "IMG_%_%_x%"]

// The numbers are few, so that the names on one path often spell the same date.
fn draw_name(layout: Str, edit rng: Rng) -> Text {
  var name = ""
  for c in layout.chars {
    match c {
      '#' => name.add(if rng.below(12) == 0 { "100" } else { "0{3 + rng.below(2)}" })
      '%' => name.add(["7", "030404", "040303", "030303"][rng.below(4)])
      else => name.push_char(c)
    }
  }

  name
}

// Files in one or two levels of folders. The names at one level are mostly alike.
pub fn Archive.draw_nested(edit rng: Rng) -> Archive {
  var parents: List<Text> = [""]
  for _ in 0..=rng.below(2) {
    layout = folder_layouts[rng.below(folder_layouts.size)]
    parents = parents.flat_map(
      parent => List.filled_by(1 + rng.below(3), _ => "{parent}{draw_name(layout, edit rng)}/")
    )
  }

  layout = file_layouts[rng.below(file_layouts.size)]
  var paths = Set<Text>()
  for parent in parents {
    for _ in 0..=rng.below(4) {
      paths.add(parent + draw_name(if rng.below(3) == 0 { "b#" } else { layout }, edit rng))
    }
  }

  // Some are empty, so that `ask` doesn't always choose a folder's first.
  files = paths.map(path => File {
    path,
    modified: Date { year: 2003 + rng.below(20), month: 3 + rng.below(2), day: 5 }.start_of_day(),
    is_empty: rng.below(3) == 0,
  })

  grouping = Grouping.all[rng.below(2)]
  Archive { files, settings: Settings { period: usual_period(), grouping, reads_folders: true } }
}

// Each # is one of a few numbers, so that names often have some of theirs in common.
const visit_layouts = ["#-#-#", "#-#-#-#", "t_#_#_#_#_#", "#_#_2011_#_#", "#-#-11 to #-#-11"]

// One person's files or folders, with counters and times of day, and not always with leading zeros.
pub fn Archive.draw_visits(edit rng: Rng) -> Archive {
  (layout, reads_folders) = (visit_layouts[rng.below(visit_layouts.size)], rng.below(3) == 0)
  var values = List.filled_by(layout.count("#"), _ => 13), files = List<File>()
  for at in 0..=rng.below(10) {
    var name = "{layout}"
    for edit value in values {
      if rng.below(if at == 0 { 1 } else { 4 }) == 0 { value = [3, 4, 11, 13][rng.below(4)] }
      (start, rest) = name.cut('#')
      name = "{start}{value.zero_pad(if rng.below(5) == 0 { 1 } else { 2 })}{rest else ""}"
    }

    day = Date { year: 2011, month: 3 + rng.below(2), day: 4 }
    files.push(File { path: "{name} ({at})", modified: day.start_of_day() + 40m * at })
  }

  settings = Settings {
    period: usual_period(),
    grouping: Grouping.all[rng.below(2)],
    orders: Map.of_pairs([("", Order.all[rng.below(3)])]),
  }

  archive = Archive { files, settings }
  if reads_folders { archive.in_folders() } else { archive }
}

// Lists a row's different dates, or just those in one order.
pub fn dates_in(row: Row, order: Order? = none) -> List<Date> {
  readings = row.readings.filter(reading => order is none or reading.habit.order == order)
  Set.of(readings.map(reading => reading.date)).keys()
}
