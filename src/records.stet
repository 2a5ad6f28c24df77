// A file, with every valid reading of its name, or of the folder's that stands in for it.
import time { Date }
import ./archive { File, name_of }
import ./names
import ./names/tokens { Place }
import ./readings { Habit, Numbers, Order, Period, Reading, Stamp, is_valid, readings_of }

pub type Record {
  pub readonly file: File,
  pub readonly folder: Text?,           // the one whose name is read in place of the file's
  pub readonly moved_to: List<Place>?,  // where the name is read, if an answer has moved its date
  pub readonly stamps: List<Stamp>,
  pub readonly period: Period,
  pub readonly readings: List<Reading>,
  pub readonly answer: Date? = none,
  pub readonly is_flattened: Bool = false,  // its modification time comes from a copy
}
  claim @stamps == names.stamps_in(name_of(@folder else @file.path), @moved_to)
  claim every reading in @readings { is_valid(reading, @stamps, @period) }
  claim every reading: Reading {
    if is_valid(reading, @stamps, @period) { @readings.has(reading) }
  }
  claim if @answer is some(date) { @has_reading(date) }

pub fn Record.new(
  take file: File,
  period: Period,
  take folder: Text? = none,
  take moved_to: List<Place>? = none,
) -> Record {
  claim result.file == file and result.period == period
  claim result.folder == folder and result.moved_to == moved_to
  claim result.answer is none and not result.is_flattened

  stamps = names.stamps_in(name_of(folder else file.path), moved_to)
  Record { readings: readings_of(stamps, period), file, folder, moved_to, stamps, period }
}

// Returns the path of the file or the folder whose name is read.
pub fn Record.source(self) -> Str { @folder else @file.path }

// Lists the habits that could have written this name.
pub fn Record.habits(self) -> List<Habit> { @readings.map(reading => reading.habit) }

pub fn Record.is_read_by(self, habit: Habit) -> Bool {
  @readings.any(reading => reading.habit == habit)
}

// Returns whether this habit can read the name, and gives the date that was found in the file.
pub fn Record.allows(self, habit: Habit) -> Bool {
  @is_read_by(habit) and (@answer is none or @agreed_date([habit]) == @answer)
}

pub fn Record.allows_order(self, order: Order) -> Bool {
  @readings.any(reading => reading.habit.order == order and @allows(reading.habit))
}

pub fn Record.spells_in(self, order: Order, date: Date) -> Bool {
  @readings.any(reading => reading.habit.order == order and reading.date == date)
}

// Returns the name's date in this order, if it has just one.
pub fn Record.date_in(self, order: Order) -> Date? {
  @agreed_date(@habits().filter(habit => habit.order == order))
}

pub fn Record.has_reading(self, date: Date) -> Bool {
  @readings.any(reading => reading.date == date)
}

// Returns whether the name's date was moved to a place that doesn't spell this answer.
pub fn Record.would_lose_a_place(self, answer: Date) -> Bool {
  places = @moved_to else return false
  spelling = @readings.filter(reading => reading.date == answer)
  Set.of(spelling.map(reading => reading.habit.position)).size < places.size
}

// Returns whether a place that was passed over, in the file's name or in the folder's that's read,
// spells a date that isn't among the readings.
pub fn Record.spells_another_date(self) -> Bool {
  var places = names.places_in(@file.name())
  if @folder is some(folder) { places += names.places_in(name_of(folder)) }
  stamps = places.map(((_, stamp)) => stamp)
  readings_of(stamps, @period).any(reading => not @has_reading(reading.date))
}

// Keeps the date that someone found in the file. Returns false if it isn't a reading of the name.
pub fn Record.confirm(edit self, date: Date) -> Bool {
  claim result == (old self).has_reading(date)
  claim self == Record { ..old self, answer: if result { date } else { old @answer } }

  is_reading = @has_reading(date)
  if is_reading { @answer = date }
  is_reading
}

pub fn Record.mark_flattened(edit self) { @is_flattened = true }

pub fn Record.date_under(self, habit: Habit) -> Date? {
  @readings.first_where(reading => reading.habit == habit)?.date
}

// Lists the different dates that these habits give.
pub fn Record.dates_under(self, habits: [Habit]) -> List<Date> {
  var dates = List<Date>()
  for reading in @readings {
    if habits.has(reading.habit) { dates.push_unique(reading.date) }
  }

  dates
}

// Returns the record's date, if all of these habits that can read its name agree on it.
pub fn Record.agreed_date(self, habits: [Habit]) -> Date? {
  claim if result is some(date) {
    any reading in @readings { reading.date == date and is_valid(reading, @stamps, @period) }
  }

  claim if result is some(date) {
    every reading in @readings {
      if habits.has(reading.habit) { reading.date == date }
    }
  }

  // It's only none if they read no date, or two different ones.
  claim result is not none or every one in @readings {
    not habits.has(one.habit)
      or any other in @readings { habits.has(other.habit) and other.date != one.date }
  }

  claim result is none or any reading in @readings { habits.has(reading.habit) }

  first = try @readings.first_where(reading => habits.has(reading.habit))
  is_agreed = @readings.all(reading => reading.date == first.date or not habits.has(reading.habit))
  if is_agreed { first.date } else { none }
}

// Lists the positions of the stamps that could be these names' date, which are those where one
// habit reads them all. If there's no such habit, none is ruled out. Answers play no part, so that
// an answer removes habits and never changes the evidence for the others.
pub fn date_positions(records: [Record]) -> List<Size> {
  first = records.first() else return []
  var positions = List<Size>()
  for habit in first.habits() {
    if records.all(record => record.is_read_by(habit)) { positions.push_unique(habit.position) }
  }

  if positions.is_empty() { List.filled_by(first.stamps.size, at => at) } else { positions }
}

// The numbers that the files of one visit share, however they're padded.
pub type VisitKey = List<Numbers>

pub fn Record.visit(self, positions: [Size]) -> VisitKey {
  positions.map(at => @stamps[at].numbers())
}

// The rest of this file is for the claims that follow each record on its way to the index.
pub spec fn count_at(records: [Record], path: Str) -> Int {
  records.count(record => record.file.path == path)
}

// Says that this is one of those records, though its time may since have been marked as flattened.
pub spec fn Record.comes_from(self, records: [Record]) -> Bool {
  any original in records {
    original.file == @file
      and original.period == @period
      and original.folder == @folder
      and original.moved_to == @moved_to
      and original.answer == @answer
  }
}

// Says that two files take their readings from one folder, whose name is read in one way.
pub spec fn Record.shares_folder(self, other: Record) -> Bool {
  @folder is not none
    and @folder == other.folder
    and @moved_to == other.moved_to
    and @period == other.period
}

// Says that no record was lost, repeated or altered, except for its order and that mark.
pub spec fn are_same_files(after: [Record], before: [Record]) -> Bool {
  (every path: Text { count_at(after, path) == count_at(before, path) })
    and every record in after { record.comes_from(before) }
}
