// Records that are taken to share one habit, and what's known about that habit.
import time { Date }
import ./readings { Habit, is_valid }
import ./records { Record }

pub type Group {
  pub readonly records: List<Record>,
  pub readonly possible: List<Habit>,  // those that can read every name
}
  claim not @possible.is_empty()
  claim every record in @records {
    every habit in @possible { record.allows(habit) }
  }

// Lists the habits that can read every one of these names.
pub fn shared_habits(records: [Record]) -> List<Habit> {
  first = records.first() else return []
  first.habits().filter(habit => records.all(record => record.allows(habit)))
}

pub fn Group.new(take records: List<Record>) -> Group {
  require not shared_habits(records).is_empty()

  Group { possible: shared_habits(records), records }
}

// Returns the date of the record at this position, or none if it's still in doubt.
pub fn Group.date_of(self, at: Size) -> Date? {
  require at < @records.size

  spec record = @records[at]
  claim if result is some(date) {
    any reading in record.readings {
      reading.date == date and is_valid(reading, record.stamps, record.period)
    }
  }

  // A name that can be read only one way gets that date.
  claim every date: Date {
    if record.readings.all(reading => reading.date == date) { result == date }
  }

  @records[at].agreed_date(@possible)
}
