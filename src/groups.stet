// Records that are taken to share one habit, and what's known about that habit.
import time { Date }
import ./evidence { Evidence, Fit, habits_of, narrow }
import ./file_times { Support }
import ./readings { Habit, Order, is_valid }
import ./records { Record, date_positions }
import ./rhythm { Days, Rhythm }
import ./slips { Slip }

// How records stand to the order that's stated for them.
pub type Standing = unstated | fitting(Order) | slips(Slip)

pub fn Standing.admits(self, habit: Habit, record: Record) -> Bool {
  match self {
    :fitting(order) => habit.order == order
    :slips(:settled(date)) => record.agreed_date([habit]) == date
    else => true
  }
}

pub spec fn Standing.suits(self, stated: Order?) -> Bool {
  match self {
    :unstated => stated is none
    :fitting(order) => stated == order
    :slips(_) => stated is not none
  }
}

pub type Group {
  pub readonly standing: Standing,
  pub readonly records: List<Record>,
  pub readonly possible: List<Fit>,   // the habits that the standing, names and answers allow
  pub readonly remaining: List<Fit>,  // those of them that the clues leave in question
}
  claim not @remaining.is_empty()
  claim if @standing is :slips(_) { @remaining == @possible }
  claim every fit in @remaining { @possible.has(fit) }
  claim every record in @records {
    every fit in @possible {
      @standing.admits(fit.habit, record) and record.allows(fit.habit)
    }
  }
  claim every fit in @possible {
    fit.evidence.times == Support.of(@records, fit.habit, date_positions(@records))
  }
  claim every fit in @possible {
    @remaining.has(fit) or any rival in @possible { rival.evidence.beats(fit.evidence) }
  }
  claim every kept in @remaining {
    every fit in @possible {
      if fit.evidence == kept.evidence { @remaining.has(fit) }
    }
  }

// Lists the habits that all of these records allow, and that their standing admits.
pub fn shared_habits(records: [Record], standing: Standing) -> List<Habit> {
  claim every habit: Habit {
    result.has(habit)
      == (not records.is_empty()
        and records.all(record => standing.admits(habit, record) and record.allows(habit)))
  }

  first = records.first() else return []
  first.habits()
    .filter(habit => records.all(record => standing.admits(habit, record) and record.allows(habit)))
}

pub fn Group.new(take records: List<Record>, standing: Standing, usual_interval: Days?) -> Group {
  claim result.records == records and result.standing == standing

  // Only a name, an answer or a stated order can make a habit impossible.
  claim every habit: Habit {
    if result.records.all(record => standing.admits(habit, record) and record.allows(habit)) {
      habits_of(result.possible).has(habit)
    }
  }

  habits = shared_habits(records, standing)
  if habits.is_empty() { panic("a group's records share a habit") }

  // A counter that's mistaken for part of the date has a steadier rhythm than any visitor.
  positions = date_positions(records)
  has_rhythm = positions.size == 1
  possible = habits.map(habit => {
    dates = records.filter_map(record => record.date_under(habit))
    rhythm: Rhythm? = if has_rhythm { Rhythm.of(dates, usual_interval) } else { none }
    Fit { habit, evidence: Evidence { rhythm, times: Support.of(records, habit, positions) } }
  })

  // A slip is looked at, and never guessed.
  remaining = if standing is :slips(_) { copy possible } else { narrow(possible) }
  Group { standing, remaining, possible, records }
}

pub fn Group.has_doubts(self) -> Bool {
  remaining = habits_of(@remaining)
  @records.any(record => record.agreed_date(remaining) is none)
}

// Returns the date of the record at this position, or none if it's still in doubt.
pub fn Group.date_of(self, at: Size) -> Date? {
  require at < @records.size

  spec record = @records[at]
  claim if result is some(date) {
    any reading in record.readings {
      reading.date == date and is_valid(reading, record.stamps, record.period)
    }
  }

  // A name that can be read only one way gets that date.
  claim every date: Date {
    if record.readings.all(reading => reading.date == date) { result == date }
  }

  // So does a file that someone has opened.
  claim if record.answer is not none { result == record.answer }

  // A date is never given while a habit that fits as well as a remaining one gives another.
  claim if result is some(date) {
    every kept in @remaining {
      every rival in @possible {
        every reading in record.readings {
          if rival.evidence == kept.evidence and reading.habit == rival.habit {
            reading.date == date
          }
        }
      }
    }
  }

  prove every fit in @remaining { record.allows(fit.habit) }
  prove if record.answer is some(date) {
    every reading in record.readings {
      if habits_of(@remaining).has(reading.habit) { reading.date == date }
    }
  }

  prove any reading in record.readings { habits_of(@remaining).has(reading.habit) }
  @records[at].agreed_date(habits_of(@remaining))
}

// The files that take their readings from one folder all get the same date, or all stay undecided.
// `Survey` claims that they're all in one group.
pub proof fn one_date_for_a_folder(group: Group, first: Size, second: Size) {
  require first < group.records.size, second < group.records.size
  require group.records[first].shares_folder(group.records[second])

  claim group.date_of(first) == group.date_of(second)

  (one, other) = (group.records[first], group.records[second])
  habits = habits_of(group.remaining)
  prove every reading in one.readings { other.readings.has(reading) }
  prove every reading in other.readings { one.readings.has(reading) }
  prove if one.agreed_date(habits) is some(date) { other.agreed_date(habits) == date }
  prove if other.agreed_date(habits) is some(date) { one.agreed_date(habits) == date }
}
