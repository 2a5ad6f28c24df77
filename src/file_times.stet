// What modification times say about dates, once those that came from copying are set aside.
import time { Date }
import ./readings { Habit }
import ./records { Record, VisitKey, are_same_files }

// A record is saved soon after its visit. Times are read in UTC, where that can be the day before.
const days_before_visit = 1
const days_after_visit = 14

// The longest pause within one copy by a program, and within one sitting by a person.
const copying_pause = 1m
const sitting_pause = 1h

// Of the visits that have a usable time, how many were saved soon after the date that a habit
// gives.
pub data Support { visits: Size, supported: Size } where @supported <= @visits

// Many files of one visit count once, so that a card full of pictures can't outvote other visits.
pub fn Support.of(records: [Record], habit: Habit, positions: [Size]) -> Support {
  // A flattened time is in neither count, whatever other times are beside it.
  claim result.visits == count_distinct(usable_visits(records, positions))
  claim result.supported == count_distinct(supported_visits(records, habit, positions))

  var visits = Set<VisitKey>(), supported = Set<VisitKey>()
  for at, record in records {
    invariant holds_just(visits, usable_visits(records[..at], positions))
    invariant holds_just(supported, supported_visits(records[..at], habit, positions))

    prove supported_visits(records[..at + 1], habit, positions)
      == supported_visits(records[..at], habit, positions)
        + if not record.is_flattened and supports(record, habit) {
          [record.visit(positions)]
        } else {
          []
        }

    if record.is_flattened { continue }
    prove supports(record, habit)
      == (record.date_under(habit) is some(day) and was_saved_near(record, day))
    visits.add(record.visit(positions))
    if record.date_under(habit) is some(date) and was_saved_near(record, date) {
      supported.add(record.visit(positions))
    }
  }

  Support { visits: visits.size, supported: supported.size }
}

pub spec fn usable_visits(records: [Record], positions: [Size]) -> [VisitKey] {
  records.filter(record => not record.is_flattened).map(record => record.visit(positions))
}

pub spec fn supported_visits(records: [Record], habit: Habit, positions: [Size]) -> [VisitKey] {
  records
    .filter(record => not record.is_flattened and supports(record, habit))
    .map(record => record.visit(positions))
}

pub spec fn supports(record: Record, habit: Habit) -> Bool {
  record.date_under(habit) is some(date)
    and -1 <= time.date(record.file.modified).day_number() - date.day_number() <= 14
}

pub spec fn count_distinct(visits: [VisitKey]) -> Int {
  last = visits.last() else return 0
  earlier = visits[..visits.size - 1]
  count_distinct(earlier) + Int(not earlier.has(last))
}

spec fn holds_just(set: Set<VisitKey>, visits: [VisitKey]) -> Bool {
  set.size == count_distinct(visits)
    and every visit: VisitKey { set.has(visit) == visits.has(visit) }
}

// Leaving the flattened files out altogether gives the same score.
pub proof fn flattened_times_count_for_nothing(
  records: [Record],
  others: [Record],
  habit: Habit,
  positions: [Size],
) {
  require others == records.filter(record => not record.is_flattened)

  claim if Support.of(records, habit, positions) returns with_them {
    if Support.of(others, habit, positions) returns without_them { with_them == without_them }
  }

  same_supported_visits(records, habit, positions)
}

proof fn same_supported_visits(records: [Record], habit: Habit, positions: [Size]) {
  claim supported_visits(records.filter(record => not record.is_flattened), habit, positions)
    == supported_visits(records, habit, positions)

  if not records.is_empty() {
    same_supported_visits(records[..records.size - 1], habit, positions)
  }
}

// A habit has to leave fewer than half as many times unexplained as the other does.
pub fn Support.is_clearly_better(self, other: Support) -> Bool {
  claim if self == other { not result }

  2 * (@visits - @supported) < other.visits - other.supported
}

fn was_saved_near(record: Record, date: Date) -> Bool {
  -days_before_visit <= time.days_between(date, time.date(record.file.modified)) <= days_after_visit
}

// Across the archive, files that were written in one burst were copied if any of them is far from
// every reading of its name. The others may be near one by chance, however many they are.
pub fn mark_copies(edit records: [Record]) {
  claim are_same_files(records, old records)

  mark_bursts(edit records, copying_pause, burst => burst.any(is_far_from_readings))
}

// Within a series, files of different visits that were written in one sitting tell of the sitting.
pub fn mark_sittings(edit series: [Record], positions: [Size]) {
  claim are_same_files(series, old series)

  mark_bursts(
    edit series,
    sitting_pause,
    burst => burst.any(each => each.visit(positions) != burst[0].visit(positions)),
  )
}

fn is_far_from_readings(record: Record) -> Bool {
  not record.readings.any(reading => was_saved_near(record, reading.date))
}

// Sorts the records by time, and judges each run of two or more that has no longer pause in it.
fn mark_bursts(edit records: [Record], pause: Duration, is_copy: fn([Record]) -> Bool) {
  claim are_same_files(records, old records)

  records.sort_by(record => record.file.modified)
  var start = 0
  for end in 1..=records.size {
    if end < records.size and records[end].file.modified - records[end - 1].file.modified <= pause {
      continue
    }

    if end - start >= 2 and is_copy(records[start..end]) {
      for edit record in records[start..end] { record.mark_flattened() }
    }

    start = end
  }
}
