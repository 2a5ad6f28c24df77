// Finds the files that don't follow their stated order, and what answers say of their dates.
import time { Date }
import ./readings { Numbers, Order, Reading, Stamp }
import ./records { Record }

// What the answers in other orders say of a slip's date: nothing, one date, or different things.
pub type Slip = unsettled | settled(Date) | disputed

// A date, and the numbers that spell it at one place in a name. The files of a visit have one of
// these in common, whatever their counters, times and leading zeros.
pub data Spelling { date: Date, position: Size, numbers: Numbers }

fn spelling_of(reading: Reading, record: Record) -> Spelling {
  position = reading.habit.position
  Spelling { date: reading.date, position, numbers: record.stamps[position].numbers() }
}

pub fn spellings_in(record: Record) -> List<Spelling> {
  record.readings.map(reading => spelling_of(reading, record))
}

pub fn spellings_of(date: Date, record: Record) -> List<Spelling> {
  claim every reading in record.readings {
    if reading.date == date { result.has(spelling_of(reading, record)) }
  }

  spellings_in(record).filter(spelling => spelling.date == date)
}

// Lists the spellings in an opened file's name that aren't of its answer.
pub fn contradicted_by(record: Record) -> List<Spelling> {
  answer = record.answer else return []
  spellings_in(record).filter(spelling => spelling.date != answer)
}

// Lists the spellings that a date by habit would overrule, if the order gives this file one.
pub fn overruled_in(record: Record, order: Order) -> List<Spelling> {
  claim every only in record.readings {
    every reading in record.readings {
      if is_only_date(only, order, record) and reading.date != only.date {
        result.has(spelling_of(reading, record))
      }
    }
  }

  by_habit = record.date_in(order) else return []
  spellings_in(record).filter(spelling => spelling.date != by_habit)
}

// The spellings of a series' answers.
type Opened {
  confirmed: Set<Spelling> = Set(),  // those of any answer
  against: Set<Spelling> = Set(),    // those of an answer that the stated order doesn't give
  disputed: Set<Spelling> = Set(),   // those of such an answer that reaches a different one
}

fn Opened.new(records: [Record], order: Order) -> Opened {
  claim every record in records { result.confirms(record) }

  contradicted = Set.of(records.flat_map(contradicted_by))
  var opened = Opened {}
  for at, record in records {
    invariant every done in records[..at] { opened.confirms(done) }

    answer = record.answer else continue
    spellings = spellings_of(answer, record)
    opened.confirmed.extend(spellings)
    if record.allows_order(order) { continue }
    opened.against.extend(spellings)
    if spellings.any(spelling => contradicted.has(spelling)) { opened.disputed.extend(spellings) }
  }

  opened
}

// Returns none for a file that follows the order.
fn Opened.slip_of(self, record: Record, order: Order) -> Slip? {
  claim result is not none or every other: Record {
    not (@confirms(other) and would_overrule(order, record, other))
  }

  if not @confirmed.is_empty() {
    reached = spellings_in(record).filter(spelling => @against.has(spelling))
    if reached.first() is some(first) {
      is_disputed = reached.any(spelling => spelling.date != first.date or @disputed.has(spelling))
      return if is_disputed { :disputed } else { :settled(first.date) }
    }

    // The answer 2011-04-11 for 11-04-11-11 is month first, by its last three numbers. But its
    // first three spell that date too, so the order can't be trusted with 11-04-11-1.
    if overruled_in(record, order).any(spelling => @confirmed.has(spelling)) { return :unsettled }
  }

  if record.allows_order(order) { none } else { :unsettled }
}

// Returns the written dates whose files are slips.
pub fn slips_among(records: [Record], order: Order) -> Map<List<Stamp>, Slip> {
  claim every record in records {
    every other in records {
      result.has(record.stamps) or not would_overrule(order, record, other)
    }
  }

  opened = Opened(records, order)
  var slips = Map<List<Stamp>, Slip>()
  for record in records {
    if opened.slip_of(record, order) is some(slip) { slips[record.stamps] = slip }
  }

  slips
}

// Says that a file spells an opened one's answer with the same numbers in the same place.
pub spec fn spells_answer_of(opened: Record, record: Record) -> Bool {
  any theirs in opened.readings {
    any mine in record.readings {
      opened.answer == theirs.date
        and mine.date == theirs.date
        and mine.habit.position == theirs.habit.position
        and record.stamps.get(mine.habit.position) is some(one)
        and opened.stamps.get(theirs.habit.position) is some(other)
        and one.first.value == other.first.value
        and one.second.value == other.second.value
        and one.third.value == other.third.value
    }
  }
}

// Says that the order gives such a file one date, which isn't that answer.
pub spec fn would_overrule(order: Order, record: Record, opened: Record) -> Bool {
  spells_answer_of(opened, record) and any only in record.readings {
    is_only_date(only, order, record) and opened.answer != only.date
  }
}

pub spec fn is_only_date(only: Reading, order: Order, record: Record) -> Bool {
  only.habit.order == order
    and every other in record.readings { other.habit.order != order or other.date == only.date }
}

spec fn Opened.confirms(self, record: Record) -> Bool {
  every reading in record.readings {
    record.answer != reading.date or @confirmed.has(spelling_of(reading, record))
  }
}

// That depends only on the two names' numbers and the answer, so marking a time doesn't change it.
pub proof fn overrules_alike(
  order: Order,
  record: Record,
  opened: Record,
  twin: Record,
  its: Record,
) {
  claim if is_like(record, twin)
      and is_like(opened, its)
      and would_overrule(order, record, opened) {
    would_overrule(order, twin, its)
  }

  if not is_like(record, twin) or not is_like(opened, its) { return }
  prove every reading in record.readings { twin.readings.has(reading) }
  prove every reading in twin.readings { record.readings.has(reading) }
  prove every reading in opened.readings { its.readings.has(reading) }
  prove if spells_answer_of(opened, record) { spells_answer_of(its, twin) }
}

// So what `slips_among` claims of some records holds for any that come from them.
pub proof fn still_not_overruled(
  order: Order,
  record: Record,
  opened: Record,
  originals: [Record],
) {
  claim if record.comes_from(originals)
      and opened.comes_from(originals)
      and would_overrule(order, record, opened) {
    any twin in originals {
      any its in originals {
        twin.stamps == record.stamps and would_overrule(order, twin, its)
      }
    }
  }

  prove every twin in originals {
    every its in originals {
      if is_like(record, twin) and is_like(opened, its) and would_overrule(order, record, opened) {
        would_overrule(order, twin, its)
      }
    }
  } by {
    overrules_alike(order, record, opened, twin, its)
  }
}

spec fn is_like(record: Record, other: Record) -> Bool {
  record.stamps == other.stamps and record.period == other.period and record.answer == other.answer
}
