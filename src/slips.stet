// Finds the files that don't follow their stated order, and what answers say of their dates.
import time { Date }
import ./readings { Numbers, Order, Reading, Stamp }
import ./records { Record }

// What the answers in other orders say of a slip's date: nothing, one date, or different things.
pub type Slip = unsettled | settled(Date) | disputed

// A date, and the numbers of the stamp that spells it, at its position among a name's stamps. Files
// can have one in common whatever their counters, times and leading zeros.
pub data Spelling { date: Date, position: Size, numbers: Numbers }

fn spelling_of(reading: Reading, record: Record) -> Spelling {
  position = reading.habit.position
  Spelling { date: reading.date, position, numbers: record.stamps[position].numbers() }
}

pub fn spellings_in(record: Record) -> List<Spelling> {
  record.readings.map(reading => spelling_of(reading, record))
}

pub fn spellings_of(date: Date, record: Record) -> List<Spelling> {
  claim every reading in record.readings {
    if reading.date == date { result.has(spelling_of(reading, record)) }
  }

  spellings_in(record).filter(spelling => spelling.date == date)
}

// Lists the spellings in an opened file's name that aren't of its answer.
fn contradicted_by(record: Record) -> List<Spelling> {
  answer = record.answer else return []
  spellings_in(record).filter(spelling => spelling.date != answer)
}

// Lists the spellings that a date by habit would overrule, if the order gives this file one.
pub fn overruled_in(record: Record, order: Order) -> List<Spelling> {
  claim every only in record.readings {
    every reading in record.readings {
      if is_only_date(only, order, record) and reading.date != only.date {
        result.has(spelling_of(reading, record))
      }
    }
  }

  by_habit = record.date_in(order) else return []
  spellings_in(record).filter(spelling => spelling.date != by_habit)
}

// What a series' answers spell. `slip_of` reads it for the answers that were given, and
// `Reach.settled_by` for one that might be. They agree, since both go by `effect_of` for an answer
// in another order, and by `overruled_in` for the files that one in any order makes slips of.
pub type Opened {
  pub readonly order: Order,
  contradicted: Set<Spelling>,       // those in an opened file's name that aren't of its answer
  confirmed: Set<Spelling> = Set(),  // those of any answer
  against: Set<Spelling> = Set(),    // those of an answer that the stated order doesn't give
  disputed: Set<Spelling> = Set(),   // those of such an answer that reaches a different one
}

// What an answer does to the other files that have one of its spellings.
pub type Effect =
  | in_order  // it doesn't reach them, since the stated order gives its date
  | settles   // it makes slips of them, and gives them its date
  | disputes  // it makes slips of them, but one was opened and has another date

pub fn Opened.new(records: [Record], order: Order) -> Opened {
  claim result.order == order and every record in records { result.confirms(record) }

  var opened = Opened { order, contradicted: Set.of(records.flat_map(contradicted_by)) }
  for at, record in records {
    invariant every done in records[..at] { opened.confirms(done) }

    answer = record.answer else continue
    (spellings, effect) = (spellings_of(answer, record), opened.effect_of(answer, record))
    opened.confirmed.extend(spellings)
    if effect is not :in_order { opened.against.extend(spellings) }
    if effect is :disputes { opened.disputed.extend(spellings) }
  }

  opened
}

pub fn Opened.effect_of(self, answer: Date, record: Record) -> Effect {
  if record.spells_in(@order, answer) { return :in_order }
  is_contradicted = record.readings.any(
    reading => reading.date == answer and @contradicted.has(spelling_of(reading, record))
  )
  if is_contradicted { :disputes } else { :settles }
}

// Returns none for a file that follows the order.
fn Opened.slip_of(self, record: Record) -> Slip? {
  claim result is not none or every other: Record {
    not (@confirms(other) and would_overrule(@order, record, other))
  }

  if not @confirmed.is_empty() {
    reached = spellings_in(record).filter(spelling => @against.has(spelling))
    if reached.first() is some(first) {
      is_disputed = reached.any(spelling => spelling.date != first.date or @disputed.has(spelling))
      return if is_disputed { :disputed } else { :settled(first.date) }
    }

    // The answer 2011-04-11 for 11-04-11-11 is month first, by its last three numbers. But its
    // first three spell that date too, so the order can't be trusted with 11-04-11-1.
    if overruled_in(record, @order).any(spelling => @confirmed.has(spelling)) { return :unsettled }
  }

  if record.allows_order(@order) { none } else { :unsettled }
}

// Returns the written dates whose files are slips.
pub fn Opened.slips_among(self, records: [Record]) -> Map<List<Stamp>, Slip> {
  proved require every record in records { @confirms(record) }

  claim every record in records {
    every other in records {
      result.has(record.stamps) or not would_overrule(@order, record, other)
    }
  }

  var slips = Map<List<Stamp>, Slip>()
  for record in records {
    if @slip_of(record) is some(slip) { slips[record.stamps] = slip }
  }

  slips
}

// Says that a file spells an opened one's answer with the same numbers at the same position.
pub spec fn spells_answer_of(opened: Record, record: Record) -> Bool {
  any theirs in opened.readings {
    any mine in record.readings {
      opened.answer == theirs.date
        and mine.date == theirs.date
        and mine.habit.position == theirs.habit.position
        and record.stamps.get(mine.habit.position) is some(one)
        and opened.stamps.get(theirs.habit.position) is some(other)
        and one.first.value == other.first.value
        and one.second.value == other.second.value
        and one.third.value == other.third.value
    }
  }
}

// Says that the order gives such a file one date, which isn't that answer.
pub spec fn would_overrule(order: Order, record: Record, opened: Record) -> Bool {
  spells_answer_of(opened, record) and any only in record.readings {
    is_only_date(only, order, record) and opened.answer != only.date
  }
}

pub spec fn is_only_date(only: Reading, order: Order, record: Record) -> Bool {
  only.habit.order == order
    and every other in record.readings { other.habit.order != order or other.date == only.date }
}

pub spec fn Opened.confirms(self, record: Record) -> Bool {
  every reading in record.readings {
    record.answer != reading.date or @confirmed.has(spelling_of(reading, record))
  }
}

// That depends only on the two names' numbers and the answer, so marking a time doesn't change it.
pub proof fn overrules_alike(
  order: Order,
  record: Record,
  opened: Record,
  twin: Record,
  its: Record,
) {
  claim if is_like(record, twin)
      and is_like(opened, its)
      and would_overrule(order, record, opened) {
    would_overrule(order, twin, its)
  }

  if not is_like(record, twin) or not is_like(opened, its) { return }
  prove every reading in record.readings { twin.readings.has(reading) }
  prove every reading in twin.readings { record.readings.has(reading) }
  prove every reading in opened.readings { its.readings.has(reading) }
  prove if spells_answer_of(opened, record) { spells_answer_of(its, twin) }
}

// So what `slips_among` claims of some records holds for any that come from them.
pub proof fn still_not_overruled(
  order: Order,
  record: Record,
  opened: Record,
  originals: [Record],
) {
  claim if record.comes_from(originals)
      and opened.comes_from(originals)
      and would_overrule(order, record, opened) {
    any twin in originals {
      any its in originals {
        twin.stamps == record.stamps and would_overrule(order, twin, its)
      }
    }
  }

  prove every twin in originals {
    every its in originals {
      if is_like(record, twin) and is_like(opened, its) and would_overrule(order, record, opened) {
        would_overrule(order, twin, its)
      }
    }
  } by {
    overrules_alike(order, record, opened, twin, its)
  }
}

spec fn is_like(record: Record, other: Record) -> Bool {
  record.stamps == other.stamps and record.period == other.period and record.answer == other.answer
}
