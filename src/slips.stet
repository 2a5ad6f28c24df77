// Finds the files that don't follow their stated order, and what answers say of their dates.
import time { Date }
import ./readings { Numbers, Order, Reading, Stamp }
import ./records { Record }

// What the answers in other orders say of a slip's date: nothing, one date, or different things.
pub type Slip = unsettled | settled(Date) | disputed

// A date, and the numbers that spell it at one place in a name. The files of a visit have one of
// these in common, whatever their counters, times and leading zeros.
pub data Spelling { date: Date, position: Size, numbers: Numbers }

fn spelling_of(reading: Reading, record: Record) -> Spelling {
  position = reading.habit.position
  Spelling { date: reading.date, position, numbers: record.stamps[position].numbers() }
}

pub fn spellings_in(record: Record) -> List<Spelling> {
  record.readings.map(reading => spelling_of(reading, record))
}

pub fn spellings_of(date: Date, record: Record) -> List<Spelling> {
  spellings_in(record).filter(spelling => spelling.date == date)
}

// Lists the spellings in an opened file's name that aren't of its answer.
pub fn contradicted_by(record: Record) -> List<Spelling> {
  answer = record.answer else return []
  spellings_in(record).filter(spelling => spelling.date != answer)
}

// Lists the spellings that a date by habit would overrule, if the order gives this file one.
pub fn overruled_in(record: Record, order: Order) -> List<Spelling> {
  by_habit = record.date_in(order) else return []
  spellings_in(record).filter(spelling => spelling.date != by_habit)
}

// The spellings of a series' answers.
type Opened {
  confirmed: Set<Spelling> = Set(),  // those of any answer
  against: Set<Spelling> = Set(),    // those of an answer that the stated order doesn't give
  disputed: Set<Spelling> = Set(),   // those of such an answer that reaches a different one
}

fn Opened.new(records: [Record], order: Order) -> Opened {
  contradicted = Set.of(records.flat_map(contradicted_by))
  var opened = Opened {}
  for record in records {
    answer = record.answer else continue
    spellings = spellings_of(answer, record)
    opened.confirmed.extend(spellings)
    if record.allows_order(order) { continue }
    opened.against.extend(spellings)
    if spellings.any(spelling => contradicted.has(spelling)) { opened.disputed.extend(spellings) }
  }

  opened
}

// Returns none for a file that follows the order.
fn Opened.slip_of(self, record: Record, order: Order) -> Slip? {
  if not @confirmed.is_empty() {
    reached = spellings_in(record).filter(spelling => @against.has(spelling))
    if reached.first() is some(first) {
      is_disputed = reached.any(spelling => spelling.date != first.date or @disputed.has(spelling))
      return if is_disputed { :disputed } else { :settled(first.date) }
    }

    // The answer 2011-04-11 for 11-04-11-11 is month first, by its last three numbers. But its
    // first three spell that date too, so the order can't be trusted with 11-04-11-1.
    if overruled_in(record, order).any(spelling => @confirmed.has(spelling)) { return :unsettled }
  }

  if record.allows_order(order) { none } else { :unsettled }
}

// Returns the written dates whose files are slips.
pub fn slips_among(records: [Record], order: Order) -> Map<List<Stamp>, Slip> {
  opened = Opened(records, order)
  var slips = Map<List<Stamp>, Slip>()
  for record in records {
    if opened.slip_of(record, order) is some(slip) { slips[record.stamps] = slip }
  }

  slips
}
