// Works out how many doubts an answer is sure to settle, so that `ask` can keep its promises. Only
// under a stated order can an answer reach files outside its own group.
import time { Date }
import ./evidence { habits_of, narrow }
import ./groups { Group }
import ./readings { Habit }
import ./records { Record }
import ./series { Series }
import ./slips { Spelling, overruled_in, spellings_in, spellings_of }

// A group's undecided files.
pub type Doubts {
  group: read Group,
  records: [Record],
  counts: Map<List<Habit>, Size> = Map(),  // what `settled_by` has worked out
}

pub fn Doubts.new(group: Group, records: [Record]) -> Doubts { Doubts { group, records } }

// Counts those that an answer settles, if the group stays as it is. It matters only by the habits
// that it leaves, and few sets of those can come up.
fn Doubts.settled_by(edit self, date: Date, record: Record) -> Size {
  left = habits_of(narrow(@group.possible.filter(fit => record.date_under(fit.habit) == date)))
  @counts.get_or_insert_by(left, () => @records.count(each => each.agreed_date(left) is not none))
}

// Slips that have the very same numbers.
type Twins { spellings: List<Spelling>, files: Size }

// A series' undecided slips that no answer has reached.
type Waiting {
  all: List<Twins> = [],
  by_spelling: Map<Spelling, List<Size>> = Map(),  // the indexes in `all` that have each
}

fn Waiting.new(groups: [Group]) -> Waiting {
  var waiting = Waiting {}
  for group in groups {
    if group.standing is not :slips(:unsettled) or not group.has_doubts() { continue }
    spellings = spellings_in(group.records[0])
    for spelling in spellings {
      waiting.by_spelling.get_or_insert(spelling, []).push(waiting.all.size)
    }

    waiting.all.push(Twins { spellings, files: group.records.size })
  }

  waiting
}

// Returns the indexes of those that have any of these spellings.
fn Waiting.reached_by(self, spellings: [Spelling]) -> Set<Size> {
  var found = Set<Size>()
  for spelling in spellings {
    if @by_spelling.get(spelling) is some(indexes) { found.extend(indexes) }
  }

  found
}

// What a series' names spell. None of that is needed, or gathered, if it has no stated order.
pub type Reach {
  series: read Series,
  waiting: Waiting,
  fitting: Set<Spelling> = Set(),    // the spellings in the files that follow the order
  overruled: Set<Spelling> = Set(),  // those of them that a date by habit overrules
  folder_sizes: Map<Text, Int> = Map(),
  counts: Map<List<Spelling>, Size> = Map(),  // what `count_waiting` has worked out
}

pub fn Reach.new(series: Series) -> Reach {
  var reach = Reach { series, waiting: Waiting(series.groups) }
  order = series.stated_order else return reach
  for group in series.groups {
    for record in group.records {
      if record.folder is some(folder) { reach.folder_sizes.increment(folder) }
      if group.standing is :fitting(_) {
        reach.fitting.extend(spellings_in(record))
        reach.overruled.extend(overruled_in(record, order))
      }
    }
  }

  reach
}

fn Reach.count_waiting(edit self, spellings: List<Spelling>) -> Size {
  if @counts.get(spellings) is some(count) { return count }
  count = @waiting.reached_by(spellings).keys().sum(at => @waiting.all[at].files)
  @counts[spellings] = count
  count
}

// Counts the files that any answer for this one settles: itself, or all that share its folder's
// date.
fn Reach.count_own(self, record: Record) -> Size {
  if record.folder is some(folder) { @folder_sizes[folder] } else { 1 }
}

// Returns how many doubts are sure to be settled if this date is found in one of these files.
pub fn Reach.settled_by(edit self, date: Date, record: Record, edit doubts: Doubts) -> Size {
  from constants  // It keeps no borrow of the doubts.

  match doubts.group.standing {
    :unstated => doubts.settled_by(date, record)
    :fitting(_) => {
      // A file that becomes a slip no longer rules any of the group's habits out.
      makes_slips = spellings_of(date, record).any(spelling => @overruled.has(spelling))
      if makes_slips { @count_own(record) } else { doubts.settled_by(date, record) }
    }
    :slips(slip) => {
      opened = @series.opened else panic("only a series with a stated order has slips")
      match opened.effect_of(date, record) {
        :in_order => doubts.settled_by(date, record)
        :disputes => @count_own(record)
        :settles => {
          // A disputed slip isn't among those that are waiting.
          own = if slip is :disputed { @count_own(record) } else { 0 }
          own + @count_waiting(spellings_of(date, record))
        }
      }
    }
  }
}

// Returns whether an answer for this group, with one of these spellings, could make slips of files
// that follow the order.
pub fn Reach.could_make_slips(self, group: Group, spellings: [Spelling]) -> Bool {
  unsettling = if group.standing is :fitting(_) { @overruled } else { @fitting }
  spellings.any(spelling => unsettling.has(spelling))
}

// Adds all the spellings in the waiting slips that have one of these.
pub fn Reach.add_reached(self, spellings: [Spelling], edit all: Set<Spelling>) {
  for at in @waiting.reached_by(spellings) { all.extend(@waiting.all[at].spellings) }
}
