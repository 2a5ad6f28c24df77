// Under a stated order, an answer can reach files outside its own group. This works out which, so
// that `ask` can keep its promises.
import time { Date }
import ./groups { Group }
import ./records { Record }
import ./slips { Opened, Spelling, overruled_in, spellings_in, spellings_of }

// Slips that have the very same numbers, and that no answer has reached.
type Waiting { spellings: List<Spelling>, files: Size }

// What a series' names and answers spell.
pub type Reach {
  opened: read Opened,
  waiting: List<Waiting> = [],
  waiting_for: Map<Spelling, List<Size>> = Map(),  // the positions in `waiting` that have each
  fitting: Set<Spelling> = Set(),                  // those in the files that follow the order
  overruled: Set<Spelling> = Set(),                // those of them that a date by habit overrules
  folder_sizes: Map<Text, Int> = Map(),
  counts: Map<List<Spelling>, Size> = Map(),  // what `count_waiting` has worked out
}

pub fn Reach.new(groups: [Group], opened: Opened) -> Reach {
  var reach = Reach { opened }
  for group in groups {
    if group.standing is :slips(:unsettled) and group.has_doubts() { reach.add_waiting(group) }
    for record in group.records {
      if record.folder is some(folder) { reach.folder_sizes.increment(folder) }
      if group.standing is :fitting(_) {
        reach.fitting.extend(spellings_in(record))
        reach.overruled.extend(overruled_in(record, opened.order))
      }
    }
  }

  reach
}

fn Reach.add_waiting(edit self, group: Group) {
  spellings = spellings_in(group.records[0])
  for spelling in spellings { @waiting_for.get_or_insert(spelling, []).push(@waiting.size) }
  @waiting.push(Waiting { spellings, files: group.records.size })
}

fn Reach.waiting_with(self, spellings: [Spelling]) -> Set<Size> {
  var found = Set<Size>()
  for spelling in spellings {
    if @waiting_for.get(spelling) is some(positions) { found.extend(positions) }
  }

  found
}

fn Reach.count_waiting(edit self, spellings: List<Spelling>) -> Size {
  if @counts.get(spellings) is some(count) { return count }
  count = @waiting_with(spellings).keys().sum(at => @waiting[at].files)
  @counts[spellings] = count
  count
}

// Returns how many doubts this answer is sure to settle, given how many of its own group's it
// would if the group stayed as it is.
pub fn Reach.settled_by(
  edit self,
  date: Date,
  record: Record,
  group: Group,
  in_group: Size,
) -> Size {
  spellings = spellings_of(date, record)
  own = if record.folder is some(folder) { @folder_sizes[folder] } else { 1 }
  if group.standing is :fitting(_) {
    // A file that becomes a slip no longer rules any of the group's habits out.
    return if spellings.any(spelling => @overruled.has(spelling)) { own } else { in_group }
  }

  match @opened.effect_of(date, record) {
    :in_order => in_group
    :settles => @count_waiting(spellings)
      + if group.standing is :slips(:disputed) { own } else { 0 }
    :disputes => own
  }
}

// The questions about one series that are in a round so far.
pub type Round {
  spoken_for: Set<Spelling> = Set(),  // those in the slips that their answers could reach
  asks_fitting: Bool = false,         // one is about a file that follows the order
  makes_slips: Bool = false,          // one could make slips of such files, and so regroup the rest
}

pub fn Round.new() -> Round { Round {} }

// Adds a question about this group, unless its answer and an earlier one could bear on one file.
pub fn Round.admit(edit self, group: Group, dates: [Date], reach: Reach) -> Bool {
  // If a series has several groups of one kind, each group's files have the very same numbers.
  spellings = spellings_in(group.records[0]).filter(spelling => dates.has(spelling.date))
  is_fitting = group.standing is :fitting(_)
  unsettling = if is_fitting { reach.overruled } else { reach.fitting }
  makes_slips = spellings.any(spelling => unsettling.has(spelling))
  if (is_fitting and @makes_slips) or (makes_slips and @asks_fitting) { return false }
  if not is_fitting {
    if spellings.any(spelling => @spoken_for.has(spelling)) { return false }
    for at in reach.waiting_with(spellings) { @spoken_for.extend(reach.waiting[at].spellings) }
  }

  @asks_fitting = @asks_fitting or is_fitting
  @makes_slips = @makes_slips or makes_slips
  true
}
