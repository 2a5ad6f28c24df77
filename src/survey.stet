// Sorts an archive's files into series, and settles each as far as its evidence allows.
import ./answers { Answer, is_answer_for }
import ./archive { File }
import ./file_times
import ./groups { Group, Standing, shared_habits }
import ./moves { Moves }
import ./patterns { Grouping }
import ./readings { Order, Period, Stamp }
import ./records { Record, count_at, date_places }
import ./rhythm { Days }
import ./slips { Opened, Slip, would_overrule }
import ./stated { Orders }
import ./titles { title_of }

pub data Settings {
  period: Period,
  grouping: Grouping = :wording,
  usual_interval: Days? = none,
  reads_folders: Bool = false,
  orders: Orders = Map(),
}

// A series is one group, unless it's mixed, which means that no one habit fits all its names and
// answers, or has slips, which don't fit its stated order.
pub data Series {
  title: Text,
  stated_order: Order?,
  opened: Opened?,  // what its answers spell, if it has a stated order
  groups: List<Group>,
}

// `unread` has the files whose names hold no date, or only an impossible one.
pub type Survey {
  pub readonly series: List<Series>,
  pub readonly unread: List<Record>,
  pub readonly moves: Moves,
}
  claim every record in @unread { record.readings.is_empty() }
  claim every series in @series {
    every other in @series { split_no_folder(series.groups, other.groups) }
  }
  claim every series in @series { respects_answers(series) }

pub spec fn Survey.count_at(self, path: Str) -> Int {
  count_at(@unread, path) + @series.sum(series => count_in(series.groups, path))
}

pub spec fn count_in(groups: [Group], path: Str) -> Int {
  groups.sum(group => count_at(group.records, path))
}

// Says that no folder's files are split between one of these groups and a different one of those.
pub spec fn split_no_folder(these: [Group], those: [Group]) -> Bool {
  every group in these {
    every other in those {
      every first in group.records {
        every second in other.records {
          if first.shares_folder(second) { group == other }
        }
      }
    }
  }
}

// Says that a record was read for this period, and has the answer that was given for its path.
pub spec fn is_faithful(record: Record, known: [Answer], period: Period) -> Bool {
  record.period == period and is_answer_for(record.file.path, record.answer, known)
}

// Says that a record has the name that its file takes its readings from, read in the right places.
pub spec fn follows(record: Record, moves: Moves) -> Bool {
  record.folder == moves.folder_for(record.file.path)
    and record.moved_to == moves.of(record.source())
}

// Says that a series is judged by the order that's stated for each of its files, or by none.
pub spec fn keeps_to(series: Series, orders: Orders) -> Bool {
  every group in series.groups {
    group.standing.suits(series.stated_order) and every record in group.records {
      stated.order_for(record.file.path, orders) == series.stated_order
    }
  }
}

// Says that no file is left to follow the stated order if that would overrule an answer.
pub spec fn respects_answers(series: Series) -> Bool {
  every group in series.groups {
    every other in series.groups {
      every record in group.records {
        every opened in other.records {
          group.standing is not :fitting(order) or not would_overrule(order, record, opened)
        }
      }
    }
  }
}

pub fn Survey.new(files: [File], known: [Answer], settings: Settings) -> Survey {
  claim succeeds or not known.is_empty() or not settings.orders.is_empty()

  // Each file is in the survey once.
  claim if succeeds {
    every path: Text {
      result.count_at(path) == files.count(file => file.path == path)
    }
  }

  claim if succeeds {
    every record in result.unread { is_faithful(record, known, settings.period) }
  }

  claim if succeeds {
    every series in result.series {
      every group in series.groups {
        every record in group.records { is_faithful(record, known, settings.period) }
      }
    }
  }

  // Each name is read where the answers put its date.
  claim if succeeds {
    Moves(known, settings.period, settings.reads_folders) returns moves
      and (every record in result.unread { follows(record, moves) })
      and every series in result.series {
        every group in series.groups {
          every record in group.records { follows(record, moves) }
        }
      }
  }

  claim if succeeds {
    every series in result.series { keeps_to(series, settings.orders) }
  }

  moves = Moves(known, settings.period, settings.reads_folders)
  stated.check_undated(settings.orders, moves, settings.period)
  var (readable, unread) = read_names(files, settings.period, moves)
  answers.apply(known, edit readable)
  answers.check_folders(readable)
  file_times.mark_copies(edit readable)
  Survey { series: series_of(readable, moves, settings), unread, moves }
}

// Returns the records that have readings, and those that have none.
fn read_names(files: [File], period: Period, moves: Moves) -> (List<Record>, List<Record>) {
  claim every path: Text {
    count_at(result.0, path) + count_at(result.1, path) == files.count(file => file.path == path)
  }

  claim every record in result.0 {
    record.period == period and record.answer is none and not record.readings.is_empty()
  }

  claim every record in result.1 {
    record.period == period and record.answer is none and record.readings.is_empty()
  }

  claim every record in result.0 { follows(record, moves) }
  claim every record in result.1 { follows(record, moves) }

  var readable = List<Record>(), unread = List<Record>()
  for file in files {
    folder = moves.folder_for(file.path)
    record = Record(file, period, folder, moves.of(folder else file.path))
    if record.readings.is_empty() { unread.push(record) } else { readable.push(record) }
  }

  (readable, unread)
}

fn series_of(take readable: List<Record>, moves: Moves, settings: Settings) -> List<Series> {
  claim succeeds or not settings.orders.is_empty()
  claim if succeeds {
    every path: Text {
      result.sum(series => count_in(series.groups, path)) == count_at(readable, path)
    }
  }

  claim if succeeds {
    every series in result {
      every group in series.groups {
        every record in group.records { record.comes_from(readable) }
      }
    }
  }

  claim if succeeds {
    every series in result {
      every other in result { split_no_folder(series.groups, other.groups) }
    }
  }

  claim if succeeds {
    every series in result { keeps_to(series, settings.orders) }
  }

  claim if succeeds {
    every series in result { respects_answers(series) }
  }

  claim if succeeds and settings.orders.is_empty() {
    every series in result { series.stated_order is none }
  }

  // Each series is made of its own files and their order, and nothing else.
  claim if succeeds {
    by_title(readable, moves, settings.grouping) returns _ and every series in result {
      by_title(readable, moves, settings.grouping).get(series.title) is some(records)
        and Series(series.title, records, series.stated_order, settings.usual_interval) returns _
        and Series(series.title, records, series.stated_order, settings.usual_interval) == series
    }
  }

  claim if succeeds {
    every title, _ in by_title(readable, moves, settings.grouping) {
      any series in result { series.title == title }
    }
  }

  var series = List<Series>()
  for title, records in take by_title(readable, moves, settings.grouping) {
    invariant every done in series {
      is_titled(done, moves, settings.grouping) and split_no_folder(done.groups, done.groups)
    }

    invariant every done in series { keeps_to(done, settings.orders) and respects_answers(done) }

    order = stated.order_of_series(records, settings.orders)
    series.push(Series(title, records, order, settings.usual_interval))
  }

  prove every one in series {
    every other in series { one.title != other.title or one == other }
  }

  prove every one in series {
    every other in series { split_no_folder(one.groups, other.groups) }
  }

  series.sort_by(each => each.title[..])
  series
}

// A series with no stated order is just as it would be if no habit were stated at all.
pub proof fn other_series_are_unchanged(files: [File], known: [Answer], settings: Settings) {
  claim if Survey(files, known, settings) returns with_habits
      and Survey(files, known, Settings { ..settings, orders: Map() }) returns without {
    with_habits.unread == without.unread and every series in with_habits.series {
      series.stated_order is not none or without.series.has(series)
    }
  }
}

spec fn is_titled(series: Series, moves: Moves, grouping: Grouping) -> Bool {
  every group in series.groups {
    every record in group.records { title_of(record, moves, grouping) == series.title }
  }
}

// Unlike `group_by`, this moves the records, so that a large archive isn't held twice.
fn by_title(
  take readable: List<Record>,
  moves: Moves,
  grouping: Grouping,
) -> Map<Text, List<Record>> {
  claim every path: Text {
    result.values().sum(records => count_at(records, path)) == count_at(readable, path)
  }

  claim every _, records in result {
    every record in records { readable.has(record) }
  }

  claim every title, records in result {
    every record in records { title_of(record, moves, grouping) == title }
  }

  var sorted = Map<Text, List<Record>>()
  for at, record in take readable {
    invariant every path: Text {
      sorted.values().sum(records => count_at(records, path))
        == count_at((old readable)[..at], path)
    }

    file_under(edit sorted, title_of(record, moves, grouping), record)
  }

  sorted
}

fn file_under(edit sorted: Map<Text, List<Record>>, title: Str, take record: Record) {
  claim every path: Text {
    sorted.values().sum(records => count_at(records, path))
      == (old sorted).values().sum(records => count_at(records, path))
        + Int(record.file.path == path)
  }

  sorted.get_or_insert(title, []).push(record)
}

fn Series.new(
  take title: Text,
  take records: List<Record>,
  stated_order: Order?,
  usual_interval: Days?,
) -> Series {
  claim every path: Text { count_in(result.groups, path) == count_at(records, path) }
  claim every group in result.groups {
    every record in group.records { record.comes_from(records) }
  }

  claim result.title == title and split_no_folder(result.groups, result.groups)
  claim result.stated_order == stated_order
  claim every group in result.groups { group.standing.suits(stated_order) }
  claim respects_answers(result)

  opened = stated_order.map(order => Opened(records, order))
  slipped = if opened is some(answered) { answered.slips_among(records) } else { Map() }

  // A slip's time can show a sitting, but its name has no say in which files are of one visit.
  places = if slipped.is_empty() {
    date_places(records)
  } else {
    date_places(records.filter(record => not slipped.has(record.stamps)))
  }

  file_times.mark_sittings(edit records, places)
  records.sort_by(record => record.file.path[..])
  prove every order: Order {
    every record in records {
      every other in records {
        stated_order != order
          or slipped.has(record.stamps)
          or not would_overrule(order, record, other)
      }
    }
  } by {
    slips.still_not_overruled(order, record, other, old records)
  }

  groups = match stated_order {
    none => groups_of(records, :unstated, usual_interval)
    some(order) => groups_under(order, records, slipped, usual_interval)
  }

  Series { title, stated_order, opened, groups }
}

// Keeps the slips apart from the files that fit the stated order.
fn groups_under(
  order: Order,
  take records: List<Record>,
  slipped: Map<List<Stamp>, Slip>,
  usual_interval: Days?,
) -> List<Group> {
  claim every path: Text { count_in(result, path) == count_at(records, path) }
  claim every group in result {
    every record in group.records { records.has(record) }
  }

  claim split_no_folder(result, result)
  claim every group in result { group.standing.suits(order) }
  claim every group in result {
    every record in group.records {
      group.standing is :slips(_) or not slipped.has(record.stamps)
    }
  }

  var fitting = List<Record>(), slips = List<Record>()
  for at, record in take records {
    invariant every path: Text {
      count_at(fitting, path) + count_at(slips, path) == count_at((old records)[..at], path)
    }

    invariant every done in fitting { (old records).has(done) and not slipped.has(done.stamps) }
    invariant every done in slips { (old records).has(done) and slipped.has(done.stamps) }

    if slipped.has(record.stamps) { slips.push(record) } else { fitting.push(record) }
  }

  groups_of(fitting, :fitting(order), usual_interval)
    + groups_by_date(slips, stamps => :slips(slipped[stamps]), usual_interval)
}

fn groups_of(take records: List<Record>, standing: Standing, usual_interval: Days?) -> List<Group> {
  claim every path: Text { count_in(result, path) == count_at(records, path) }
  claim every group in result {
    every record in group.records { records.has(record) }
  }

  claim split_no_folder(result, result)
  claim every group in result { group.standing == standing }

  if not shared_habits(records, standing).is_empty() {
    return [Group(records, standing, usual_interval)]
  }

  groups_by_date(records, _ => standing, usual_interval)
}

// In a mixed series, and among slips, only the files that have the very same date are still taken
// to share a habit, and if their answers differ, only those that take one folder's readings.
fn groups_by_date(
  take records: List<Record>,
  standing_of: fn(List<Stamp>) -> Standing,
  usual_interval: Days?,
) -> List<Group> {
  claim every path: Text { count_in(result, path) == count_at(records, path) }
  claim every group in result {
    every record in group.records { records.has(record) }
  }

  claim split_no_folder(result, result)
  claim every group in result {
    any record in records { group.standing == standing_of(record.stamps) }
  }

  visits = records.group_by(record => copy record.stamps)
  prove every path: Text {
    visits.entry_list().sum(visit => count_at(visit.value, path)) == count_at(records, path)
  } by {
    sum_by_groups(records, record => record.stamps, visits, record => Int(record.file.path == path))
  }

  var groups = List<Group>()
  for stamps, visit in visits {
    invariant every path: Text {
      count_in(groups, path) + _rest.entry_list().sum(left => count_at(left.value, path))
        == count_at(records, path)
    }

    invariant split_no_folder(groups, groups)
    invariant every group in groups {
      every record in group.records { not _rest.has(record.stamps) }
    }

    groups += groups_of_visit(visit, standing_of(stamps), usual_interval)
  }

  groups
}

fn groups_of_visit(visit: [Record], standing: Standing, usual_interval: Days?) -> List<Group> {
  claim every path: Text { count_in(result, path) == count_at(visit, path) }
  claim every group in result {
    every record in group.records { visit.has(record) }
  }

  claim split_no_folder(result, result)
  claim every group in result { group.standing == standing }

  if standing is not :slips(:disputed) and not shared_habits(visit, standing).is_empty() {
    return [Group(visit, standing, usual_interval)]
  }

  sources = visit.group_by(record => copy record.source())
  prove every path: Text {
    sources.entry_list().sum(source => count_at(source.value, path)) == count_at(visit, path)
  } by {
    sum_by_groups(
      visit,
      record => copy record.source(),
      sources,
      record => Int(record.file.path == path),
    )
  }

  var groups = List<Group>()
  for _, records in sources {
    invariant every path: Text {
      count_in(groups, path) + _rest.entry_list().sum(left => count_at(left.value, path))
        == count_at(visit, path)
    }

    invariant split_no_folder(groups, groups)
    invariant every group in groups {
      every record in group.records { not _rest.has(record.source()) }
    }

    groups.push(Group(records, standing, usual_interval))
  }

  groups
}
