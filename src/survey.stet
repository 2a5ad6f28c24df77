// Sorts an archive's files into series, and settles each as far as its evidence allows.
import ./answers { Answer, is_answer_for }
import ./archive { File }
import ./file_times
import ./moves { Moves }
import ./patterns { Grouping }
import ./readings { Period }
import ./records { Record, count_at }
import ./rhythm { Days }
import ./series { Series, count_in, respects_answers, split_no_folder }
import ./stated { Orders }
import ./titles { title_of }

pub data Settings {
  period: Period,
  grouping: Grouping = :wording,
  usual_interval: Days? = none,
  reads_folders: Bool = false,
  orders: Orders = Map(),
}

// `unread` has the files whose names hold no date, or only an impossible one.
pub type Survey {
  pub readonly series: List<Series>,
  pub readonly unread: List<Record>,
  pub readonly moves: Moves,
}
  claim every record in @unread { record.readings.is_empty() }
  claim every series in @series {
    every other in @series { split_no_folder(series.groups, other.groups) }
  }
  claim every series in @series { respects_answers(series) }

pub spec fn Survey.count_at(self, path: Str) -> Int {
  count_at(@unread, path) + @series.sum(series => count_in(series.groups, path))
}

// Says that a record was read for this period, and has the answer that was given for its path.
pub spec fn is_faithful(record: Record, known: [Answer], period: Period) -> Bool {
  record.period == period and is_answer_for(record.file.path, record.answer, known)
}

// Says that a record has the name that its file takes its readings from, read in the right places.
pub spec fn follows(record: Record, moves: Moves) -> Bool {
  record.folder == moves.folder_for(record.file.path)
    and record.moved_to == moves.of(record.source())
}

// Says that a series is judged by the order that's stated for each of its files, or by none.
pub spec fn keeps_to(series: Series, orders: Orders) -> Bool {
  every group in series.groups {
    group.standing.suits(series.stated_order) and every record in group.records {
      stated.order_for(record.file.path, orders) == series.stated_order
    }
  }
}

pub fn Survey.new(files: [File], known: [Answer], settings: Settings) -> Survey {
  claim succeeds or not known.is_empty() or not settings.orders.is_empty()

  // Each file is in the survey once.
  claim if succeeds {
    every path: Text {
      result.count_at(path) == files.count(file => file.path == path)
    }
  }

  claim if succeeds {
    every record in result.unread { is_faithful(record, known, settings.period) }
  }

  claim if succeeds {
    every series in result.series {
      every group in series.groups {
        every record in group.records { is_faithful(record, known, settings.period) }
      }
    }
  }

  // Each name is read where the answers put its date.
  claim if succeeds {
    Moves(known, settings.period, settings.reads_folders) returns moves
      and (every record in result.unread { follows(record, moves) })
      and every series in result.series {
        every group in series.groups {
          every record in group.records { follows(record, moves) }
        }
      }
  }

  claim if succeeds {
    every series in result.series { keeps_to(series, settings.orders) }
  }

  moves = Moves(known, settings.period, settings.reads_folders)
  stated.check_undated(settings.orders, moves, settings.period)
  var (readable, unread) = read_names(files, settings.period, moves)
  answers.apply(known, edit readable)
  answers.check_folders(readable)
  file_times.mark_copies(edit readable)
  Survey { series: series_of(readable, moves, settings), unread, moves }
}

// Returns the records that have readings, and those that have none.
fn read_names(files: [File], period: Period, moves: Moves) -> (List<Record>, List<Record>) {
  claim every path: Text {
    count_at(result.0, path) + count_at(result.1, path) == files.count(file => file.path == path)
  }

  claim every record in result.0 {
    record.period == period and record.answer is none and not record.readings.is_empty()
  }

  claim every record in result.1 {
    record.period == period and record.answer is none and record.readings.is_empty()
  }

  claim every record in result.0 { follows(record, moves) }
  claim every record in result.1 { follows(record, moves) }

  var readable = List<Record>(), unread = List<Record>()
  for file in files {
    folder = moves.folder_for(file.path)
    record = Record(file, period, folder, moves.of(folder else file.path))
    if record.readings.is_empty() { unread.push(record) } else { readable.push(record) }
  }

  (readable, unread)
}

fn series_of(take readable: List<Record>, moves: Moves, settings: Settings) -> List<Series> {
  claim succeeds or not settings.orders.is_empty()
  claim if succeeds {
    every path: Text {
      result.sum(series => count_in(series.groups, path)) == count_at(readable, path)
    }
  }

  claim if succeeds {
    every series in result {
      every group in series.groups {
        every record in group.records { record.comes_from(readable) }
      }
    }
  }

  claim if succeeds {
    every series in result {
      every other in result { split_no_folder(series.groups, other.groups) }
    }
  }

  claim if succeeds {
    every series in result { keeps_to(series, settings.orders) }
  }

  claim if succeeds {
    every series in result { respects_answers(series) }
  }

  claim if succeeds and settings.orders.is_empty() {
    every series in result { series.stated_order is none }
  }

  // Each series is made of its own files and their order, and nothing else.
  claim if succeeds {
    by_title(readable, moves, settings.grouping) returns _ and every series in result {
      by_title(readable, moves, settings.grouping).get(series.title) is some(records)
        and Series(series.title, records, series.stated_order, settings.usual_interval) returns _
        and Series(series.title, records, series.stated_order, settings.usual_interval) == series
    }
  }

  claim if succeeds {
    every title, _ in by_title(readable, moves, settings.grouping) {
      any series in result { series.title == title }
    }
  }

  var series = List<Series>()
  for title, records in take by_title(readable, moves, settings.grouping) {
    invariant every done in series {
      is_titled(done, moves, settings.grouping) and split_no_folder(done.groups, done.groups)
    }

    invariant every done in series { keeps_to(done, settings.orders) and respects_answers(done) }

    order = stated.order_of_series(records, settings.orders)
    series.push(Series(title, records, order, settings.usual_interval))
  }

  prove every one in series {
    every other in series { one.title != other.title or one == other }
  }

  prove every one in series {
    every other in series { split_no_folder(one.groups, other.groups) }
  }

  series.sort_by(each => each.title[..])
  series
}

// A series with no stated order is just as it would be if no habit were stated at all.
pub proof fn other_series_are_unchanged(files: [File], known: [Answer], settings: Settings) {
  claim if Survey(files, known, settings) returns with_habits
      and Survey(files, known, Settings { ..settings, orders: Map() }) returns without {
    with_habits.unread == without.unread and every series in with_habits.series {
      series.stated_order is not none or without.series.has(series)
    }
  }
}

spec fn is_titled(series: Series, moves: Moves, grouping: Grouping) -> Bool {
  every group in series.groups {
    every record in group.records { title_of(record, moves, grouping) == series.title }
  }
}

// Unlike `group_by`, this moves the records, so that a large archive isn't held twice.
fn by_title(
  take readable: List<Record>,
  moves: Moves,
  grouping: Grouping,
) -> Map<Text, List<Record>> {
  claim every path: Text {
    result.values().sum(records => count_at(records, path)) == count_at(readable, path)
  }

  claim every _, records in result {
    every record in records { readable.has(record) }
  }

  claim every title, records in result {
    every record in records { title_of(record, moves, grouping) == title }
  }

  var sorted = Map<Text, List<Record>>()
  for record in take readable {
    file_under(edit sorted, title_of(record, moves, grouping), record)
  }

  sorted
}

fn file_under(edit sorted: Map<Text, List<Record>>, title: Str, take record: Record) {
  claim every path: Text {
    sorted.values().sum(records => count_at(records, path))
      == (old sorted).values().sum(records => count_at(records, path))
        + Int(record.file.path == path)
  }

  sorted.get_or_insert(title, []).push(record)
}
