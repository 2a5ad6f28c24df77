// A series, and how it's split into groups that each share a habit.
import ./file_times
import ./groups { Group, Standing, shared_habits }
import ./readings { Order, Stamp }
import ./records { Record, count_at, date_places }
import ./rhythm { Days }
import ./slips { Opened, Slip, would_overrule }

// A series is one group, unless it's mixed, which means that no one habit fits all its names and
// answers, or has slips, which don't fit its stated order.
pub data Series {
  title: Text,
  stated_order: Order?,
  opened: Opened?,  // what its answers spell, if it has a stated order
  groups: List<Group>,
}

// Says that no file is left to follow the stated order if that would overrule an answer.
pub spec fn respects_answers(series: Series) -> Bool {
  every group in series.groups {
    every other in series.groups {
      every record in group.records {
        every opened in other.records {
          group.standing is not :fitting(order) or not would_overrule(order, record, opened)
        }
      }
    }
  }
}

pub fn Series.new(
  take title: Text,
  take records: List<Record>,
  stated_order: Order?,
  usual_interval: Days?,
) -> Series {
  claim every path: Text { count_in(result.groups, path) == count_at(records, path) }
  claim every group in result.groups {
    every record in group.records { record.comes_from(records) }
  }

  claim result.title == title and split_no_folder(result.groups, result.groups)
  claim result.stated_order == stated_order
  claim every group in result.groups { group.standing.suits(stated_order) }
  claim respects_answers(result)

  opened = stated_order.map(order => Opened(records, order))
  slipped = if opened is some(answered) { answered.slips_among(records) } else { Map() }

  // A slip's time can show a sitting, but its name has no say in which files are of one visit.
  places = if slipped.is_empty() {
    date_places(records)
  } else {
    date_places(records.filter(record => not slipped.has(record.stamps)))
  }

  file_times.mark_sittings(edit records, places)
  records.sort_by(record => record.file.path[..])
  prove every order: Order {
    every record in records {
      every other in records {
        stated_order != order
          or slipped.has(record.stamps)
          or not would_overrule(order, record, other)
      }
    }
  } by {
    slips.still_not_overruled(order, record, other, old records)
  }

  groups = match stated_order {
    none => groups_of(records, :unstated, usual_interval)
    some(order) => groups_under(order, records, slipped, usual_interval)
  }

  Series { title, stated_order, opened, groups }
}

// Keeps the slips apart from the files that fit the stated order.
fn groups_under(
  order: Order,
  take records: List<Record>,
  slipped: Map<List<Stamp>, Slip>,
  usual_interval: Days?,
) -> List<Group> {
  claim every path: Text { count_in(result, path) == count_at(records, path) }
  claim every group in result {
    every record in group.records { records.has(record) }
  }

  claim split_no_folder(result, result)
  claim every group in result { group.standing.suits(order) }
  claim every group in result {
    every record in group.records {
      group.standing is :slips(_) or not slipped.has(record.stamps)
    }
  }

  var fitting = List<Record>(), slips = List<Record>()
  for at, record in take records {
    invariant every path: Text {
      count_at(fitting, path) + count_at(slips, path) == count_at((old records)[..at], path)
    }

    invariant every done in fitting { (old records).has(done) and not slipped.has(done.stamps) }
    invariant every done in slips { (old records).has(done) and slipped.has(done.stamps) }

    if slipped.has(record.stamps) { slips.push(record) } else { fitting.push(record) }
  }

  groups_of(fitting, :fitting(order), usual_interval)
    + groups_by_date(slips, stamps => :slips(slipped[stamps]), usual_interval)
}

fn groups_of(take records: List<Record>, standing: Standing, usual_interval: Days?) -> List<Group> {
  claim every path: Text { count_in(result, path) == count_at(records, path) }
  claim every group in result {
    every record in group.records { records.has(record) }
  }

  claim split_no_folder(result, result)
  claim every group in result { group.standing == standing }

  if not shared_habits(records, standing).is_empty() {
    return [Group(records, standing, usual_interval)]
  }

  groups_by_date(records, _ => standing, usual_interval)
}

// In a mixed series, and among slips, only the files that have the very same date are still taken
// to share a habit, and if their answers differ, only those that take one folder's readings.
fn groups_by_date(
  take records: List<Record>,
  standing_of: fn(List<Stamp>) -> Standing,
  usual_interval: Days?,
) -> List<Group> {
  claim every path: Text { count_in(result, path) == count_at(records, path) }
  claim every group in result {
    every record in group.records { records.has(record) }
  }

  claim split_no_folder(result, result)
  claim every group in result {
    any record in records { group.standing == standing_of(record.stamps) }
  }

  visits = records.group_by(record => copy record.stamps)
  prove every path: Text {
    visits.entry_list().sum(visit => count_at(visit.value, path)) == count_at(records, path)
  } by {
    sum_by_groups(records, record => record.stamps, visits, record => Int(record.file.path == path))
  }

  var groups = List<Group>()
  for stamps, visit in visits {
    invariant every path: Text {
      count_in(groups, path) + _rest.entry_list().sum(left => count_at(left.value, path))
        == count_at(records, path)
    }

    invariant split_no_folder(groups, groups)
    invariant every group in groups {
      every record in group.records { not _rest.has(record.stamps) }
    }

    groups += groups_of_visit(visit, standing_of(stamps), usual_interval)
  }

  groups
}

fn groups_of_visit(visit: [Record], standing: Standing, usual_interval: Days?) -> List<Group> {
  claim every path: Text { count_in(result, path) == count_at(visit, path) }
  claim every group in result {
    every record in group.records { visit.has(record) }
  }

  claim split_no_folder(result, result)
  claim every group in result { group.standing == standing }

  if standing is not :slips(:disputed) and not shared_habits(visit, standing).is_empty() {
    return [Group(visit, standing, usual_interval)]
  }

  sources = visit.group_by(record => copy record.source())
  prove every path: Text {
    sources.entry_list().sum(source => count_at(source.value, path)) == count_at(visit, path)
  } by {
    sum_by_groups(
      visit,
      record => copy record.source(),
      sources,
      record => Int(record.file.path == path),
    )
  }

  var groups = List<Group>()
  for _, records in sources {
    invariant every path: Text {
      count_in(groups, path) + _rest.entry_list().sum(left => count_at(left.value, path))
        == count_at(visit, path)
    }

    invariant split_no_folder(groups, groups)
    invariant every group in groups {
      every record in group.records { not _rest.has(record.source()) }
    }

    groups.push(Group(records, standing, usual_interval))
  }

  groups
}

pub spec fn count_in(groups: [Group], path: Str) -> Int {
  groups.sum(group => count_at(group.records, path))
}

// Says that no folder's files are split between one of these groups and a different one of those.
pub spec fn split_no_folder(these: [Group], those: [Group]) -> Bool {
  every group in these {
    every other in those {
      every first in group.records {
        every second in other.records {
          if first.shares_folder(second) { group == other }
        }
      }
    }
  }
}
