// A series, and how it's split into groups that each share a habit. Files that share none are split
// by their stamps, and then, if need be, by the name that they take their readings from.
import ./file_times
import ./groups { Group, Standing, shared_habits }
import ./readings { Order, Stamp }
import ./records { Record, count_at, date_positions }
import ./rhythm { Days }
import ./slips { Opened, Slip, would_overrule }

// A series is one group, unless it's mixed, which means that no one habit fits all its names and
// answers, or has slips, which don't fit its stated order.
pub data Series {
  title: Text,
  stated_order: Order?,
  opened: Box<Opened>?,  // what its answers spell, which only matters under a stated order
  groups: List<Group>,
}

// Says that no file is left to follow the stated order if that would overrule an answer.
pub spec fn respects_answers(series: Series) -> Bool {
  every group in series.groups {
    every other in series.groups {
      every record in group.records {
        every opened in other.records {
          group.standing is not :fitting(order) or not would_overrule(order, record, opened)
        }
      }
    }
  }
}

pub fn Series.new(
  take title: Text,
  take records: List<Record>,
  stated_order: Order?,
  usual_interval: Days?,
) -> Series {
  claim every path: Text { count_in(result.groups, path) == count_at(records, path) }
  claim every group in result.groups {
    every record in group.records { record.comes_from(records) }
  }

  claim result.title == title and split_no_folder(result.groups, result.groups)
  claim result.stated_order == stated_order
  claim every group in result.groups { group.standing.suits(stated_order) }
  claim respects_answers(result)

  opened = stated_order.map(order => Box.of(Opened(records, order)))
  slipped = if opened is some(answered) { answered.slips_among(records) } else { Map() }

  // A slip's time can show a sitting, but its name has no say in which files are of one visit.
  positions = if slipped.is_empty() {
    date_positions(records)
  } else {
    date_positions(records.filter(record => not slipped.has(record.stamps)))
  }

  file_times.mark_sittings(edit records, positions)
  records.sort_by(record => record.file.path[..])
  prove every order: Order {
    every record in records {
      every other in records {
        stated_order != order
          or slipped.has(record.stamps)
          or not would_overrule(order, record, other)
      }
    }
  } by {
    slips.still_not_overruled(order, record, other, old records)
  }

  groups = match stated_order {
    none => whole_or_by_stamps(records, :unstated, usual_interval)
    some(order) => with_slips_apart(order, records, slipped, usual_interval)
  }

  Series { title, stated_order, opened, groups }
}

// Keeps the slips apart from the files that fit the stated order. A slip says nothing about a file
// with other stamps, so the slips are never one whole.
fn with_slips_apart(
  order: Order,
  take records: List<Record>,
  slipped: Map<List<Stamp>, Slip>,
  usual_interval: Days?,
) -> List<Group> {
  claim is_split_of(result, records)
  claim every group in result { group.standing.suits(order) }
  claim every group in result {
    every record in group.records {
      group.standing is :slips(_) or not slipped.has(record.stamps)
    }
  }

  var fitting = List<Record>(), slips = List<Record>()
  for at, record in take records {
    invariant every path: Text {
      count_at(fitting, path) + count_at(slips, path) == count_at((old records)[..at], path)
    }

    invariant every done in fitting { (old records).has(done) and not slipped.has(done.stamps) }
    invariant every done in slips { (old records).has(done) and slipped.has(done.stamps) }

    if slipped.has(record.stamps) { slips.push(record) } else { fitting.push(record) }
  }

  whole_or_by_stamps(fitting, :fitting(order), usual_interval) + split_by(
    slips,
    record => copy record.stamps,
    (stamps, twins) => whole_or_by_source(twins, :slips(slipped[stamps]), usual_interval),
  )
}

// In a mixed series, only the files that have the very same stamps are still taken to share a
// habit.
fn whole_or_by_stamps(
  take records: List<Record>,
  standing: Standing,
  usual_interval: Days?,
) -> List<Group> {
  claim is_split_of(result, records)
  claim every group in result { group.standing == standing }

  if not shared_habits(records, standing).is_empty() {
    return [Group(records, standing, usual_interval)]
  }

  split_by(
    records,
    record => copy record.stamps,
    (_, twins) => whole_or_by_source(twins, standing, usual_interval),
  )
}

// Twins have the very same stamps. If their answers differ, only those that take one folder's
// readings stay together.
fn whole_or_by_source(twins: [Record], standing: Standing, usual_interval: Days?) -> List<Group> {
  claim is_split_of(result, twins)
  claim every group in result { group.standing == standing }

  if standing is not :slips(:disputed) and not shared_habits(twins, standing).is_empty() {
    return [Group(twins, standing, usual_interval)]
  }

  split_by(
    twins,
    record => copy record.source(),
    (_, part) => [Group(part, standing, usual_interval)],
  )
}

// Makes groups of each part of the records that has one key. It's inline, so that its invariants
// are proved for each caller's key and groups.
inline fn split_by<K: Key + Copy>(
  records: [Record],
  key: fn(Record) -> K,
  groups_of: fn(K, [Record]) -> List<Group>,
) -> List<Group> {
  parts = records.group_by(key)
  prove every path: Text {
    parts.entry_list().sum(part => count_at(part.value, path)) == count_at(records, path)
  } by {
    sum_by_groups(records, key, parts, record => Int(record.file.path == path))
  }

  var groups = List<Group>()
  for its_key, part in parts {
    invariant every path: Text {
      count_in(groups, path) + _rest.entry_list().sum(left => count_at(left.value, path))
        == count_at(records, path)
    }

    invariant split_no_folder(groups, groups)
    invariant every group in groups {
      every record in group.records { records.has(record) and not _rest.has(key(record)) }
    }

    more = groups_of(its_key, part)
    prove every group in more {
      every record in group.records { key(record) == its_key }
    }

    prove split_no_folder(groups, more) and split_no_folder(more, groups)
    groups += more
  }

  groups
}

// Says that the groups have each of the records once and no others, and keep each folder's
// together.
spec fn is_split_of(groups: [Group], records: [Record]) -> Bool {
  (every path: Text { count_in(groups, path) == count_at(records, path) })
    and (every group in groups {
      every record in group.records { records.has(record) }
    })
    and split_no_folder(groups, groups)
}

pub spec fn count_in(groups: [Group], path: Str) -> Int {
  groups.sum(group => count_at(group.records, path))
}

// Says that no folder's files are split between one of these groups and a different one of those.
pub spec fn split_no_folder(these: [Group], those: [Group]) -> Bool {
  every group in these {
    every other in those {
      every first in group.records {
        every second in other.records {
          if first.shares_folder(second) { group == other }
        }
      }
    }
  }
}
