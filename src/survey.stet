// Sorts an archive's files into series, and settles each as far as its evidence allows.
import ./answers { Answer }
import ./archive { File }
import ./file_times
import ./groups { Group, shared_habits }
import ./names { Grouping }
import ./readings { Period }
import ./records { Record }
import ./rhythm { Days }

pub data Settings { period: Period, grouping: Grouping = :wording, usual_interval: Days? = none }

// A series is one group, unless it's mixed, which means that no one habit fits all its names and
// answers.
pub data Series { title: Text, groups: List<Group> }

// `unread` has the files whose names hold no date, or only an impossible one.
pub data Survey { series: List<Series>, unread: List<Record> }

pub fn Survey.new(files: [File], known: [Answer], settings: Settings) -> Survey {
  var readable = List<Record>(), unread = List<Record>()
  for file in files {
    record = Record(file, settings.period)
    if record.readings.is_empty() { unread.push(record) } else { readable.push(record) }
  }

  answers.apply(known, edit readable)
  file_times.mark_copies(edit readable)

  var by_title = Map<Text, List<Record>>()
  for record in take readable {
    title = record.file.folder() + names.pattern_of(record.file.name(), settings.grouping)
    by_title.get_or_insert(title, []).push(record)
  }

  var series = List<Series>()
  for title, records in take by_title {
    series.push(Series(title, records, settings.usual_interval))
  }

  series.sort_by(each => each.title[..])
  Survey { series, unread }
}

fn Series.new(take title: Text, take records: List<Record>, usual_interval: Days?) -> Series {
  file_times.mark_sittings(edit records)
  records.sort_by(record => record.file.path[..])
  Series { title, groups: groups_of(records, usual_interval) }
}

// In a mixed series, only the files that have the very same date are still taken to share a habit,
// and not even those if their answers differ.
fn groups_of(take records: List<Record>, usual_interval: Days?) -> List<Group> {
  if not shared_habits(records).is_empty() { return [Group(records, usual_interval)] }

  var groups = List<Group>()
  for _, visit in records.group_by(record => copy record.stamps) {
    if shared_habits(visit).is_empty() {
      for record in visit { groups.push(Group([record], usual_interval)) }
    } else {
      groups.push(Group(visit, usual_interval))
    }
  }

  groups
}
