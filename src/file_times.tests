import ./archive { File }
import ./helpers { copied, saved, survey_of, usual_period, verdict, verdict_on_first }
import ./index
import ./readings { Order }
import ./records { date_positions }

const in_doubt = "2011-04-03 or 2011-03-04"

test "a time supports a reading from the day before to two weeks after" {
  expect verdict_on_first([saved("03-04-2011", each("2011-04-02T00:00", "2011-04-17T23:59"))])
    == "2011-04-03 by file times"
  expect verdict_on_first([saved("03-04-2011", "2011-03-05T09:00")]) == "2011-03-04 by file times"
  expect verdict_on_first([
    saved(
      "03-04-2011",
      each("2011-04-01T23:59", "2011-04-18T00:00", "1970-01-01T00:00", "9999-12-31T23:59"),
    ),
  ]) == in_doubt
}

test "a time doesn't overrule a name or a neighbor" {
  expect verdict_on_first([saved("30-04-11", "2011-03-04T12:00")]) == "2011-04-30 by name"
  expect verdict_on_first([
    saved("03-04-11", "2011-03-04T12:00"),
    saved("30-04-11", "2020-01-01T00:00"),
  ]) == "2011-04-03 by neighbors"
}

test "times that point both ways are a tie, however many files a visit has" {
  expect verdict_on_first([
    saved("03-04-2011_1", "2011-04-03T12:00"),
    saved("03-04-2011_2", "2011-04-03T12:01"),
    saved("03-04-2011_3", "2011-04-03T12:02"),
    saved("05-06-2011_1", "2011-05-06T12:00"),
  ]) == in_doubt
}

test "a visit counts once, though its names have different times of day or leading zeros" {
  [first, second, third] = each(
    ["03_04_2011_09_00_00", "03_04_2011_14_00_00", "03_04_2011_18_00_00"],
    ["03_04_2011", "3_4_2011", "03_4_2011"],
  )
  expect verdict_on_first([
    saved(first, "2011-04-03T09:00"),
    saved(second, "2011-04-03T14:00"),
    saved(third, "2011-04-03T18:00"),
    saved(first.replace("03_04", "05_06"), "2011-05-06T09:00"),
  ]) == in_doubt

  // Nor are its files taken for different visits that were saved in one sitting.
  expect verdict_on_first([saved(first, "2011-04-03T19:00"), saved(second, "2011-04-03T19:00")])
    == "2011-04-03 by file times"
}

test "one lucky time doesn't decide a series, and one later edit doesn't spoil it" {
  files = [saved("03-04-2011", "2011-04-03T12:00"), saved("05-06-2011", "2015-01-01T12:00")]
  expect verdict_on_first(files) == in_doubt
  expect verdict_on_first(files + [saved("01-09-2011", "2011-09-02T12:00")])
    == "2011-04-03 by file times"
}

test "a copy of the archive supports nothing, even on a day that fits a name" {
  lucky = saved("a/03-04-2011", "2011-04-03T12:00")
  expect verdict_on_first([lucky, saved("b/25-12-2010", "2011-04-03T12:01")]) == in_doubt
  expect verdict_on_first([lucky, saved("b/25-12-2010", "2011-04-03T12:02")])
    == "2011-04-03 by file times"
}

test "a card of recent pictures doesn't hide a copy" {
  paths =
    ["bo/03-04-2011", "cy/25-12-2001"] + List.filled_by(200, frame => "ann/IMG_{frame}_2011-04-08")
  expect verdict_on_first(paths.map(path => saved(path, "2011-04-10T12:00"))) == in_doubt
}

test "several traps' records from one round aren't a copy" {
  expect verdict_on_first([
    saved("t1 03-04-2011", "2011-04-03T12:00"),
    saved("t2 03-04-2011", "2011-04-03T12:00"),
  ]) == "2011-04-03 by file times"
}

test "different visits that were saved in one sitting support nothing" {
  expect verdict_on_first([
    saved("03-04-2011", "2011-04-11T12:00"),
    saved("10-04-2011", "2011-04-11T13:00"),
  ]) == in_doubt
}

test "where the rhythm and the times disagree, the series stays undecided" {
  names = ["04-04-11", "11-04-11", "18-04-11", "25-04-11"]
  as_year_first = names.map(name => saved(name, "20{name}T12:00"))
  as_day_first = names.map(name => saved(name, "2011-04-{name[..2]}T12:00"))
  expect verdict_on_first(as_year_first) == "2011-04-04 or 2004-04-11"
  expect verdict_on_first(as_day_first) == "2011-04-04 by rhythm and file times"
}

type Small = Int where 1 <= it <= 13

test "the day of a copy makes no difference to a series" (
  visits: List<(Small, Small)>,
  days_into_2011: u8,
) {
  paths = Set.of(visits.map(((a, b)) => "{a}-{b}-2011") + ["3-4-2011", "5-4-2011"]).keys()
  moment = saved("", "2011-01-01T00:00").modified + 24h * Int(days_into_2011)
  files = paths.map(path => File { path, modified: moment })
  for path in paths {
    expect verdict(survey_of(files), path)
      == verdict(survey_of(copied(paths.map(each => each[..]))), path)
  }
}

test "a flattened time neither helps nor hurts the times beside it" {
  // The copy is on a day that suits day first, month first or neither.
  copy_time = each("2011-06-05T12:00", "2011-05-06T12:00", "2020-01-01T12:00")
  copies = [saved("a/05-06-2011", copy_time), saved("b/25-12-2010", copy_time)]
  expect verdict_on_first([saved("a/03-04-2011", "2011-04-03T12:00")] + copies)
    == "2011-04-03 by file times"
  expect verdict_on_first([saved("a/03-04-2011", "2015-04-03T12:00")] + copies) == in_doubt
}

test "a time within an hour of another visit's copy is taken for part of it" {
  copies = [saved("a/01-01-2011", "2011-01-01T23:00"), saved("b/25-12-2001", "2011-01-01T23:00")]
  expect verdict_on_first([saved("a/02-01-2011", "2011-01-02T00:00")] + copies)
    == "2011-01-02 or 2011-02-01"
  expect verdict_on_first([saved("a/02-01-2011", "2011-01-02T00:01")] + copies)
    == "2011-01-02 by file times"
}

type Pause = at_once | a_minute | an_hour | just_over_a_minute | just_over_an_hour | a_month

data Save { day: Small, month: Small, pause: Pause }

// Saves each file a little after the one before, starting in January 2011.
fn saved_in_turn(saves: [Save]) -> List<Record> {
  var moment = saved("", "2011-01-01T00:00").modified, all = List<Record>()
  for at, Save { day, month, pause } in saves {
    moment += match pause {
      :at_once => 0s
      :a_minute => 60s
      :just_over_a_minute => 61s
      :an_hour => 3600s
      :just_over_an_hour => 3601s
      :a_month => 31 * 24h
    }

    all.push(Record(File { path: "{day}-{month}-2011 ({at})", modified: moment }, usual_period()))
  }

  all
}

// Lists the files that a chain of short pauses links to this one, which is among them.
fn linked_to(record: Record, all: [Record], pause: Duration) -> List<Record> {
  var (first, last) = (record.file.modified, record.file.modified)
  for _ in all {
    for other in all {
      moment = other.file.modified
      if first - pause <= moment <= last + pause {
        (first, last) = (min(first, moment), max(last, moment))
      }
    }
  }

  all.filter(other => first <= other.file.modified <= last)
}

fn flattened(all: [Record]) -> List<Text> {
  all.filter(record => record.is_flattened).map(record => copy record.file.path).sorted()
}

type Saves = List<Save> where it.size <= 12

test "just the times that NOTES.md calls flattened are marked" (saves: Saves) {
  all = saved_in_turn(saves)
  var (copies, sittings) = (copy all, copy all)
  for at, record in all {
    burst = linked_to(record, all, 1m)
    far = burst.count(each => each.readings.all(reading => {
      midnight = reading.date.start_of_day()
      not (midnight - 24h <= each.file.modified < midnight + 15 * 24h)
    }))

    if burst.size > 1 and far > 0 { copies[at].mark_flattened() }
    if linked_to(record, all, 1h).any(other => other.stamps != record.stamps) {
      sittings[at].mark_flattened()
    }
  }

  var marked = all.reversed()
  mark_copies(edit marked)
  expect flattened(marked) == flattened(copies)
  marked = all.reversed()
  mark_sittings(edit marked, date_positions(marked))
  expect flattened(marked) == flattened(sittings)
}

// Of a series' files, some still have a time near a reading, and others were copied.
data Visit { day: Small, month: Small, saved_as: Order? }

fn partly_copied(visits: [Visit], copy_day: Int) -> List<File> {
  // The others are saved before noon, so that none is in one sitting with the copy.
  copy_time = saved("", "2011-01-01T18:00").modified + 24h * copy_day
  var files = List<File>()
  for at, Visit { day, month, saved_as } in visits {
    date = if saved_as == :month_first {
      Date.of(2011, day, month)
    } else {
      Date.of(2011, month, day)
    }

    modified = if saved_as is not none and date is some(own) {
      own.start_of_day() + 61m * at
    } else {
      copy_time
    }

    files.push(File { path: "a/{day}-{month}-2011 ({at})", modified })

    // Older files were in the same copy, which is what gives it away.
    files.push(File { path: "b/25-12-2001 ({at})", modified: copy_time })
  }

  files
}

type Visits = List<Visit> where it.size <= 12
type DayOfYear = Int where 0 <= it < 365

test "the day of a copy makes no difference beside times that weren't copied" (
  visits: Visits,
  copy_day: DayOfYear,
) {
  expect index.rows(survey_of(partly_copied(visits, copy_day)))
    == index.rows(survey_of(partly_copied(visits, 5000)))
}

data Card { folder: Small, day: Small, month: Small, pictures: Small }
type Cards = List<Card> where it.size <= 12

// The names are all of one spring, so that many are near the copy. One file is ten years old.
fn wholly_copied(cards: [Card], old_file_at: u8, copy_day: Int) -> List<File> {
  var paths = List<Text>()
  for Card { folder, day, month, pictures } in cards {
    for _ in 0..pictures {
      paths.push("{folder}/{day % 4 + 1}-{month % 4 + 1}-2011 ({paths.size})")
    }
  }

  paths.insert(Int(old_file_at) % (paths.size + 1), "old/25-12-2001")
  start = saved("", "2011-01-01T12:00").modified + 24h * copy_day
  List.filled_by(paths.size, at => File { path: paths[at], modified: start + 1m * at })
}

test "the day of a copy makes no difference, however few of its files are old" (
  cards: Cards,
  old_file_at: u8,
) {
  expect index.rows(survey_of(wholly_copied(cards, old_file_at, each(5, 35, 65, 95))))
    == index.rows(survey_of(wholly_copied(cards, old_file_at, 5000)))
}
