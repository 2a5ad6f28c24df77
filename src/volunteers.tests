// Surveys made-up archives whose true dates are known, to measure how often the clues mislead.
import random
import time { Date }
import ./archive { File }
import ./helpers { copied, name_for, on, survey_of, usual_period }
import ./index
import ./patterns { Grouping }
import ./readings { Order }
import ./survey { Settings }

table Routine  | shortest_gap: Int | longest_gap: Int {
  daily        | 1                 | 1
  twice_weekly | 3                 | 4
  weekly       | 6                 | 8
  monthly      | 28                | 33
  yearly       | 360               | 370
  haphazard    | 1                 | 60
  rare         | 30                | 500
}

// When files were last saved: within days of the visit, at any time in the next two years, or all
// at once after the last visit.
type Saving = promptly | late | copied

// Counts the files that names alone leave in doubt.
data Score { right: Int = 0, wrong: Int = 0, undecided: Int = 0 }

// Lists up to 12 visits. About one in ten is missed.
fn visits(routine: Routine, edit rng: random.Rng) -> List<Date> {
  var day = on("2000-01-01").day_number() + rng.below(5000), dates = List<Date>()
  for _ in 0..=rng.below(12) {
    if dates.is_empty() or rng.below(10) > 0 { dates.push(Date.from_day_number(day)) }
    day += routine.shortest_gap + rng.below(routine.longest_gap - routine.shortest_gap + 1)
  }

  dates.filter(date => date.year < 2027)
}

fn score(routine: Routine, saving: Saving, volunteers: Int) -> Score {
  var rng = random.new(2011), files = List<File>(), truth = Map<Text, Date>()
  for volunteer in 0..volunteers {
    (order, has_full_year) = (Order.all[rng.below(3)], rng.below(3) == 0)
    dates = visits(routine, edit rng)
    copy_time = dates[dates.size - 1].start_of_day() + 1m * rng.below(365 * 1440)
    for date in dates {
      path = "{volunteer}/{name_for(date, order, has_full_year)}.csv"
      modified = match saving {
        :promptly => date.start_of_day() + 1m * rng.below(5 * 1440)
        :late => date.start_of_day() + 1m * rng.below(730 * 1440)
        :copied => copy_time
      }

      files.push(File { path, modified })
      truth[path] = date
    }
  }

  var total = Score {}
  for row in index.rows(survey_of(files)) {
    true_date = truth.get(row.file) else panic("the index has only these files")
    expect row.readings.any(reading => reading.date == true_date)
    if row.basis is :own_name | :neighbors {
      expect row.date == true_date
    } else if row.date is none {
      total.undecided += 1
    } else if row.date == true_date {
      total.right += 1
    } else {
      total.wrong += 1
    }
  }

  total
}

// README.md gives this figure, and lists the routines and the ways of saving that it covers.
test "the clues settle most doubts, and mislead in under one of 500" {
  set_time_limit(120s)
  (routine, saving) = (each(Routine.all), each(Saving.all))
  Score { right, wrong, undecided } = score(routine, saving, volunteers: 2000)
  doubts = right + wrong + undecided
  expect 500 * wrong < doubts
  if saving is :promptly { expect wrong == 0 and 100 * right >= 99 * doubts }

  // Misread, a run of daily visits is just as steady, and rare ones have no rhythm either way.
  if routine is not :daily | :rare { expect 2 * right > doubts }
}

// Each # is a trap's number or a counter, and @ is the date.
const layouts = ["@", "#_@", "@_#", "#_@_#", "#_#_@", "@_#_#"]

// Draws one person's files. Each kind of record has its own words, and its own layout.
fn draw_kinds_of_record(ending: Str, edit rng: random.Rng) -> Map<Text, Date> {
  (order, has_full_year) = (Order.all[rng.below(3)], rng.below(3) == 0)
  dates = visits(Routine.all[rng.below(Routine.all.size)], edit rng)
  var truth = Map<Text, Date>()
  for wording in ["*", "trap_*", "*_fox"] {
    layout = wording.replace("*", layouts[rng.below(layouts.size)])
    for date in dates {
      name = layout
        .replace("#", "{1 + rng.below(9)}")
        .replace("@", name_for(date, order, has_full_year).replace("-", "_"))
      truth[name + ending] = date
    }
  }

  truth
}

test "one person's names never misdate each other, however they're grouped" (seed: u32) {
  (grouping, reads_folders) = (each(Grouping.all), each(false, true))
  var rng = random.new(seed)
  for _ in 0..10 {
    truth = draw_kinds_of_record(if reads_folders { "/a.jpg" } else { ".csv" }, edit rng)
    files = copied(truth.keys().map(path => path[..]))
    for row in index.of(files, [], Settings { period: usual_period(), grouping, reads_folders }) {
      if row.basis is :neighbors { expect (row.file, row.date) == (row.file, truth[row.file]) }
    }
  }
}
