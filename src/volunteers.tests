// Surveys made-up archives whose true dates are known, to measure how often the clues mislead.
import random
import time { Date }
import ./archive { File }
import ./helpers { name_for, on, survey_of }
import ./index
import ./readings { Order }

table Routine  | shortest_gap: Int | longest_gap: Int {
  daily        | 1                 | 1
  twice_weekly | 3                 | 4
  weekly       | 6                 | 8
  monthly      | 28                | 33
  yearly       | 360               | 370
  haphazard    | 1                 | 60
  rare         | 30                | 500
}

// When files were last saved: within days of the visit, at any time in the next two years, or all
// at once after the last visit.
type Saving = promptly | late | copied

// Counts the files that names alone leave in doubt.
data Score { right: Int = 0, wrong: Int = 0, undecided: Int = 0 }

// Lists up to 12 visits. About one in ten is missed.
fn visits(routine: Routine, edit rng: random.Rng) -> List<Date> {
  var day = on("2000-01-01").day_number() + rng.below(5000), dates = List<Date>()
  for _ in 0..=rng.below(12) {
    if dates.is_empty() or rng.below(10) > 0 { dates.push(Date.from_day_number(day)) }
    day += routine.shortest_gap + rng.below(routine.longest_gap - routine.shortest_gap + 1)
  }

  dates.filter(date => date.year < 2027)
}

fn score(routine: Routine, saving: Saving, volunteers: Int) -> Score {
  var rng = random.new(2011), files = List<File>(), truth = Map<Text, Date>()
  for volunteer in 0..volunteers {
    (order, has_full_year) = (Order.all[rng.below(3)], rng.below(3) == 0)
    dates = visits(routine, edit rng)
    copy_time = dates[dates.size - 1].start_of_day() + 1m * rng.below(365 * 1440)
    for date in dates {
      path = "{volunteer}/{name_for(date, order, has_full_year)}.csv"
      modified = match saving {
        :promptly => date.start_of_day() + 1m * rng.below(5 * 1440)
        :late => date.start_of_day() + 1m * rng.below(730 * 1440)
        :copied => copy_time
      }

      files.push(File { path, modified })
      truth[path] = date
    }
  }

  var total = Score {}
  for row in index.rows(survey_of(files)) {
    true_date = truth.get(row.file) else panic("the index has only these files")
    expect row.readings.any(reading => reading.date == true_date)
    if row.basis is :own_name | :neighbors {
      expect row.date == true_date
    } else if row.date is none {
      total.undecided += 1
    } else if row.date == true_date {
      total.right += 1
    } else {
      total.wrong += 1
    }
  }

  total
}

test "the clues settle most doubts, and mislead in under one of 500" {
  set_time_limit(120s)
  (routine, saving) = (each(Routine.all), each(Saving.all))
  Score { right, wrong, undecided } = score(routine, saving, volunteers: 2000)
  doubts = right + wrong + undecided
  expect 500 * wrong < doubts
  if saving is :promptly { expect wrong == 0 and 100 * right >= 99 * doubts }

  // Misread, a run of daily visits is just as steady, and rare ones have no rhythm either way.
  if routine is not :daily | :rare { expect 2 * right > doubts }
}
