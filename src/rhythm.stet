// How much a list of dates looks like the visits to a trap.
import time { Date }

pub type Days = Int where 1 <= it <= 3_652_425

pub data Rhythm {
  gaps: Size,       // between one visit and the next
  on_beat: Size,    // those of them that keep to the usual interval
  interval: Days?,  // the usual interval
  median_gap: Days?,
  is_steady: Bool,
  may_be_close: Bool = true,  // the user hasn't said that visits are far apart
}

// Visits seven years apart are regular, but they're what weekly visits look like when the day is
// misread as the year.
const longest_usual_interval = 366

// Fewer gaps than these can agree by chance. That's less likely if the interval was known before.
const fewest_gaps = 3
const fewest_gaps_at_stated_interval = 2

const close_gap = 45
const scattered_gap = 400

// `stated` is the usual interval, if the user knows it. Several files of one day are one visit.
pub fn Rhythm.of(dates: [Date], stated: Days?) -> Rhythm {
  gaps = sorted_gaps(dates)
  beats = if stated is some(interval) { gaps_near(gaps, interval) } else { commonest_gaps(gaps) }
  fewest = if stated is none { fewest_gaps } else { fewest_gaps_at_stated_interval }
  Rhythm {
    gaps: gaps.size,
    on_beat: beats.size,
    interval: stated else median(beats),
    median_gap: median(gaps),
    is_steady: beats.size >= fewest and 3 * beats.size >= 2 * gaps.size,
    may_be_close: (stated else close_gap) <= close_gap,
  }
}

// Regularity counts for more than closeness, since monthly visits on the 1st look like daily ones
// when they're misread. Two steady rhythms are a tie, whatever their intervals.
pub fn Rhythm.is_clearly_better(self, other: Rhythm) -> Bool {
  claim if self == other { not result }

  if other.is_steady { return false }
  (@is_steady and @on_beat >= 2 * other.on_beat) or (@is_close() and other.is_scattered())
}

fn Rhythm.is_close(self) -> Bool {
  @may_be_close and @gaps >= fewest_gaps and @median_gap is some(gap) and gap <= close_gap
}

fn Rhythm.is_scattered(self) -> Bool { @median_gap is some(gap) and gap > scattered_gap }

fn sorted_gaps(dates: [Date]) -> List<Days> {
  var days = dates.map(date => date.day_number()), gaps = List<Days>()
  days.sort()
  days.dedup()
  for at in 1..days.size { gaps.push(days[at] - days[at - 1]) }
  gaps.sort()
  gaps
}

fn median(sorted: [Days]) -> Days? { sorted.get(sorted.size / 2) }

// A visit may be early or late by a sixth of the interval, up to five days.
fn gaps_near(sorted: [Days], interval: Days) -> [Days] {
  slack = min(interval / 6, 5)
  start = sorted.partition_point(gap => gap < interval - slack)
  end = sorted.partition_point(gap => gap <= interval + slack)
  sorted[start..end]
}

// Returns the most gaps that keep to any one interval.
fn commonest_gaps(sorted: [Days]) -> [Days] {
  var best = sorted[..0]
  longest = sorted.last() else return best
  for interval in 1..=min(longest, longest_usual_interval) {
    near = gaps_near(sorted, interval)
    if near.size > best.size { best = near }
  }

  best
}
