import ./helpers { on }

fn with_gaps(gaps: [Int], stated: Days? = none) -> Rhythm {
  var dates: List<Date> = [on("1990-01-01")]
  for gap in gaps {
    dates.push(dates[dates.size - 1].plus_days(gap) else panic("it's in range"))
  }

  Rhythm.of(dates.reversed(), stated)
}

test "a rhythm survives early, late and missed visits" {
  expect with_gaps([7, 6, 8, 14, 7, 0])
    == Rhythm { gaps: 5, on_beat: 4, interval: 7, median_gap: 7, is_steady: true }
  expect with_gaps([31, 28, 35, 26]).is_steady
  expect with_gaps([365, 366, 365]).is_steady
}

test "too few, uneven or very long gaps are no rhythm" {
  expect not with_gaps([7, 7]).is_steady
  expect not with_gaps([7, 7, 7, 10, 20]).is_steady
  expect not with_gaps([2557, 2557, 2557]).is_steady
  expect Rhythm.of([], none) == with_gaps([])
}

test "a stated interval is the only one that counts" {
  expect with_gaps([7, 8], stated: 7).is_steady
  expect not with_gaps([7], stated: 7).is_steady
  expect not with_gaps([1, 1, 1], stated: 30).is_steady
}

test "steady beats uneven, and close beats scattered" {
  expect with_gaps([7, 7, 7]).is_clearly_better(with_gaps([30, 61, 200]))
  expect not with_gaps([7, 7, 7]).is_clearly_better(with_gaps([30, 31, 200]))
  expect not with_gaps([1, 1, 1]).is_clearly_better(with_gaps([365, 365, 366]))
  expect with_gaps([3, 20, 45]).is_clearly_better(with_gaps([700, 1100, 30]))
  expect not with_gaps([1, 2, 1]).is_clearly_better(with_gaps([365, 730, 365]))
  expect not with_gaps([3, 20]).is_clearly_better(with_gaps([700, 1100]))
}

test "near is within a sixth of the interval, and five days at most" {
  (interval, slack) = each((5, 0), (6, 1), (11, 1), (12, 2), (29, 4), (30, 5), (365, 5))
  gaps = [interval - slack - 1, interval - slack, interval + slack, interval + slack + 1]
  expect with_gaps(gaps, stated: interval).on_beat == 2
}

test "each threshold is where NOTES.md puts it" {
  expect with_gaps([7, 7, 7, 7, 20, 50]).is_steady
  expect with_gaps([371, 371, 371]).is_steady and not with_gaps([372, 372, 372]).is_steady
  expect with_gaps([7, 7, 7, 7]).is_clearly_better(with_gaps([30, 31, 100, 200]))

  (close, scattered) = (with_gaps([3, 45, 100]), with_gaps([30, 401, 900]))
  expect close.is_clearly_better(scattered)
  expect not with_gaps([3, 46, 100]).is_clearly_better(scattered)
  expect not close.is_clearly_better(with_gaps([30, 400, 900]))
  expect with_gaps([3, 20, 100], stated: 45).is_clearly_better(scattered)
  expect not with_gaps([3, 20, 100], stated: 46).is_clearly_better(scattered)
}

type Gap = Int where 1 <= it <= 45
type Stride = Int where 1 <= it <= 4
type Gaps = List<Gap> where it.size <= 8
type Strides = List<Stride> where it.size <= 8

test "visits that keep to a long stated interval never lose to close ones, whatever was missed" (
  strides: Strides,
  gaps: Gaps,
) {
  interval: Days = each(60, 182, 365, 730)
  real = with_gaps(strides.map(stride => stride * interval), stated: interval)
  expect not with_gaps(gaps.map(gap => Int(gap)), stated: interval).is_clearly_better(real)
}
