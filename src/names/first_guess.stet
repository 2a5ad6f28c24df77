// Chooses the windows that are read as dates, until an answer shows otherwise.
import ./fields { is_some_day }
import ./times { can_follow_hour, could_be_time, introduces_time }
import ./tokens { Token, follows_camera_word }
import ./windows { Window, all_windows, separated_window }

pub fn first_guess(tokens: [Token]) -> List<Window> {
  var all = all_windows(tokens)
  all.retain(window => not is_counter(tokens, window.start))
  likely_dates(all, tokens)
}

// Six digits are taken for a counter if they start with 00 or follow a camera's word.
fn is_counter(tokens: [Token], at: Size) -> Bool {
  digits = tokens[at].text
  digits.size == 6
    and tokens[at].is_number()
    and (digits.starts_with("00") or follows_camera_word(tokens, at))
}

// Leaves out the windows that are better explained as labels, counters or times of day.
fn likely_dates(all: [Window], tokens: [Token]) -> List<Window> {
  claim every window in result { all.has(window) }

  // A date that ends in a four-digit year is never lost to the numbers around it.
  claim every window in all {
    if window.stamp.third.form is :four_digits { result.has(window) }
  }

  // Nor is one that begins with such a year, unless it's tied to them.
  claim every window in all {
    if window.has_full_year() and not window.is_torn(tokens) { result.has(window) }
  }

  var kept = List<Window>(), next_free = 0
  for window in all {
    if gives_way(window, all, tokens) { continue }
    if window.has_full_year() {
      // It's kept even if it overlaps the last. In trap_2_14_2011_04_03, the year may just as well
      // begin the date as end it.
      kept.push(window)
      if not may_start_with_counter(window, tokens) { next_free = window.end }
    } else if window.start < next_free {
      continue
    } else if kept.any(date => is_time_after(window, date, tokens)) {
      kept.retain(other => other.has_full_year() or not other.overlaps(window))
      next_free = window.end
    } else {
      kept.push(window)
    }
  }

  kept
}

// The 2011 of IMG_2011_03_04_11 or trap2011-03-04-11 needn't be a year.
fn may_start_with_counter(window: Window, tokens: [Token]) -> Bool {
  window.stamp.first.form is :four_digits
    and (follows_camera_word(tokens, window.start) or window.is_tied_at_start(tokens))
}

// Returns whether the punctuation shows that an overlapping window is the date, and this one isn't.
fn gives_way(window: Window, all: [Window], tokens: [Token]) -> Bool {
  // However it's tied, 25_04_2011-10-30 may be a date and its time of day.
  if window.stamp.third.form is :four_digits or not window.is_torn(tokens) { return false }

  // A date may be tied to its time of day, as in 25_04_11-10-30-00. But in trap7-03-04-11-10-30,
  // the label only seems to begin one.
  starts_with_label = window.is_tied_at_start(tokens) and not window.has_full_year()
  if not starts_with_label and all.any(time => is_time_after(time, window, tokens)) { return false }

  all.any(rival => {
    // A counter or a letter that's tied to the end, as in trap_7_03_04_11b, shows nothing.
    is_pulled_apart = window.is_tied_at_start(tokens)
      or rival.end > window.end
      or can_follow_hour(tokens[window.end])
    is_pulled_apart
      and rival.overlaps(window)
      and not rival.is_torn(tokens)
      and can_replace(rival, window)
  })
}

// A date with a four-digit year is only given up for a real one with the same year.
fn can_replace(rival: Window, window: Window) -> Bool {
  not window.has_full_year()
    or (rival.full_year_at() == window.full_year_at() and is_some_day(rival.stamp))
}

// Returns whether a window stands where a date's time of day would, and could be one, as in
// 03-04-11_10-30-00.
fn is_time_after(time: Window, date: Window, tokens: [Token]) -> Bool {
  follows =
    time.start == date.end or (time.start == date.end + 1 and introduces_time(tokens[date.end]))

  // In SN120312_03-04-11, the six digits may just as well be a serial number.
  if date.is_compact() and not date.has_full_year() and not time.is_compact() { return false }

  // In trap_07_03_04_11_10_30_00, only the last three numbers can be taken for the time.
  runs_on = tokens[time.start].gap == time.separator
    and separated_window(tokens, time.start + 1) is not none
  if runs_on and not time.is_compact() { return false }

  follows and could_be_time(time.stamp)
}
