// Finds the dates in a file's or a folder's name. Where it's unclear which numbers are the date, as
// in trap_07_03_04_11, each possibility is kept for the evidence to decide.
import unicode
import ./names/fields { if_shaped, is_some_day, stamp_of }
import ./names/stems { stem_of }
import ./names/times {
  can_follow_hour, could_be_time, introduces_time, is_surely_hour, with_times_apart,
  without_inner_times,
}
import ./names/tokens {
  Place, Token, camera_words, distance, english_endings, follows_camera_word, has_form, has_month,
  has_short_number, has_word, split_tokens,
}
import ./readings { Stamp }

// The tokens from `start` up to `end`, which look like a date.
type Window { start: Size, end: Size, stamp: Stamp, separator: Str }

// Reads the name at the places that an answer has moved its date to, or else at the likely ones.
pub fn stamps_in(name: Str, moved_to: List<Place>? = none) -> List<Stamp> {
  // Wherever it's read, it's only read at places that it has.
  claim if places_in(name) returns all {
    every stamp in result {
      any (place, written) in all {
        written == stamp and (moved_to is not some(places) or places.has(place))
      }
    }
  }

  date_windows(tokens_of(stem_of(name)), moved_to).map(window => window.stamp)
}

// Lists all that's written like a date, even if it's more likely a label, a counter or a time.
pub fn places_in(name: Str) -> List<(Place, Stamp)> {
  tokens = tokens_of(stem_of(name))
  all_windows(tokens).map(window => (tokens[window.start].place, window.stamp))
}

// Returns the name in lower case and without its extension, with a 0 for each number.
pub fn outline_of(name: Str) -> Text {
  var outline = ""
  for c in stem_of(name).chars {
    if not c.is_digit() {
      outline.push_char(c)
    } else if not outline.ends_with("0") {
      outline.push('0')
    }
  }

  unicode.lower(outline)
}

// What two names in a folder must have in common to be in one series.
pub type Grouping = wording | folder

// Returns what's left of a name without its dates' values, its counters and its punctuation, such
// as "trap 7 NN-NN-NN". A number that may or may not be part of the date is marked with a "?".
pub fn pattern_of(name: Str, grouping: Grouping, moved_to: List<Place>? = none) -> Text {
  tokens = tokens_of(stem_of(name))
  windows = date_windows(tokens, moved_to)
  var parts = List<Text>(), at = 0, is_after_date = false, takes_label = true
  while at < tokens.size {
    token = tokens[at]

    // Only its words tell trap_7_25_04_11 from 25_04_11_1, whose date is in the other place.
    is_kept = grouping is :wording or (windows.size > 1 and not token.is_number())
    text = if is_kept { unicode.lower(token.text) } else { "" }
    if windows.first_where(window => window.start == at) is some(window) {
      if not windows.any(other => at < other.start < window.end) {
        parts.push(window.shape())
        (at, is_after_date, takes_label) = (window.end, true, false)
      } else if window.stamp.third.form is :four_digits {
        // Two dates share this year. The values of neither are kept, so that a series such as
        // 25_04_2011_10_30 and 26_04_2011_14_30 stays together, and shows which is the date.
        parts.push("{window.shape()}?")
        at = window.end - 1
      } else {
        parts.push("{text}?")
        at += 1
      }

      continue
    }

    if token.is_number() {
      // Before the date, "site 3 7" is two labels. After it, "trap 7 (2)" ends in a counter.
      if takes_label { parts.push(text) }
      takes_label = not is_after_date
    } else if is_after_date and introduces_time(token) {
      takes_label = false
    } else {
      parts.push(text)
      takes_label = not camera_words.has(text)
    }

    at += 1
  }

  parts.filter(part => not part.is_empty()).join(" ")
}

// This is in capitals, so that no word in a pattern can be mistaken for it.
fn Window.shape(self) -> Text {
  [@stamp.first, @stamp.second, @stamp.third]
    .map(field => match field.form {
      :one_digit | :two_digits | :ordinal => "NN"
      :four_digits => "YYYY"
      :month_name => "MONTH"
    })
    .join(@separator)
}

fn tokens_of(stem: Str) -> List<Token> {
  without_inner_times(
    without_little_words(without_first_days(with_times_apart(split_tokens(stem))))
  )
}

// Reduces "Apr 25-26 2011" to its last day.
fn without_first_days(take tokens: List<Token>) -> List<Token> {
  var first = 1
  while first < tokens.size {
    if last_of_two_days(tokens, first) is some(last) {
      tokens[last].gap = tokens[first].gap
      tokens.remove_range(first, last)
    }

    first += 1
  }

  tokens
}

fn last_of_two_days(tokens: [Token], first: Size) -> Size? {
  if tokens[first].gap is not " " | ". " | "_" | "" { return none }
  last = after_day(tokens, first)
  (first_day, last_day) = (try day_at(tokens, first), try day_at(tokens, last))
  if tokens[last].gap is not "-" | " - " or not has_month(tokens, first - 1) { return none }

  // A short year has to be plainer, since Apr10-11_01 is the first picture of 10 April 2011.
  year = after_day(tokens, last)
  is_range = (first_day < last_day and has_form(tokens, year, :four_digits))
    or (first_day + 1 == last_day
      and tokens[first].gap is " " | ". "
      and is_final_year(tokens, year))

  // The three numbers of "Jan 03-04-2011" are a date by themselves, and Jan may be who wrote it.
  if not is_range or (separated_window(tokens, first) is some(own) and is_some_day(own.stamp)) {
    return none
  }

  last
}

// Returns whether these are two digits after a space, with no number after them.
fn is_final_year(tokens: [Token], at: Size) -> Bool {
  has_form(tokens, at, :two_digits)
    and tokens[at].gap.ends_with(" ")
    and not tokens[at + 1..].any(token => token.is_number())
}

fn day_at(tokens: [Token], at: Size) -> Int? {
  if not has_short_number(tokens, at) { return none }
  day = try tokens[at].text.to_int()
  if 1 <= day <= 31 { day } else { none }
}

fn after_day(tokens: [Token], at: Size) -> Size {
  has_ending = has_word(tokens, at + 1, english_endings) and tokens[at + 1].gap is ""
  if has_ending { at + 2 } else { at + 1 }
}

const ordinal_endings: List<Text> = english_endings + ["er", "e", "ste", "de", "º", "°"]

// Reduces "3rd of April 2011" or "3 de abril de 2011" to its three fields.
fn without_little_words(tokens: [Token]) -> List<Token> {
  var kept = List<Token>()
  for at, token in tokens {
    is_link = links_day_to_month(tokens, at)
      or (has_word(tokens, at, ["de", "del"]) and links_day_to_month(tokens, at - 2))
    if is_link or ends_ordinal(tokens, at) { continue }

    // The 11 of 30Apr11ST02 may be a day, but it may still be a year.
    is_ordinal = ends_ordinal(tokens, at + 1)
      and (has_form(tokens, at + 2, :four_digits)
        or not (has_month(tokens, at - 1) or has_month(tokens, at - 2)))
    kept.push(Token { ..token, is_ordinal })
  }

  kept
}

// The letters after any other number are a label, as in trap3e or 3Apr11e.
fn ends_ordinal(tokens: [Token], at: Int) -> Bool {
  if not has_short_number(tokens, at - 1) or tokens.get(at)?.gap != "" { return false }
  if has_month(tokens, at + 1) or links_day_to_month(tokens, at + 1) {
    return has_word(tokens, at, ordinal_endings)
  }

  if not has_word(tokens, at, english_endings) or not has_month(tokens, at - 2) { return false }

  // A short number that's tied to the letters, as in 30-Apr-11ST02, is part of a code.
  has_form(tokens, at + 1, :four_digits)
    or (has_form(tokens, at + 1, :two_digits)
      and distance(tokens[at + 1].gap) >= distance(tokens[at - 1].gap))
}

fn links_day_to_month(tokens: [Token], at: Int) -> Bool {
  has_word(tokens, at, ["of", "de"])
    and has_month(tokens, at + 1)
    and (has_short_number(tokens, at - 1)
      or (has_short_number(tokens, at - 2) and has_word(tokens, at - 1, ordinal_endings)))
}

// Three numbers need the same separator between them. Beside a month's name, any will do.
fn separated_window(tokens: [Token], start: Size) -> Window? {
  [first, second, third, ..] = tokens[start..] else return none
  if is_surely_hour(tokens, start + 1) or is_surely_hour(tokens, start + 2) { return none }
  is_numeric = first.is_number() and second.is_number()
  if is_numeric and (second.gap != third.gap or second.gap is not "-" | "." | "_" | " " | ". ") {
    return none
  }

  // An ordinal only counts as one in a date that names its month.
  stamp = try if is_numeric {
    stamp_of(first.text, second.text, third.text)
  } else {
    if_shaped(Stamp {
      first: try first.field(),
      second: try second.field(),
      third: try third.field(),
    })
  }

  separator = if distance(second.gap) >= distance(third.gap) { second.gap } else { third.gap }
  Window { start, end: start + 3, stamp, separator }
}

// Six or eight digits are a date only if they make one, since most such numbers are ids.
fn compact_window(tokens: [Token], start: Size) -> Window? {
  digits = tokens[start].text
  if not tokens[start].is_number() { return month_and_digits(tokens, start) }
  layouts = match digits.size {
    6 => [stamp_of(digits[..2], digits[2..4], digits[4..]), none]
    8 => [
      stamp_of(digits[..4], digits[4..6], digits[6..]),
      stamp_of(digits[..2], digits[2..4], digits[4..]),
    ]
    else => return none
  }

  for layout in layouts {
    if layout is some(stamp) and is_some_day(stamp) {
      return Window { start, end: start + 1, stamp, separator: "" }
    }
  }

  none
}

// In Apr032011, the six digits are a day and a year, and not the 20th of March.
fn month_and_digits(tokens: [Token], start: Size) -> Window? {
  digits = try tokens.get(start + 1)
  if digits.gap is not "" or digits.text.size != 6 { return none }
  stamp = try stamp_of(tokens[start].text, digits.text[..2], digits.text[2..])
  Window { start, end: start + 2, stamp, separator: "" }
}

fn all_windows(tokens: [Token]) -> List<Window> {
  var all = List<Window>()
  for start in 0..tokens.size {
    if (separated_window(tokens, start) else compact_window(tokens, start)) is some(window) {
      all.push(window)
    }
  }

  all
}

fn date_windows(tokens: [Token], moved_to: List<Place>?) -> List<Window> {
  claim every window in result {
    all_windows(tokens).has(window)
      and (moved_to is not some(places) or places.has(tokens[window.start].place))
  }

  var all = all_windows(tokens)
  if moved_to is some(places) {
    return all.filter(window => places.has(tokens[window.start].place))
  }

  all.retain(window => not is_counter(tokens, window.start))
  likely_dates(all, tokens)
}

// Six digits are taken for a counter if they start with 00 or follow a camera's word.
fn is_counter(tokens: [Token], at: Size) -> Bool {
  digits = tokens[at].text
  digits.size == 6
    and tokens[at].is_number()
    and (digits.starts_with("00") or follows_camera_word(tokens, at))
}

// Leaves out the windows that are better explained as labels, counters or times of day.
fn likely_dates(all: [Window], tokens: [Token]) -> List<Window> {
  claim every window in result { all.has(window) }

  // A date that ends in a four-digit year is never lost to the numbers around it.
  claim every window in all {
    if window.stamp.third.form is :four_digits { result.has(window) }
  }

  // Nor is one that begins with such a year, unless it's tied to them.
  claim every window in all {
    if window.has_full_year() and not window.is_torn(tokens) { result.has(window) }
  }

  var kept = List<Window>(), next_free = 0
  for window in all {
    if window.gives_way(all, tokens) { continue }
    if window.has_full_year() {
      // It's kept even if it overlaps the last. In trap_2_14_2011_04_03, the year may just as well
      // begin the date as end it.
      kept.push(window)
      if not window.may_start_with_counter(tokens) { next_free = window.end }
    } else if window.start < next_free {
      continue
    } else if kept.any(date => window.is_time_after(date, tokens)) {
      kept.retain(other => other.has_full_year() or not other.overlaps(window))
      next_free = window.end
    } else {
      kept.push(window)
    }
  }

  kept
}

fn Window.overlaps(self, other: Window) -> Bool { @start < other.end and other.start < @end }

fn Window.is_compact(self) -> Bool { @end == @start + 1 }

fn Window.has_full_year(self) -> Bool { @full_year_at() is not none }

// Returns the position of the token that has a four-digit year.
fn Window.full_year_at(self) -> Int? {
  if @stamp.first.form is :four_digits { return @start }
  if @stamp.third.form is :four_digits { @end - 1 } else { none }
}

// Returns whether the first token belongs more closely to the one before it, as the 7 does in
// trap7-03-04-11.
fn Window.is_tied_at_start(self, tokens: [Token]) -> Bool {
  @start > 0 and distance(tokens[@start].gap) < distance(@separator)
}

fn Window.is_tied_at_end(self, tokens: [Token]) -> Bool {
  @end < tokens.size and distance(tokens[@end].gap) < distance(@separator)
}

fn Window.is_torn(self, tokens: [Token]) -> Bool {
  @is_tied_at_start(tokens) or @is_tied_at_end(tokens)
}

// The 2011 of IMG_2011_03_04_11 or trap2011-03-04-11 needn't be a year.
fn Window.may_start_with_counter(self, tokens: [Token]) -> Bool {
  @stamp.first.form is :four_digits
    and (follows_camera_word(tokens, @start) or @is_tied_at_start(tokens))
}

// Returns whether the punctuation shows that an overlapping window is the date, and this one isn't.
fn Window.gives_way(self, all: [Window], tokens: [Token]) -> Bool {
  // However it's tied, 25_04_2011-10-30 may be a date and its time of day.
  if @stamp.third.form is :four_digits or not @is_torn(tokens) { return false }

  // A date may be tied to its time of day, as in 25_04_11-10-30-00. But in trap7-03-04-11-10-30,
  // the label only seems to begin one.
  starts_with_label = @is_tied_at_start(tokens) and not @has_full_year()
  if not starts_with_label and all.any(time => time.is_time_after(self, tokens)) { return false }

  all.any(rival => {
    // A counter or a letter that's tied to the end, as in trap_7_03_04_11b, shows nothing.
    is_pulled_apart = @is_tied_at_start(tokens) or rival.end > @end or can_follow_hour(tokens[@end])
    is_pulled_apart
      and rival.overlaps(self)
      and not rival.is_torn(tokens)
      and rival.can_replace(self)
  })
}

// A date with a four-digit year is only given up for a real one with the same year.
fn Window.can_replace(self, other: Window) -> Bool {
  not other.has_full_year() or (@full_year_at() == other.full_year_at() and is_some_day(@stamp))
}

// Returns whether this is a time of day that follows a date, as in 03-04-11_10-30-00.
fn Window.is_time_after(self, date: Window, tokens: [Token]) -> Bool {
  follows = @start == date.end or (@start == date.end + 1 and introduces_time(tokens[date.end]))

  // In SN120312_03-04-11, the six digits may just as well be a serial number.
  if date.is_compact() and not date.has_full_year() and not @is_compact() { return false }

  // In trap_07_03_04_11_10_30_00, only the last three numbers can be taken for the time.
  runs_on = tokens[@start].gap == @separator and separated_window(tokens, @start + 1) is not none
  if runs_on and not @is_compact() { return false }

  follows and could_be_time(@stamp)
}
