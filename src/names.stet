// Finds the dates in a file's or a folder's name. Where it's unclear which numbers are the date, as
// in trap_07_03_04_11, each possibility is kept for the evidence to decide.
import unicode
import ./names/fields { if_shaped, is_some_day, stamp_of }
import ./names/first_guess { first_guess }
import ./names/stems { stem_of }
import ./names/times {
  can_follow_hour, could_be_time, introduces_time, is_surely_hour, with_times_apart,
  without_inner_times,
}
import ./names/tokens {
  Place, Token, camera_words, distance, english_endings, follows_camera_word, has_form, has_month,
  has_short_number, has_word, split_tokens,
}
import ./names/windows { Window, all_windows, separated_window }
import ./readings { Stamp }

// Reads the name at the places that an answer has moved its date to, or else at the likely ones.
pub fn stamps_in(name: Str, moved_to: List<Place>? = none) -> List<Stamp> {
  // Wherever it's read, it's only read at places that it has.
  claim if places_in(name) returns all {
    every stamp in result {
      any (place, written) in all {
        written == stamp and (moved_to is not some(places) or places.has(place))
      }
    }
  }

  date_windows(tokens_of(stem_of(name)), moved_to).map(window => window.stamp)
}

// Lists all that's written like a date, even if it's more likely a label, a counter or a time.
pub fn places_in(name: Str) -> List<(Place, Stamp)> {
  tokens = tokens_of(stem_of(name))
  all_windows(tokens).map(window => (tokens[window.start].place, window.stamp))
}

// Returns the name in lower case and without its extension, with a 0 for each number.
pub fn outline_of(name: Str) -> Text {
  var outline = ""
  for c in stem_of(name).chars {
    if not c.is_digit() {
      outline.push_char(c)
    } else if not outline.ends_with("0") {
      outline.push('0')
    }
  }

  unicode.lower(outline)
}

// What two names in a folder must have in common to be in one series.
pub type Grouping = wording | folder

// Returns what's left of a name without its dates' values, its counters and its punctuation, such
// as "trap 7 NN-NN-NN". A number that may or may not be part of the date is marked with a "?".
pub fn pattern_of(name: Str, grouping: Grouping, moved_to: List<Place>? = none) -> Text {
  tokens = tokens_of(stem_of(name))
  windows = date_windows(tokens, moved_to)
  var parts = List<Text>(), at = 0, is_after_date = false, takes_label = true
  while at < tokens.size {
    token = tokens[at]

    // Only its words tell trap_7_25_04_11 from 25_04_11_1, whose date is in the other place.
    is_kept = grouping is :wording or (windows.size > 1 and not token.is_number())
    text = if is_kept { unicode.lower(token.text) } else { "" }
    if windows.first_where(window => window.start == at) is some(window) {
      if not windows.any(other => at < other.start < window.end) {
        parts.push(shape_of(window))
        (at, is_after_date, takes_label) = (window.end, true, false)
      } else if window.stamp.third.form is :four_digits {
        // Two dates share this year. The values of neither are kept, so that a series such as
        // 25_04_2011_10_30 and 26_04_2011_14_30 stays together, and shows which is the date.
        parts.push("{shape_of(window)}?")
        at = window.end - 1
      } else {
        parts.push("{text}?")
        at += 1
      }

      continue
    }

    if token.is_number() {
      // Before the date, "site 3 7" is two labels. After it, "trap 7 (2)" ends in a counter.
      if takes_label { parts.push(text) }
      takes_label = not is_after_date
    } else if is_after_date and introduces_time(token) {
      takes_label = false
    } else {
      parts.push(text)
      takes_label = not camera_words.has(text)
    }

    at += 1
  }

  parts.filter(part => not part.is_empty()).join(" ")
}

// This is in capitals, so that no word in a pattern can be mistaken for it.
fn shape_of(window: Window) -> Text {
  [window.stamp.first, window.stamp.second, window.stamp.third]
    .map(field => match field.form {
      :one_digit | :two_digits | :ordinal => "NN"
      :four_digits => "YYYY"
      :month_name => "MONTH"
    })
    .join(window.separator)
}

fn tokens_of(stem: Str) -> List<Token> {
  without_inner_times(
    without_little_words(without_first_days(with_times_apart(split_tokens(stem))))
  )
}

// Reduces "Apr 25-26 2011" to its last day.
fn without_first_days(take tokens: List<Token>) -> List<Token> {
  var first = 1
  while first < tokens.size {
    if last_of_two_days(tokens, first) is some(last) {
      tokens[last].gap = tokens[first].gap
      tokens.remove_range(first, last)
    }

    first += 1
  }

  tokens
}

fn last_of_two_days(tokens: [Token], first: Size) -> Size? {
  if tokens[first].gap is not " " | ". " | "_" | "" { return none }
  last = after_day(tokens, first)
  (first_day, last_day) = (try day_at(tokens, first), try day_at(tokens, last))
  if tokens[last].gap is not "-" | " - " or not has_month(tokens, first - 1) { return none }

  // A short year has to be plainer, since Apr10-11_01 is the first picture of 10 April 2011.
  year = after_day(tokens, last)
  is_range = (first_day < last_day and has_form(tokens, year, :four_digits))
    or (first_day + 1 == last_day
      and tokens[first].gap is " " | ". "
      and is_final_year(tokens, year))

  // The three numbers of "Jan 03-04-2011" are a date by themselves, and Jan may be who wrote it.
  if not is_range or (separated_window(tokens, first) is some(own) and is_some_day(own.stamp)) {
    return none
  }

  last
}

// Returns whether these are two digits after a space, with no number after them.
fn is_final_year(tokens: [Token], at: Size) -> Bool {
  has_form(tokens, at, :two_digits)
    and tokens[at].gap.ends_with(" ")
    and not tokens[at + 1..].any(token => token.is_number())
}

fn day_at(tokens: [Token], at: Size) -> Int? {
  if not has_short_number(tokens, at) { return none }
  day = try tokens[at].text.to_int()
  if 1 <= day <= 31 { day } else { none }
}

fn after_day(tokens: [Token], at: Size) -> Size {
  has_ending = has_word(tokens, at + 1, english_endings) and tokens[at + 1].gap is ""
  if has_ending { at + 2 } else { at + 1 }
}

const ordinal_endings: List<Text> = english_endings + ["er", "e", "ste", "de", "º", "°"]

// Reduces "3rd of April 2011" or "3 de abril de 2011" to its three fields.
fn without_little_words(tokens: [Token]) -> List<Token> {
  var kept = List<Token>()
  for at, token in tokens {
    is_link = links_day_to_month(tokens, at)
      or (has_word(tokens, at, ["de", "del"]) and links_day_to_month(tokens, at - 2))
    if is_link or ends_ordinal(tokens, at) { continue }

    // The 11 of 30Apr11ST02 may be a day, but it may still be a year.
    is_ordinal = ends_ordinal(tokens, at + 1)
      and (has_form(tokens, at + 2, :four_digits)
        or not (has_month(tokens, at - 1) or has_month(tokens, at - 2)))
    kept.push(Token { ..token, is_ordinal })
  }

  kept
}

// The letters after any other number are a label, as in trap3e or 3Apr11e.
fn ends_ordinal(tokens: [Token], at: Int) -> Bool {
  if not has_short_number(tokens, at - 1) or tokens.get(at)?.gap != "" { return false }
  if has_month(tokens, at + 1) or links_day_to_month(tokens, at + 1) {
    return has_word(tokens, at, ordinal_endings)
  }

  if not has_word(tokens, at, english_endings) or not has_month(tokens, at - 2) { return false }

  // A short number that's tied to the letters, as in 30-Apr-11ST02, is part of a code.
  has_form(tokens, at + 1, :four_digits)
    or (has_form(tokens, at + 1, :two_digits)
      and distance(tokens[at + 1].gap) >= distance(tokens[at - 1].gap))
}

fn links_day_to_month(tokens: [Token], at: Int) -> Bool {
  has_word(tokens, at, ["of", "de"])
    and has_month(tokens, at + 1)
    and (has_short_number(tokens, at - 1)
      or (has_short_number(tokens, at - 2) and has_word(tokens, at - 1, ordinal_endings)))
}

fn date_windows(tokens: [Token], moved_to: List<Place>?) -> List<Window> {
  claim every window in result {
    all_windows(tokens).has(window)
      and (moved_to is not some(places) or places.has(tokens[window.start].place))
  }

  places = moved_to else return first_guess(tokens)
  all_windows(tokens).filter(window => places.has(tokens[window.start].place))
}
