// Finds the dates in a file's or a folder's name. Where it's unclear which numbers are the date, as
// in trap_07_03_04_11, each possibility is kept for the evidence to decide.
import unicode
import ./names/first_guess { first_guess }
import ./names/nights { without_first_days }
import ./names/ordinals { without_little_words }
import ./names/stems { stem_of }
import ./names/times { introduces_time, with_times_apart, without_inner_times }
import ./names/tokens { Place, Token, camera_words, split_tokens }
import ./names/windows { Window, all_windows }
import ./readings { Stamp }

// Reads the name at the places that an answer has moved its date to, or else at the likely ones.
pub fn stamps_in(name: Str, moved_to: List<Place>? = none) -> List<Stamp> {
  // Wherever it's read, it's only read at places that it has.
  claim if places_in(name) returns all {
    every stamp in result {
      any (place, written) in all {
        written == stamp and (moved_to is not some(places) or places.has(place))
      }
    }
  }

  date_windows(tokens_of(stem_of(name)), moved_to).map(window => window.stamp)
}

// Lists all that's written like a date, even if it's more likely a label, a counter or a time.
pub fn places_in(name: Str) -> List<(Place, Stamp)> {
  tokens = tokens_of(stem_of(name))
  all_windows(tokens).map(window => (tokens[window.start].place, window.stamp))
}

// Returns the name in lower case and without its extension, with a 0 for each number.
pub fn outline_of(name: Str) -> Text {
  var outline = ""
  for c in stem_of(name).chars {
    if not c.is_digit() {
      outline.push_char(c)
    } else if not outline.ends_with("0") {
      outline.push('0')
    }
  }

  unicode.lower(outline)
}

// What two names in a folder must have in common to be in one series.
pub type Grouping = wording | folder

// Returns what's left of a name without its dates' values, its counters and its punctuation, such
// as "trap 7 NN-NN-NN". A number that may or may not be part of the date is marked with a "?".
pub fn pattern_of(name: Str, grouping: Grouping, moved_to: List<Place>? = none) -> Text {
  tokens = tokens_of(stem_of(name))
  windows = date_windows(tokens, moved_to)
  var parts = List<Text>(), at = 0, is_after_date = false, takes_label = true
  while at < tokens.size {
    token = tokens[at]

    // Only its words tell trap_7_25_04_11 from 25_04_11_1, whose date is in the other place.
    is_kept = grouping is :wording or (windows.size > 1 and not token.is_number())
    text = if is_kept { unicode.lower(token.text) } else { "" }
    if windows.first_where(window => window.start == at) is some(window) {
      if not windows.any(other => at < other.start < window.end) {
        parts.push(shape_of(window))
        (at, is_after_date, takes_label) = (window.end, true, false)
      } else if window.stamp.third.form is :four_digits {
        // Two dates share this year. The values of neither are kept, so that a series such as
        // 25_04_2011_10_30 and 26_04_2011_14_30 stays together, and shows which is the date.
        parts.push("{shape_of(window)}?")
        at = window.end - 1
      } else {
        parts.push("{text}?")
        at += 1
      }

      continue
    }

    if token.is_number() {
      // Before the date, "site 3 7" is two labels. After it, "trap 7 (2)" ends in a counter.
      if takes_label { parts.push(text) }
      takes_label = not is_after_date
    } else if is_after_date and introduces_time(token) {
      takes_label = false
    } else {
      parts.push(text)
      takes_label = not camera_words.has(text)
    }

    at += 1
  }

  parts.filter(part => not part.is_empty()).join(" ")
}

// This is in capitals, so that no word in a pattern can be mistaken for it.
fn shape_of(window: Window) -> Text {
  [window.stamp.first, window.stamp.second, window.stamp.third]
    .map(field => match field.form {
      :one_digit | :two_digits | :ordinal => "NN"
      :four_digits => "YYYY"
      :month_name => "MONTH"
    })
    .join(window.separator)
}

fn date_windows(tokens: [Token], moved_to: List<Place>?) -> List<Window> {
  claim every window in result {
    all_windows(tokens).has(window)
      and (moved_to is not some(places) or places.has(tokens[window.start].place))
  }

  places = moved_to else return first_guess(tokens)
  all_windows(tokens).filter(window => places.has(tokens[window.start].place))
}

// Splits a stem, and rewrites its tokens so that a date's fields stand side by side. The order of
// the steps matters.
fn tokens_of(stem: Str) -> List<Token> {
  // This is first, so that the later steps can't tell 20110403103000 from 20110403_103000.
  var tokens = with_times_apart(split_tokens(stem))

  // The last ending of "Apr 25th-26th 2011" is only known for one once its day is beside the month.
  tokens = without_first_days(tokens)
  tokens = without_little_words(tokens)

  // The time of "4th of April 10:30 2011" is only found straight after a bare day and month.
  without_inner_times(tokens)
}
