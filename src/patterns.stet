// Reduces a name to what it has in common with the others of its series.
import unicode
import ./names { date_windows, tokens_of }
import ./names/stems { stem_of }
import ./names/times { introduces_time }
import ./names/tokens { Place, camera_words }
import ./names/windows { Window }

// What two names in a folder must have in common to be in one series.
pub type Grouping = wording | folder

// Returns what's left of a name without its dates' values, its counters and its punctuation, such
// as "trap 7 NN-NN-NN". A number that may or may not be part of the date is marked with a "?".
pub fn pattern_of(name: Str, grouping: Grouping, moved_to: List<Place>? = none) -> Text {
  tokens = tokens_of(stem_of(name))
  windows = date_windows(tokens, moved_to)
  var parts = List<Text>(), at = 0, is_after_date = false, takes_label = true
  while at < tokens.size {
    token = tokens[at]

    // Only its words tell trap_7_25_04_11 from 25_04_11_1, whose date is in the other place.
    is_kept = grouping is :wording or (windows.size > 1 and not token.is_number())
    text = if is_kept { unicode.lower(token.text) } else { "" }
    if windows.first_where(window => window.start == at) is some(window) {
      if not windows.any(other => at < other.start < window.end) {
        parts.push(shape_of(window))
        (at, is_after_date, takes_label) = (window.end, true, false)
      } else if window.stamp.third.form is :four_digits {
        // Two dates share this year. The values of neither are kept, so that a series such as
        // 25_04_2011_10_30 and 26_04_2011_14_30 stays together, and shows which is the date.
        parts.push("{shape_of(window)}?")
        at = window.end - 1
      } else {
        parts.push("{text}?")
        at += 1
      }

      continue
    }

    if token.is_number() {
      // Before the date, "site 3 7" is two labels. After it, "trap 7 (2)" ends in a counter.
      if takes_label { parts.push(text) }
      takes_label = not is_after_date
    } else if is_after_date and introduces_time(token) {
      takes_label = false
    } else {
      parts.push(text)
      takes_label = not camera_words.has(text)
    }

    at += 1
  }

  parts.filter(part => not part.is_empty()).join(" ")
}

// This is in capitals, so that no word in a pattern can be mistaken for it.
fn shape_of(window: Window) -> Text {
  [window.stamp.first, window.stamp.second, window.stamp.third]
    .map(field => match field.form {
      :one_digit | :two_digits | :ordinal => "NN"
      :four_digits => "YYYY"
      :month_name => "MONTH"
    })
    .join(window.separator)
}
