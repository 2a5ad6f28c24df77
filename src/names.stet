// Finds the dates in a file's or a folder's name. Where it's unclear which numbers are the date, as
// in trap_07_03_04_11, each possibility is kept for the evidence to decide. The steps are in
// names/: a name is cleaned to a stem, split into tokens and rewritten, and then each window of
// tokens that's written like a date is either read or passed over.
import unicode
import ./names/first_guess { first_guess }
import ./names/nights { without_first_days }
import ./names/ordinals { without_little_words }
import ./names/stems { stem_of }
import ./names/times { with_times_apart, without_inner_times }
import ./names/tokens { Place, Token, split_tokens }
import ./names/windows { Window, all_windows }
import ./readings { Stamp }

// Returns the fields of each date that's read in the name.
pub fn stamps_in(name: Str, moved_to: List<Place>? = none) -> List<Stamp> {
  // Wherever it's read, it's only read at places that it has.
  claim if places_in(name) returns all {
    every stamp in result {
      any (place, written) in all {
        written == stamp and (moved_to is not some(places) or places.has(place))
      }
    }
  }

  date_windows(tokens_of(stem_of(name)), moved_to).map(window => window.stamp)
}

// Lists all that's written like a date, even if it's more likely a label, a counter or a time.
pub fn places_in(name: Str) -> List<(Place, Stamp)> {
  tokens = tokens_of(stem_of(name))
  all_windows(tokens).map(window => (tokens[window.start].place, window.stamp))
}

// Returns the name in lower case and without its extension, with a 0 for each number.
pub fn outline_of(name: Str) -> Text {
  var outline = ""
  for c in stem_of(name).chars {
    if not c.is_digit() {
      outline.push_char(c)
    } else if not outline.ends_with("0") {
      outline.push('0')
    }
  }

  unicode.lower(outline)
}

// Splits a stem, and rewrites its tokens so that a date's fields stand side by side. The order of
// the steps matters.
pub fn tokens_of(stem: Str) -> List<Token> {
  // This is first, so that the later steps can't tell 20110403103000 from 20110403_103000.
  var tokens = with_times_apart(split_tokens(stem))

  // The last ending of "Apr 25th-26th 2011" is only known for one once its day is beside the month.
  tokens = without_first_days(tokens)
  tokens = without_little_words(tokens)

  // The time of "4th of April 10:30 2011" is only found straight after a bare day and month.
  without_inner_times(tokens)
}

// Returns the windows at the places that an answer has moved the date to, or else the first guess.
pub fn date_windows(tokens: [Token], moved_to: List<Place>?) -> List<Window> {
  claim every window in result {
    all_windows(tokens).has(window)
      and (moved_to is not some(places) or places.has(tokens[window.start].place))
  }

  places = moved_to else return first_guess(tokens)
  all_windows(tokens).filter(window => places.has(tokens[window.start].place))
}
