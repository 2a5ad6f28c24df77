// Finds the dates in a file's name. Where it's unclear which numbers are the date, as in
// trap_07_03_04_11, each possibility is kept for the evidence to decide.
import unicode
import ./readings { Field, Form, Order, Stamp }

// A run of digits or of letters. `gap` is the punctuation before it.
type Token { text: Str, gap: Str }

// The tokens from `start` up to `end`, which look like a date.
type Window { start: Size, end: Size, stamp: Stamp }

pub fn stamps_in(name: Str) -> List<Stamp> {
  date_windows(tokens_of(without_extension(name))).map(window => window.stamp)
}

// What two names in a folder must have in common to be in one series.
pub type Grouping = wording | folder

// Returns what's left of a name without its dates' values, its counters and its punctuation, such
// as "trap 7 nn-nn-nn". A number that may or may not be part of the date is marked with a "?".
pub fn pattern_of(name: Str, grouping: Grouping) -> Text {
  tokens = tokens_of(without_extension(name))
  windows = date_windows(tokens)
  var parts = List<Text>(), at = 0, is_after_date = false, takes_label = true
  while at < tokens.size {
    token = tokens[at]
    text = if grouping is :wording { unicode.lower(token.text) } else { "" }
    if windows.first_where(window => window.start == at) is some(window) {
      if windows.any(other => at < other.start < window.end) {
        parts.push("{text}?")
        at += 1
      } else {
        parts.push(window.shape(tokens))
        (at, is_after_date, takes_label) = (window.end, true, false)
      }

      continue
    }

    if token.is_number() {
      // Before the date, "site 3 7" is two labels. After it, "trap 7 (2)" ends in a counter.
      if takes_label { parts.push(text) }
      takes_label = not is_after_date
    } else if is_after_date and token.introduces_time() {
      takes_label = false
    } else {
      parts.push(text)
      takes_label = not camera_words.has(text)
    }

    at += 1
  }

  parts.filter(part => not part.is_empty()).join(" ")
}

// The number after one of these counts pictures, and says nothing about who took them.
const camera_words: List<Text> = ["img", "image", "dsc", "dscf", "dscn", "pict", "photo", "frame"]

fn Token.is_number(self) -> Bool { @text[0].is_digit() }

fn Token.introduces_time(self) -> Bool { (@text is "T" and @gap is "") or @text is "at" }

fn Window.shape(self, tokens: [Token]) -> Text {
  fields = [@stamp.first, @stamp.second, @stamp.third]
  fields
    .map(field => if field.form is :four_digits { "yyyy" } else { "nn" })
    .join(tokens[@start + 1].gap)
}

// The last part of 03.04.11 isn't an extension, and nor is that of "St.Ives 03-04-11".
fn without_extension(name: Str) -> Str {
  (stem, some(extension)) = name.cut_last('.') else return name
  is_extension = 1 <= extension.size <= 5
    and extension[0].is_letter()
    and extension.bytes.all(byte => byte.is_letter() or byte.is_digit())
  if is_extension { stem } else { name }
}

type ByteKind = digit | letter | punctuation

// All that's outside ASCII counts as a letter, so no character is ever cut in two.
fn kind_of(byte: u8) -> ByteKind {
  if byte.is_digit() { return :digit }
  if byte.is_letter() or byte >= 0x80 { :letter } else { :punctuation }
}

fn tokens_of(stem: Str) -> List<Token> {
  var tokens = List<Token>(), gap_start = 0, start = 0
  while start < stem.size {
    kind = kind_of(stem[start])
    var end = start + 1
    while end < stem.size and kind_of(stem[end]) == kind { end += 1 }
    if kind is not :punctuation {
      tokens.push(Token { text: stem[start..end], gap: stem[gap_start..start] })
      gap_start = end
    }

    start = end
  }

  tokens
}

fn field_of(digits: Str) -> Field? {
  form: Form = match digits.size {
    1 => :one_digit
    2 => :two_digits
    4 => :four_digits
    else => return none
  }

  value = try digits.parse_digits(10)

  // Other four-digit numbers are counters, ids or times of day.
  if form is :four_digits and not (1800 <= value <= 2199) { return none }
  Field { value, form }
}

// Three fields with the same separator between them.
fn window_at(tokens: [Token], start: Size) -> Window? {
  [first, second, third, ..] = tokens[start..] else return none
  if second.gap != third.gap or second.gap is not "-" | "." | "_" | " " { return none }
  stamp = Stamp {
    first: try field_of(first.text),
    second: try field_of(second.text),
    third: try field_of(third.text),
  }

  if not Order.all.any(order => stamp.has_shape_for(order)) { return none }
  Window { start, end: start + 3, stamp }
}

fn date_windows(tokens: [Token]) -> List<Window> {
  var all = List<Window>()
  for start in 0..tokens.size {
    if window_at(tokens, start) is some(window) { all.push(window) }
  }

  var kept = List<Window>(), next_free = 0
  for window in all {
    if window.start < next_free { continue }
    if window.is_torn(tokens)
        and all.any(other => other.overlaps(window) and not other.is_torn(tokens)) {
      continue
    }

    if kept.any(date => window.is_time_after(date, tokens)) {
      kept.retain(other => not other.overlaps(window))
      next_free = window.end
    } else {
      kept.push(window)
      if window.has_full_year() { next_free = window.end }
    }
  }

  kept
}

fn Window.overlaps(self, other: Window) -> Bool { @start < other.end and other.start < @end }

fn Window.has_full_year(self) -> Bool {
  @stamp.first.form is :four_digits or @stamp.third.form is :four_digits
}

// How far apart a gap sets the tokens on its two sides.
table distance(gap: Str) -> Int {
  ""         => 0
  "-" or "." => 1
  "_"        => 2
  else       => 3
}

// Returns whether one of the window's ends belongs more closely to a token outside it, as the 7
// does in trap7-03-04-11.
fn Window.is_torn(self, tokens: [Token]) -> Bool {
  inside = distance(tokens[@start + 1].gap)
  (@start > 0 and distance(tokens[@start].gap) < inside)
    or (@end < tokens.size and distance(tokens[@end].gap) < inside)
}

// Returns whether this is a time of day that follows a date, as in 03-04-11_10-30-00.
fn Window.is_time_after(self, date: Window, tokens: [Token]) -> Bool {
  follows = @start == date.end or (@start == date.end + 1 and tokens[date.end].introduces_time())
  Stamp { first: hour, second: minute, third: second } = @stamp
  follows
    and minute.form is :two_digits
    and hour.value < 24
    and minute.value < 60
    and second.value < 60
}
