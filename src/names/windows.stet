// Finds every run of tokens that's written like a date, whatever else it could be.
import ../readings { Stamp }
import ./fields { if_shaped, is_some_day, stamp_of }
import ./times { is_surely_hour }
import ./tokens { Token, distance }

// The tokens from `start` up to `end`, which look like a date.
pub data Window { start: Size, end: Size, stamp: Stamp, separator: Str }

pub fn all_windows(tokens: [Token]) -> List<Window> {
  var all = List<Window>()
  for start in 0..tokens.size {
    if (separated_window(tokens, start) else compact_window(tokens, start)) is some(window) {
      all.push(window)
    }
  }

  all
}

// Three numbers need the same separator between them. Beside a month's name, any will do.
pub fn separated_window(tokens: [Token], start: Size) -> Window? {
  [first, second, third, ..] = tokens[start..] else return none
  if is_surely_hour(tokens, start + 1) or is_surely_hour(tokens, start + 2) { return none }
  is_numeric = first.is_number() and second.is_number()
  if is_numeric and (second.gap != third.gap or second.gap is not "-" | "." | "_" | " " | ". ") {
    return none
  }

  // An ordinal only counts as one in a date that names its month.
  stamp = try if is_numeric {
    stamp_of(first.text, second.text, third.text)
  } else {
    if_shaped(Stamp {
      first: try first.field(),
      second: try second.field(),
      third: try third.field(),
    })
  }

  separator = if distance(second.gap) >= distance(third.gap) { second.gap } else { third.gap }
  Window { start, end: start + 3, stamp, separator }
}

// Six or eight digits are a date only if they make one, since most such numbers are ids.
fn compact_window(tokens: [Token], start: Size) -> Window? {
  digits = tokens[start].text
  if not tokens[start].is_number() { return month_and_digits(tokens, start) }
  layouts = match digits.size {
    6 => [stamp_of(digits[..2], digits[2..4], digits[4..]), none]
    8 => [
      stamp_of(digits[..4], digits[4..6], digits[6..]),
      stamp_of(digits[..2], digits[2..4], digits[4..]),
    ]
    else => return none
  }

  for layout in layouts {
    if layout is some(stamp) and is_some_day(stamp) {
      return Window { start, end: start + 1, stamp, separator: "" }
    }
  }

  none
}

// In Apr032011, the six digits are a day and a year, and not the 20th of March.
fn month_and_digits(tokens: [Token], start: Size) -> Window? {
  digits = try tokens.get(start + 1)
  if digits.gap is not "" or digits.text.size != 6 { return none }
  stamp = try stamp_of(tokens[start].text, digits.text[..2], digits.text[2..])
  Window { start, end: start + 2, stamp, separator: "" }
}

pub fn Window.overlaps(self, other: Window) -> Bool { @start < other.end and other.start < @end }

pub fn Window.is_compact(self) -> Bool { @end == @start + 1 }

pub fn Window.has_full_year(self) -> Bool { @full_year_at() is not none }

// Returns the position of the token that has a four-digit year.
pub fn Window.full_year_at(self) -> Int? {
  if @stamp.first.form is :four_digits { return @start }
  if @stamp.third.form is :four_digits { @end - 1 } else { none }
}

// Returns whether the first token belongs more closely to the one before it, as the 7 does in
// trap7-03-04-11.
pub fn Window.is_tied_at_start(self, tokens: [Token]) -> Bool {
  @start > 0 and distance(tokens[@start].gap) < distance(@separator)
}

fn Window.is_tied_at_end(self, tokens: [Token]) -> Bool {
  @end < tokens.size and distance(tokens[@end].gap) < distance(@separator)
}

pub fn Window.is_torn(self, tokens: [Token]) -> Bool {
  @is_tied_at_start(tokens) or @is_tied_at_end(tokens)
}
