// A night's catch, which is named for two days and dated by the last.
import ./fields { is_some_day }
import ./tokens { Token, english_endings, has_form, has_month, has_short_number, has_word }
import ./windows { separated_window }

// Reduces "Apr 25-26 2011" to its last day.
pub fn without_first_days(take tokens: List<Token>) -> List<Token> {
  var first = 1
  while first < tokens.size {
    if last_of_two_days(tokens, first) is some(last) {
      tokens[last].gap = tokens[first].gap
      tokens.remove_range(first, last)
    }

    first += 1
  }

  tokens
}

fn last_of_two_days(tokens: [Token], first: Size) -> Size? {
  if tokens[first].gap is not " " | ". " | "_" | "" { return none }
  last = after_day(tokens, first)
  (first_day, last_day) = (try day_at(tokens, first), try day_at(tokens, last))
  if tokens[last].gap is not "-" | " - " or not has_month(tokens, first - 1) { return none }

  // A short year has to be plainer, since Apr10-11_01 is the first picture of 10 April 2011.
  year = after_day(tokens, last)
  is_range = (first_day < last_day and has_form(tokens, year, :four_digits))
    or (first_day + 1 == last_day
      and tokens[first].gap is " " | ". "
      and is_final_year(tokens, year))

  // The three numbers of "Jan 03-04-2011" are a date by themselves, and Jan may be who wrote it.
  if not is_range or (separated_window(tokens, first) is some(own) and is_some_day(own.stamp)) {
    return none
  }

  last
}

// Returns whether these are two digits after a space, with no number after them.
fn is_final_year(tokens: [Token], at: Size) -> Bool {
  has_form(tokens, at, :two_digits)
    and tokens[at].gap.ends_with(" ")
    and not tokens[at + 1..].any(token => token.is_number())
}

fn day_at(tokens: [Token], at: Size) -> Int? {
  if not has_short_number(tokens, at) { return none }
  day = try tokens[at].text.to_int()
  if 1 <= day <= 31 { day } else { none }
}

fn after_day(tokens: [Token], at: Size) -> Size {
  has_ending = has_word(tokens, at + 1, english_endings) and tokens[at + 1].gap is ""
  if has_ending { at + 2 } else { at + 1 }
}
