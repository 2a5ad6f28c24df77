// What counts as a time of day in a name, and the two rewrites that keep one out of a date's way.
import ../readings { Stamp }
import ./fields { is_some_day, stamp_of }
import ./tokens { Place, Token, has_form, has_month, has_short_number, has_word }

fn is_on_clock(hour: Int, minute: Int, second: Int) -> Bool {
  hour < 24 and minute < 60 and second < 60
}

// Returns whether three fields could be hours, minutes and seconds, as in 10-30-00 or 103000.
pub fn could_be_time(stamp: Stamp) -> Bool {
  Stamp { first: hour, second: minute, third: second } = stamp
  hour.form is not :month_name
    and minute.form is :two_digits
    and second.form is :two_digits
    and is_on_clock(hour.value, minute.value, second.value)
}

// As in 20110403103000.
fn is_date_and_time(text: Str) -> Bool {
  if text.size != 14 { return false }
  digits = text.parse_digits(10) else return false
  is_on_clock(digits / 10_000 % 100, digits / 100 % 100, digits % 100)
    and stamp_of(text[..4], text[4..6], text[6..8]) is some(stamp)
    and is_some_day(stamp)
}

// As the T of 03-04-11T10.30 and the "at" of "03-04-11 at 10.30" do.
pub fn introduces_time(token: Token) -> Bool {
  (token.text is "T" and token.gap is "") or token.text is "at"
}

// As the 30 of 10-30 and the h of 10h30 can.
pub fn can_follow_hour(token: Token) -> Bool {
  token.text is "h"
    or (token.text.size == 2 and token.text.parse_digits(10) is some(minutes) and minutes < 60)
}

// As in 10:30.
fn starts_time_with_colon(tokens: [Token], at: Size) -> Bool {
  tokens.get(at + 1) is some(minutes)
    and minutes.gap is ":"
    and can_follow_hour(minutes)
    and has_short_number(tokens, at)
}

// After a space, such a time's hour is never part of a date. The 11 of 25-Apr-11:10:30:15 may be.
pub fn is_surely_hour(tokens: [Token], at: Size) -> Bool {
  starts_time_with_colon(tokens, at)
    and tokens[at].gap.ends_with(" ")
    and tokens[at].text.to_int() is some(hour)
    and hour <= 24
}

// Makes 20110403103000 into 20110403_103000.
pub fn with_times_apart(take tokens: List<Token>) -> List<Token> {
  for at in reverse 0..tokens.size {
    Token { text, place, .. } = tokens[at]
    if not is_date_and_time(text) { continue }
    tokens[at].text = text[..8]
    tokens.insert(at + 1, Token {
      text: text[8..],
      gap: "_",
      place: Place { ..place, digits_before: 8 },
    })
  }

  tokens
}

// The date command puts the time and its zone before the year, as in "Apr 4 10:30:00 UTC 2011".
pub fn without_inner_times(take tokens: List<Token>) -> List<Token> {
  var hour = 2
  while hour < tokens.size {
    if year_after_time(tokens, hour) is some(year) {
      // The year isn't tied to the day, which may yet be the end of another date.
      tokens[year].gap = " "
      tokens.remove_range(hour, year)
    }

    hour += 1
  }

  tokens
}

// If a time starts here, between a day and its four-digit year, returns where that year is.
fn year_after_time(tokens: [Token], hour: Size) -> Size? {
  if not starts_time_with_colon(tokens, hour) or tokens[hour].gap is "" | ":" { return none }
  follows_day = (has_month(tokens, hour - 2) and has_short_number(tokens, hour - 1))
    or (has_short_number(tokens, hour - 2) and has_month(tokens, hour - 1))
  if not follows_day { return none }

  var year: Size? = none
  for at in hour + 1..tokens.size {
    if not tokens[at].is_number() or tokens[at].gap is ":" | " +" | " -" { continue }
    is_year = has_form(tokens, at, :four_digits)
    if is_year { year = at }

    // The 2011 of 10:30:15.2011 is only a fraction if another year follows.
    if not is_fraction(tokens, at) and (is_year or not is_offset(tokens, at)) { break }
  }

  year
}

// As in 10:30:15.123.
fn is_fraction(tokens: [Token], at: Size) -> Bool {
  tokens[at].gap is "." | "," and tokens[at - 1].gap is ":"
}

// As in GMT+1. A dash may only join words, so it takes more: GMT-5, -0500 or -05:00.
fn is_offset(tokens: [Token], at: Size) -> Bool {
  Token { text, gap, .. } = tokens[at]
  gap.ends_with("+")
    or (gap.ends_with("-")
      and (has_word(tokens, at - 1, ["gmt", "utc"])
        or text.size == 4
        or starts_time_with_colon(tokens, at)))
}
