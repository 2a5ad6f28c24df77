// Which words and numbers can be the fields of a date.
import time { Date }
import ../readings { Field, Form, Order, Period, Stamp, readings_of }
import ./months { month_of }

const earliest_year = 1800
const latest_year = 2199

pub fn field_of(text: Str) -> Field? {
  if not text[0].is_digit() {
    return Field { value: try month_of(text), form: :month_name }
  }

  form: Form = match text.size {
    1 => :one_digit
    2 => :two_digits
    4 => :four_digits
    else => return none
  }

  value = try text.parse_digits(10)

  // Other four-digit numbers are counters, ids or times of day.
  if form is :four_digits and not (earliest_year <= value <= latest_year) { return none }

  Field { value, form }
}

pub fn stamp_of(first: Str, second: Str, third: Str) -> Stamp? {
  if_shaped(Stamp {
    first: try field_of(first),
    second: try field_of(second),
    third: try field_of(third),
  })
}

pub fn if_shaped(stamp: Stamp) -> Stamp? {
  if Order.all.any(order => stamp.has_shape_for(order)) { stamp } else { none }
}

// A short year is read in this century, or 290200 would fall in 2100, which isn't a leap year.
pub fn is_some_day(stamp: Stamp) -> Bool {
  full_year = [stamp.first, stamp.third].first_where(field => field.form is :four_digits)?.value
  start = (full_year else 2000) / 100 * 100
  century = Period {
    from: Date { year: start, month: 1, day: 1 },
    until: Date { year: start + 99, month: 12, day: 31 },
  }

  not readings_of([stamp], century).is_empty()
}
