// The ways to read three written fields, such as 03-04-11, as a date.
import time { Date }

pub table Order | code: Str | title: Str    | word: Str {
  day_first     | "DMY"     | "day first"   | "day"
  month_first   | "MDY"     | "month first" | "month"
  year_first    | "YMD"     | "year first"  | "year"
}

// An ordinal, such as 13th, can only be a day.
pub type Form = one_digit | two_digits | four_digits | month_name | ordinal
pub type FieldValue = Int where 0 <= it <= 9999
pub data Field { value: FieldValue, form: Form }

// Three fields, in the order in which a name has them.
pub data Stamp { first: Field, second: Field, third: Field }

// Their values, however they're padded.
pub type Numbers = (FieldValue, FieldValue, FieldValue)

pub fn Stamp.numbers(self) -> Numbers { (@first.value, @second.value, @third.value) }

// In a period that touched any more, two digits could mean two years.
pub const most_years = 100

pub fn years_touched(from: Date, until: Date) -> Int { until.year - from.year + 1 }

// The days on which a record could have been made, including both ends.
pub data Period { from: Date, until: Date } where years_touched(@from, @until) <= most_years

// A way of writing dates. `position` says which stamp is the date, if a name has several.
pub data Habit { position: Size, order: Order }

// Names the habit, as in DMY. Where names have several stamps, DMY#2 is about the second.
pub fn Habit.code(self, stamp_count: Size) -> Text {
  if stamp_count > 1 { "{@order.code}#{@position + 1}" } else { @order.code }
}

pub data Reading { habit: Habit, date: Date }

// Returns the year, the month and the day.
fn Stamp.arranged(self, order: Order) -> (Field, Field, Field) {
  match order {
    :day_first => (@third, @second, @first)
    :month_first => (@third, @first, @second)
    :year_first => (@first, @second, @third)
  }
}

// Returns whether the fields have the right widths for this order, whatever their values.
pub fn Stamp.has_shape_for(self, order: Order) -> Bool {
  (year, month, day) = @arranged(order)
  year.form is :two_digits | :four_digits
    and month.form is :one_digit | :two_digits | :month_name
    and day.form is :one_digit | :two_digits | :ordinal
}

// Returns the date that the stamp means in this order, or none if that's impossible.
pub fn Stamp.date_in(self, order: Order, period: Period) -> Date? {
  claim if result is some(date) { is_real(date) and means(self, order, period, date) }
  claim every date: Date {
    if means(self, order, period, date) { result == date }
  }

  if not @has_shape_for(order) { return none }
  (year, month, day) = @arranged(order)
  date = try Date.of(try full_year(year, period.until.year), month.value, day.value)
  if period.from <= date <= period.until { date } else { none }
}

// Two digits mean the latest year that ends in them, since no earlier one is in the period.
fn full_year(year: Field, latest: time.Year) -> Int? {
  if year.form is :four_digits { return year.value }
  if year.value > 99 { return none }
  latest - (latest - year.value).floor_mod(100)
}

// Lists every valid reading of a name's stamps.
pub fn readings_of(stamps: [Stamp], period: Period) -> List<Reading> {
  claim every reading in result { is_valid(reading, stamps, period) }
  claim every reading: Reading {
    if is_valid(reading, stamps, period) { result.has(reading) }
  }

  var found = List<Reading>()
  for position, stamp in stamps {
    for order in Order.all {
      if stamp.date_in(order, period) is some(date) {
        found.push(Reading { habit: Habit { position, order }, date })
      }
    }
  }

  found
}

// The rest of this file says what a valid reading is, for the claims. It shares no code with the
// functions above.
pub spec fn is_valid(reading: Reading, stamps: [Stamp], period: Period) -> Bool {
  reading.habit.position < stamps.size
    and is_real(reading.date)
    and means(stamps[reading.habit.position], reading.habit.order, period, reading.date)
}

pub spec fn is_real(date: Date) -> Bool {
  is_leap = date.year % 4 == 0 and (date.year % 100 != 0 or date.year % 400 == 0)
  last_day = match date.month {
    2 => if is_leap { 29 } else { 28 }
    4 | 6 | 9 | 11 => 30
    else => 31
  }

  1 <= date.month <= 12 and 1 <= date.day <= last_day
}

pub spec fn means(stamp: Stamp, order: Order, period: Period, date: Date) -> Bool {
  period.from <= date <= period.until and match order {
    :day_first => spells(stamp.first, stamp.second, stamp.third, date)
    :month_first => spells(stamp.second, stamp.first, stamp.third, date)
    :year_first => spells(stamp.third, stamp.second, stamp.first, date)
  }
}

spec fn spells(day: Field, month: Field, year: Field, date: Date) -> Bool {
  is_year = match year.form {
    :four_digits => year.value == date.year
    :two_digits => year.value == date.year % 100
    else => false
  }

  is_year
    and month.form is :one_digit | :two_digits | :month_name
    and month.value == date.month
    and day.form is :one_digit | :two_digits | :ordinal
    and day.value == date.day
}
