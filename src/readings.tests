import ./helpers { on, usual_period }

fn field(digits: Str) -> Field {
  form: Form = match digits.size {
    1 => :one_digit
    2 => :two_digits
    else => :four_digits
  }

  Field { value: digits.to_int() else panic("the test gives digits"), form }
}

fn listed(text: Str, period: Period = usual_period()) -> Text {
  fields = text.split('-').map(field)
  stamp = Stamp { first: fields[0], second: fields[1], third: fields[2] }
  readings_of([stamp], period).map(each => "{each.habit.order.code} {each.date}").join(", ")
}

test "a date is read in every order that gives a real day" {
  expect listed("03-04-11") == "DMY 2011-04-03, MDY 2011-03-04, YMD 2003-04-11"
  expect listed("25-04-11") == "DMY 2011-04-25, YMD 2025-04-11"
  expect listed("04-25-11") == "MDY 2011-04-25"
  expect listed("3-4-11") == "DMY 2011-04-03, MDY 2011-03-04"
  expect listed("03-04-2011") == "DMY 2011-04-03, MDY 2011-03-04"
  expect listed("2011-04-03") == "YMD 2011-04-03"
  expect listed("31-04-11") == ""
  expect listed("00-00-00") == ""
}

test "29 February needs a leap year" {
  expect listed("29-02-12") == "DMY 2012-02-29"
  expect listed("29-02-00") == "DMY 2000-02-29"
  expect listed("29-02-11") == ""
  expect listed("29-02-1900", Period { from: on("1890-01-01"), until: on("1989-12-31") }) == ""
}

test "a reading has to fall in the period" {
  expect listed("30-04-98") == "DMY 1998-04-30"
  expect listed("09-01-2027") == "DMY 2027-01-09"
  expect listed("10-01-2027") == ""
  expect listed("01-01-1950") == "DMY 1950-01-01, MDY 1950-01-01"
  expect listed("31-12-1949") == ""
  expect listed("25-04-11", Period { ..usual_period(), until: on("2015-12-31") })
    == "DMY 2011-04-25"
}

test "every day of the period reads back, in each order" {
  period = usual_period()
  for date in period.from.through(period.until) {
    (year, month, day) = ((date.year % 100).zero_pad(2), date.month, date.day)
    expect listed("{day}-{month}-{year}").contains("DMY {date}")
    expect listed("{month}-{day}-{year}").contains("MDY {date}")
    expect listed("{year}-{month}-{day}").contains("YMD {date}")
  }
}
