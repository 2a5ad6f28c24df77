import ./archive { File }
import ./helpers { copied, saved, survey_of, verdict }

const in_doubt = "2011-04-03 or 2011-03-04"

fn first_among(files: [File]) -> Text { verdict(survey_of(files), files[0].path) }

test "a time supports a reading from the day before to two weeks after" {
  expect first_among([saved("03-04-2011", each("2011-04-02T00:00", "2011-04-17T23:59"))])
    == "2011-04-03 by file times"
  expect first_among([saved("03-04-2011", "2011-03-05T09:00")]) == "2011-03-04 by file times"
  expect first_among([
    saved(
      "03-04-2011",
      each("2011-04-01T23:59", "2011-04-18T00:00", "1970-01-01T00:00", "9999-12-31T23:59"),
    ),
  ]) == in_doubt
}

test "a time doesn't overrule a name or a neighbor" {
  expect first_among([saved("30-04-11", "2011-03-04T12:00")]) == "2011-04-30 by name"
  expect first_among([saved("03-04-11", "2011-03-04T12:00"), saved("30-04-11", "2020-01-01T00:00")])
    == "2011-04-03 by neighbors"
}

test "times that point both ways are a tie, however many files a visit has" {
  expect first_among([
    saved("03-04-2011_1", "2011-04-03T12:00"),
    saved("03-04-2011_2", "2011-04-03T12:01"),
    saved("03-04-2011_3", "2011-04-03T12:02"),
    saved("05-06-2011_1", "2011-05-06T12:00"),
  ]) == in_doubt
}

test "one lucky time doesn't decide a series, and one later edit doesn't spoil it" {
  files = [saved("03-04-2011", "2011-04-03T12:00"), saved("05-06-2011", "2015-01-01T12:00")]
  expect first_among(files) == in_doubt
  expect first_among(files + [saved("01-09-2011", "2011-09-02T12:00")])
    == "2011-04-03 by file times"
}

test "a copy of the archive supports nothing, even on a day that fits a name" {
  lucky = saved("a/03-04-2011", "2011-04-03T12:00")
  expect first_among([lucky, saved("b/25-12-2010", "2011-04-03T12:01")]) == in_doubt
  expect first_among([lucky, saved("b/25-12-2010", "2011-04-03T12:02")])
    == "2011-04-03 by file times"
}

test "several traps' records from one round aren't a copy" {
  expect first_among([
    saved("t1 03-04-2011", "2011-04-03T12:00"),
    saved("t2 03-04-2011", "2011-04-03T12:00"),
  ]) == "2011-04-03 by file times"
}

test "different visits that were saved in one sitting support nothing" {
  expect first_among([
    saved("03-04-2011", "2011-04-11T12:00"),
    saved("10-04-2011", "2011-04-11T13:00"),
  ]) == in_doubt
}

test "where the rhythm and the times disagree, the series stays undecided" {
  names = ["04-04-11", "11-04-11", "18-04-11", "25-04-11"]
  as_year_first = names.map(name => saved(name, "20{name}T12:00"))
  as_day_first = names.map(name => saved(name, "2011-04-{name[..2]}T12:00"))
  expect first_among(as_year_first) == "2011-04-04 or 2004-04-11"
  expect first_among(as_day_first) == "2011-04-04 by rhythm and file times"
}

type Small = Int where 1 <= it <= 13

test "the day of a copy makes no difference to a series" (
  visits: List<(Small, Small)>,
  days_into_2011: u8,
) {
  paths = Set.of(visits.map(((a, b)) => "{a}-{b}-2011") + ["3-4-2011", "5-4-2011"]).keys()
  moment = saved("", "2011-01-01T00:00").modified + 24h * Int(days_into_2011)
  files = paths.map(path => File { path, modified: moment })
  for path in paths {
    expect verdict(survey_of(files), path)
      == verdict(survey_of(copied(paths.map(each => each[..]))), path)
  }
}
