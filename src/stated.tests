import ./answers { Answer }
import ./helpers {
  answer, copied, first_among, saved, stating, survey_of, survey_with_habit, verdict,
}
import ./rounds
import ./survey { Settings, Survey }

fn parsed(arguments: [Text]) -> List<(Text, Order)> {
  paths = [
    "ann/t1/a",
    "bo/notes",
    "a=b/c",
    "=cy/3",
    "-5/3",
    "'t Zand/3",
    "t Zand/3",
    "e/caf\u{10fee9}/3",
  ]
  parse(arguments, copied(paths)).map((folder, order) => (copy folder, order))
}

test "any folder with a file below it can be stated, and so can the top" {
  expect parsed(["ann/t1=day", "ann=month", ".=year"])
    == [("ann/t1/", :day_first), ("ann/", :month_first), ("", :year_first)]
}

test "a folder may end in a slash, and be stated twice in one way" {
  expect parsed(["bo/=day", "bo=day", "./=year"]) == [("bo/", :day_first), ("", :year_first)]
}

test "a folder may be typed as it's named, or as the index prints it" {
  (typed, folder) = each(
    ("a=b", "a=b/"),
    ("=cy", "=cy/"),
    ("'=cy", "=cy/"),
    ("'-5", "-5/"),
    ("'t Zand", "'t Zand/"),
    ("''t Zand", "'t Zand/"),
    ("e/caf\u{10fee9}", "e/caf\u{10fee9}/"),
  )
  expect parsed(["{typed}=day"]) == [(folder, :day_first)]
}

test "a file, a part of a name or a path from elsewhere is no folder" {
  typed = each("an", "Ann", "t1", "ann/t1/a", "", "/", "/ann", "..", "ann/..", "ann//t1")
  expect parsed(["{typed}=day"]) fails BadHabit { .. }
}

test "an empty archive has no file below its top" {
  expect parse([".=day"], []) fails BadHabit { .. }
}

const month_first = stating(:month_first)

test "the stated order is the basis, unless the name or an answer is" {
  expect first_among(["03-04-11", "04-30-11"], month_first) == "2011-03-04 by habit"
  expect first_among(["04-30-11", "03-04-11"], month_first) == "2011-04-30 by name"
  known = [answer("03-04-11.csv", "2011-03-04")]
  expect first_among(["03-04-11.csv"], month_first, known) == "2011-03-04 by answer"
  expect first_among(["03-04-11.jpg", "03-04-11.csv"], month_first, known) == "2011-03-04 by habit"
}

test "a file's time doesn't overrule the stated order, or date a slip" {
  files = [saved("a/03-04-11", "2011-04-03T12:00"), saved("b/13-04-11", "2011-04-13T12:00")]
  expect verdict(survey_of(files), "a/03-04-11") == "2011-04-03 by file times"
  expect verdict(survey_of(files), "b/13-04-11") == "2011-04-13 by file times"
  survey = survey_with_habit(:month_first, files)
  expect verdict(survey, "a/03-04-11") == "2011-03-04 by habit"
  expect verdict(survey, "b/13-04-11") == "2011-04-13 or 2013-04-11"
}

test "a slip with only one date still gets it, and says nothing about any other file" {
  expect first_among(["30-04-11"], month_first) == "2011-04-30 by name"
  expect first_among(["2011-04-03"], month_first) == "2011-04-03 by name"
  expect first_among(["03-04-11", "30-04-11"], month_first) == "2011-03-04 by habit"
  expect first_among(["13-04-11", "30-04-11"], month_first) == "2011-04-13 or 2013-04-11"
}

test "neighbors, answers and file times choose among the places" {
  name = "03-04-11 to 05-06-11"
  expect first_among([name], month_first) == "2011-03-04 or 2011-05-06"
  expect first_among([name, "03-05-11 to 13-06-11"], month_first) == "2011-03-04 by neighbors"
  expect first_among(["03-05-11 to 13-06-11", name], month_first) == "2011-03-05 by habit"
  other = "03-05-11 to 05-07-11"
  expect first_among([name, other], month_first, [answer(other, "2011-05-07")])
    == "2011-05-06 by neighbors"
  timed = survey_with_habit(:month_first, [saved(name, "2011-05-06T12:00")])
  expect verdict(timed, name) == "2011-05-06 by file times"
}

test "names that fit the order in no one place still keep to it" {
  paths = ["03-04-11 to 05-06-11", "03-05-11 to 13-06-11", "13-03-11 to 05-06-11"]
  expect first_among(paths, month_first) == "2011-03-04 or 2011-05-06"
  expect first_among(paths.reversed(), month_first) == "2011-05-06 by habit"
}

test "a slip says nothing about the place, or about which files are of one visit" {
  (name, other, slip) = ("03-04-11 to 05-06-11", "03-04-11 to 07-06-11", "13-04-11 to 31-06-11")
  files = [saved(name, "2011-03-04T12:00"), saved(other, "2011-03-04T12:30")] + copied([slip])
  expect verdict(survey_with_habit(:month_first, files), name) == "2011-03-04 or 2011-05-06"
}

test "a slip's time can show that another's was flattened" {
  (name, slip) = ("03-04-11 to 05-06-11", "13-04-11 to 15-06-11")
  files = [saved(name, "2011-03-04T12:00"), saved(slip, "2011-03-04T12:30")]
  expect verdict(survey_with_habit(:month_first, files), name) == "2011-03-04 or 2011-05-06"
}

test "an answer in another order makes slips only of its series' files with that written date" {
  known = [answer("05-06-11.csv", "2011-06-05")]
  expect first_among(["05-06-11.jpg", "05-06-11.csv"], month_first, known)
    == "2011-06-05 by neighbors"
  expect first_among(["05-07-11.jpg", "05-06-11.csv"], month_first, known) == "2011-05-07 by habit"
  expect first_among(["t 05-06-11.jpg", "05-06-11.csv"], month_first, known)
    == "2011-05-06 by habit"
}

test "if a written date's answers differ, its other files have all their dates possible" {
  known = [answer("05-06-11.csv", "2011-06-05"), answer("05-06-11.txt", "2011-05-06")]
  expect first_among(["05-06-11.jpg", "05-06-11.csv", "05-06-11.txt"], month_first, known)
    == "2011-06-05 or 2011-05-06 or 2005-06-11"
}

test "an answer only reaches the names that spell its date with those numbers in that place" {
  known = [answer("03-04-11 to 05-06-11", "2011-04-03")]
  expect first_among(["3-4-11 to 13-06-11", known[0].file], month_first, known)
    == "2011-04-03 by neighbors"
  expect first_among(["13-06-11 to 03-04-11", known[0].file], month_first, known)
    == "2011-03-04 by habit"
  expect first_among(["11-04-03 to 13-06-11", known[0].file], month_first, known)
    == "2003-11-04 by habit"

  // A single digit is never a year.
  expect first_among(["3-4-11", "03-04-11"], month_first, [answer("03-04-11", "2003-04-11")])
    == "2011-03-04 by habit"
}

test "if a visit's answers differ, none of its other files is dated" {
  paths = ["03-04-11-1.csv", "03-04-11-1.jpg", "03-04-11-2.jpg"]
  known = [answer(paths[1], "2011-04-03"), answer(paths[2], each("2011-03-04", "2004-11-02"))]
  expect first_among(paths, month_first, known)
    == "2011-04-03 or 2011-03-04 or 2003-04-11 or 2004-11-01"
}

test "a file that two answers reach at different places isn't dated by either" {
  paths = ["13-04-2011 to 14-04-2011", "13-04-2011 to 15-04-2011", "12-04-2011 to 14-04-2011"]
  known = [answer(paths[1], "2011-04-13"), answer(paths[2], "2011-04-14")]
  expect first_among(paths, month_first, known) == "2011-04-13 or 2011-04-14"
}

test "an answer that's in the order at one place isn't overruled by habit at another" {
  known = [answer("11-04-11-11", "2011-04-11")]
  expect first_among(["11-04-11-1", known[0].file], month_first, known)
    == "2011-04-11 or 2011-11-04 or 2004-11-01"
  expect first_among(["11-04-11-12", known[0].file], month_first, known)
    == "2012-04-11 by neighbors"
}

fn asked(paths: [Str], known: [Answer] = []) -> List<Text> {
  rounds.choose(survey_with_habit(:month_first, copied(paths), known), 5)
    .map(each => "{each.file.path}={each.settles}")
}

test "the files of a visit whose answers differ are each asked about" {
  paths = ["03-04-11 a", "3-4-11 a", "03-04-11 (a)", "3-4-11 (a)"]
  known = [answer(paths[0], "2011-04-03"), answer(paths[1], "2011-03-04")]
  expect asked(paths, known) == ["03-04-11 (a)=1", "3-4-11 (a)=1"]
}

test "a promise allows for an answer that makes a slip of the file that ruled a place out" {
  paths = [
    "04-03-11 a 03-04-11 a 04-03-11",
    "03-04-11 a 03-04-11 a 13-04-11",
    "05-06-11 a 07-06-11 a 08-06-11",
  ]
  expect first_among(paths.reversed(), month_first, [answer(paths[0], "2011-04-03")])
    == "2011-05-06 or 2011-08-06"
  expect asked(paths) == ["{paths[2]}=2"]
}

test "a question that could make a slip is the only one about the files that fit" {
  paths = ["t_11_11_13_4_4", "t_13_11_13_04_04", "t_11_11_13_11_03", "t_11_11_13_11_4"]
  settings = Settings { ..month_first, grouping: :folder }
  expect rounds.choose(Survey(copied(paths), [], settings), 5).map(each => copy each.file.path)
    == ["t_11_11_13_11_03"]
}
