import ./helpers { copied }

fn parsed(arguments: [Text]) -> List<(Text, Order)> {
  paths = [
    "ann/t1/a",
    "bo/notes",
    "a=b/c",
    "=cy/3",
    "-5/3",
    "'t Zand/3",
    "t Zand/3",
    "e/caf\u{10fee9}/3",
  ]
  parse(arguments, copied(paths)).map((folder, order) => (copy folder, order))
}

test "any folder with a file below it can be stated, and so can the top" {
  expect parsed(["ann/t1=day", "ann=month", ".=year"])
    == [("ann/t1/", :day_first), ("ann/", :month_first), ("", :year_first)]
}

test "a folder may end in a slash, and be stated twice in one way" {
  expect parsed(["bo/=day", "bo=day", "./=year"]) == [("bo/", :day_first), ("", :year_first)]
}

test "a folder may be typed as it's named, or as the index prints it" {
  (typed, folder) = each(
    ("a=b", "a=b/"),
    ("=cy", "=cy/"),
    ("'=cy", "=cy/"),
    ("'-5", "-5/"),
    ("'t Zand", "'t Zand/"),
    ("''t Zand", "'t Zand/"),
    ("e/caf\u{10fee9}", "e/caf\u{10fee9}/"),
  )
  expect parsed(["{typed}=day"]) == [(folder, :day_first)]
}

test "a file, a part of a name or a path from elsewhere is no folder" {
  typed = each("an", "Ann", "t1", "ann/t1/a", "", "/", "/ann", "..", "ann/..", "ann//t1")
  expect parsed(["{typed}=day"]) fails BadHabit { .. }
}

test "an empty archive has no file below its top" {
  expect parse([".=day"], []) fails BadHabit { .. }
}
