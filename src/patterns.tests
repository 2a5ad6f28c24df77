fn pattern(name: Str) -> Text { pattern_of(name, :wording) }

test "a pattern ignores case, punctuation, extensions and counters" {
  expect pattern(
    each(
      "trap7_03-04-11.csv",
      "Trap 7 3-4-11.JPG",
      "trap7_03-04-11 (2).csv",
      "trap7_03-04-11_10-30-00",
      "trap7_03-04-11T10-30",
    )
  ) == "trap 7 NN-NN-NN"
  expect pattern("IMG_0012_03-04-11") == "img NN-NN-NN"
  expect pattern("03-04-11_T7_002") == "NN-NN-NN t 7"
}

test "a pattern keeps labels, and the way that the date is set out" {
  expect pattern("site 3 7 ÉMILE_03.04.2011") == "site 3 7 émile NN.NN.YYYY"
  expect pattern("t7 3-Apr-11 20110403") == "t 7 NN-MONTH-NN YYYYNNNN"
  expect pattern("NN NN NN 3-4-11") != pattern("30 4 11 3-4-11")
  expect pattern("trap_07_03_04_11") == "trap 07? NN_NN_NN"
  expect pattern("03-04-11 to 10-04-11") == "NN-NN-NN to NN-NN-NN"
}

test "grouped by folder, a name only keeps its words if its date could be in several places" {
  expect pattern_of("Trap 7 03_04_11 fox", :folder) == "NN_NN_NN"
  expect pattern_of("Trap_07_03_04_11 fox 2", :folder) == "trap ? NN_NN_NN fox"
  expect pattern_of("trap_07_03_04_11/", :folder) == "trap ? NN_NN_NN"
  expect pattern_of("t7 03-04-11 to 10-04-11", :folder) == "t NN-NN-NN to NN-NN-NN"

  // An answer can leave it only one.
  expect pattern_of("trap_07_03_04_11", :folder, [Place { word: 2 }]) == "NN_NN_NN"
}
