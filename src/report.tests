import ./answers { Answer }
import ./helpers {
  answer, copied, on, saved, survey_of, survey_with_folders, survey_with_habit, usual_period,
}
import ./rounds
import ./survey { Settings }

test "the report gives the evidence for and against each habit" {
  survey = survey_of(
    copied([
      "ann/04-04-11", "ann/11-04-11", "ann/18-04-11", "ann/25-04-11",
      "cy/25-04-2011", "cy/04-26-2011",
      "di\n/03-04-2011", "31-04-11", "notes",
    ]) + [saved("bo/03-04-2011", "2011-03-04T12:00")]
  )
  expect text(survey, rounds.choose(survey, 5)) == """
    10 files: 7 dated, 1 undecided, 1 impossible, 1 with no date

    ann/NN-NN-NN (4 files): day first
      day first: fits; 3 of 3 gaps are about 7 days; file times were flattened
      month first: ruled out by 18-04-11 and 1 more
      year first: fits worse; no steady rhythm, with a typical gap of 2,557 days; file times were flattened

    bo/NN-NN-YYYY (1 file): month first
      day first: fits worse; one visit; file times match 0 of 1 visit
      month first: fits; one visit; file times match 1 of 1 visit

    cy/NN-NN-YYYY (2 files): mixed, since no one habit fits them all
      day first: ruled out by 04-26-2011
      month first: ruled out by 25-04-2011

    di\u{fffd}/NN-NN-YYYY (1 file): undecided
      day first: fits; one visit; file times were flattened
      month first: fits; one visit; file times were flattened

    Open these next:
      di\u{fffd}/03-04-2011  settles at least 1

    """
}

test "an answer that rules a habit out is named" {
  survey = survey_of(copied(["03-04-2011"]), [answer("03-04-2011", "2011-04-03")])
  expect text(survey, []).contains("month first: ruled out by the answer for 03-04-2011\n")
}

// Lists the names that the report says to check.
fn checks(paths: [Str], known: [Answer] = []) -> List<Text> {
  report = text(survey_of(copied(paths), known), [])
  report.lines().filter_map(line => line.strip_prefix("  check ")).map(rest => copy rest.cut(':').0)
}

test "the name to check is the first whose other numbers spell another date" {
  expect checks(["a/05-04-11_09-11-12", "a/03-04-11_14-30-00", "a/04-04-11_10-11-12"])
    == ["04-04-11_10-11-12"]

  // This series is mixed, and the first of its groups has the later name.
  expect checks(["T 04-25-2011 14-30-00", "T 25-04-2011 10-11-12", "t 04-25-2011 10-11-12"])
    == ["T 25-04-2011 10-11-12"]
}

test "there's nothing to check if the other numbers spell no new date in the period" {
  expect checks([each("t_07_03_04_11", "03-04-11_03-04-11", "03-04-11_10-11-35", "IMG_030411")])
    == []
}

test "the line goes once an answer has moved the date, and stays if it fits the guess" {
  paths = ["fox25-04-11-1", "fox02-05-11-12"]
  expect checks(paths, [answer(paths[0], "2011-04-25")]) == []
  expect checks(paths[..1], [answer(paths[0], "2004-11-01")]) == ["fox25-04-11-1"]
}

fn with_folders(paths: [Str]) -> Text { text(survey_with_folders(copied(paths)), []) }

test "a file is named from the first dated folder on, whichever name has its date" {
  name = each("25-04-2011.csv", "2018-01-02/x/25-04-2011.csv", "2018-01-02/25-04-2011/x/a.jpg")
  expect with_folders(["ann/31-02-2011/{name}"]).contains("month first: ruled out by {name}\n")
}

test "a file that takes a folder's readings is checked for its own name and that folder's" {
  path = each("30-04-11/IMG_030411.jpg", "30-04-11_10-11-12/DCIM/a.jpg")
  expect with_folders(["ann/{path}"]).contains("\n  check {path}: ")
}

test "no other folder's name brings a file to be checked" {
  path = each(
    "30-04-11/IMG_300411.jpg",
    "30-04-11/photo 030411/a.jpg",
    "fox25-04-11-1/30-04-11/a.jpg",
    "fox25-04-11-1/30-04-11.csv",
  )
  expect not with_folders([path]).contains("check")
}

test "only the files that would gain readings are counted, straight under the totals" {
  paths = [
    "30-04-11/DCIM/a.jpg",
    "30-04-11/31-02-2011/a.jpg",
    "30-04-11/31-02-2011.csv",
    "30-04-11/30-04-11.csv",
  ]
  expect text(survey_of(copied(paths)), []).lines()[1..3]
    == ["--folder-dates would give readings to 1 more file", ""]
  expect not text(survey_of(copied(paths[1..])), []).contains("--folder-dates")
  expect not with_folders(paths).contains("--folder-dates")
}

test "without the option, a file in a dated folder is named and checked as any other is" {
  report = text(survey_of(copied(["fox25-04-11-1/25-04-2011.csv"])), [])
  expect report.contains("\nfox25-04-11-1/NN-NN-YYYY (1 file)") and not report.contains("check")
  expect report.contains("ruled out by 25-04-2011.csv\n")
}

test "a stated series keeps its check line, and its slips are counted even if they're dated" {
  paths = [
    "a/03-04-11", "a/05-06-11.csv", "a/05-06-11.jpg", "a/13-04-11", "a/30-04-11",
    "b/2011-04-03",
    "c/fox25-04-11-1", "c/fox25-04-11-13",
  ]
  known = [answer("a/05-06-11.jpg", "2011-06-05")]
  expect text(survey_with_habit(:month_first, copied(paths), known), []) == """
    8 files: 7 dated, 1 undecided, 0 impossible, 0 with no date

    a/NN-NN-NN (5 files): month first, as stated
      slip: 05-06-11.csv and 3 more

    b/YYYY-NN-NN (1 file): month first, as stated
      slip: 2011-04-03

    c/fox 25 NN-NN-NN (2 files): month first, as stated
      check fox25-04-11-1: other numbers in it could be the date
      slip: fox25-04-11-1

    """
}

table Piece | text: Str {
  number    | "03"
  numbers   | "04_11_"
  date      | "3-4-11"
  year      | "2011"
  dash      | "-"
  low_dash  | "_"
  question  | "?"
  word      | "nn"
  month     | "May"
  compact   | "030411"
  folder    | "a/"
}

test "any names can be reported, and each is in the index once" (
  names: List<List<Piece>>,
  by_folder: Bool,
  reads_folders: Bool,
  order: Order?,
) {
  paths = Set.of(names.map(pieces => pieces.map(piece => piece.text).join(""))).keys()
  settings = Settings {
    period: usual_period(),
    grouping: if by_folder { :folder } else { :wording },
    reads_folders,
    orders: if order is some(given) { Map.of_pairs([("", given)]) } else { Map() },
  }

  surveyed = Survey(copied(paths.map(path => path[..])), [], settings)
  expect index.rows(surveyed).map(row => row.file).sorted() == paths.sorted()
  expect text(surveyed, rounds.choose(surveyed, 5)).starts_with("{paths.size} file")
}
