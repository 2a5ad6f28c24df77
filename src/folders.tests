import random
import ./drawn_archives { Archive }
import ./helpers { copied, first_among, folder_dates, saved, survey_with_folders, verdict }
import ./index { Row }
import ./promises { keep_promises }

fn titles(paths: [Str]) -> List<Text> {
  survey_with_folders(copied(paths)).series.map(series => copy series.title)
}

test "a folder's name has no extension" {
  expect titles(["30-04-11.csv/a", "30-04-11.csv"]) == ["NN-NN-NN", "NN-NN-NN csv/"]
}

test "a date that's spread over folders, or is taken for a counter, isn't read" {
  expect first_among([each("2011/04/03/a.jpg", "photo 030411/a.jpg")], folder_dates()) == "no date"
  expect first_among(["30-04-11/photo 030411/IMG_050611.jpg"], folder_dates())
    == "2011-04-30 by name"
}

test "only a dated folder stands as its pattern" {
  expect titles(["Ann 7/31-02-2011/T7 30-04-11/DCIM 1/Fox 3-5-11.csv"])
    == ["Ann 7/31-02-2011/t 7 NN-NN-NN/DCIM 1/fox NN-NN-NN"]
  expect titles(["Ann 7/31-02-2011/T7 30-04-11/DCIM 1/Fox.csv"])
    == ["Ann 7/31-02-2011/t 7 NN-NN-NN/"]
}

test "a folder is one visit, however many pictures it has" {
  pictures = List.filled_by(5, at => saved("03-04-2011/{at}/a.jpg", "2011-04-03T12:0{at}"))
  expect verdict(survey_with_folders(pictures), pictures[0].path) == "2011-04-03 by file times"
  other = saved("05-06-2011/a.jpg", "2011-05-06T12:00")
  expect verdict(survey_with_folders(pictures + [other]), other.path) == "2011-06-05 or 2011-05-06"
}

test "a file is dated by its folder as if its own name had that date" (seed: u32) {
  var rng = random.new(seed)
  for _ in 0..10 {
    archive = Archive.draw(edit rng)
    moved = archive.in_folders()
    rows = Map.of(archive.rows(), row => (copy row.file, copy row))
    moved_rows = Map.of(moved.rows(), row => (copy row.file, copy row))
    for at, file in archive.files {
      (row, path) = (rows[file.path], moved.files[at].path)
      expect moved_rows[path] == Row { ..row, file: path, series: "{row.series}/" }
    }
  }
}

test "in nested folders, promises are kept and each folder has one date" (seed: u32) {
  var rng = random.new(seed)
  for _ in 0..40 {
    var archive = Archive.draw_nested(edit rng)
    for _ in 0..2 {
      for _ in 0..=rng.below(4) { archive.answer_at_random(edit rng) }
      archive.expect_one_date_in_each_folder()
      expect Archive { ..archive, known: archive.known.reversed() }.rows() == archive.rows()
      _ = keep_promises(edit archive, edit rng)
    }
  }
}
