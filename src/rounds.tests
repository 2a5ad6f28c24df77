// Follows `ask` through whole archives, round after round, and holds it to each promise.
import random
import ./answers { Answer }
import ./drawn_archives { Archive, dates_in }
import ./helpers { answer, copied, survey_of, survey_with_folders, usual_period }
import ./promises { keep_promises, play_round, play_rounds }
import ./survey { Settings }

test "every round keeps its promises, until no doubt is left" (seed: u32) {
  uses_folders = each(false, true)
  var rng = random.new(seed)
  for _ in 0..5 {
    var archive = Archive.draw(edit rng)
    if uses_folders { archive = archive.in_folders() }
    play_rounds(edit archive, edit rng)
  }
}

test "a promise allows for an answer that narrows the places, and so splits a series" {
  archive = Archive {
    files: copied(["000403_000403", "050611_070611", "080611_090611"]),
    settings: Settings { period: usual_period() },
    known: [answer("000403_000403", "2000-04-03")],
  }

  [question] = choose(Survey(archive.files, archive.known, archive.settings), 5)
    else panic("one series is in doubt")
  expect question.settles == archive.worst_case(archive.doubts()[0])
}

test "promises are kept while answers move dates, until no doubt is left" (seed: u32) {
  var rng = random.new(seed)
  for _ in 0..3 {
    var archive = Archive.draw(edit rng)
    archive.add_moved_names(edit rng)
    while not archive.doubts().is_empty() { expect keep_promises(edit archive, edit rng) > 0 }
  }
}

test "once a date has been moved to one place, its series is asked about as any other is" {
  files = copied(["fox01-01-11-1", "fox03-04-11-1", "fox05-06-11-1", "a/3-4-2011", "a/5-6-2011"])
  survey = survey_of(files, [answer("fox01-01-11-1", "2011-01-01")])
  expect choose(survey, 5).map(question => question.settles) == [2, 2]
}

test "a round has one file that may move the date in alike names, and no promise that it could break" {
  paths = ["1 000403_000403", "2 050611_070611", "3 050611_070611", "a/3-4-2011"]
  known = [answer(paths[0], "2000-04-03")]
  expect choose(survey_of(copied(paths), known), 5).map(each => copy each.file.path)
    == ["2 050611_070611", "a/3-4-2011"]
  asked = choose(survey_of(copied(paths + ["a/5-6-2011"]), known), 5)
  expect asked.map(each => copy each.file.path) == ["a/3-4-2011"]
}

test "a round has one file that may move the date in alike folders" {
  paths = ["1 000403_000403 050505/a", "2 050611_070611 060606/b", "3 050611_070611 060606/c"]
  survey = survey_with_folders(copied(paths), [answer(paths[0], "2000-04-03")])
  expect choose(survey, 5).map(each => (copy each.file.path, each.settles)) == [(paths[1], 1)]
}

test "a file isn't chosen if a date of its folder's would be taken for its own name's" {
  paths = ["3-4-2011/IMG_300611_7", "3-4-2011/IMG_7_030411", "3-4-2011/IMG_8_1"]
  survey = survey_with_folders(copied(paths), [answer(paths[0], "2011-06-30")])
  expect choose(survey, 5).map(each => (copy each.file.path, each.settles)) == [(paths[2], 2)]
}

test "among slips, each promise is exact, and the first is the best" (seed: u32) {
  var rng = random.new(seed)
  for _ in 0..15 {
    var archive = Archive.draw_visits(edit rng)
    slips = archive.rows().filter(row => dates_in(row, archive.settings.orders[""]).is_empty())
    archive.files.retain(file => slips.any(row => row.file == file.path))
    while not archive.doubts().is_empty() {
      play_round(edit archive, 100, edit rng)
      archive.open_any(edit rng)
    }
  }
}

test "no file is asked about beside one whose answer could settle it" (seed: u32) {
  var rng = random.new(seed)
  for _ in 0..15 {
    var archive = Archive.draw_visits(edit rng)
    for _ in 0..rng.below(3) { archive.open_any(edit rng) }
    asked = choose(Survey(archive.files, archive.known, archive.settings), 100)
    for question in asked {
      for date in question.dates {
        settled = archive.settled_by([Answer { file: question.file.path, date }])
        expect settled
            .filter(row => asked.any(each => each.file.path == row.file))
            .map(row => copy row.file)
          == [question.file.path]
      }
    }
  }
}
