// Lets an answer correct the first guess at which numbers in a name are its date.
import time { Date }
import ./answers { Answer, refusal }
import ./archive { folder_of, folders_above, name_of }
import ./names
import ./names/tokens { Place }
import ./readings { Period, Stamp, readings_of }

// Which names are read, and where.
pub type Moves {
  pub readonly places: Map<Text, List<Place>>,  // for each likeness whose date an answer has moved
  pub readonly reads_folders: Bool,
}

// Two files' names, or two folders', are alike if this is the same for both.
pub fn likeness_of(path: Str) -> Text { folder_of(path) + names.outline_of(name_of(path)) }

pub fn Moves.new(known: [Answer], period: Period, reads_folders: Bool) -> Moves {
  claim succeeds or not known.is_empty()
  claim if succeeds { result.reads_folders == reads_folders }
  claim if succeeds {
    every likeness, _ in result.places {
      any answer in known { may_move(answer, likeness, reads_folders) }
    }
  }

  var moves = Moves { places: Map(), reads_folders }
  if reads_folders {
    // Whether an answer is for a file's own name depends on its folder's readings. So the answers
    // that can only be for folders move those first.
    for_folders = known.filter(answer => not is_spelled_in(answer.file, answer.date, period))
    moves.places = moved_places(moves.findings(for_folders, period))
  }

  Moves { places: moved_places(moves.findings(known, period)), reads_folders }
}

// Says that these names are alike to the answered file's, or to a folder's that's read above it.
pub spec fn may_move(answer: Answer, likeness: Str, reads_folders: Bool) -> Bool {
  likeness_of(answer.file) == likeness
    or (reads_folders and folders_above(answer.file).any(folder => likeness_of(folder) == likeness))
}

// Returns the places at which to read this name, or none if the first guess stands.
pub fn Moves.of(self, path: Str) -> List<Place>? {
  if @places.is_empty() { none } else { @places.get(likeness_of(path)) }
}

pub fn Moves.stamps_at(self, path: Str) -> List<Stamp> { names.stamps_in(name_of(path), @of(path)) }

// Returns whether this name has a date where it's read, even an impossible one.
fn Moves.has_date(self, path: Str) -> Bool { not @stamps_at(path).is_empty() }

// Returns the folder whose readings this file takes, or none if it keeps its own.
pub fn Moves.folder_for(self, path: Str) -> Str? {
  // A folder is only read for a file with no date of its own, and then if any has one.
  claim (result is not none)
    == (@reads_folders
      and not @has_date(path)
      and any folder in folders_above(path) { @has_date(folder) })

  // It's the nearest that does.
  claim if result is some(folder) {
    folders_above(path).has(folder)
      and @has_date(folder)
      and every other in folders_above(path) { other.size <= folder.size or not @has_date(other) }
  }

  if not @reads_folders or @has_date(path) { none } else { @nearest_date_above(path) }
}

// Returns the nearest folder above this file whose name has a date.
pub fn Moves.nearest_date_above(self, path: Str) -> Str? {
  folders_above(path).first_where(folder => @has_date(folder))
}

// Returns the path of the file or the folder whose name gives this file its readings.
pub fn Moves.source_of(self, path: Str) -> Str { @folder_for(path) else path }

// Lists the names that could give a file its readings, nearest first.
fn Moves.names_for(self, path: Str) -> List<Str> {
  if @reads_folders { [path] + folders_above(path) } else { [path] }
}

// Lists those of them that are passed over for a folder's, since they have no date.
fn Moves.dateless_names(self, path: Str) -> List<Str> {
  source = @source_of(path)
  @names_for(path).filter(name => name.size > source.size)
}

// Returns whether the answer is a reading that its file takes from a folder, and no move is why.
fn Moves.fits_folder(self, answer: Answer, period: Period) -> Bool {
  @folder_for(answer.file) is some(folder)
    and spell(@stamps_at(folder), answer.date, period)
    and @dateless_names(answer.file).all(name => @of(name) is none)
}

// Returns whether one of these readings of a file's folder, given as the file's answer, could be
// taken for a nearer name's. That only happens after a move has left one of those with no date.
pub fn Moves.would_miss_folder(self, path: Str, dates: [Date], period: Period) -> Bool {
  if not @reads_folders or @places.is_empty() { return false }
  nearer = @dateless_names(path)
  nearer.any(name => @of(name) is not none)
    and nearer.any(name => dates.any(date => is_spelled_in(name, date, period)))
}

// What one answer shows of one name. `places` are those in the name that spell it.
type Finding { answer: Answer, likeness: Text, places: List<Place>, fits_first_guess: Bool }

// Says which name each answer is for, given the folders' dates that have been moved so far.
fn Moves.findings(self, known: [Answer], period: Period) -> List<Finding> {
  claim every finding in result {
    any answer in known { may_move(answer, finding.likeness, @reads_folders) }
  }

  // An answer that no place spells is a mistake. It moves nothing, and `answers.apply` refuses it.
  choices = known.map(answer => @candidates(answer, period)).filter(each => not each.is_empty())

  // A name whose date is moved takes the answers that it spells from the folders above it, so the
  // deepest names are settled first.
  var moving = Set<Text>()
  for each in choices.sorted_by(each => -folder_of(each[each.size - 1].likeness).size) {
    chosen = first_moved(each, moving)
    if not chosen.fits_first_guess { moving.add(chosen.likeness) }
  }

  choices.map(each => first_moved(each, moving))
}

// Returns the first candidate whose date is moved, or else the last.
fn first_moved(candidates: [Finding], moving: Set<Text>) -> Finding {
  candidates.first_where(finding => moving.has(finding.likeness))
    else candidates[candidates.size - 1]
}

// Lists the names that spell an answer, from the file's own up to the first that it could move.
fn Moves.candidates(self, answer: Answer, period: Period) -> List<Finding> {
  claim every finding in result { may_move(answer, finding.likeness, @reads_folders) }

  var found = List<Finding>()
  for path in @names_for(answer.file) {
    places = places_that_spell(path, answer.date, period)
    if places.is_empty() { continue }

    // An answer finds no date in a folder's name that has none, and nor does one that fits the
    // folder find a date in its file's.
    guess = names.stamps_in(name_of(path))
    stays_dateless = guess.is_empty() and (path != answer.file or @fits_folder(answer, period))
    fits_first_guess = stays_dateless or spell(guess, answer.date, period)
    found.push(Finding { answer, likeness: likeness_of(path), places, fits_first_guess })
    if not stays_dateless { break }
  }

  found
}

fn places_that_spell(path: Str, date: Date, period: Period) -> List<Place> {
  names.places_in(name_of(path))
    .filter(((_, stamp)) => spell([stamp], date, period))
    .map(((place, _)) => place)
}

fn is_spelled_in(path: Str, date: Date, period: Period) -> Bool {
  not places_that_spell(path, date, period).is_empty()
}

fn spell(stamps: [Stamp], date: Date, period: Period) -> Bool {
  readings_of(stamps, period).any(reading => reading.date == date)
}

fn moved_places(findings: [Finding]) -> Map<Text, List<Place>> {
  // Alike names are moved just if one of their answers doesn't fit the first guess.
  claim if succeeds {
    every likeness: Text {
      result.has(likeness) == any finding in findings {
        finding.likeness == likeness and not finding.fits_first_guess
      }
    }
  }

  // They're then read at just the places that spell all their answers.
  claim if succeeds {
    every likeness, places in result {
      every place: Place { places.has(place) == spells_all(place, likeness, findings) }
    }
  }

  // The answers are only refused if there's no such place.
  claim succeeds or any finding in findings {
    not finding.fits_first_guess
      and every place: Place { not spells_all(place, finding.likeness, findings) }
  }

  var moved = Map<Text, List<Place>>()
  for finding in findings {
    if not finding.fits_first_guess { moved[finding.likeness] = finding.places }
  }

  for at, Finding { answer, likeness, places, .. } in findings {
    invariant every key, left in moved {
      every place: Place {
        (not left.has(place) or spells_all(place, key, findings[..at]))
          and (left.has(place) or not spells_all(place, key, findings))
      }
    }

    edit shared = moved.get(likeness) else continue
    shared.retain(place => places.has(place))
    if shared.is_empty() {
      fail refusal(
        answer.file,
        "no one place spells both {answer.date} and the other answers for names alike to it",
      )
    }
  }

  moved
}

spec fn spells_all(place: Place, likeness: Str, findings: [Finding]) -> Bool {
  every finding in findings { finding.likeness != likeness or finding.places.has(place) }
}
