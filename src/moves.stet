// Lets an answer correct the first guess at which numbers in a name are its date.
import ./answers { Answer, refusal }
import ./archive { folder_of, folders_above, name_of }
import ./names { Place }
import ./readings { Period, Stamp, readings_of }

// Which names are read, and where.
pub type Moves {
  pub readonly places: Map<Text, List<Place>>,  // for each likeness whose date an answer has moved
  pub readonly reads_folders: Bool,
}

// Two files' names, or two folders', are alike if this is the same for both.
pub fn likeness_of(path: Str) -> Text { folder_of(path) + names.outline_of(name_of(path)) }

pub fn Moves.new(known: [Answer], period: Period, reads_folders: Bool) -> Moves {
  claim succeeds or not known.is_empty()
  claim if succeeds { result.reads_folders == reads_folders }
  claim if succeeds {
    every likeness, _ in result.places {
      any answer in known { likeness_of(answer.file) == likeness }
    }
  }

  // An answer that no place spells is a slip. It moves nothing, and `answers.apply` refuses it.
  var findings = List<Finding>()
  for answer in known {
    invariant every finding in findings {
      known.has(finding.answer) and finding.likeness == likeness_of(finding.answer.file)
    }

    finding = Finding(answer, period)
    if not finding.places.is_empty() { findings.push(finding) }
  }

  Moves { places: moved_places(findings), reads_folders }
}

// Returns the places at which to read this name, or none if the first guess stands.
pub fn Moves.of(self, path: Str) -> List<Place>? {
  if @places.is_empty() { none } else { @places.get(likeness_of(path)) }
}

// Returns whether this name has a date where it's read, even an impossible one.
pub fn Moves.has_date(self, path: Str) -> Bool {
  not names.stamps_in(name_of(path), @of(path)).is_empty()
}

// Returns the folder whose readings this file takes, or none if it keeps its own.
pub fn Moves.folder_for(self, path: Str) -> Str? {
  if not @reads_folders or @has_date(path) { none } else { @nearest_date_above(path) }
}

// Returns the nearest folder above this file whose name has a date.
pub fn Moves.nearest_date_above(self, path: Str) -> Str? {
  folders_above(path).first_where(folder => @has_date(folder))
}

// Returns the path of the file or the folder whose name gives this file its readings.
pub fn Moves.source_of(self, path: Str) -> Str { @folder_for(path) else path }

// What one answer shows. `places` are those in its file's name that spell it.
type Finding { answer: Answer, likeness: Text, places: List<Place>, fits_first_guess: Bool }

fn Finding.new(answer: Answer, period: Period) -> Finding {
  claim result.answer == answer and result.likeness == likeness_of(answer.file)

  name = name_of(answer.file)
  Finding {
    answer,
    likeness: likeness_of(answer.file),
    places: names.places_in(name)
      .filter(((_, stamp)) => spell([stamp], answer, period))
      .map(((place, _)) => place),
    fits_first_guess: spell(names.stamps_in(name), answer, period),
  }
}

fn spell(stamps: [Stamp], answer: Answer, period: Period) -> Bool {
  readings_of(stamps, period).any(reading => reading.date == answer.date)
}

fn moved_places(findings: [Finding]) -> Map<Text, List<Place>> {
  // Alike names are moved just if one of their answers doesn't fit the first guess.
  claim if succeeds {
    every likeness: Text {
      result.has(likeness) == any finding in findings {
        finding.likeness == likeness and not finding.fits_first_guess
      }
    }
  }

  // They're then read at just the places that spell all their answers.
  claim if succeeds {
    every likeness, places in result {
      every place: Place { places.has(place) == spells_all(place, likeness, findings) }
    }
  }

  // The answers are only refused if there's no such place.
  claim succeeds or any finding in findings {
    not finding.fits_first_guess
      and every place: Place { not spells_all(place, finding.likeness, findings) }
  }

  var moved = Map<Text, List<Place>>()
  for finding in findings {
    if not finding.fits_first_guess { moved[finding.likeness] = finding.places }
  }

  for at, Finding { answer, likeness, places, .. } in findings {
    invariant every key, left in moved {
      every place: Place {
        (not left.has(place) or spells_all(place, key, findings[..at]))
          and (left.has(place) or not spells_all(place, key, findings))
      }
    }

    edit shared = moved.get(likeness) else continue
    shared.retain(place => places.has(place))
    if shared.is_empty() {
      fail refusal(
        answer.file,
        "no one place spells both {answer.date} and the other answers for names alike to it",
      )
    }
  }

  moved
}

spec fn spells_all(place: Place, likeness: Str, findings: [Finding]) -> Bool {
  every finding in findings { finding.likeness != likeness or finding.places.has(place) }
}
