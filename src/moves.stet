// Lets an answer correct the first guess at which numbers in a name are its date.
import ./answers { Answer, refusal }
import ./archive { folder_of, name_of }
import ./names { Place }
import ./readings { Period, readings_of }

// The places at which names are read, for each likeness whose date an answer has moved.
pub type Moves { places: Map<Text, List<Place>> }

// Two files' names are alike if this is the same for both.
pub fn likeness_of(path: Str) -> Text { folder_of(path) + names.outline_of(name_of(path)) }

pub fn Moves.new(known: [Answer], period: Period) -> Moves {
  // An answer that its name doesn't spell anywhere is a slip. It's refused with the other slips.
  spelled = known.filter(answer => not places_for(answer, period).is_empty())
  var places = Map<Text, List<Place>>()
  for likeness, alike in spelled.group_by(answer => likeness_of(answer.file)) {
    if alike.all(answer => fits_first_guess(answer, period)) { continue }
    places[likeness] = shared_places(alike, period)
  }

  Moves { places }
}

// Returns the places at which to read this file's name, or none if the first guess stands.
pub fn Moves.of(self, path: Str) -> List<Place>? {
  if @places.is_empty() { none } else { @places.get(likeness_of(path)) }
}

fn fits_first_guess(answer: Answer, period: Period) -> Bool {
  readings_of(names.stamps_in(name_of(answer.file)), period)
    .any(reading => reading.date == answer.date)
}

// Lists the places in the file's name that spell the answer.
fn places_for(answer: Answer, period: Period) -> List<Place> {
  names.places_in(name_of(answer.file))
    .filter(((_, stamp)) => readings_of([stamp], period).any(each => each.date == answer.date))
    .map(((place, _)) => place)
}

fn shared_places(alike: [Answer], period: Period) -> List<Place> {
  var shared = places_for(alike[0], period)
  for answer in alike {
    own = places_for(answer, period)
    shared.retain(place => own.has(place))
    if shared.is_empty() {
      fail refusal(
        answer.file,
        "no one place spells both {answer.date} and the other answers for names alike to it, such as {alike[0].file}",
      )
    }
  }

  shared
}
