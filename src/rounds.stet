// Chooses a round of questions, which is one sheet of `ask`. They're answered together, so no
// answer may break what another question promised.
import ./questions { Candidate, Question, candidates_in, rank }
import ./reach { Stake }
import ./slips { Spelling }
import ./survey { Survey }

// Returns the best questions that don't clash with a better one, with the best first.
pub fn choose(survey: Survey, limit: Size) -> List<Question> {
  var candidates = survey.series.flat_map(series => candidates_in(series, survey.moves))
  candidates.sort_by(candidate => rank(candidate.question))
  var round = Round {}, questions = List<Question>()
  for candidate in take candidates {
    if questions.size == limit { break }
    if round.admit(candidate) { questions.push(take candidate.question) }
  }

  questions
}

// What the answers to the questions so far could change.
type Round {
  stakes: Map<Text, Stakes> = Map(),  // for each series, by its title
  moving: Set<Text> = Set(),          // the likenesses whose dates they could move
  promises_others: Bool = false,      // one question promises more than its own file
}

// Returns whether a question can join the round. One that's only kept out by a move still holds
// its stake in its series, so what that clashes with waits for a later round too.
fn Round.admit(edit self, candidate: Candidate) -> Bool {
  Candidate { question, stake } = candidate
  if stake is some(its) and not @stakes.get_or_insert(question.series, Stakes {}).add(its) {
    return false
  }

  // An answer that moves a date can change other series' names and clues. So it shares a round only
  // with questions that promise just their own file, and with none that could move it elsewhere.
  if question.may_move is some(likeness) { return not @promises_others and @moving.add(likeness) }
  if question.settles > 1 {
    if not @moving.is_empty() { return false }
    @promises_others = true
  }

  true
}

// The stakes of the questions so far in one series.
type Stakes {
  spoken_for: Set<Spelling> = Set(),  // those in the slips that their answers could reach
  asks_fitting: Bool = false,         // one is about a file that follows the order
  makes_slips: Bool = false,          // one could make slips of such files
}

// Returns false if this question's answer and an earlier one's could bear on one file. The slips
// that share a spelling may be in several groups, and one question does for them all.
fn Stakes.add(edit self, stake: Stake) -> Bool {
  if (stake.is_fitting and @makes_slips) or (stake.makes_slips and @asks_fitting) { return false }
  if not stake.is_fitting {
    if stake.spellings.any(spelling => @spoken_for.has(spelling)) { return false }
    stake.speak_for(edit @spoken_for)
  }

  @asks_fitting = @asks_fitting or stake.is_fitting
  @makes_slips = @makes_slips or stake.makes_slips
  true
}
