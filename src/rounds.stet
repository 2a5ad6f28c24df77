// Chooses a round of questions, which is one sheet of `ask`. They're answered together, so two
// clash if one's answer could break the other's promise, and then the better one is asked.
//
// Both kinds of clash are judged here. Those over slips come first, a series at a time, since
// keeping every series' `Reach` until the whole archive is ranked is slower.
import ./groups { Group }
import ./moves { Moves }
import ./questions { Question, best_question, rank }
import ./reach { Reach }
import ./series { Series }
import ./slips { Spelling, spellings_in }
import ./survey { Survey }

// Returns the round, with the best question first.
pub fn choose(survey: Survey, limit: Size) -> List<Question> {
  var ranked = survey.series.flat_map(series => questions_for(series, survey.moves))
  ranked.sort_by(rank)
  var round = List<Question>(), clashes = MoveClashes {}
  for question in take ranked {
    if round.size == limit { break }
    if clashes.admit(question) { round.push(question) }
  }

  round
}

// Returns the best question of each group that has doubts, unless it clashes over slips.
fn questions_for(series: Series, moves: Moves) -> List<Question> {
  if not series.groups.any(group => group.has_doubts()) { return [] }
  var reach = Reach(series), ranked = List<(Question, Size)>()
  for at, group in series.groups {
    question = best_question(group, series.title, moves, edit reach) else continue
    ranked.push((question, at))
  }

  ranked.sort_by(((question, _)) => rank(question))
  var questions = List<Question>(), clashes = SlipClashes {}
  for (question, at) in take ranked {
    if clashes.admit(question, series.groups[at], reach) { questions.push(question) }
  }

  questions
}

// What the answers to a series' questions so far could do outside their own groups.
type SlipClashes {
  spoken_for: Set<Spelling> = Set(),  // those in the slips that they could reach
  asks_fitting: Bool = false,         // one is about a file that follows the order
  makes_slips: Bool = false,          // one could make slips of such files, and so regroup the rest
}

// Adds a question about this group, unless its answer and an earlier one could bear on one file.
// The slips that share a spelling may be in several groups, and one question does for them all.
fn SlipClashes.admit(edit self, question: Question, group: Group, reach: Reach) -> Bool {
  if group.standing is :unstated { return true }

  // If a series has several groups of one kind, each group's files have the very same numbers.
  spellings = spellings_in(group.records[0]).filter(spelling => question.dates.has(spelling.date))
  is_fitting = group.standing is :fitting(_)
  makes_slips = reach.could_make_slips(group, spellings)
  if (is_fitting and @makes_slips) or (makes_slips and @asks_fitting) { return false }
  if not is_fitting {
    if spellings.any(spelling => @spoken_for.has(spelling)) { return false }
    reach.add_reached(spellings, edit @spoken_for)
  }

  @asks_fitting = @asks_fitting or is_fitting
  @makes_slips = @makes_slips or makes_slips
  true
}

// What the answers to the round's questions so far could do to other series.
type MoveClashes {
  moving: Set<Text> = Set(),      // the likenesses whose dates they could move
  promises_others: Bool = false,  // one question promises more than its own file
}

// An answer that moves a date can change other series' names and clues. So it shares a round only
// with questions that promise just their own file, and with none that could move it elsewhere.
fn MoveClashes.admit(edit self, question: Question) -> Bool {
  if question.may_move is some(likeness) { return not @promises_others and @moving.add(likeness) }
  if question.settles > 1 {
    if not @moving.is_empty() { return false }
    @promises_others = true
  }

  true
}
