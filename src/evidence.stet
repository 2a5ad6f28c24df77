// Weighs the clues that can favor a habit but never prove it.
import ./file_times { Support }
import ./readings { Habit }
import ./rhythm { Rhythm }

// How well one habit explains a group of records. It has no rhythm if that can't be compared.
pub data Evidence { rhythm: Rhythm?, times: Support }

pub data Fit { habit: Habit, evidence: Evidence }

pub fn Evidence.has_better_rhythm(self, other: Evidence) -> Bool {
  @rhythm is some(mine) and other.rhythm is some(theirs) and mine.is_clearly_better(theirs)
}

pub fn Evidence.has_better_times(self, other: Evidence) -> Bool {
  @times.is_clearly_better(other.times)
}

pub fn Evidence.beats(self, other: Evidence) -> Bool {
  claim if self == other { not result }

  @has_better_rhythm(other) or @has_better_times(other)
}

// Returns the fits that no clue puts behind another.
pub fn leaders(fits: [Fit]) -> List<Fit> {
  fits.filter(fit => not fits.any(rival => rival.evidence.beats(fit.evidence)))
}

// Returns the fits that remain in question. Only a leader can put another out, so where the clues
// contradict each other, they decide nothing.
pub fn narrow(fits: [Fit]) -> List<Fit> {
  claim result.is_empty() == fits.is_empty()
  claim every fit in result { fits.has(fit) }

  // No habit is put out unless a clue speaks against it.
  claim every fit in fits {
    result.has(fit) or any rival in fits { rival.evidence.beats(fit.evidence) }
  }

  // Two habits that fit equally well stay together or go together.
  claim every kept in result {
    every fit in fits {
      if fit.evidence == kept.evidence { result.has(fit) }
    }
  }

  best = leaders(fits)
  fits.filter(fit => not best.any(leader => leader.evidence.beats(fit.evidence)))
}

pub fn habits_of(fits: [Fit]) -> List<Habit> { fits.map(fit => fit.habit) }
