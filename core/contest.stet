// The acceptable repeats that the search for slips has to choose among, and which one is winning.

import ./standings { Standing, find_winner }
import ./survey { Survey }

// The search for slips never returns a repeat that it was given, so those have no survey.
pub data Entry { standing: Standing, survey: Survey? = none }

pub type Contest { pub readonly entries: List<Entry>, winner_index: Size? }

// Starts with the repeats that were accepted without slips.
pub fn Contest.new(standings: [Standing]) -> Contest {
  claim every entry in result.entries { entry.survey is none }

  Contest {
    entries: standings.map(standing => Entry { standing }),
    winner_index: find_winner(standings),
  }
}

// Enters an acceptable repeat with slips.
pub fn Contest.enter(edit self, take survey: Survey) {
  @entries.push(Entry { standing: Standing.of(survey), survey })
  @winner_index = find_winner(@standings())
}

pub fn Contest.standings(self) -> List<Standing> { @entries.map(entry => entry.standing) }

pub fn Contest.winner(self) -> read Entry? { @entries[try @winner_index] }

// Returns the winner if it has slips, or else the best scoring of those that have.
pub fn Contest.best_with_slips(self) -> read Entry? {
  winner = try @winner()
  if winner.survey is not none { return winner }
  best = try @entries.max_by(entry => (entry.survey is not none, entry.standing.score))
  if best.survey is none { none } else { best }
}
