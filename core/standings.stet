// Chooses among the acceptable repeats, with or without slips.

import ./repeat { Repeat }
import ./shapes { shape_of }

pub data Standing { repeat: Repeat, score: Int }

// A check that's 200 threads wide may meet the threshold with a repeat of 198, whose errors would
// be reported as faults. So a repeat has rivals, which have fewer cells than this. Its own
// multiples don't, since they would take faults that recur for a part of the pattern.
pub fn rival_limit(repeat: Repeat) -> Int { 2 * repeat.cell_count() }

fn Standing.is_outscored_by(self, other: Standing) -> Bool {
  other.repeat.cell_count() < rival_limit(@repeat) and other.score > @score
}

// Finds the smallest repeat that no rival outscores. Ties go to the shape that's tried first, and
// then to the earlier standing.
pub fn find_winner(standings: [Standing]) -> Size? {
  standings.find_min_by(standing => {
    (standings.any(other => standing.is_outscored_by(other)), shape_of(standing.repeat).rank())
  })
}
