// Chooses among the acceptable repeats, with or without slips.

import ./repeat { Repeat }
import ./shapes { shape_of }

// `let_off` is the charge that's given back against a much larger repeat with fewer slips.
pub data Standing { repeat: Repeat, score: Int, slip_count: Size = 0, let_off: Int = 0 }

// A check that's 200 threads wide may meet the threshold with a repeat of 198, whose errors would
// be reported as faults. So a repeat has rivals, which have fewer cells than this. Its own
// multiples don't, since they would take faults that recur for a part of the pattern.
pub fn rival_limit(repeat: Repeat) -> Int { 2 * repeat.cell_count() }

// A unit that's one thread short of two copies can take a slip for pattern, and so save its charge.
// So a repeat is let off a slip against one that has over one and a half times its area, which is
// to say that it has fewer cells than this.
pub fn let_off_limit(larger: Repeat) -> Int { (2 * larger.cell_count()).ceil_div(3) }

fn Standing.is_let_off_against(self, other: Standing) -> Bool {
  @repeat.cell_count() < let_off_limit(other.repeat) and other.slip_count < @slip_count
}

fn Standing.is_behind(self, other: Standing) -> Bool {
  other.score > @score + (if @is_let_off_against(other) { @let_off } else { 0 })
}

fn Standing.is_outscored_by(self, other: Standing) -> Bool {
  other.repeat.cell_count() < rival_limit(@repeat) and @is_behind(other)
}

// Finds the smallest repeat that no rival outscores. Ties go to the shape that's tried first, and
// then to the earlier standing.
fn find_smallest_unbeaten(standings: [Standing]) -> Size? {
  standings.find_min_by(standing => {
    (standings.any(other => standing.is_outscored_by(other)), shape_of(standing.repeat).rank())
  })
}

// With one thread doubled, a unit of 40 may be outscored by one of 41, and that by one of 81. So
// the smallest unbeaten repeat gives way to one with a single slip, which isn't behind it once let
// off.
pub fn find_winner(standings: [Standing]) -> Size? {
  unbeaten = try find_smallest_unbeaten(standings)
  level = standings.filter(standing => {
    standing.is_let_off_against(standings[unbeaten]) and not standing.is_behind(standings[unbeaten])
  })

  best = level[find_smallest_unbeaten(level) else return unbeaten]
  if best.slip_count == 1 { standings.find(best) } else { unbeaten }
}
