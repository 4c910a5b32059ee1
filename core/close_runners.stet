// Lists the winner's likeliest rivals that have no slips yet, if a single one could put them ahead.
// The true unit may be losing to one that's a thread off, or the screens may have dropped it.

import ./divisors
import ./repeat { Repeat }
import ./sample { Direction, Sample }
import ./slips { least_charge }
import ./standings { Standing, rival_limit }

// If it would be let off its slip, it can have as many misfits as the winner has.
pub data CloseRunner { repeat: Repeat, let_off_misfits: Int? }

// A winner that loses more than this many threads' worth is taken to be faulty cloth.
const faulty_threads = 8

// Each close runner takes several passes over the sample, so few are taken from the standings.
const max_from_standings = 5

// The winner's score is `lost` short of the clear crossings. `tried` has the repeats that were
// fitted.
pub fn of(
  winner: Standing,
  lost: Int,
  standings: [Standing],
  tried: Set<Repeat>,
  sample: Sample,
) -> List<CloseRunner> {
  if lost > faulty_threads * max(sample.width, sample.height) { return [] }

  best_first = standings.sorted_by(standing => -standing.score).map(standing => standing.repeat)
  rivals = paying_rivals(winner, lost, best_first, sample)
    + let_off_rivals(winner, lost, best_first)
    + hidden_rivals(winner, lost, tried, sample)

  rivals
    .filter(rival => rival.cell_count() < rival_limit(winner.repeat))
    .filter(rival => not standings.any(other => other.repeat == rival and other.slip_count > 0))
    .map(repeat => CloseRunner {
      repeat,
      let_off_misfits: if winner.lets_off(repeat, slip_count: 1) { some(lost) } else { none },
    })
}

// These have to pay for their slip, so the winner must have lost more than that.
fn paying_rivals(
  winner: Standing,
  lost: Int,
  best_first: [Repeat],
  sample: Sample,
) -> List<Repeat> {
  if lost <= least_charge(sample) { return [] }
  best = best_first.first_items(max_from_standings)

  // A unit can only be a thread off if the pattern lets several be acceptable.
  if best_first.all(repeat => repeat == winner.repeat) { return best }
  best + a_thread_off(winner.repeat)
}

// These would be let off their slip, so they can win however little the winner has lost.
fn let_off_rivals(winner: Standing, lost: Int, best_first: [Repeat]) -> List<Repeat> {
  if not winner.may_lose_to_a_let_off(lost) { return [] }
  smaller = best_first.filter(repeat => winner.lets_off(repeat, slip_count: 1))
  smaller.first_items(max_from_standings)
}

// The winner may be copies of one of these, with its slip taken for pattern. They needn't have a
// standing, since at a strict threshold the true unit is only acceptable with its slip.
fn hidden_rivals(winner: Standing, lost: Int, tried: Set<Repeat>, sample: Sample) -> List<Repeat> {
  if not winner.may_hide_a_slip() { return [] }
  near = near_divisors(winner.repeat, sample)

  // A winner that has misfits may be off in other ways than by one thread.
  if lost <= 0 { return near }
  near + tried.keys().filter(repeat => winner.lets_off(repeat, slip_count: 1))
}

fn a_thread_off(repeat: Repeat) -> List<Repeat> {
  Direction.all.flat_map(way => [-1, 1].filter_map(change => repeat.resized(way, change)))
}

// Lists the repeats of which this one is two or three copies, but for one thread.
fn near_divisors(repeat: Repeat, sample: Sample) -> List<Repeat> {
  a_thread_off(repeat)
    .flat_map(near => [2, 3].flat_map(copies => divisors.smaller_by(copies, near, sample)))
}
