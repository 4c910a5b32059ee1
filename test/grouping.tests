// Compares the grouping of departures with a slow model of the rules in README.md and NOTES.md.

import random
import /core/faults { Faults, Run, group }
import /core/majority { Mark }
import /core/sample { Crossing, Direction, Sample }

// Takes the marks of one thread. Two departures are linked if no stretch between them that's free
// of departures has too many matches.
fn are_linked(thread: [Mark], first: Size, second: Size, max_gap: Size) -> Bool {
  thread[min(first, second)..max(first, second)]
    .split_where(mark => mark is :departs)
    .all(stretch => stretch.count(mark => mark is :matches) <= max_gap)
}

// Returns all the departures on one of a departure's threads that are linked to it.
fn chain_through(at: Crossing, direction: Direction, rows: [List<Mark>], max_gap: Size) -> Run {
  is_warp = direction is :warp
  places = if is_warp {
    List.filled_by(rows.size, y => Crossing { x: at.x, y })
  } else {
    List.filled_by(rows[0].size, x => Crossing { x, y: at.y })
  }

  thread = places.map(place => rows[place.y][place.x])
  start = if is_warp { at.y } else { at.x }
  var crossings = List<Crossing>()
  for along, place in places {
    if thread[along] is :departs and are_linked(thread, start, along, max_gap) {
      crossings.push(place)
    }
  }

  Run { direction, thread: if is_warp { at.x } else { at.y }, crossings }
}

pub fn model_faults(sample: Sample, marks: [Mark], min_run: Int, max_gap: Size) -> Faults {
  rows = List.filled_by(sample.height, y => copy marks[y * sample.width..(y + 1) * sample.width])
  var left = List<Crossing>()
  for y, row in rows {
    for x, mark in row {
      if mark is :departs { left.push(Crossing { x, y }) }
    }
  }

  var chains = List<Run>(), runs = List<Run>()
  for at in left {
    for direction in Direction.all {
      chains.push_unique(chain_through(at, direction, rows, max_gap))
    }
  }

  for chain in chains.sorted_by(one => (-one.crossings.size, one.direction is :weft)) {
    crossings = chain.crossings.filter(at => left.has(at))
    if crossings.size >= min_run {
      runs.push(Run { ..chain, crossings })
      left.retain(at => not crossings.has(at))
    }
  }

  Faults { runs, isolated: left }
}

// The runs may come in any order.
pub fn are_same_faults(a: Faults, b: Faults) -> Bool {
  a.isolated == b.isolated and a.runs.size == b.runs.size and Set.of(a.runs) == Set.of(b.runs)
}

test "runs begin and end where the model's do" (seed: u32) {
  var rng = random.new(seed)
  sample = Sample { width: 1 + rng.below(14), height: 1 + rng.below(14) }
  mix = [Mark.departs, :matches, :unclear, :matches, :departs, :disputed, :matches, :matches]
  kinds = 2 + rng.below(mix.size - 1)
  marks = List.filled_by(sample.width * sample.height, _ => mix[rng.below(kinds)])
  (min_run, max_gap) = (2 + rng.below(4), rng.below(6))
  expected = model_faults(sample, marks, min_run, max_gap)
  expect are_same_faults(group(sample, marks, min_run, max_gap), expected)
}
