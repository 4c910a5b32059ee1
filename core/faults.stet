// Groups the departures from a pattern into runs along one thread, and isolated faults.

import ./majority { Mark }
import ./sample { Crossing, Sample, ThreadIndex }

pub type RunSize = Int where it >= 2

// A warp end's crossings share an x, and a weft pick's share a y.
pub type Direction = warp | weft

// Departures along one thread, in order.
pub data Run { direction: Direction, thread: ThreadIndex, crossings: List<Crossing> }

// Each departure is in one run, or else is isolated. The isolated ones go row by row.
pub data Faults { runs: List<Run>, isolated: List<Crossing> }

// A departure can be in a chain along both of its threads. The longer chain gets it, so that a band
// of bad picks is a few long runs and not a short one on every end.
pub fn group(sample: Sample, marks: [Mark], min_run: RunSize, max_gap: Size) -> Faults {
  // No departure is lost, or is both isolated and in a run.
  claim every index, mark in marks {
    if mark is :departs {
      result.isolated.has(sample.crossing_at(index))
        != is_in_a_run(sample.crossing_at(index), result.runs)
    }
  }

  // Nothing else is listed, so no crossing that's unclear is ever a fault.
  claim every at in result.isolated { departs(at, sample, marks) }
  claim every run in result.runs {
    run.crossings.size >= min_run and is_true_run(run, sample, marks)
  }

  var chains = List<Run>()
  for x in 0..sample.width {
    chains.append(chains_along(:warp, x, sample, marks, min_run, max_gap))
  }

  for y in 0..sample.height {
    invariant every chain in chains { is_true_run(chain, sample, marks) }

    chains.append(chains_along(:weft, y, sample, marks, min_run, max_gap))
  }

  chains.sort_by(chain => -chain.crossings.size)

  var runs = List<Run>(), taken = Set<Crossing>()
  for chain in chains {
    invariant every at: Crossing { taken.has(at) == is_in_a_run(at, runs) }

    crossings = chain.crossings.filter(at => not taken.has(at))
    if crossings.size < min_run { continue }
    taken.extend(crossings)
    runs.push(Run { direction: chain.direction, thread: chain.thread, crossings })
  }

  var isolated = List<Crossing>()
  for index, mark in marks {
    invariant every at in isolated { not taken.has(at) and departs(at, sample, marks) }
    invariant every done in 0..index {
      if marks[done] is :departs {
        taken.has(sample.crossing_at(done)) or isolated.has(sample.crossing_at(done))
      }
    }

    if mark is not :departs { continue }
    at = sample.crossing_at(index)
    if not taken.has(at) { isolated.push(at) }
  }

  Faults { runs, isolated }
}

pub spec fn departs(at: Crossing, sample: Sample, marks: [Mark]) -> Bool {
  marks.get(at.y * sample.width + at.x) is some(:departs)
}

// Each of the run's crossings departs, and is on the run's thread.
pub spec fn is_true_run(run: Run, sample: Sample, marks: [Mark]) -> Bool {
  every at in run.crossings {
    departs(at, sample, marks) and run.thread == if run.direction is :warp { at.x } else { at.y }
  }
}

pub spec fn is_in_a_run(at: Crossing, runs: [Run]) -> Bool {
  any run in runs { run.crossings.has(at) }
}

// Splits a thread's departures wherever more than `max_gap` matching crossings lie between two. A
// crossing that's unclear or disputed isn't known to be sound, so it doesn't widen a gap. Chains
// that are too short for a run are left out.
fn chains_along(
  direction: Direction,
  thread: ThreadIndex,
  sample: Sample,
  marks: [Mark],
  min_run: RunSize,
  max_gap: Size,
) -> List<Run> {
  claim every chain in result { is_true_run(chain, sample, marks) }

  is_warp = direction is :warp
  length = if is_warp { sample.height } else { sample.width }
  var chains = List<Run>(), current = Run { direction, thread, crossings: [] }, gap = 0
  for along in 0..length {
    at = if is_warp { Crossing { x: thread, y: along } } else { Crossing { x: along, y: thread } }
    match marks[sample.index_of(at)] {
      :departs => {
        current.crossings.push(at)
        gap = 0
      }
      :matches => gap += 1
      :unclear | :disputed => {}
    }

    if gap > max_gap or along == length - 1 {
      if current.crossings.size >= min_run { chains.push(current) }
      current.crossings.clear()
    }
  }

  chains
}
