// Groups the departures from a pattern into runs along one thread, and isolated faults.

import ./majority { Mark }
import ./sample { Crossing, Direction, Sample, ThreadIndex, crossing_on }
import ./survey { mark_at }

pub type RunSize = Int where it >= 2

// Departures along one thread, in order.
pub data Run { direction: Direction, thread: ThreadIndex, crossings: List<Crossing> }

// Each departure is in one run, or else is isolated. The isolated ones go row by row.
pub data Faults { runs: List<Run>, isolated: List<Crossing> }

// A departure can be in a chain along both of its threads. The longer chain gets it, so that a band
// of bad picks is a few long runs and not a short one on every end.
pub fn group(sample: Sample, marks: [Mark], min_run: RunSize, max_gap: Size) -> Faults {
  proved require marks.size == sample.width * sample.height

  // Each departure is listed once, and nothing else is. So an unclear crossing is never a fault.
  claim every at: Crossing { result.times_listed(at) == Int(departs(at, sample, marks)) }
  claim every run in result.runs {
    run.crossings.size >= min_run and is_true_run(run, sample, marks)
  }

  var chains = List<Run>()
  for x in 0..sample.width {
    chains.append(chains_along(:warp, x, sample, marks, min_run, max_gap))
  }

  for y in 0..sample.height {
    invariant every chain in chains { is_true_run(chain, sample, marks) }

    chains.append(chains_along(:weft, y, sample, marks, min_run, max_gap))
  }

  chains.sort_by(chain => -chain.crossings.size)

  var runs = List<Run>(), taken = Set<Crossing>()
  for chain in chains {
    invariant every at: Crossing { times_in_runs(at, runs) == Int(taken.has(at)) }
    invariant every at: Crossing { not taken.has(at) or departs(at, sample, marks) }

    crossings = chain.crossings.filter(at => not taken.has(at))
    if crossings.size < min_run { continue }
    taken.extend(crossings)
    runs.push(Run { direction: chain.direction, thread: chain.thread, crossings })
  }

  var isolated = List<Crossing>()
  for index, mark in marks {
    invariant every at: Crossing {
      is_done = at.y * sample.width + at.x < index
      isolated.count_of(at) == Int(is_done and departs(at, sample, marks) and not taken.has(at))
    }

    if mark is not :departs { continue }
    at = sample.crossing_at(index)
    if not taken.has(at) { isolated.push(at) }
  }

  Faults { runs, isolated }
}

pub spec fn departs(at: Crossing, sample: Sample, marks: [Mark]) -> Bool {
  mark_at(at, sample, marks) is some(:departs)
}

// Each of the run's crossings departs, is on the run's thread, and is in the run once.
pub spec fn is_true_run(run: Run, sample: Sample, marks: [Mark]) -> Bool {
  every at in run.crossings {
    departs(at, sample, marks)
      and run.thread == if run.direction is :warp { at.x } else { at.y }
      and run.crossings.count_of(at) == 1
  }
}

pub spec fn Faults.times_listed(self, at: Crossing) -> Int {
  @isolated.count_of(at) + times_in_runs(at, @runs)
}

spec fn times_in_runs(at: Crossing, runs: [Run]) -> Int {
  runs.sum(run => run.crossings.count_of(at))
}

// Splits a thread's departures wherever more than `max_gap` matching crossings lie between two. A
// crossing that's unclear or disputed isn't known to be sound, so it doesn't widen a gap. Chains
// that are too short for a run are left out.
fn chains_along(
  direction: Direction,
  thread: ThreadIndex,
  sample: Sample,
  marks: [Mark],
  min_run: RunSize,
  max_gap: Size,
) -> List<Run> {
  proved require thread < if direction is :warp { sample.width } else { sample.height }

  claim every chain in result { is_true_run(chain, sample, marks) }

  length = sample.thread_length(direction)
  var chains = List<Run>(), current = Run { direction, thread, crossings: [] }, gap = 0
  for along in 0..length {
    invariant current.direction == direction
      and current.thread == thread
      and is_true_run(current, sample, marks)
    invariant every done in current.crossings {
      along > if direction is :warp { done.y } else { done.x }
    }

    at = crossing_on(direction, thread, along)
    match marks[sample.index_of(at)] {
      :departs => {
        current.crossings.push(at)
        gap = 0
      }
      :matches => gap += 1
      :unclear | :disputed => {}
    }

    if gap > max_gap or along == length - 1 {
      if current.crossings.size >= min_run { chains.push(current) }
      current.crossings.clear()
    }
  }

  chains
}
