// Threads that were left out or doubled, each of which moves all the cloth beyond it.

import ./repeat { Repeat }
import ./sample { Crossing, Direction, Sample, ThreadIndex }

// `offset` is how many threads further on the pattern is, beyond the slip.
pub table SlipKind | offset: Int {
  left_out         | 1
  doubled          | -1
}

// `thread` is the first that's moved.
pub data Slip { direction: Direction, thread: ThreadIndex, kind: SlipKind } where thread > 0

// From a slip's thread onward, the pattern is one further on if it's left out, or else one back.
pub spec fn moved_by(thread: Int, direction: Direction, slips: [Slip]) -> Int {
  slips.sum(slip => {
    if slip.direction != direction or thread < slip.thread {
      0
    } else if slip.kind is :left_out {
      1
    } else {
      -1
    }
  })
}

pub spec fn true_cell(at: Crossing, repeat: Repeat, slips: [Slip]) -> Int {
  opaque

  claim 0 <= result < repeat.width * repeat.height
  claim if slips.is_empty() { result == repeat.cell_of(at) }

  repeat.exact_cell(at.x + moved_by(at.x, :warp, slips), at.y + moved_by(at.y, :weft, slips))
}

// Returns how many threads further on the pattern is at a thread.
pub fn offset_at(thread: Int, direction: Direction, slips: [Slip]) -> Int {
  claim result == moved_by(thread, direction, slips)

  slips.sum(slip => if slip.direction == direction and slip.thread <= thread {
    slip.kind.offset
  } else {
    0
  })
}

// Lists the offset at each of a sample's ends, or at each of its picks.
pub fn offsets(direction: Direction, slips: [Slip], sample: Sample) -> List<Int> {
  claim result.size == sample.thread_count(direction)
  claim every thread, offset in result { offset == moved_by(thread, direction, slips) }

  List.filled_by(sample.thread_count(direction), thread => offset_at(thread, direction, slips))
}

// Returns the cell that a crossing maps to, with a report's slips counted.
export fn slipped_cell(at: Crossing, repeat: Repeat, slips: [Slip]) -> Size {
  claim result == true_cell(at, repeat, slips) and result < repeat.width * repeat.height
  claim if at.x == 0 and at.y == 0 { result == 0 }

  repeat.cell_at(at.x + offset_at(at.x, :warp, slips), at.y + offset_at(at.y, :weft, slips))
}

// Lists the crossings of each cell. Every crossing of the sample is listed once.
pub fn crossings_by_cell(repeat: Repeat, slips: [Slip], sample: Sample) -> List<List<Crossing>> {
  claim result.size == repeat.width * repeat.height
  claim every cell, crossings in result {
    every at: Crossing {
      crossings.count_of(at) == Int(sample.has(at) and true_cell(at, repeat, slips) == cell)
    }
  }

  (right, down) = (offsets(:warp, slips, sample), offsets(:weft, slips, sample))
  var cells = List.filled(repeat.cell_count(), List<Crossing>())
  for y in 0..sample.height {
    for x in 0..sample.width {
      invariant every cell, crossings in cells {
        every at: Crossing {
          crossings.count_of(at) == Int(
            sample.has(at)
              and (at.y < y or at.y == y and at.x < x)
              and true_cell(at, repeat, slips) == cell
          )
        }
      }

      cells[repeat.cell_at(x + right[x], y + down[y])].push(Crossing { x, y })
    }
  }

  cells
}

// Returns the matching crossings that some slips cost, which is one whole thread for each.
pub fn charge(slips: [Slip], sample: Sample) -> Int {
  slips.sum(slip => Int(sample.thread_length(slip.direction)))
}

// Returns what the cheapest slip would cost.
pub fn least_charge(sample: Sample) -> Int { min(sample.width, sample.height) }

// Misfits are negligible beside a thread that has this many times as many crossings. So an eighth
// of a thread is what it takes to tell one fit from another.
pub const negligible_ratio = 8

pub fn dearest_charge(slips: [Slip], sample: Sample) -> Int {
  slips.map(slip => charge([slip], sample)).max() else 0
}

// Says whether some rectangle with no slip inside it holds the unit twice each way.
pub fn leave_room(slips: [Slip], repeat: Repeat, sample: Sample) -> Bool {
  claim never panics
  claim if result { fits_between(slips, repeat, sample, 0, 0) }

  has_stretch(2 * repeat.width, :warp, slips, sample)
    and has_stretch(2 * repeat.height, :weft, slips, sample)
}

// The sample's first end is `x` and its first pick is `y`, as the slips number them.
pub spec fn fits_between(slips: [Slip], repeat: Repeat, sample: Sample, x: Size, y: Size) -> Bool {
  any left in x..=x + sample.width - 2 * repeat.width {
    is_unbroken(left, 2 * repeat.width, :warp, slips)
  }
    and any top in y..=y + sample.height - 2 * repeat.height {
      is_unbroken(top, 2 * repeat.height, :weft, slips)
    }
}

// A longest stretch begins at the sample's edge or at a slip.
fn has_stretch(threads: Size, direction: Direction, slips: [Slip], sample: Sample) -> Bool {
  last = sample.thread_count(direction) - threads
  0 <= last and is_unbroken(0, threads, direction, slips)
    or slips.any(
      slip => slip.thread <= last and is_unbroken(slip.thread, threads, direction, slips)
    )
}

// No slip lies between any two of this many threads.
pub fn is_unbroken(first: Size, threads: Size, direction: Direction, slips: [Slip]) -> Bool {
  not slips.any(slip => slip.direction == direction and first < slip.thread < first + threads)
}
