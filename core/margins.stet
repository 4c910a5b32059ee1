// The threads that are left out at a sample's edges. What's inside them is its body, which is
// analyzed as a sample of its own. What's found there is then placed in the whole sample.

import ./majority { Mark }
import ./repeat { Repeat }
import ./sample { Crossing, Direction, Sample }
import ./scanner { Compare, Likeness }
import ./slips { Slip }
import ./unit { Cell, renumbered }

// How many ends to leave out at the left and the right, and how many picks at the top and the
// bottom.
pub data Margins { left: Size = 0, right: Size = 0, top: Size = 0, bottom: Size = 0 }

pub fn Margins.leave_a_body(self, sample: Sample) -> Bool {
  @left + @right < sample.width and @top + @bottom < sample.height
}

pub spec fn Margins.enclose(self, at: Crossing, sample: Sample) -> Bool {
  @left <= at.x < sample.width - @right and @top <= at.y < sample.height - @bottom
}

pub fn Margins.body_of(self, sample: Sample) -> Sample {
  proved require @leave_a_body(sample)

  Sample { width: sample.width - @left - @right, height: sample.height - @top - @bottom }
}

// Returns where one of the body's crossings is in the whole sample.
pub fn Margins.place(self, at: Crossing) -> Crossing {
  Crossing { x: at.x + @left, y: at.y + @top }
}

// Passes a question about the body to a scanner of the whole sample.
pub fn Margins.relay(self, first: Crossing, second: Crossing, compare: Compare) -> Likeness {
  compare(@place(first), @place(second))
}

pub fn Margins.place_slips(self, slips: [Slip]) -> List<Slip> {
  slips.map(slip => Slip { ..slip, thread: slip.thread + @threads_before(slip.direction) })
}

fn Margins.threads_before(self, direction: Direction) -> Size {
  if direction is :warp { @left } else { @top }
}

// Surrounds the body's marks with unclear ones.
pub fn Margins.place_marks(self, marks: [Mark], sample: Sample) -> List<Mark> {
  proved require @leave_a_body(sample)

  body = @body_of(sample)
  var placed = List.filled(sample.crossing_count(), Mark.unclear)
  for y in 0..body.height {
    for x in 0..body.width {
      at = Crossing { x, y }
      placed[sample.index_of(@place(at))] = marks[body.index_of(at)]
    }
  }

  placed
}

// The body's unit begins at the body's corner. This returns one that begins at the sample's, so
// that a crossing's cell doesn't depend on the margins.
pub fn Margins.place_unit(self, cells: [Cell?], repeat: Repeat) -> List<Cell?> {
  var placed = List<Cell?>.filled(cells.size, none)
  for index, cell in cells {
    known = cell else continue
    placed[repeat.moved_cell(index, @left, @top)] = Cell { ..known, example: @place(known.example) }
  }

  renumbered(placed)
}
