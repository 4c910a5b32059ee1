// The threads that are left out at a sample's edges. What's inside them is its body, which is
// analyzed as a sample of its own. What's found there is then placed in the whole sample.

part proofs/margins

import ./majority { Mark }
import ./repeat { Repeat, cells_move_whole, move_is_undone }
import ./sample { Crossing, Direction, Sample }
import ./scanner { Compare, Likeness }
import ./slips { Slip, fits_between, is_unbroken, moved_by, true_cell }
import ./survey { mark_at }
import ./unit { Cell, renumbered }

// How many ends to leave out at the left and the right, and how many picks at the top and the
// bottom.
pub data Margins { left: Size = 0, right: Size = 0, top: Size = 0, bottom: Size = 0 }

pub fn Margins.leave_a_body(self, sample: Sample) -> Bool {
  @left + @right < sample.width and @top + @bottom < sample.height
}

pub spec fn Margins.enclose(self, at: Crossing, sample: Sample) -> Bool {
  @left <= at.x < sample.width - @right and @top <= at.y < sample.height - @bottom
}

pub fn Margins.body_of(self, sample: Sample) -> Sample {
  proved require @leave_a_body(sample)

  // The body is all that the margins enclose, and no more.
  claim every at: Crossing {
    @enclose(at, sample) == (0 <= at.x - @left < result.width and 0 <= at.y - @top < result.height)
  }

  Sample { width: sample.width - @left - @right, height: sample.height - @top - @bottom }
}

// Returns where one of the body's crossings is in the whole sample.
pub fn Margins.place(self, at: Crossing) -> Crossing {
  Crossing { x: at.x + @left, y: at.y + @top }
}

// Passes a question about the body to a scanner of the whole sample.
pub fn Margins.relay(self, first: Crossing, second: Crossing, compare: Compare) -> Likeness {
  compare(@place(first), @place(second))
}

pub fn Margins.place_slips(self, slips: [Slip]) -> List<Slip> {
  claim @are_placed(result, slips)

  slips.map(slip => Slip { ..slip, thread: slip.thread + @threads_before(slip.direction) })
}

pub spec fn Margins.are_placed(self, placed: [Slip], slips: [Slip]) -> Bool {
  placed.size == slips.size and every index, slip in slips {
    placed[index].direction == slip.direction
      and placed[index].kind == slip.kind
      and placed[index].thread == slip.thread + if slip.direction is :warp { @left } else { @top }
  }
}

// Returns the cell that one of the body's crossings maps to in a report, whose slips are placed.
pub spec fn Margins.placed_cell(self, at: Crossing, repeat: Repeat, slips: [Slip]) -> Int {
  opaque

  claim 0 <= result < repeat.width * repeat.height

  (x, y) = (at.x + @left, at.y + @top)
  repeat.exact_cell(x + moved_by(x, :warp, slips), y + moved_by(y, :weft, slips))
}

fn Margins.threads_before(self, direction: Direction) -> Size {
  if direction is :warp { @left } else { @top }
}

// Surrounds the body's marks with unclear ones.
pub fn Margins.place_marks(self, marks: [Mark], sample: Sample) -> List<Mark> {
  proved require @leave_a_body(sample) and marks.size == @body_of(sample).crossing_count()

  spec inside = @body_of(sample)

  claim result.size == sample.width * sample.height
  claim every at: Crossing {
    if sample.has(at) {
      mark_at(at, sample, result) == @placed_mark(at, inside, marks)
    }
  }

  claim result.count(mark => mark is :matches) == marks.count(mark => mark is :matches)
  claim result.count(mark => mark is not :unclear) == marks.count(mark => mark is not :unclear)

  body = @body_of(sample)
  var placed = List.filled(sample.crossing_count(), Mark.unclear)
  for y in 0..body.height {
    for x in 0..body.width {
      invariant placed.size == sample.width * sample.height
      invariant every at: Crossing {
        if sample.has(at) {
          is_done = at.y - @top < y or at.y - @top == y and at.x - @left < x
          mark_at(at, sample, placed)
            == if is_done { @placed_mark(at, body, marks) } else { some(Mark.unclear) }
        }
      }

      invariant placed.count(mark => mark is :matches)
        == marks[..y * body.width + x].count(mark => mark is :matches)
      invariant placed.count(mark => mark is not :unclear)
        == marks[..y * body.width + x].count(mark => mark is not :unclear)

      at = Crossing { x, y }
      prove mark_at(@place(at), sample, placed) is some(:unclear)
      placed[sample.index_of(@place(at))] = marks[body.index_of(at)]
    }
  }

  placed
}

// Returns the mark of one of the whole sample's crossings, given the body's marks.
pub spec fn Margins.placed_mark(self, at: Crossing, body: Sample, marks: [Mark]) -> Mark? {
  (x, y) = (at.x - @left, at.y - @top)
  if 0 <= x < body.width and 0 <= y < body.height {
    mark_at(Crossing { x, y }, body, marks)
  } else {
    some(Mark.unclear)
  }
}

// The body's unit begins at the body's corner. This returns one that begins at the sample's, so
// that a crossing's cell doesn't depend on the margins.
pub fn Margins.place_unit(self, cells: [Cell?], repeat: Repeat) -> List<Cell?> {
  proved require cells.size == repeat.width * repeat.height

  claim result.size == cells.size
  claim result.count(cell => cell is not none) == cells.count(cell => cell is not none)
  claim every index, cell in result { @is_placed(cell, cells[@body_cell(index, repeat)]) }

  // Two cells share a look just if they did in the body's unit.
  claim every index, cell in result {
    every other in 0..cells.size {
      (cell?.look == result[other]?.look)
        == (cells[@body_cell(index, repeat)]?.look == cells[@body_cell(other, repeat)]?.look)
    }
  }

  var placed = List<Cell?>.filled(cells.size, none)
  for index, cell in cells {
    invariant placed.count(cell => cell is not none)
      == cells[..index].count(cell => cell is not none)
    invariant every to, moved in placed {
      from = @body_cell(to, repeat)
      if from < index {
        @is_placed(moved, cells[from]) and moved?.look == cells[from]?.look
      } else {
        moved is none
      }
    }

    proof move_is_undone(repeat, index, @left, @top)
    known = cell else continue
    placed[repeat.moved_cell(index, @left, @top)] = Cell { ..known, example: @place(known.example) }
  }

  renumbered(placed)
}

// Returns where one of a report's cells is in the body's unit.
pub spec fn Margins.body_cell(self, cell: Int, repeat: Repeat) -> Int {
  repeat.exact_move(cell, -@left, -@top)
}

pub spec fn Margins.is_placed(self, placed: Cell?, cell: Cell?) -> Bool {
  if cell is some(known) {
    placed is some(moved)
      and moved.example.x == known.example.x + @left
      and moved.example.y == known.example.y + @top
  } else {
    placed is none
  }
}
