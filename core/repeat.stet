// How a rectangular unit tiles a sample.

part proofs/repeat

import ./sample { Crossing, Direction, Sample, ThreadCount, ThreadIndex }

// A unit of `width` by `height` cells. The copy below it is moved `step_x` ends to the right, as in
// a twill or a brick wall, or else the copy on its right is moved `step_y` picks down, as in a half
// drop. A straight repeat has neither step.
pub data Repeat {
  width: ThreadCount,
  height: ThreadCount,
  step_x: ThreadIndex = 0,
  step_y: ThreadIndex = 0,
} where step_x < width and step_y < height and (step_x == 0 or step_y == 0)

pub fn Repeat.cell_count(self) -> Size { @width * @height }

// Adds some ends or picks to the unit. Returns none if it would be too small for its step.
pub fn Repeat.resized(self, direction: Direction, change: Int) -> Repeat? {
  (width, height) = if direction is :warp {
    (@width + change, Int(@height))
  } else {
    (Int(@width), @height + change)
  }

  if @step_x < width and @step_y < height { Repeat { ..self, width, height } } else { none }
}

// Returns the fewest ends, or picks, by which every crossing can be moved and stay in its cell.
pub fn Repeat.period(self, direction: Direction) -> Int {
  if direction is :warp {
    @cell_count() / Int(@height).gcd(@step_y)
  } else {
    @cell_count() / Int(@width).gcd(@step_x)
  }
}

// Returns the cell that a crossing maps to. Cells are numbered from 0, row by row.
export fn Repeat.cell_of(self, at: Crossing) -> Size {
  claim never panics
  claim result < @width * @height

  @cell_at(at.x, at.y)
}

// Returns the cell at any place in the pattern, which a slip may have moved beyond the sample.
pub fn Repeat.cell_at(self, x: Int, y: Int) -> Size {
  claim result == @exact_cell(x, y) and result < @width * @height

  column = (x - y.floor_div(@height) * @step_x).floor_mod(@width)
  row = (y - x.floor_div(@width) * @step_y).floor_mod(@height)
  row * @width + column
}

// Returns the cell that all of one cell's crossings are in, once they're moved right and down.
pub fn Repeat.moved_cell(self, cell: Size, right: Int, down: Int) -> Size {
  claim result == @exact_move(cell, right, down)

  @cell_at(cell % @width + right, cell / @width + down)
}

pub spec fn Repeat.exact_move(self, cell: Int, right: Int, down: Int) -> Int {
  opaque

  claim 0 <= result < @width * @height

  @exact_cell(cell % @width + right, cell / @width + down)
}

pub spec fn Repeat.exact_cell(self, x: Int, y: Int) -> Int {
  (y - x.floor_div(@width) * @step_y).floor_mod(@height) * @width
    + (x - y.floor_div(@height) * @step_x).floor_mod(@width)
}

pub spec fn Repeat.is_in_cell(self, at: Crossing, cell: Int, sample: Sample) -> Bool {
  sample.has(at) and @cell_of(at) == cell
}

// Lists the crossings of the sample that map to a cell, each once.
pub fn Repeat.crossings_of(self, cell: Size, sample: Sample) -> List<Crossing> {
  proved require cell < @width * @height

  claim every at: Crossing { result.count_of(at) == Int(@is_in_cell(at, cell, sample)) }

  var crossings = List<Crossing>()
  for down in 0..sample.height.ceil_div(@height) {
    for across in 0..sample.width.ceil_div(@width) {
      invariant every at: Crossing {
        is_done = at.y / @height < down or at.y / @height == down and at.x / @width < across
        crossings.count_of(at) == Int(@is_in_cell(at, cell, sample) and is_done)
      }

      if @crossing_in_block(cell, across, down, sample) is some(at) { crossings.push(at) }
    }
  }

  crossings
}

// If the sample is cut straight into blocks of the unit's size, each has every cell once, wherever
// the step has carried it. Returns none if the sample's edge cuts that place off.
pub fn Repeat.crossing_in_block(
  self,
  cell: Size,
  across: Size,
  down: Size,
  sample: Sample,
) -> Crossing? {
  proved require cell < @width * @height

  claim every at: Crossing {
    (result == at)
      == (@is_in_cell(at, cell, sample) and at.x / @width == across and at.y / @height == down)
  }

  x = across * @width + (cell % @width + down * @step_x) % @width
  y = down * @height + (cell / @width + across * @step_y) % @height
  prove every at: Crossing {
    (@cell_of(at) == cell and at.x / @width == across and at.y / @height == down)
      == (at.x == x and at.y == y)
  } by {
    place_in_block(self, cell, across, down, at)
  }

  sample.crossing(x, y)
}

// The copy of the unit at the sample's corner has each cell once, in order.
pub proof fn first_copy_is_the_unit(repeat: Repeat, at: Crossing) {
  require at.x < repeat.width and at.y < repeat.height

  claim repeat.cell_of(at) == at.y * repeat.width + at.x
}

pub proof fn copy_on_the_right_has_the_same_cells(repeat: Repeat, from: Crossing, to: Crossing) {
  require to.x == from.x + repeat.width and to.y == from.y + repeat.step_y

  claim repeat.cell_of(to) == repeat.cell_of(from)
}

pub proof fn copy_below_has_the_same_cells(repeat: Repeat, from: Crossing, to: Crossing) {
  require to.x == from.x + repeat.step_x and to.y == from.y + repeat.height

  claim repeat.cell_of(to) == repeat.cell_of(from)
}

// Moving a place moves its cell, whichever copy of the unit it's in.
pub proof fn cells_move_whole(repeat: Repeat, x: Int, y: Int, right: Int, down: Int) {
  claim repeat.exact_move(repeat.exact_cell(x, y), right, down)
    == repeat.exact_cell(x + right, y + down)

  spec across = (x - y.floor_div(repeat.height) * repeat.step_x).floor_div(repeat.width)
  spec below = (y - x.floor_div(repeat.width) * repeat.step_y).floor_div(repeat.height)
  spec cell = repeat.exact_cell(x, y)
  spec column = (x - y.floor_div(repeat.height) * repeat.step_x).floor_mod(repeat.width)
  spec row = (y - x.floor_div(repeat.width) * repeat.step_y).floor_mod(repeat.height)
  prove cell % repeat.width == column and cell / repeat.width == row

  // The place is some whole copies of the unit away from its cell's place in the first copy.
  prove x == column + across * repeat.width + below * repeat.step_x
    and y == row + below * repeat.height + across * repeat.step_y
  copies_have_the_same_cells(repeat, column + right, row + down, across, below)
}

pub proof fn move_is_undone(repeat: Repeat, cell: Int, right: Int, down: Int) {
  require 0 <= cell < repeat.width * repeat.height

  claim repeat.exact_move(repeat.exact_move(cell, right, down), -right, -down) == cell

  cells_move_whole(repeat, cell % repeat.width + right, cell / repeat.width + down, -right, -down)
  prove repeat.exact_cell(cell % repeat.width, cell / repeat.width) == cell
}
