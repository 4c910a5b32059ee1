// The arithmetic that makes `crossing_in_block` the inverse of `cell_of`, and lets a cell be moved.

part of repeat

// Each block has a cell at just one place.
proof fn place_in_block(repeat: Repeat, cell: Int, across: Int, down: Int, at: Crossing) {
  require 0 <= cell < repeat.width * repeat.height, across >= 0, down >= 0

  spec width = repeat.width
  spec height = repeat.height

  claim (repeat.cell_of(at) == cell and at.x / width == across and at.y / height == down)
    == (at.x == across * width + (cell % width + down * repeat.step_x) % width
      and at.y == down * height + (cell / width + across * repeat.step_y) % height)

  step_is_undone(at.x, width, across, cell % width, down * repeat.step_x)
  step_is_undone(at.y, height, down, cell / width, across * repeat.step_y)
}

// Along one axis, stepping forward within a block is undone by stepping back.
proof fn step_is_undone(place: Int, size: Int, block: Int, offset: Int, step: Int) {
  require place >= 0, block >= 0, 0 <= offset < size, step >= 0

  claim (place == block * size + (offset + step) % size)
    == (place / size == block and (place - step).floor_mod(size) == offset)
}

proof fn copies_have_the_same_cells(repeat: Repeat, x: Int, y: Int, across: Int, down: Int) {
  claim repeat.exact_cell(
    x + across * repeat.width + down * repeat.step_x,
    y + down * repeat.height + across * repeat.step_y,
  ) == repeat.exact_cell(x, y)

  if repeat.step_y == 0 {
    blocks_are_added(y, down, repeat.height)
    blocks_are_added(x - y.floor_div(repeat.height) * repeat.step_x, across, repeat.width)
  } else {
    blocks_are_added(x, across, repeat.width)
    blocks_are_added(y - x.floor_div(repeat.width) * repeat.step_y, down, repeat.height)
  }
}

proof fn blocks_are_added(place: Int, blocks: Int, size: Int) {
  require size > 0

  claim (place + blocks * size).floor_div(size) == place.floor_div(size) + blocks
  claim (place + blocks * size).floor_mod(size) == place.floor_mod(size)
}
