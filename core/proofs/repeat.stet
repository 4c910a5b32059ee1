// The arithmetic that makes `crossing_in_block` the inverse of `cell_of`.

part of repeat

// Each block has a cell at just one place.
proof fn place_in_block(repeat: Repeat, cell: Int, across: Int, down: Int, at: Crossing) {
  require 0 <= cell < repeat.width * repeat.height, across >= 0, down >= 0

  spec width = repeat.width
  spec height = repeat.height

  claim (repeat.cell_of(at) == cell and at.x / width == across and at.y / height == down)
    == (at.x == across * width + (cell % width + down * repeat.step_x) % width
      and at.y == down * height + (cell / width + across * repeat.step_y) % height)

  step_is_undone(at.x, width, across, cell % width, down * repeat.step_x)
  step_is_undone(at.y, height, down, cell / width, across * repeat.step_y)
}

// Along one axis, stepping forward within a block is undone by stepping back.
proof fn step_is_undone(place: Int, size: Int, block: Int, offset: Int, step: Int) {
  require place >= 0, block >= 0, 0 <= offset < size, step >= 0

  claim (place == block * size + (offset + step) % size)
    == (place / size == block and (place - step).floor_mod(size) == offset)
}
