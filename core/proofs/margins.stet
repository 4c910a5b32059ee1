// Why placing a body's slips changes neither its crossings' cells nor the room for its repeat.

part of margins

pub proof fn crossings_keep_their_cells(
  margins: Margins,
  repeat: Repeat,
  placed: [Slip],
  slips: [Slip],
  at: Crossing,
) {
  require margins.are_placed(placed, slips)

  spec cell = true_cell(at, repeat, slips)

  claim margins.placed_cell(at, repeat, placed)
    == repeat.exact_move(cell, margins.left, margins.top)
  claim margins.body_cell(margins.placed_cell(at, repeat, placed), repeat) == cell

  cells_move_whole(
    repeat,
    at.x + moved_by(at.x, :warp, slips),
    at.y + moved_by(at.y, :weft, slips),
    margins.left,
    margins.top,
  )
  move_is_undone(repeat, cell, margins.left, margins.top)
}

pub proof fn slips_keep_their_room(
  margins: Margins,
  repeat: Repeat,
  placed: [Slip],
  slips: [Slip],
  sample: Sample,
) {
  require margins.leave_a_body(sample), margins.are_placed(placed, slips)
  require fits_between(slips, repeat, margins.body_of(sample), 0, 0)

  claim fits_between(placed, repeat, margins.body_of(sample), margins.left, margins.top)

  prove every end in 0..sample.width {
    if is_unbroken(end, 2 * repeat.width, :warp, slips) {
      is_unbroken(end + margins.left, 2 * repeat.width, :warp, placed)
    }
  }

  prove every pick in 0..sample.height {
    if is_unbroken(pick, 2 * repeat.height, :weft, slips) {
      is_unbroken(pick + margins.top, 2 * repeat.height, :weft, placed)
    }
  }
}
