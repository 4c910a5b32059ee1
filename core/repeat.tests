fn cell_rows(repeat: Repeat, width: ThreadCount, height: ThreadCount) -> List<Text> {
  List.filled_by(height, y => {
    List.filled_by(width, x => "{repeat.cell_of(Crossing { x, y })}").join("")
  })
}

test "a straight repeat tiles in rows and columns" {
  expect cell_rows(Repeat { width: 3, height: 2 }, 7, 3) == ["0120120", "3453453", "0120120"]
}

test "a twill steps to the right on each pick" {
  expect cell_rows(Repeat { width: 4, height: 1, step_x: 1 }, 6, 3)
    == ["012301", "301230", "230123"]
}

test "a drop repeat steps down in each column of units" {
  expect cell_rows(Repeat { width: 2, height: 3, step_y: 1 }, 6, 3)
    == ["014523", "230145", "452301"]
}

fn each_small_repeat() -> Repeat {
  (width, height) = (each(1..5), each(1..5))
  if each(true, false) {
    Repeat { width, height, step_x: each(0..width) }
  } else {
    Repeat { width, height, step_y: each(0..height) }
  }
}

test "a cell's crossings stay together when they're moved" {
  repeat = each_small_repeat()
  (right, down) = each((0, 0), (1, 0), (0, 1), (7, 5), (-6, -11))
  for y in 0..9 {
    for x in 0..11 {
      expect repeat.moved_cell(repeat.cell_at(x, y), right, down)
        == repeat.cell_at(x + right, y + down)
    }
  }
}

test "each crossing is listed once, under the cell that it maps to" {
  sample = Sample { width: 11, height: 9 }
  repeat = each_small_repeat()
  var listed = List<Crossing>()
  for cell in 0..repeat.cell_count() {
    crossings = repeat.crossings_of(cell, sample)
    expect crossings.all(at => repeat.cell_of(at) == cell and at.x < 11 and at.y < 9)
    listed.extend(crossings)
  }

  expect listed.size == 99 and Set.of(listed).size == 99
}
