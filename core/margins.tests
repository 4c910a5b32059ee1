import ./cloth { doubled, left_out }

const margins = Margins { left: 1, right: 2, top: 3, bottom: 4 }

test "margins have to leave a thread each way" {
  expect margins.body_of(Sample { width: 4, height: 9 }) == Sample { width: 1, height: 2 }
  expect margins.leave_a_body(Sample { width: 4, height: 8 })
  expect not margins.leave_a_body(Sample { width: 3, height: 8 })
  expect not margins.leave_a_body(Sample { width: 4, height: 7 })
}

test "an end is moved by the left margin, and a pick by the top one" {
  expect margins.place(Crossing { x: 10, y: 20 }) == Crossing { x: 11, y: 23 }
  expect margins.place_slips([doubled(:warp, 10), left_out(:weft, 20)])
    == [doubled(:warp, 11), left_out(:weft, 23)]
}

test "the margins' crossings are unclear" {
  sample = Sample { width: 5, height: 9 }
  var expected = List.filled(45, Mark.unclear)
  (expected[16], expected[17], expected[21]) = (:matches, :departs, :disputed)
  expect margins.place_marks([:matches, :departs, :disputed, :unclear], sample) == expected
}

fn cell(look: Size, x: Size, y: Size) -> Cell? { Cell { look, example: Crossing { x, y } } }

test "the unit is turned to begin at the sample's corner, and its looks are numbered from there" {
  twill = Repeat { width: 4, height: 1, step_x: 1 }
  expect margins.place_unit([cell(0, 0, 0), none, cell(1, 2, 0), cell(0, 3, 0)], twill)
    == [cell(0, 3, 3), cell(1, 4, 3), cell(1, 1, 3), none]
}
