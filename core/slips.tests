import ./cloth { doubled, left_out }

test "slips add up from their threads onward, in both directions" {
  slips = [doubled(:warp, 1), doubled(:warp, 1), left_out(:warp, 4), left_out(:weft, 2)]
  repeat = Repeat { width: 5, height: 1, step_x: 1 }
  rows = List.filled_by(3, y => {
    List.filled_by(6, x => "{slipped_cell(Crossing { x, y }, repeat, slips)}").join("")
  })

  expect rows == ["040134", "434023", "212301"]
}

test "a pattern that's moved back past its first pick still steps" {
  repeat = Repeat { width: 3, height: 2, step_x: 1 }
  expect slipped_cell(Crossing { x: 0, y: 1 }, repeat, [doubled(:weft, 1), doubled(:weft, 1)]) == 4
}

test "a weft slip costs the sample's width, and a warp slip its height" {
  slips = [doubled(:warp, 3), left_out(:weft, 2), left_out(:weft, 2)]
  expect charge(slips, Sample { width: 100, height: 7 }) == 207
}

test "the unit has to fit twice before, between or after the slips" {
  (sample, repeat) = (Sample { width: 12, height: 12 }, Repeat { width: 3, height: 3 })
  (direction, first, second) = (each(Direction.all), each(1..12), each(1..12))
  longest = max(max(min(first, second), (first - second).abs()), 12 - max(first, second))
  slips = [left_out(direction, first), doubled(direction, second)]
  expect leave_room(slips, repeat, sample) == (longest >= 6)
}

test "a slip only takes room in its own direction" {
  (sample, repeat) = (Sample { width: 8, height: 8 }, Repeat { width: 4, height: 1 })
  expect leave_room([left_out(:weft, 4)], repeat, sample)
  expect not leave_room([left_out(:warp, 4)], repeat, sample)
}

test "a unit has to fit twice in both directions" {
  repeat = Repeat { width: 4, height: 3 }
  expect leave_room([], repeat, Sample { width: 8, height: 6 })
  expect not leave_room([], repeat, Sample { width: 7, height: 6 })
  expect not leave_room([], repeat, Sample { width: 8, height: 5 })
}

test "the dearest slip is the one with the longest thread" {
  (sample, end, pick) = (Sample { width: 30, height: 20 }, left_out(:warp, 5), doubled(:weft, 5))
  expect dearest_charge([end, pick], sample) == 30 and dearest_charge([end, end], sample) == 20
}
