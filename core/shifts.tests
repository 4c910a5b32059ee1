test "a repeat is listed just if both of its shifts hold" {
  (across, down, slant) = (each(true, false), each(true, false), each(0..3))
  listed = repeats_that_hold(Shape { width: 3, height: 3 }, across, down, shift => {
    min(shift.x, shift.y) == slant
  })

  var expected = List<Repeat>()
  straight = Repeat { width: 3, height: 3 }
  if across and down { expected.push(straight) }
  if across and slant > 0 { expected.push(Repeat { ..straight, step_x: slant }) }
  if down and slant > 0 { expected.push(Repeat { ..straight, step_y: slant }) }
  expect listed == expected
}

test "each shift of up to half the sample has a place of its own" {
  var counts = ShiftTable<Int>.new(Sample { width: each(6, 7), height: each(4, 5) }, 0)
  for y in 0..=2 {
    for x in Int(y == 0)..=3 {
      expect counts.at(Shift { x, y }) == 0
      counts.at(Shift { x, y }) += 1
    }
  }
}
