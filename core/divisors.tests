import ./cloth { Cloth }

test "the nearest divisors are a prime number of times smaller, and may step or drop" {
  sample = Sample { width: 24, height: 4 }
  expect nearest(Repeat { width: 1, height: 1 }, sample) == []
  expect nearest(Repeat { width: 12, height: 1 }, sample).map(repeat => repeat.width) == [6, 4]
  expect nearest(Repeat { width: 2, height: 2 }, sample) == [
    Repeat { width: 1, height: 2 },
    Repeat { width: 1, height: 2, step_y: 1 },
    Repeat { width: 2, height: 1 },
    Repeat { width: 2, height: 1, step_x: 1 },
  ]
}

// Weaves 10 picks of two copies of a unit, with knots on the first few crossings.
fn promising_widths(unit: Str, knots: Size) -> List<Int> {
  var cloth = Cloth("{unit}{unit}\n".repeat(10))
  for knot in 0..knots {
    cloth.rows[knot / (2 * unit.size)][knot % (2 * unit.size)] = 'o'
  }

  repeat = Repeat { width: unit.size, height: 1 }
  survey = Survey(cloth.sample(), repeat, cloth.scanner())
  promising(survey, cloth.scanner()).map(divisor => Int(divisor.width))
}

test "a divisor is promising if the known cells that it merges are alike" {
  expect promising_widths("abcabc", 0) == [3]
  expect promising_widths("ab?bab", 0) == [2]
  expect promising_widths("abcabx", 0) == []
}

test "a divisor may lose one match for every eight departures" {
  unit = "abcdefghijk" + "abcdefghijx"
  expect promising_widths(unit, 64) == []
  expect promising_widths(unit, 96) == [11]
}
