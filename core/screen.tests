import ./cloth { Cloth, plain, twill, woven }
import ./sample { ThreadIndex }

fn screen_of(cloth: Cloth) -> Screen { Screen(cloth.sample(), cloth.scanner()) }

fn Screen.on_shift(edit self, x: ThreadIndex, y: ThreadIndex, cloth: Cloth) -> Evidence {
  @evidence_for(Shift { x, y }, cloth.scanner())
}

test "only the shifts that carry a twill onto itself survive" {
  cloth = woven(16, 16, twill)
  var screen = screen_of(cloth)
  for y in 0..=8 {
    for x in 1..=8 {
      expect screen.on_shift(x, y, cloth) == if (x - y) % 4 == 0 { :supported } else { :refuted }
    }
  }
}

test "only the right step survives" {
  cloth = woven(16, 16, twill)
  var screen = screen_of(cloth)
  repeat = Repeat { width: 4, height: 1, step_x: each(0..4) }
  expect screen.passes(repeat, cloth.scanner()) == (repeat.step_x == 1)
}

test "a shift isn't screened twice" {
  cloth = woven(16, 16, twill)
  var screen = screen_of(cloth)
  x = each(3, 4)
  first = screen.on_shift(x, 0, cloth)
  expect screen.evidence_for(Shift { x, y: 0 }, (_, _) => panic("asked again")) == first
}

test "a rare stripe counts once it has to be explained" {
  var cloth = woven(100, 8, plain)
  for edit row in cloth.rows {
    for x in 0..100 by 40 { row[x] = 'r' }
  }

  var screen = screen_of(cloth)
  expect screen.on_shift(2, 0, cloth) == :supported
  screen.require_explaining([Crossing { x: 40, y: 3 }])
  expect screen.on_shift(2, 0, cloth) == :refuted
  expect screen.on_shift(40, 0, cloth) == :supported
}

test "one stained thread doesn't keep a shift from explaining the rest" {
  var cloth = woven(80, 8, plain)
  for edit row in cloth.rows { (row[0], row[20], row[40], row[60]) = ('r', 'r', 'o', 'r') }

  // The stain is a partner of each stripe, and may be one of the departures too.
  var screen = screen_of(cloth)
  screen.require_explaining([Crossing { x: 20, y: 3 }, Crossing { x: each(0, 40), y: 5 }])
  expect screen.on_shift(2, 0, cloth) == :refuted
  expect screen.on_shift(20, 0, cloth) == :supported

  screen.require_explaining([Crossing { x: 40, y: 5 }])
  expect screen.on_shift(20, 0, cloth) == :refuted
}

test "a crossing that's unlike all the others is still clear" {
  expect not screen_of(Cloth("ab\ncd")).sees_nothing()
}

test "a repeat doesn't pass on unclear answers" {
  var screen = screen_of(woven(8, 8, plain))
  expect not screen.passes(Repeat { width: 2, height: 2 }, (_, _) => :unclear)
}

test "a shift that only lands on smudges is neither supported nor refuted" {
  cloth = Cloth("#.#.\n????")
  var screen = screen_of(cloth)
  expect screen.on_shift(1, 1, cloth) == :unseen and not screen.sees_nothing()
  expect screen_of(Cloth("????\n????")).sees_nothing()
}
