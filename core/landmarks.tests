import ./cloth { Cloth, left_out, plain, slipped, twill, twill_weave }

// Returns the steps that survive for a shape, once some smaller repeats have been tried.
fn surviving_steps(cloth: Cloth, shape: Shape, tried: [Repeat] = []) -> List<(Int, Int)> {
  var recall = Recall(cloth.sample(), cloth.scanner())
  var screen = LandmarkScreen(edit recall, cloth.scanner())
  for repeat in tried {
    (rough, _) = fit.rough(repeat, edit recall, cloth.scanner())
    screen.learn_from(rough, edit recall, cloth.scanner())
  }

  screen.survivors(shape, edit recall, cloth.scanner())
    .map(repeat => (Int(repeat.step_x), Int(repeat.step_y)))
}

test "a slipped twill's own repeat survives, and not its far wider copies" {
  cloth = slipped(60, 60, [left_out(:warp, 30), left_out(:weft, 20), left_out(:weft, 40)], twill)

  // Widths of 7 and 11 do hold across the warp slip, so they may be left for a fit to refuse.
  width = each(1, 2, 3, 4, 5, 6, 20, 28)
  expect surviving_steps(cloth, Shape { width, height: 1 })
    == if width == 4 { [(1, 0)] } else { [] }
}

test "a repeat that's larger than the ground's has to carry the motif's edges" {
  cloth = slipped(100, 100, [left_out(:weft, 50)], (x, y) => x % 20 < 4 or plain(x, y))
  ground = Repeat { width: 2, height: 1, step_x: 1 }
  expect surviving_steps(cloth, Shape { width: 2, height: 1 }) == [(1, 0)]

  // These all hold in the ground.
  width = 2 * each(2..=15)
  expect surviving_steps(cloth, Shape { width, height: 2 }, [ground])
    == if width == 20 { [(0, 0)] } else { [] }
}

test "a repeat that's larger than a slipped one has to explain its slips" {
  cloth = slipped(40, 60, List.filled_by(5, index => left_out(:weft, 10 + 10 * index)), twill)
  (own, height) = (twill_weave, each(2..20))
  expect surviving_steps(cloth, Shape { width: 4, height }, [own])
    == if height == 10 { [(3, 0)] } else { [] }
}
