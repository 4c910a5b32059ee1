const square = Sample { width: 240, height: 240 }

fn standing(width: Size, score: Int, fits_four_times: Bool = true) -> Standing {
  Standing { repeat: Repeat { width, height: 7 }, score, fits_four_times }
}

// The first standing is the winner. Lists the straight runners of its height, each by its width and
// the misfits that it can have.
fn runners(standings: [Standing], lost: Int, tried: [Repeat] = []) -> List<(Int, Int?)> {
  of(standings[0], lost, standings, Set.of(tried), square)
    .filter(runner => runner.repeat == Repeat { width: runner.repeat.width, height: 7 })
    .map(runner => (Int(runner.repeat.width), runner.let_off_misfits))
}

test "the less a winner has lost, the fewer close runners it has, unless the cloth is faulty" {
  standings = [standing(40, 900), standing(21, 800)]
  expect runners(standings, 0) == []
  expect runners(standings, 240) == [(21, 240)]
  expect runners(standings, 241) == [(40, none), (21, 241), (39, none), (41, none), (21, 241)]
  expect runners(standings, 8 * 240 + 1) == []
}

test "a repeat that has its slips already isn't a close runner" {
  slipped = Standing { ..standing(21, 850), slip_count: 1 }
  expect runners([standing(40, 900), standing(21, 800), slipped], 240) == []
}

test "a winner that fits under four times may hide a slip of a repeat that has no standing" {
  standings = [standing(95, 900, fits_four_times: false)]
  tried = [Repeat { width: 19, height: 7 }, Repeat { width: 94, height: 7 }]
  expect runners(standings, 0, tried) == [(47, 0), (48, 0), (32, 0)]
  expect runners(standings, 1, tried) == [(47, 1), (48, 1), (32, 1), (19, 1)]
}
