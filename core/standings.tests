// Takes the width and the score of some repeats of one pick, and returns the winner's width.
fn winner_of(entries: [(Int, Int)]) -> Int? {
  standings =
    entries.map(((width, score)) => Standing { repeat: Repeat { width, height: 1 }, score })
  standings[try find_winner(standings)].repeat.width
}

test winner_of {
  []                                         => none
  [(16, 55_080), (32, 57_600)]               => 16
  [(16, 55_080), (31, 56_400)]               => 31
  [(16, 55_080), (31, 55_080)]               => 16
  [(16, 55_080), (31, 56_400), (32, 57_600)] => 32
  [(32, 57_600), (31, 56_400), (16, 55_080)] => 32
  [(32, 57_600), (31, 56_400), (15, 55_080)] => 15
}

// The same, where each entry also has a number of slips, of which the dearest costs 100.
fn slipped_winner_of(entries: [(Int, Int, Size)]) -> Int? {
  standings = entries.map(((width, score, slip_count)) => {
    Standing { repeat: Repeat { width, height: 1 }, score, slip_count, dearest_charge: 100 }
  })

  standings[try find_winner(standings)].repeat.width
}

test slipped_winner_of {
  [(40, 900, 1), (79, 1000, 0)] => 40
  [(40, 899, 1), (79, 1000, 0)] => 79
  [(40, 900, 1), (61, 1000, 0)] => 40
  [(40, 900, 1), (60, 901, 0)]  => 60
  [(41, 900, 1), (62, 1000, 0)] => 41
  [(41, 900, 1), (61, 901, 0)]  => 61
  [(40, 800, 2), (79, 900, 1)]  => 40
  [(40, 800, 2), (79, 901, 0)]  => 79
  [(40, 800, 1), (79, 801, 1)]  => 79
  [(40, 800, 1), (79, 801, 2)]  => 79
}

test "a near rival that loses in turn doesn't hand the win to a much larger repeat" {
  expect slipped_winner_of([(40, 900, 1), (41, 950, 0)]) == 41
  expect slipped_winner_of([(40, 900, 1), (41, 950, 0), (81, 1000, 0)]) == 40
  expect slipped_winner_of([(39, 860, 1), (40, 900, 1), (41, 950, 0), (81, 960, 0)]) == 40
  expect slipped_winner_of([(40, 899, 1), (41, 950, 0), (81, 1000, 0)]) == 81
  expect slipped_winner_of([(40, 800, 2), (41, 850, 1), (81, 900, 1)]) == 81
}

test "a repeat isn't let off if it would still be behind one with no slips that fits four times" {
  slipped = Standing {
    repeat: Repeat { width: 17, height: 1 },
    score: 900,
    slip_count: 1,
    dearest_charge: 100,
  }

  rival = Standing { repeat: Repeat { width: 33, height: 1 }, score: 950 }
  (score, fits_four_times) = (each(1000, 1001), each(true, false))
  sound = Standing { repeat: Repeat { width: 50, height: 1 }, score, fits_four_times }
  standings = [rival, sound, slipped]
  expect standings[try find_winner(standings)]
    == if score == 1001 and fits_four_times { sound } else { slipped }
}

test "a challenger with slips has to be smaller, the less the defender has lost" {
  sample = Sample { width: 240, height: 200 }
  sound = Standing { repeat: Repeat { width: 10, height: 6 }, score: 0, fits_four_times: true }
  expect [200, 199, 1, 0].map(lost => sound.limit_with_slips(lost, sample)) == [120, 40, 40, 31]
  expect Standing { ..sound, fits_four_times: false }.limit_with_slips(0, sample) == 40
}
