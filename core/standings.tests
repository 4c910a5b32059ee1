// Takes the width and the score of some repeats of one pick, and returns the winner's width.
fn winner_of(entries: [(Int, Int)]) -> Int? {
  standings =
    entries.map(((width, score)) => Standing { repeat: Repeat { width, height: 1 }, score })
  standings[try find_winner(standings)].repeat.width
}

test winner_of {
  []                                         => none
  [(16, 55_080), (32, 57_600)]               => 16
  [(16, 55_080), (31, 56_400)]               => 31
  [(16, 55_080), (31, 55_080)]               => 16
  [(16, 55_080), (31, 56_400), (32, 57_600)] => 32
  [(32, 57_600), (31, 56_400), (16, 55_080)] => 32
  [(32, 57_600), (31, 56_400), (15, 55_080)] => 15
}
