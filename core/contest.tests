import ./cloth { left_out, slipped, twill, twill_weave }
import ./repeat { Repeat }

fn slipped_twill(repeat: Repeat, pick: Size) -> Survey {
  cloth = slipped(20, 20, [left_out(:weft, 10)], twill)
  Survey(cloth.sample(), repeat, cloth.scanner(), [left_out(:weft, pick)])
}

test "the best repeat with slips is known, even while one without is winning" {
  var contest = Contest([Standing { repeat: Repeat { width: 1, height: 1 }, score: 390 }])
  expect contest.best_with_slips() is none

  for pick in [9, 10, 11] { contest.enter(slipped_twill(twill_weave, pick)) }
  expect contest.winner() is some(winner) and winner.survey is none
  expect contest.best_with_slips()?.survey?.slips == [left_out(:weft, 10)]
}

test "a winner with slips has its own survey, and comes before one that scores more" {
  var contest = Contest([])
  expect contest.winner() is none

  contest.enter(slipped_twill(Repeat { width: 4, height: 4 }, 10))
  contest.enter(slipped_twill(twill_weave, 9))
  expect contest.winner()?.survey?.repeat == twill_weave
  expect contest.best_with_slips()?.survey?.repeat == twill_weave
}
