import random
import ./cloth { Cloth, doubled, left_out, slipped }
import ./survey { Survey }

fn best_for(cloth: Cloth, repeat: Repeat) -> Slip? {
  var recall = Recall(cloth.sample(), cloth.scanner())
  best(repeat, edit recall, cloth.scanner())
}

fn score(cloth: Cloth, repeat: Repeat, slips: [Slip]) -> Int {
  Survey(cloth.sample(), repeat, cloth.scanner(), slips).score()
}

test "the slip in a drawn motif is the first that a survey scores best, if it pays" {
  var rng = random.new(each(0..40))
  repeat = Repeat { width: 5, height: 4, step_x: rng.below(5) }
  motif = List.filled_by(20, cell => cell < 3 or rng.chance(0.1))
  (direction, thread) = (each(Direction.warp, :weft), 1 + rng.below(19))
  woven_slip = if rng.chance(0.5) {
    left_out(direction, thread)
  } else {
    doubled(direction, thread)
  }

  cloth = slipped(20, 20, [woven_slip], (x, y) => motif[repeat.cell_at(x, y)])

  var lists = List.filled(1, List<Slip>())
  for at in 1..20 {
    for way in Direction.all { lists.extend([[left_out(way, at)], [doubled(way, at)]]) }
  }

  expected = lists.min_by(slips => (-score(cloth, repeat, slips), tie_order(slips)))
  expect best_for(cloth, repeat) == expected?.first()
}

test "a slip that only breaks a tie in sound cloth isn't proposed" {
  cloth = Cloth(("##..o.##....".repeat(4) + "\n").repeat(8))
  repeat = Repeat { width: 6, height: 1 }
  expect score(cloth, repeat, [left_out(:warp, 46)]) > score(cloth, repeat, [])
  expect best_for(cloth, repeat) is none
}
