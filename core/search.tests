import random
import ./cloth { Cloth, plain, plain_weave, striped_satin, twill, twill_weave, woven }
import ./flaws { Flaws }

fn repeat_of(cloth: Cloth, threshold: Threshold = 950) -> Repeat {
  smallest_repeat(cloth.sample(), threshold, cloth.scanner()).survey.repeat
}

test "the classic weaves" {
  expect repeat_of(woven(2, 2, (_, _) => true)) == Repeat { width: 1, height: 1 }
  expect repeat_of(woven(21, 17, plain)) == plain_weave
  expect repeat_of(woven(21, 17, twill)) == twill_weave
  expect repeat_of(woven(21, 17, (x, y) => twill(x, -y))) == Repeat { ..twill_weave, step_x: 3 }

  satin = woven(21, 17, (x, y) => (x - 3 * y) % 8 == 0)
  expect repeat_of(satin) == Repeat { width: 8, height: 1, step_x: 3 }
  basket = woven(21, 17, (x, y) => plain(x / 2, y / 2))
  expect repeat_of(basket) == Repeat { width: 4, height: 2, step_x: 2 }
  herringbone = woven(40, 17, (x, y) => twill(if x % 16 < 8 { x } else { 1 - x }, y))
  expect repeat_of(herringbone) == Repeat { width: 16, height: 4 }
}

test "a half drop is found, whether or not it would fit as a brick" {
  cloth = woven(each(12, 40), 12, (x, y) => x % 6 < (y + x / 6 * 3) % 6)
  expect repeat_of(cloth) == Repeat { width: 6, height: 6, step_y: 3 }
}

test "a repeat has to fit twice" {
  expect repeat_of(woven(8, 2, twill)) == twill_weave
  expect repeat_of(woven(2, 8, twill)) == Repeat { width: 1, height: 4, step_y: 1 }
  expect repeat_of(woven(7, 7, twill)) fails :no_pattern
  expect repeat_of(Cloth(each("#", "####", "#\n#\n#"))) fails :no_pattern
}

test "the threshold decides whether a rare detail is part of the pattern" {
  satin = woven(48, 48, (x, y) => (x - 3 * y) % 16 == 0)
  expect repeat_of(satin, 900) == Repeat { width: 1, height: 1 }
  expect repeat_of(satin, 950) == Repeat { width: 16, height: 1, step_x: 3 }
}

test "a repeat that misses the threshold is named" {
  var cloth = woven(10, 10, plain)
  cloth.rows[4][4] = 'x'
  expect repeat_of(cloth, 990) == plain_weave
  expect repeat_of(cloth, 991) fails :below_threshold(NearMiss {
    repeat: Repeat { width: 2, height: 1, .. },
    agreement_per_mille: 990,
  })
}

// Returns the width of the near miss, in a cloth with some knots and a stripe on every 12th end.
fn near_miss_width(knots: Size) -> Int? {
  var cloth = woven(48, 20, (x, _) => x % 12 == 0), rng = random.new(1)
  for at in rng.sample(List.filled_by(48 * 20, index => index), knots) {
    cloth.rows[at / 48][at % 48] = 'o'
  }

  _ = repeat_of(cloth, 1000) catch :below_threshold(miss) { return miss.repeat.width }
  none
}

test "a refusal names a larger repeat only if that has at most half the misfits" {
  expect near_miss_width(60) == 12
  expect near_miss_width(90) == 1
}

fn stained(take cloth: Cloth, first_pick: Size, last_pick: Size) -> Cloth {
  for edit row in cloth.rows[first_pick..last_pick + 1] { row = List.filled(row.size, 'o') }
  cloth
}

test "a near miss gives way to a smaller unit that agrees just as well" {
  cloth = stained(woven(40, 40, (_, _) => true), 0, 10)
  expect repeat_of(cloth) fails :below_threshold(NearMiss {
    repeat: Repeat { width: 1, height: 1, .. },
    agreement_per_mille: 725,
  })
}

test "a near miss gives way to a smaller unit that agrees better, and gives its agreement" {
  cloth = stained(woven(64, 64, twill), 34, 49)
  expect repeat_of(cloth) fails :below_threshold(NearMiss {
    repeat: Repeat { width: 4, height: 1, step_x: 1, .. },
    agreement_per_mille: 750,
  })
}

test "a near miss that's copies of an acceptable unit gets that unit accepted" {
  cloth = stained(woven(64, 64, twill), 34, 49)
  expect repeat_of(cloth, 750) == twill_weave
  expect repeat_of(cloth, 751) fails :below_threshold(NearMiss {
    repeat: Repeat { width: 4, height: 1, step_x: 1, .. },
    agreement_per_mille: 750,
  })
}

test "noise has no pattern" {
  var rng = random.new(each(0..5))
  expect repeat_of(woven(40, 40, (_, _) => rng.chance(0.5))) fails :no_pattern
}

test "a sample that's too unclear says so" {
  expect repeat_of(Cloth(each("????\n????", "ab???ab???\nab???ab???"))) fails :too_unclear
}

test "a scanner that's often unclear and sometimes wrong still finds the repeat" {
  (cloth, flaws) = (woven(40, 40, twill), Flaws { unclear: 0.3, wrong: 0.02 })
  var rng = random.new(each(0..10))
  choice =
    smallest_repeat(cloth.sample(), 950, (a, b) => flaws.spoil(cloth.compare(a, b), edit rng))
  expect choice.survey.repeat == twill_weave
}

test "mistakes that further answers clear don't count against the threshold" {
  cloth = woven(40, 40, plain)
  var rng = random.new(1), asked = 0
  choice = smallest_repeat(cloth.sample(), 1000, (a, b) => {
    asked += 1
    if rng.chance(0.1) { :different } else { cloth.compare(a, b) }
  })

  expect choice.survey.repeat == plain_weave and asked < 10 * 40 * 40
}

test "the search ends early if only the scanner's mistakes keep a repeat from the threshold" {
  cloth = woven(40, 40, plain)
  var rng = random.new(1), asked = 0
  expect smallest_repeat(cloth.sample(), 1000, (a, b) => {
    asked += 1
    if rng.chance(0.2) { :different } else { cloth.compare(a, b) }
  }) fails :below_threshold(_)

  expect asked < 10 * 40 * 40
}

test "a later repeat that fits just as well doesn't replace the first" {
  cloth = woven(8, 8, plain)
  sample = cloth.sample()
  screen = Screen(sample, cloth.scanner())
  var search = Search { sample, threshold: 950, screen }
  for repeat in [plain_weave, Repeat { width: 1, height: 2, step_y: 1 }] {
    _ = search.accept(Survey(sample, repeat, cloth.scanner()))
  }

  expect search.accepted?.repeat == plain_weave
}

test "another form of an accepted repeat isn't given a chance to win by luck" {
  cloth = woven(8, 8, plain)
  sample = cloth.sample()
  screen = Screen(sample, cloth.scanner())
  var search = Search { sample, threshold: 950, screen }
  search.verify(plain_weave, cloth.scanner())
  search.verify(Repeat { width: 1, height: 2, step_y: 1 }, (_, _) => panic("asked again"))
  expect search.accepted?.repeat == plain_weave
}

test "a repeat that's slightly off gives way to the true one" {
  var cloth = woven(240, 8, (x, _) => x % 60 < 30)
  for fault in 0..each(0, 30) { cloth.rows[fault % 8][fault * 7] = 'o' }

  short = Survey(cloth.sample(), Repeat { width: 59, height: 1 }, cloth.scanner())
  expect short.is_acceptable(900)
  expect repeat_of(cloth, 900) == Repeat { width: 60, height: 1 }
}

test "a repeat that beats the smallest gives way in turn to one of under twice its own area" {
  expect repeat_of(striped_satin(), 955) == Repeat { width: 32, height: 8 }

  // The plain satin is just acceptable here, but the screen may drop it.
  expect [Repeat { width: 8, height: 1, step_x: 3 }, Repeat { width: 32, height: 8 }].has(
    repeat_of(striped_satin(), 950)
  )
}

test "a badly damaged twill gets its own unit, and not several copies of it" {
  var cloth = woven(200, 200, twill)
  for edit row in cloth.rows[..60] { row = List.filled(200, 'o') }
  expect repeat_of(cloth, 600) == twill_weave
}

test "a flawless weave isn't cut down to a part of it that just meets a low threshold" {
  cloth = woven(30, 30, (x, y) => (x - y) % 3 == 0)
  expect repeat_of(cloth, 600) == Repeat { width: 3, height: 1, step_x: 1 }
}

test "broken ends that line up by chance aren't taken for a stripe" {
  var cloth = woven(400, 260, plain), rng = random.new(each(0..3))
  for x in rng.sample(List.filled_by(400, x => x), 21) {
    for edit row in cloth.rows { row[x] = 'o' }
  }

  expect repeat_of(cloth) fails :below_threshold(NearMiss { agreement_per_mille: 947, .. })
}

test "a faulty check that only just fits twice is found, after many near misses" {
  var cloth = woven(160, 160, (x, y) => plain(x / 40, y / 40)), rng = random.new(1)
  for at in rng.sample(List.filled_by(160 * 160, index => index), 768) {
    cloth.rows[at / 160][at % 160] = 'o'
  }

  expect repeat_of(cloth) == Repeat { width: 80, height: 40, step_x: 40 }
}
