import random
import ./cloth { Cloth }

test "with a faultless scanner, the census reaches just the agreement that a survey finds" (
  seed: u32,
) {
  var rng = random.new(seed)
  cloth = Cloth { rows: List.filled_by(5, _ => List.filled_by(13, _ => "aaaabbc"[rng.below(7)])) }
  multiple = Survey(cloth.sample(), Repeat { width: 6, height: 2 }, cloth.scanner())
  census = Census(multiple, cloth.scanner())
  for width in [1, 2, 3, 6] {
    divisor = Repeat { width, height: 1 + rng.below(2) }
    survey = Survey(cloth.sample(), divisor, cloth.scanner())
    agreement = survey.agreement() else panic("nothing is smudged")
    expect census.may_reach(agreement, divisor) and not census.may_reach(agreement + 1, divisor)
  }
}

test "a look that comes after the last numbered one can still be the majority" {
  unit = "abcdefghijklmnopqrst" + "z".repeat(30)
  cloth = Cloth("{unit}{unit}\n".repeat(2))
  survey = Survey(cloth.sample(), Repeat { width: 50, height: 1 }, cloth.scanner())
  expect Census(survey, cloth.scanner()).may_reach(600, Repeat { width: 1, height: 1 })
}

test "unclear answers don't rule out a divisor" {
  cloth = Cloth("abab\nabab")
  survey = Survey(cloth.sample(), Repeat { width: 2, height: 1 }, cloth.scanner())
  expect Census(survey, (_, _) => :unclear).may_reach(1000, Repeat { width: 1, height: 1 })
}
