// Checks a probe whose answers are unclear at one rate, and otherwise alike at another.
fn evidence_at(seed: Int, alike: F64, unclear: F64) -> Evidence {
  var rng = random.new(0), answers = random.new(seed)
  spot_check(
    [Crossing { x: 0, y: 0 }],
    edit rng,
    (_, _) => {
      if answers.chance(unclear) { return :unclear }
      if answers.chance(alike) { :alike } else { :different }
    },
    (_, edit _rng) => Crossing { x: 1, y: 0 },
  )
}

test "a fifth of mismatches is tolerated, with or without unclear answers" {
  expect evidence_at(each(0..100), 0.8, each(0.0, 0.6)) == :supported
}

test "the likeness of chance is refuted, with or without unclear answers" {
  expect evidence_at(each(0..100), 0.5, each(0.0, 0.6)) == :refuted
}

test "unclear answers are no evidence either way" { expect evidence_at(0, 1.0, 1.0) == :unseen }
