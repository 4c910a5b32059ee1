// Checks a probe whose answers are unclear at one rate, and otherwise alike at another.
fn evidence_at(seed: Int, partners: Int, alike: F64, unclear: F64) -> Evidence {
  var rng = random.new(0), answers = random.new(seed)
  spot_check(
    Probes { kind: :typical, crossings: [Crossing { x: 0, y: 0 }] },
    edit rng,
    (_, _) => {
      if answers.chance(unclear) { return :unclear }
      if answers.chance(alike) { :alike } else { :different }
    },
    _ => partners,
    (_, x) => Crossing { x, y: 1 },
  )
}

test "a fifth of mismatches is tolerated, with or without unclear answers" {
  expect evidence_at(each(0..50), each(1, 2, 100), 0.8, each(0.0, 0.6)) == :supported
}

test "the likeness of chance is refuted, however few partners there are" {
  expect evidence_at(each(0..50), each(1, 2, 100), 0.5, each(0.0, 0.6)) == :refuted
}

test "unclear answers are no evidence either way" {
  expect evidence_at(0, 100, 1.0, 1.0) == :unseen
}
