test "a verdict is the majority of the clear answers, whatever their order" {
  answers = [each(Likeness.all), each(Likeness.all), each(Likeness.all)]
  witnesses = List.filled_by(3, x => Crossing { x, y: 0 })
  verdict = judge(Crossing { x: 0, y: 1 }, witnesses, (_, witness) => answers[witness.x])
  alike = answers.count(answer => answer is :alike)
  different = answers.count(answer => answer is :different)
  expect (verdict is :alike) == (alike > different)
  expect (verdict is :different) == (different > alike)
  expect (verdict is :unclear) == (alike + different == 0)
}

test "a crossing isn't its own witness" {
  at = Crossing { x: 0, y: 0 }
  expect judge(at, [at], (_, _) => :alike) == :unclear
}
