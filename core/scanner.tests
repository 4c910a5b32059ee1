test "a verdict is the majority of the clear answers, whatever their order" {
  answers = [each(Likeness.all), each(Likeness.all), each(Likeness.all)]
  witnesses = List.filled_by(3, x => Crossing { x, y: 0 })
  verdict = judge(Crossing { x: 0, y: 1 }, witnesses, (_, witness) => answers[witness.x])
  alike = answers.count(answer => answer is :alike)
  different = answers.count(answer => answer is :different)
  expect (verdict is :alike) == (alike > different)
  expect (verdict is :different) == (different > alike)
  expect (verdict is :unclear) == (alike + different == 0)
}

test "a crossing isn't its own witness" {
  at = Crossing { x: 0, y: 0 }
  expect judge(at, [at], (_, _) => :alike) == :unclear
}

// The three witnesses say that the crossing is different, and the others give these answers.
fn verdict_after(further: [Likeness]) -> Verdict {
  cell = List.filled_by(3 + further.size, x => Crossing { x, y: 0 })
  recheck(Crossing { x: 0, y: 1 }, cell[..3], cell[3..], (_, other) => {
    if other.x < 3 { :different } else { further[other.x - 3] }
  })
}

test "a few wrong answers in a row neither clear a true fault nor keep a false one" {
  (alike, different) = (List.filled(20, Likeness.alike), List.filled(20, Likeness.different))
  expect verdict_after(alike[..5] + different) == :different
  expect verdict_after(different[..2] + alike) == :alike
}
