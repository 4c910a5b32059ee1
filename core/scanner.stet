// The questions that go to the scanner, and how its answers are weighed.

import ./sample { Crossing }

pub table Likeness | vote: Int {
  alike            | 1
  different        | -1
  unclear          | 0
}

// What several answers about one crossing add up to. They're `tied` if the clear ones cancel out,
// and `unclear` if none is clear.
pub table Verdict | vote: Int {
  alike           | 1
  different       | -1
  tied            | 0
  unclear         | 0
}

// The scanner can't go on, or its user has canceled the analysis.
pub data Stopped {}

// Says whether two crossings look alike. They're both in the sample, and never the same one.
pub type Compare = fn(Crossing, Crossing) -> Likeness fails Stopped

// Every question goes through here, so that claims can refer to the answers.
pub fn ask(first: Crossing, second: Crossing, compare: Compare) -> Likeness {
  require first != second

  compare(first, second)
}

// The scanner gave this answer about a crossing and one of some others.
pub spec fn was_told(answer: Likeness, at: Crossing, others: [Crossing]) -> Bool {
  any ask(first, second) returned said { said == answer and first == at and others.has(second) }
}

pub spec fn was_undecided(at: Crossing) -> Bool {
  any judge(judged) returned verdict { judged == at and verdict is :tied | :unclear }
}

// Says whether a crossing has the look that some witnesses share, by a majority of the clear
// answers. With three witnesses, no single wrong or unclear answer decides it.
pub fn judge(at: Crossing, witnesses: [Crossing], compare: Compare) -> Verdict {
  claim before ask(first, second) { first == at and witnesses.has(second) }

  // An unclear answer is never the ground for a verdict, and a clear one is never ignored.
  claim if succeeds and result is :alike | :tied { was_told(:alike, at, witnesses) }
  claim if succeeds and result is :different | :tied { was_told(:different, at, witnesses) }
  claim if succeeds and result is :unclear {
    not ask(first: at) returned :alike and not ask(first: at) returned :different
  }

  // It's only called unclear once every witness has been tried.
  claim if succeeds and result is :unclear {
    every witness in witnesses { witness == at or ask(at, witness) returned :unclear }
  }

  var lead = 0, is_clear = false
  for witness in witnesses {
    if witness == at { continue }
    answer = ask(at, witness, compare)
    lead += answer.vote
    if answer is not :unclear { is_clear = true }
    if 2 * lead.abs() > witnesses.size { break }  // The rest couldn't change the verdict.
  }

  if lead > 0 {
    :alike
  } else if lead < 0 {
    :different
  } else if is_clear {
    :tied
  } else {
    :unclear
  }
}
