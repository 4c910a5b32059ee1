// The questions that go to the scanner, and how its answers are weighed.

import ./sample { Crossing }

pub table Likeness | vote: Int {
  alike            | 1
  different        | -1
  unclear          | 0
}

// The scanner can't go on, or its user has canceled the analysis.
pub data Stopped {}

// Says whether two crossings look alike. They're both in the sample, and never the same one.
pub type Compare = fn(Crossing, Crossing) -> Likeness fails Stopped

// Every question goes through here, so that claims can refer to the answers.
pub fn ask(first: Crossing, second: Crossing, compare: Compare) -> Likeness {
  require first != second

  compare(first, second)
}

// Says whether a crossing has the look that some witnesses share, by a majority of the clear
// answers. With three witnesses, no single wrong or unclear answer decides it.
pub fn judge(at: Crossing, witnesses: [Crossing], compare: Compare) -> Likeness {
  // An unclear answer is never the ground for a verdict, and a clear one is never ignored.
  claim if succeeds and result is :alike { ask(first: at) returned :alike }
  claim if succeeds and result is :different { ask(first: at) returned :different }
  claim if succeeds and result is :unclear {
    (ask(first: at) returned :alike) == (ask(first: at) returned :different)
  }

  var lead = 0
  for witness in witnesses {
    if witness != at { lead += ask(at, witness, compare).vote }
    if 2 * lead.abs() > witnesses.size { break }  // The rest couldn't change the verdict.
  }

  if lead > 0 { :alike } else if lead < 0 { :different } else { :unclear }
}
