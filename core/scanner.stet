// The questions that go to the scanner, and how its answers are weighed.

import ./sample { Crossing, Sample }

pub table Likeness | vote: Int {
  alike            | 1
  different        | -1
  unclear          | 0
}

// What several answers about one crossing add up to. They're `tied` if the clear ones cancel out,
// and `unclear` if none is clear.
pub table Verdict | vote: Int {
  alike           | 1
  different       | -1
  tied            | 0
  unclear         | 0
}

// The scanner can't go on, or its user has canceled the analysis.
pub data Stopped {}

// Says whether two crossings look alike. They're both in the sample, and never the same one.
pub type Compare = fn(Crossing, Crossing) -> Likeness fails Stopped

// Every question goes through here, so that claims can refer to the answers.
pub fn ask(first: Crossing, second: Crossing, compare: Compare) -> Likeness {
  require first != second

  compare(first, second)
}

// The caller can only cancel from a comparison, so long work that needs none asks an idle question.
pub fn offer_to_stop(sample: Sample, compare: Compare) {
  claim before ask(first, second) { sample.has(first) and sample.has(second) }

  corner = Crossing { x: sample.width - 1, y: sample.height - 1 }
  _ = ask(Crossing { x: 0, y: 0 }, corner, compare)
}

// The scanner gave this answer about a crossing and one of some others.
pub spec fn was_told(answer: Likeness, at: Crossing, others: [Crossing]) -> Bool {
  any ask(first, second) returned said { said == answer and first == at and others.has(second) }
}

pub spec fn was_undecided(at: Crossing) -> Bool {
  any judge(judged) returned verdict { judged == at and verdict is :tied | :unclear }
    or any recheck(judged) returned :tied { judged == at }
}

// Says whether a crossing has the look that some witnesses share, by a majority of the clear
// answers. With three witnesses, no single wrong or unclear answer decides it.
pub fn judge(at: Crossing, witnesses: [Crossing], compare: Compare) -> Verdict {
  claim before ask(first, second) { first == at and witnesses.has(second) }

  // An unclear answer is never the ground for a verdict, and a clear one is never ignored.
  claim if succeeds and result is :alike | :tied { was_told(:alike, at, witnesses) }
  claim if succeeds and result is :different | :tied { was_told(:different, at, witnesses) }
  claim if succeeds and result is :unclear {
    not ask(first: at) returned :alike and not ask(first: at) returned :different
  }

  // It's only called unclear once every witness has been tried.
  claim if succeeds and result is :unclear {
    every witness in witnesses { witness == at or ask(at, witness) returned :unclear }
  }

  var lead = 0, is_clear = false
  for witness in witnesses {
    if witness == at { continue }
    answer = ask(at, witness, compare)
    lead += answer.vote
    if answer is not :unclear { is_clear = true }
    if 2 * lead.abs() > witnesses.size { break }  // The rest couldn't change the verdict.
  }

  if lead > 0 {
    :alike
  } else if lead < 0 {
    :different
  } else if is_clear {
    :tied
  } else {
    :unclear
  }
}

// One or two answers may be wrong, so it takes this many to stand against one that's alike.
const answers_to_confirm = 3

// Takes a crossing that its witnesses judged different, and tries it against others of their look.
// Their verdict stands unless one of those is alike to it.
pub fn recheck(
  at: Crossing,
  witnesses: [Crossing],
  others: [Crossing],
  compare: Compare,
) -> Verdict {
  claim before ask(first, second) {
    first == at and (witnesses.has(second) or others.has(second))
  }

  // Unclear answers never clear a fault.
  claim if succeeds { result is not :unclear }
  claim if succeeds and result is not :different { was_told(:alike, at, others) }

  // It departs on one or two answers only if all the others have been tried.
  claim if succeeds and result is :different {
    times_told_different() >= 3 or was_asked_about_all(at, others)
  }

  further = count_answers(at, others, compare)
  if further.alike == 0 { return :different }

  // `judge` may not have asked every witness, and in a small cell the last one can decide it.
  first = count_answers(at, witnesses, compare)
  different = first.different + further.different

  // With only three to ask, two have to do, or one wrong answer would hide a small sample's fault.
  askable = witnesses.count(witness => witness != at) + others.size
  is_enough = different >= answers_to_confirm or 2 * different > askable
  if is_enough and different > first.alike + further.alike {
    :different
  } else if further.alike > further.different {
    :alike
  } else {
    :tied
  }
}

spec fn times_told_different() -> Int { ask.calls.count(call => call.result == :different) }

spec fn was_asked_about_all(at: Crossing, others: [Crossing]) -> Bool {
  every other in others { other == at or ask(at, other) returned _ }
}

type Answers { alike: Size = 0, different: Size = 0 }

// Compares a crossing with each of some others, until one answer is well ahead. `alike` needs twice
// the lead, since it has the witnesses to outweigh.
fn count_answers(at: Crossing, others: [Crossing], compare: Compare) -> Answers {
  claim if succeeds { result.different == times_told_different() }
  claim if succeeds and result.alike > 0 { was_told(:alike, at, others) }
  claim if succeeds {
    result.different >= 3 or result.alike > result.different + 3 or was_asked_about_all(at, others)
  }

  var answers = Answers {}
  for index, other in others {
    invariant was_asked_about_all(at, others[..index])

    if other == at { continue }
    match ask(at, other, compare) {
      :alike => answers.alike += 1
      :different => answers.different += 1
      :unclear => {}
    }

    lead = answers.alike - answers.different
    if lead == -answers_to_confirm or lead == 2 * answers_to_confirm { break }
  }

  answers
}
