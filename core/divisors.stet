// Finds the smaller repeats that an accepted unit or a near miss may just be copies of.

import ./majority { panel }
import ./repeat { Repeat }
import ./sample { Crossing, Sample }
import ./scanner { Compare, Verdict, ask, judge }
import ./survey { Survey }

// Lists the nearest divisors of a survey's repeat that may fit about as well. Only its cells'
// witnesses are compared, so faults can't mislead this as they can the screen.
pub fn promising(survey: Survey, compare: Compare) -> List<Repeat> {
  claim before ask(first, second) { survey.sample.has(first) and survey.sample.has(second) }

  spare = spare_matches(survey)
  leads = survey.leads()

  var divisors = List<Repeat>()
  for divisor in nearest(survey.repeat, survey.sample) {
    if not loses_more_than(spare, divisor, survey, leads, compare) { divisors.push(divisor) }
  }

  divisors
}

// Lists all the divisors of a survey's repeat that may agree at least as well, in thousandths. The
// nearest won't do, since one of them may have tied cells that a smaller divisor settles.
pub fn contenders(survey: Survey, compare: Compare) -> List<Repeat> {
  claim before ask(first, second) { survey.sample.has(first) and survey.sample.has(second) }

  // Rounding may hide a few more lost matches, and an unknown cell may have one clear crossing that
  // had nothing to be compared with.
  spare = spare_matches(survey)
    + (survey.marks.size - survey.tally().unclear).ceil_div(1000)
    + survey.witnesses.count(majority => majority.is_empty())
  leads = survey.leads()

  // If a divisor loses too many, so does each of its own.
  losers = nearest(survey.repeat, survey.sample)
    .filter(divisor => loses_more_than(spare, divisor, survey, leads, compare))
  var divisors = List<Repeat>()
  for copies in 2..=survey.repeat.cell_count() {
    divisors.append(smaller_by(copies, survey.repeat, survey.sample))
  }

  divisors.filter(divisor => not losers.any(loser => is_copies_of(loser, divisor)))
}

// A multiple gains a little by absorbing faults, but up to half of a disputed cell may match once
// it's merged. Don't spare all that the threshold would: a third of a two-color motif fits 75%.
fn spare_matches(survey: Survey) -> Int {
  tally = survey.tally()
  tally.departs / 8 + tally.disputed / 2
}

// Lists the repeats that fit twice, and of which this one is a prime number of copies. Its other
// divisors are divisors of those.
fn nearest(repeat: Repeat, sample: Sample) -> List<Repeat> {
  prime_factors(repeat.cell_count()).flat_map(copies => smaller_by(copies, repeat, sample))
}

// Lists the repeats that fit twice and tile just as this one does, such as a drop and a long brick.
pub fn forms_of(repeat: Repeat, sample: Sample) -> List<Repeat> { smaller_by(1, repeat, sample) }

pub fn tile_alike(repeat: Repeat, other: Repeat) -> Bool {
  repeat.cell_count() == other.cell_count() and is_copies_of(repeat, other)
}

// Lists the repeats that fit twice, and of which this one is that many copies.
pub fn smaller_by(copies: Int, repeat: Repeat, sample: Sample) -> List<Repeat> {
  if repeat.cell_count() % copies != 0 { return [] }
  repeats_of_area(repeat.cell_count() / copies, sample)
    .filter(smaller => is_copies_of(repeat, smaller))
}

fn is_copies_of(repeat: Repeat, smaller: Repeat) -> Bool {
  right = Crossing { x: repeat.width, y: repeat.step_y }
  below = Crossing { x: repeat.step_x, y: repeat.height }
  smaller.cell_of(right) == 0 and smaller.cell_of(below) == 0
}

fn prime_factors(number: Size) -> List<Int> {
  var primes = List<Int>()
  for factor in 2..=number {
    if number % factor == 0 and primes.all(prime => factor % prime != 0) { primes.push(factor) }
  }

  primes
}

fn repeats_of_area(area: Size, sample: Sample) -> List<Repeat> {
  var repeats = List<Repeat>()
  for width in 1..=sample.width / 2 {
    height = area / width
    if area % width != 0 or 2 * height > sample.height { continue }
    for step_x in 0..width { repeats.push(Repeat { width, height, step_x }) }
    for step_y in 1..height { repeats.push(Repeat { width, height, step_y }) }
  }

  repeats
}

// The cell whose look is ahead among those that have been merged so far, and by how many crossings.
type Leader { cell: Size, lead: Int }

// A divisor merges some of the unit's cells. Where two of those differ, their leads cancel, and at
// least that many matches are lost.
fn loses_more_than(
  spare: Int,
  divisor: Repeat,
  survey: Survey,
  leads: [Int],
  compare: Compare,
) -> Bool {
  claim before ask(first, second) { survey.sample.has(first) and survey.sample.has(second) }

  width = survey.repeat.width
  var leaders = List.filled(divisor.cell_count(), Leader { cell: 0, lead: 0 }), lost = 0
  for cell, lead in leads {
    edit leader = leaders[divisor.cell_of(Crossing { x: cell % width, y: cell / width })]
    if leader.lead == 0 {
      leader = Leader { cell, lead }
      continue
    }

    match best_verdict(survey.witnesses[cell], survey.witnesses[leader.cell], compare) {
      :alike => leader.lead += lead
      :different => {
        lost += min(lead, leader.lead)
        if lost > spare { return true }
        if lead > leader.lead { leader.cell = cell }
        leader.lead = (leader.lead - lead).abs()
      }
      :tied | :unclear => {}
    }
  }

  false
}

// One witness that's like the others is enough, so that a wrong answer seldom loses a divisor.
fn best_verdict(witnesses: [Crossing], others: [Crossing], compare: Compare) -> Verdict {
  claim before ask(first, second) { witnesses.has(first) and others.has(second) }

  var best = Verdict.unclear
  for at in panel(witnesses) {
    match judge(at, panel(others), compare) {
      :alike => return :alike
      :different => best = :different
      :tied | :unclear => {}
    }
  }

  best
}
