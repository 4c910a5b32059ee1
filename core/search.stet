// Tries repeats from the smallest up, and verifies those that survive the screen.

import ./census { Census }
import ./divisors
import ./repeat { Repeat }
import ./sample { Sample }
import ./scanner { Compare, ask, offer_to_stop }
import ./screen { Screen }
import ./shapes { Shapes, smallest_first }
import ./standings { Standing, find_winner, rival_limit }
import ./survey { Survey, Threshold }

pub type NoRepeat =
  // Too little of the sample is clear to build a unit from, or less than the caller asked for.
  | too_unclear
  // No repeat that fits twice survived the screen.
  | no_pattern
  // Some repeats survived, but none met the threshold. This is the likeliest.
  | below_threshold(NearMiss)

pub data NearMiss { repeat: Repeat, agreement_per_mille: Int }

// `standings` has each acceptable repeat that was found, including the one that's chosen.
pub data Choice { survey: Survey, standings: List<Standing> }

type Search {
  sample: Sample,
  threshold: Threshold,
  screen: Screen,
  standings: List<Standing> = [],
  // The survey of the repeat that's winning.
  accepted: Survey? = none,
  // What to say if nothing is accepted.
  refusal: NoRepeat = :no_pattern,
  // The survey of the near miss that it names.
  near_miss: Survey? = none,
  // Some repeat had no misfits but the scanner's mistakes, so none can do better.
  is_over: Bool = false,
  crossings_surveyed: Int = 0,
}
  claim @screen.sample == @sample
  claim if @accepted is some(best) {
    best.sample == @sample and best.slips.is_empty() and best.meets_rules(@threshold)
  }
  claim if @near_miss is some(miss) { miss.sample == @sample }

// Returns the smallest acceptable repeat that none of less than twice its area outscores.
pub fn smallest_repeat(sample: Sample, threshold: Threshold, compare: Compare) -> Choice {
  claim before ask(first, second) { sample.has(first) and sample.has(second) }
  claim if succeeds {
    result.survey.sample == sample and result.survey.meets_rules(threshold)
  }

  claim if succeeds { result.survey.is_grounded() }
  claim if succeeds { result.survey.slips.is_empty() }

  if sample.width < 2 or sample.height < 2 { fail NoRepeat.no_pattern }
  var search = Search { sample, threshold, screen: Screen(sample, compare) }
  if search.screen.sees_nothing() { fail NoRepeat.too_unclear }

  var shapes = Shapes(sample)
  while shapes.next_under(search.cell_limit()) is some(shape) {
    for repeat in search.screen.survivors(shape, compare) {
      if repeat.cell_count() < search.cell_limit() { search.verify(repeat, compare) }
    }
  }

  if search.accepted is none { search.reduce_near_miss(compare) }

  loop {
    invariant search.is_grounded()

    if not search.accept_divisor(compare) { break }
  }

  survey = search.accepted else fail search.refusal
  Choice { survey, standings: search.standings }
}

// Only units with fewer cells than this are still of interest.
fn Search.cell_limit(self) -> Int {
  if @is_over { return 0 }
  if @accepted is some(best) { rival_limit(best.repeat) } else { @sample.crossing_count() }
}

// The screen may drop a repeat and, by luck, pass one of its multiples. This replaces the accepted
// repeat with one that it's copies of, or returns false if there's none.
fn Search.accept_divisor(edit self, compare: Compare) -> Bool {
  claim before ask(first, second) {
    (old self).sample.has(first) and (old self).sample.has(second)
  }

  claim if succeeds { identical(@accepted, old @accepted) or @is_grounded() }

  multiple = @accepted else return false
  for repeat in smallest_first(divisors.promising(multiple, compare)) {
    if @screen.sees_shifts_of(repeat, compare) {
      survey = Survey(@sample, repeat, compare)
      if survey.is_acceptable(@threshold) and @accept(survey) { return true }
    }
  }

  false
}

// Replaces the near miss with the smallest repeat that it's copies of, and that agrees at least as
// well. The screen may have dropped one that's acceptable, and then that's accepted.
fn Search.reduce_near_miss(edit self, compare: Compare) {
  proved require @accepted is none

  claim before ask(first, second) {
    (old self).sample.has(first) and (old self).sample.has(second)
  }

  claim if succeeds { @is_grounded() }

  multiple = @near_miss.take() else return
  var least = multiple.agreement() else panic("a near miss has clear crossings")
  contenders = smallest_first(divisors.contenders(multiple, compare))
  if contenders.is_empty() { return }

  census = Census(multiple, compare)
  for repeat in contenders {
    invariant @is_grounded()

    if @accepted is not none and repeat.cell_count() >= @cell_limit() { return }
    offer_to_stop(@sample, compare)
    if census.may_reach(least, repeat) and @replace_near_miss(repeat, least, compare) {
      least = @threshold
    }
  }
}

// Accepts a repeat, or else names it as the near miss if it agrees at least this well. Returns
// false if it does neither.
fn Search.replace_near_miss(edit self, repeat: Repeat, least: Int, compare: Compare) -> Bool {
  claim before ask(first, second) {
    (old self).sample.has(first) and (old self).sample.has(second)
  }

  claim if succeeds { identical(@accepted, old @accepted) or @is_grounded() }

  survey = Survey(@sample, repeat, compare)
  if survey.agreement() is some(agreement) and least <= agreement < @threshold {
    @refusal = :below_threshold(NearMiss { repeat, agreement_per_mille: agreement })
    return true
  }

  if not survey.is_acceptable(@threshold) or not @screen.sees_shifts_of(repeat, compare) {
    return false
  }

  _ = @accept(survey)
  true
}

spec fn Search.is_grounded(self) -> Bool {
  if @accepted is some(best) { best.is_grounded() }
}

// Millions of repeats may fit no better than one that was surveyed, such as its multiples, so the
// screen is narrowed to those that explain its misfits. That can lose a repeat whose pattern is
// fainter than its faults. So a rejection only does it once this many crossings have been surveyed.
const thorough_crossings = 100_000

// Surveys a repeat if it passes the screen.
fn Search.verify(edit self, repeat: Repeat, compare: Compare) {
  claim before ask(first, second) {
    (old self).sample.has(first) and (old self).sample.has(second)
  }

  claim if succeeds { identical(@accepted, old @accepted) or @is_grounded() }

  // Another form of an accepted repeat could only outscore it by the scanner's mistakes.
  if @standings.any(standing => divisors.tile_alike(standing.repeat, repeat)) { return }
  if not @screen.passes(repeat, compare) { return }
  survey = Survey(@sample, repeat, compare)
  @crossings_surveyed += survey.marks.size
  is_acceptable = survey.is_acceptable(@threshold)
  var misfits = if is_acceptable { survey.worst_misfits() } else { survey.misfits() }

  // Misfits that match on a second look were the scanner's mistakes. If they all were, no repeat
  // can do better.
  if @screen.explains(repeat, misfits, compare) {
    misfits = @screen.unexplained(repeat, misfits, compare)
    if misfits.is_empty() { @is_over = true }
  }

  if is_acceptable or @crossings_surveyed >= thorough_crossings {
    if misfits.is_empty() { @is_over = true } else { @screen.require_explaining(misfits) }
  }

  if is_acceptable { _ = @accept(survey) } else { @reject(survey) }
}

// Enters an acceptable repeat in the standings, and says whether it's now winning.
fn Search.accept(edit self, take survey: Survey) -> Bool {
  proved require survey.sample == @sample
    and survey.slips.is_empty()
    and survey.meets_rules(@threshold)

  @standings.push(Standing.of(survey))
  if find_winner(@standings) != @standings.size - 1 { return false }
  @accepted = survey
  true
}

fn Search.reject(edit self, take survey: Survey) {
  proved require survey.sample == @sample

  if survey.agreement() is some(agreement) and agreement < @threshold {
    // A larger unit can gain a little just by absorbing faults, so it has to halve the misfits.
    if @refusal is :below_threshold(miss)
        and 2 * (1000 - agreement) > 1000 - miss.agreement_per_mille {
      return
    }

    @refusal = :below_threshold(NearMiss { repeat: survey.repeat, agreement_per_mille: agreement })
    @near_miss = survey
  } else if @refusal is :no_pattern {
    @refusal = :too_unclear  // It failed for its unknown cells.
  }
}
