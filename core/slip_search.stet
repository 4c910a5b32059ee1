// Looks for a repeat with slips that's to be chosen over the best one without. Like that search, it
// tries repeats from the smallest up, and verifies those that survive a screen.

import ./close_runners { CloseRunner }
import ./fit { Estimate }
import ./proposer { Proposal, Proposer }
import ./recall { Recall }
import ./repeat { Repeat }
import ./sample { Sample }
import ./scanner { Compare, ask }
import ./screen { Screen }
import ./search { Choice, NoRepeat }
import ./shapes { Shapes }
import ./slips { Slip, least_charge, negligible_ratio }
import ./standings { Standing, find_winner, rival_limit }
import ./survey { Survey, Threshold }
import ./unit { Cell }

// Returns an acceptable repeat with slips, or none if the refusal stands.
pub fn overturn(
  refusal: NoRepeat,
  sample: Sample,
  threshold: Threshold,
  compare: Compare,
) -> Survey? {
  claim before ask(first, second) { sample.has(first) and sample.has(second) }
  claim if succeeds and result is some(best) { is_find(best, sample, threshold) }
  claim if succeeds and result is some(best) { best.is_grounded() }

  if sample.width < 2 or sample.height < 2 { return none }  // No unit fits twice.
  if not can_afford_a_slip(sample, threshold) { return none }
  near_miss = if refusal is :below_threshold(miss) { some(miss.repeat) } else { none }
  var search = SlipSearch(Recall(sample, compare), near_miss, [], threshold, compare)
  best = try search.run(sample.crossing_count(), compare)
  if search.is_false_unit(best, compare) { none } else { best }
}

// Returns a repeat with slips that displaces the one that was chosen without, or none if that
// stands. `cells` describes its unit.
pub fn improve_on(
  choice: Choice,
  cells: [Cell?],
  threshold: Threshold,
  compare: Compare,
) -> Survey? {
  claim before ask(first, second) {
    choice.survey.sample.has(first) and choice.survey.sample.has(second)
  }

  claim if succeeds and result is some(best) { is_find(best, choice.survey.sample, threshold) }
  claim if succeeds and result is some(best) { best.is_grounded() }

  plain = choice.survey
  if not can_afford_a_slip(plain.sample, threshold) { return none }

  (standing, clear) = (Standing.of(plain), plain.marks.size - plain.tally().unclear)
  first_limit = standing.limit_with_slips(clear - standing.score, plain.sample)
  recall = Recall.of(plain, cells)
  var search = SlipSearch(recall, plain.repeat, choice.standings, threshold, compare)
  search.clear_crossings = clear
  best = try search.run(first_limit, compare)
  if best.repeat != plain.repeat and search.is_false_unit(best, compare) { none } else { best }
}

pub spec fn is_find(survey: Survey, sample: Sample, threshold: Threshold) -> Bool {
  survey.sample == sample and survey.meets_rules(threshold) and not survey.slips.is_empty()
}

fn can_afford_a_slip(sample: Sample, threshold: Threshold) -> Bool {
  clear = sample.crossing_count()
  Estimate { score: clear - least_charge(sample), clear }.reaches(threshold)
}

type SlipSearch {
  proposer: Proposer,
  // This is known if there's a report without slips.
  clear_crossings: Int? = none,
  // The acceptable repeats. Those that the search without slips found come first.
  standings: List<Standing>,
}

fn SlipSearch.new(
  take recall: Recall,
  hint: Repeat?,
  take standings: List<Standing>,
  threshold: Threshold,
  compare: Compare,
) -> SlipSearch {
  SlipSearch { proposer: Proposer(recall, hint, threshold, compare), standings }
}

// Only units with fewer cells than this are still of interest.
fn SlipSearch.cell_limit(self) -> Int {
  winner = find_winner(@standings) else return @proposer.recall.sample.crossing_count()
  rival_limit(@standings[winner].repeat)
}

// Returns the winner, or none if it has no slips. Until one with slips is winning, only repeats
// with fewer cells than `first_limit` are sought.
fn SlipSearch.run(edit self, first_limit: Int, compare: Compare) -> Survey? {
  claim before ask(a, b) { (old self).proposer.recall.covers(a, b) }
  claim if succeeds and result is some(best) {
    is_find(best, @proposer.recall.sample, @proposer.threshold)
  }

  claim if succeeds and result is some(best) { best.is_grounded() }

  var accepted = List<Survey>(), shapes = Shapes(@proposer.recall.sample), limit = first_limit
  var swept = Set<Repeat>(), divided = Set<Repeat>()
  loop {
    invariant @are_finds(accepted)
    invariant are_grounded(accepted)

    if shapes.next_under(limit) is some(shape) {
      @proposer.try_shape(shape, @cell_limit(), compare)
      @proposer.withdraw_unless_under(limit)
    } else if @proposer.untried_hint() is some(repeat)
        and repeat.cell_count() < min(limit, @cell_limit()) {
      @proposer.try_dropped(repeat, @cell_limit(), compare)
      @proposer.withdraw_unless_under(limit)
    } else if @close_runners().first_where(one => not swept.has(one.repeat)) is some(runner) {
      swept.add(runner.repeat)
      @proposer.try_single_slips(runner.repeat, runner.let_off_misfits, compare)
    } else {
      // If a repeat without slips is winning, a divisor of the best with some may still beat it.
      winner = @find_winner_in(accepted)
      best = accepted[winner else try accepted.find_max_by(survey => survey.score())]
      if divided.has(best.repeat) {
        return if winner is none { none } else { best }
      }

      divided.add(best.repeat)
      @proposer.try_divisors(best, @cell_limit(), compare)
    }

    newly_accepted = @survey_proposed(compare)
    if not newly_accepted.is_empty() {
      accepted.append(newly_accepted)
      limit = if @find_winner_in(accepted) is none { first_limit } else { @cell_limit() }
    }
  }
}

fn SlipSearch.close_runners(self) -> List<CloseRunner> {
  clear = @clear_crossings else return []
  winner = @standings[find_winner(@standings) else return []]
  close_runners.of(
    winner,
    clear - winner.score,
    @standings,
    @proposer.tried,
    @proposer.recall.sample,
  )
}

// Finds the winner's survey, among those that this search has accepted, which are the last in the
// standings. Returns none if it has no slips.
fn SlipSearch.find_winner_in(self, accepted: [Survey]) -> Size? {
  Size.of(try find_winner(@standings) - (@standings.size - accepted.size))
}

spec fn SlipSearch.are_finds(self, surveys: [Survey]) -> Bool {
  every survey in surveys {
    is_find(survey, @proposer.recall.sample, @proposer.threshold)
  }
}

spec fn are_grounded(surveys: [Survey]) -> Bool {
  every survey in surveys { survey.is_grounded() }
}

// With one thread left out of a pattern of 60, the 118 around it are two copies of a false unit of
// 59. That follows the rest by calling some threads doubled, though they aren't copies and so are
// full of faults. The true unit explains those with no more slips, which rules the false one out
// even if the true one has no room.
fn SlipSearch.is_false_unit(self, survey: Survey, compare: Compare) -> Bool {
  claim before ask(a, b) { @proposer.recall.covers(a, b) }

  cells = survey.repeat.cell_count()
  for proposal in @proposer.cramped {
    Proposal { repeat, slips } = proposal
    if repeat.cell_count() >= 2 * cells or cells >= 2 * repeat.cell_count() { continue }
    if slips.size > survey.slips.size { continue }
    explained =
      survey.misfits().size - Survey(@proposer.recall.sample, repeat, compare, slips).misfits().size
    if negligible_ratio * explained > least_charge(@proposer.recall.sample) { return true }
  }

  false
}

// Returns the proposals that are accepted.
fn SlipSearch.survey_proposed(edit self, compare: Compare) -> List<Survey> {
  claim before ask(a, b) { (old self).proposer.recall.covers(a, b) }
  claim if succeeds { @are_finds(result) }
  claim if succeeds { are_grounded(result) }

  var accepted = List<Survey>()
  while @proposer.next_proposal() is some(Proposal { repeat, slips }) {
    survey =
      confirm(repeat, slips, @proposer.recall.sample, @proposer.threshold, compare) else continue
    @standings.push(Standing.of(survey))
    accepted.push(survey)
  }

  accepted
}

// Surveys a repeat with some slips. Returns none unless it's acceptable, and better than without
// them.
fn confirm(
  repeat: Repeat,
  slips: [Slip],
  sample: Sample,
  threshold: Threshold,
  compare: Compare,
) -> Survey? {
  require not slips.is_empty()

  claim before ask(first, second) { sample.has(first) and sample.has(second) }
  claim if succeeds and result is some(found) { is_find(found, sample, threshold) }
  claim if succeeds and result is some(found) { found.is_grounded() }

  survey = Survey(sample, repeat, compare, slips)
  if not survey.is_acceptable(threshold) { return none }

  // A fit counts each cell's commonest look as matching, even where a survey finds it disputed.
  if Survey(sample, repeat, compare).score() >= survey.score() { return none }
  var screen = Screen(sample, compare)
  if screen.sees_shifts_of(repeat, compare) { survey } else { none }
}
