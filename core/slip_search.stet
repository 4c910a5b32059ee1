// Looks for a repeat with slips that's to be chosen over the best one without. Like that search, it
// tries repeats from the smallest up, and verifies those that survive a screen.

import ./close_runners
import ./contest { Contest }
import ./fit { Estimate }
import ./proposer { Proposal, Proposer }
import ./recall { Recall }
import ./repeat { Repeat }
import ./sample { Sample }
import ./scanner { Compare, ask }
import ./screen { Screen }
import ./search { Choice, NoRepeat }
import ./shapes { Shapes }
import ./slips { least_charge, negligible_ratio }
import ./standings { Standing, rival_limit }
import ./survey { Survey, Threshold }
import ./unit { Cell }

// Returns an acceptable repeat with slips, or none if the refusal stands.
pub fn overturn(
  refusal: NoRepeat,
  sample: Sample,
  threshold: Threshold,
  compare: Compare,
) -> Survey? {
  claim before ask(first, second) { sample.has(first) and sample.has(second) }
  claim if succeeds and result is some(best) { is_find(best, sample, threshold) }
  claim if succeeds and result is some(best) { best.is_grounded() }

  if sample.width < 2 or sample.height < 2 { return none }  // No unit fits twice.
  if not can_afford_a_slip(sample, threshold) { return none }
  near_miss = if refusal is :below_threshold(miss) { some(miss.repeat) } else { none }
  proposer = Proposer(Recall(sample, compare), near_miss, threshold, compare)
  var search = SlipSearch(proposer, report: none, standings: [])
  search.run(compare)
}

// Returns a repeat with slips that displaces the one that was chosen without, or none if that
// stands. `cells` describes its unit.
pub fn improve_on(
  choice: Choice,
  cells: [Cell?],
  threshold: Threshold,
  compare: Compare,
) -> Survey? {
  claim before ask(first, second) {
    choice.survey.sample.has(first) and choice.survey.sample.has(second)
  }

  claim if succeeds and result is some(best) { is_find(best, choice.survey.sample, threshold) }
  claim if succeeds and result is some(best) { best.is_grounded() }

  plain = choice.survey
  if not can_afford_a_slip(plain.sample, threshold) { return none }

  proposer = Proposer(Recall.of(plain, cells), plain.repeat, threshold, compare)
  var search = SlipSearch(proposer, PlainReport.of(plain), choice.standings)
  search.run(compare)
}

pub spec fn is_find(survey: Survey, sample: Sample, threshold: Threshold) -> Bool {
  survey.sample == sample and survey.meets_rules(threshold) and not survey.slips.is_empty()
}

fn can_afford_a_slip(sample: Sample, threshold: Threshold) -> Bool {
  clear = sample.crossing_count()
  Estimate { score: clear - least_charge(sample), clear }.reaches(threshold)
}

// What the search needs to know of the report that has no slips.
type PlainReport {
  repeat: Repeat,
  clear_crossings: Int,
  // A repeat with slips needs fewer cells than this to beat it.
  cell_limit: Int,
}

fn PlainReport.of(survey: Survey) -> PlainReport {
  (standing, clear) = (Standing.of(survey), survey.marks.size - survey.tally().unclear)
  PlainReport {
    repeat: survey.repeat,
    clear_crossings: clear,
    cell_limit: standing.limit_with_slips(clear - standing.score, survey.sample),
  }
}

type SlipSearch {
  proposer: Proposer,
  contest: Contest,
  // There's none after a refusal.
  report: PlainReport?,
  // What's been done: the shapes that are left, the close runners that have had every single slip
  // scored, and the repeats whose divisors have been tried.
  shapes: Shapes,
  swept: Set<Repeat> = Set(),
  divided: Set<Repeat> = Set(),
}

fn SlipSearch.new(
  take proposer: Proposer,
  report: PlainReport?,
  standings: [Standing],
) -> SlipSearch {
  shapes = Shapes(proposer.recall.sample)
  SlipSearch { proposer, contest: Contest(standings), report, shapes }
}

fn SlipSearch.sample(self) -> Sample { @proposer.recall.sample }

// Returns the winner, or none if it has no slips or is a false unit.
fn SlipSearch.run(edit self, compare: Compare) -> Survey? {
  proved require every entry in @contest.entries { entry.survey is none }

  claim before ask(a, b) { (old self).proposer.recall.covers(a, b) }
  claim if succeeds and result is some(best) { is_find(best, @sample(), @proposer.threshold) }
  claim if succeeds and result is some(best) { best.is_grounded() }

  loop {
    invariant @has_only_finds()
    invariant @is_grounded()

    if @proposer.next_proposal() is some(proposal) {
      survey = confirm(proposal, @sample(), @proposer.threshold, compare) else continue
      @contest.enter(survey)
    } else if not @take_step(compare) {
      break
    }
  }

  best = try @contest.winner()?.survey
  if @is_false_unit(best, compare) { none } else { best }
}

spec fn SlipSearch.has_only_finds(self) -> Bool {
  every entry in @contest.entries {
    if entry.survey is some(survey) { is_find(survey, @sample(), @proposer.threshold) }
  }
}

spec fn SlipSearch.is_grounded(self) -> Bool {
  every entry in @contest.entries {
    if entry.survey is some(survey) { survey.is_grounded() }
  }
}

// Only a repeat with fewer cells than this is a rival of the winner, and so worth fitting.
fn SlipSearch.cell_limit(self) -> Int {
  winner = @contest.winner() else return @sample().crossing_count()
  rival_limit(winner.standing.repeat)
}

// Only a repeat with fewer cells than this is sought. Until one with slips is winning, it has to be
// able to beat the report.
fn SlipSearch.sought_limit(self) -> Int {
  if @report is some(report) and @contest.winner()?.survey is none { return report.cell_limit }
  @cell_limit()
}

// Takes the first kind of step that has anything to try, or returns false if none has. A new winner
// may give an earlier kind more to try.
fn SlipSearch.take_step(edit self, compare: Compare) -> Bool {
  proved require @has_only_finds()

  claim before ask(a, b) { (old self).proposer.recall.covers(a, b) }
  claim identical(@contest, old @contest)

  @try_next_shape(compare)
    or @try_hint(compare)
    or @try_close_runner(compare)
    or @try_divisors(compare)
}

fn SlipSearch.try_next_shape(edit self, compare: Compare) -> Bool {
  claim before ask(a, b) { (old self).proposer.recall.covers(a, b) }

  limit = @sought_limit()
  shape = @shapes.next_under(limit) else return false
  @proposer.try_shape(shape, @cell_limit(), compare)
  @proposer.withdraw_unless_under(limit)
  true
}

fn SlipSearch.try_hint(edit self, compare: Compare) -> Bool {
  claim before ask(a, b) { (old self).proposer.recall.covers(a, b) }

  hint = @proposer.untried_hint() else return false
  if hint.cell_count() >= min(@sought_limit(), @cell_limit()) { return false }
  @proposer.try_dropped(hint, @cell_limit(), compare)
  @proposer.withdraw_unless_under(@sought_limit())
  true
}

// This needs a report, whose looks save a comparison for nearly every crossing.
fn SlipSearch.try_close_runner(edit self, compare: Compare) -> Bool {
  claim before ask(a, b) { (old self).proposer.recall.covers(a, b) }

  report = @report else return false
  winner = @contest.winner()?.standing else return false
  lost = report.clear_crossings - winner.score
  runners = close_runners.of(winner, lost, @contest.standings(), @proposer.tried, @sample())
  runner = runners.first_where(one => not @swept.has(one.repeat)) else return false
  @swept.add(runner.repeat)
  @proposer.try_single_slips(runner.repeat, runner.let_off_misfits, compare)
  true
}

// Even if a repeat without slips is winning, a divisor of the best with some may still beat it.
fn SlipSearch.try_divisors(edit self, compare: Compare) -> Bool {
  proved require @has_only_finds()

  claim before ask(a, b) { (old self).proposer.recall.covers(a, b) }

  best = @contest.best_with_slips()?.survey else return false
  if @divided.has(best.repeat) { return false }
  @divided.add(best.repeat)
  @proposer.try_divisors(best, @cell_limit(), compare)
  true
}

// With one thread left out of a pattern of 60, the 118 around it are two copies of a false unit of
// 59. That follows the rest by calling some threads doubled, though they aren't copies and so are
// full of faults. The true unit explains those with no more slips, which rules the false one out
// even if the true one has no room.
fn SlipSearch.is_false_unit(self, survey: Survey, compare: Compare) -> Bool {
  claim before ask(a, b) { @proposer.recall.covers(a, b) }

  if @report?.repeat == survey.repeat { return false }  // It's acceptable even without slips.
  cells = survey.repeat.cell_count()
  for proposal in @proposer.cramped {
    Proposal { repeat, slips } = proposal
    if repeat.cell_count() >= 2 * cells or cells >= 2 * repeat.cell_count() { continue }
    if slips.size > survey.slips.size { continue }
    explained = survey.misfits().size - Survey(@sample(), repeat, compare, slips).misfits().size
    if negligible_ratio * explained > least_charge(@sample()) { return true }
  }

  false
}

// Surveys a proposal. Returns none unless it's acceptable, and better than without its slips.
fn confirm(proposal: Proposal, sample: Sample, threshold: Threshold, compare: Compare) -> Survey? {
  require not proposal.slips.is_empty()

  claim before ask(first, second) { sample.has(first) and sample.has(second) }
  claim if succeeds and result is some(found) { is_find(found, sample, threshold) }
  claim if succeeds and result is some(found) { found.is_grounded() }

  Proposal { repeat, slips } = proposal
  survey = Survey(sample, repeat, compare, slips)
  if not survey.is_acceptable(threshold) { return none }

  // A fit counts each cell's commonest look as matching, even where a survey finds it disputed.
  if Survey(sample, repeat, compare).score() >= survey.score() { return none }
  var screen = Screen(sample, compare)
  if screen.sees_shifts_of(repeat, compare) { survey } else { none }
}
