// Looks for a repeat with slips that's to be chosen over the best one without. Like that search, it
// tries repeats from the smallest up, and verifies those that survive a screen.

import ./divisors
import ./fit { Estimate, Fit }
import ./landmarks { LandmarkScreen }
import ./lone_slip
import ./recall { Recall }
import ./repeat { Repeat }
import ./sample { Direction, Sample }
import ./scanner { Compare, ask }
import ./screen { Screen }
import ./search { Choice, NoRepeat }
import ./shapes { Shape, Shapes, smallest_first }
import ./slips { Slip, least_charge, leave_room, negligible_ratio, offset_at }
import ./standings { Standing, find_winner, rival_limit }
import ./survey { Survey, Threshold }
import ./unit { Cell }

// Returns an acceptable repeat with slips, or none if the refusal stands.
pub fn overturn(
  refusal: NoRepeat,
  sample: Sample,
  threshold: Threshold,
  compare: Compare,
) -> Survey? {
  claim before ask(first, second) { sample.has(first) and sample.has(second) }
  claim if succeeds and result is some(best) { is_find(best, sample, threshold) }
  claim if succeeds and result is some(best) { best.is_grounded() }

  if sample.width < 2 or sample.height < 2 { return none }  // No unit fits twice.
  if not can_afford_a_slip(sample, threshold) { return none }
  near_miss = if refusal is :below_threshold(miss) { some(miss.repeat) } else { none }
  var search = SlipSearch(Recall(sample, compare), near_miss, [], threshold, compare)
  best = try search.run(sample.crossing_count(), compare)
  if search.is_false_unit(best, compare) { none } else { best }
}

// Returns a repeat with slips that displaces the one that was chosen without, or none if that
// stands. `cells` describes its unit.
pub fn improve_on(
  choice: Choice,
  cells: [Cell?],
  threshold: Threshold,
  compare: Compare,
) -> Survey? {
  claim before ask(first, second) {
    choice.survey.sample.has(first) and choice.survey.sample.has(second)
  }

  claim if succeeds and result is some(best) { is_find(best, choice.survey.sample, threshold) }
  claim if succeeds and result is some(best) { best.is_grounded() }

  plain = choice.survey
  if not can_afford_a_slip(plain.sample, threshold) { return none }

  (standing, clear) = (Standing.of(plain), plain.marks.size - plain.tally().unclear)
  first_limit = standing.limit_with_slips(clear - standing.score, plain.sample)
  recall = Recall.of(plain, cells)
  var search = SlipSearch(recall, plain.repeat, choice.standings, threshold, compare)
  search.clear_crossings = clear
  best = try search.run(first_limit, compare)
  if best.repeat != plain.repeat and search.is_false_unit(best, compare) { none } else { best }
}

pub spec fn is_find(survey: Survey, sample: Sample, threshold: Threshold) -> Bool {
  survey.sample == sample and survey.meets_rules(threshold) and not survey.slips.is_empty()
}

fn can_afford_a_slip(sample: Sample, threshold: Threshold) -> Bool {
  clear = sample.crossing_count()
  Estimate { score: clear - least_charge(sample), clear }.reaches(threshold)
}

type SlipSearch {
  threshold: Threshold,
  recall: Recall,
  screen: LandmarkScreen,
  // The best repeat without slips, which is tried even if the screen drops it.
  hint: Repeat?,
  // This is known if there's a report without slips.
  clear_crossings: Int? = none,
  // The acceptable repeats. Those that the search without slips found come first.
  standings: List<Standing>,
  tried: Set<Repeat> = Set(),
  // The fits that are waiting to be surveyed.
  proposed: List<(Repeat, List<Slip>)> = [],
  // The fits that might be acceptable if their slips left room for the unit.
  cramped: List<(Repeat, List<Slip>)> = [],
}

fn SlipSearch.new(
  take recall: Recall,
  hint: Repeat?,
  take standings: List<Standing>,
  threshold: Threshold,
  compare: Compare,
) -> SlipSearch {
  screen = LandmarkScreen(edit recall, compare)
  SlipSearch { threshold, recall, screen, hint, standings }
}

// Only units with fewer cells than this are still of interest.
fn SlipSearch.cell_limit(self) -> Int {
  winner = find_winner(@standings) else return @recall.sample.crossing_count()
  rival_limit(@standings[winner].repeat)
}

// Returns the winner, or none if it has no slips. Until one with slips is winning, only repeats
// with fewer cells than `first_limit` are sought.
fn SlipSearch.run(edit self, first_limit: Int, compare: Compare) -> Survey? {
  claim before ask(a, b) { (old self).recall.covers(a, b) }
  claim if succeeds and result is some(best) { is_find(best, @recall.sample, @threshold) }
  claim if succeeds and result is some(best) { best.is_grounded() }

  var accepted = List<Survey>(), shapes = Shapes(@recall.sample), limit = first_limit
  var swept = Set<Repeat>(), divided = Set<Repeat>()
  loop {
    invariant @are_finds(accepted)
    invariant are_grounded(accepted)

    if shapes.next_under(limit) is some(shape) {
      @try_shape(shape, compare)
      @withdraw_unless_under(limit)
    } else if @hint is some(repeat) and repeat.cell_count() < limit and @is_new(repeat) {
      // Whatever dropped it may drop its neighbors.
      @screen = LandmarkScreen(edit @recall, compare)
      _ = @climb_from(repeat, compare)
      @withdraw_unless_under(limit)
    } else if @close_runners(accepted).first_where(runner => not swept.has(runner))
        is some(repeat) {
      swept.add(repeat)
      @try_single_slips(repeat, compare)
    } else {
      // If a repeat without slips is winning, a divisor of the best with some may still beat it.
      winner = @find_winner_in(accepted)
      best = accepted[winner else try accepted.find_max_by(survey => survey.score())]
      if divided.has(best.repeat) {
        return if winner is none { none } else { best }
      }

      divided.add(best.repeat)
      @try_divisors(best, compare)
    }

    if not @proposed.is_empty() {
      accepted.append(@survey_proposed(compare))
      limit = if @find_winner_in(accepted) is none { first_limit } else { @cell_limit() }
    }
  }
}

// A winner that loses more than this many threads' worth is taken to be faulty cloth.
const faulty_threads = 8
const max_close_runners = 5

// Lists the winner's likeliest rivals that have no slips yet, if a single one could put them ahead.
// The true unit may be losing to one that's a thread off, or the screens may have dropped it.
fn SlipSearch.close_runners(self, accepted: [Survey]) -> List<Repeat> {
  clear = @clear_crossings else return []
  winner = @winner()
  (sample, lost) = (@recall.sample, clear - winner.score)
  if lost > faulty_threads * max(sample.width, sample.height) { return [] }

  best_first = @standings.sorted_by(standing => -standing.score).map(standing => standing.repeat)
  var rivals = List<Repeat>()
  if lost > least_charge(sample) {
    rivals.extend(best_first.first_items(max_close_runners))

    // A unit can only be a thread off if the pattern lets several be acceptable.
    if best_first.any(repeat => repeat != winner.repeat) {
      rivals.append(a_thread_off(winner.repeat))
    }
  }

  // These would be let off their slip, so they can win however little the winner has lost.
  may_hide = winner.may_hide_a_slip()
  if winner.may_lose_to_a_let_off(lost) {
    smaller = best_first.filter(repeat => winner.lets_off(repeat, slip_count: 1))
    rivals.extend(smaller.first_items(max_close_runners))
    if may_hide { rivals.append(near_divisors(winner.repeat, sample)) }

    // At a strict threshold the true unit has no standing, and the winner may be off in other ways.
    if may_hide and lost > 0 {
      rivals.append(@tried.keys().filter(repeat => winner.lets_off(repeat, slip_count: 1)))
    }
  }

  rivals.filter(rival => {
    rival.cell_count() < rival_limit(winner.repeat)
      and not accepted.any(survey => survey.repeat == rival)
  })
}

// Scores every single slip for a close runner, and proposes the best.
fn SlipSearch.try_single_slips(edit self, repeat: Repeat, compare: Compare) {
  claim before ask(a, b) { (old self).recall.covers(a, b) }

  winner = @winner()
  var spare = 0
  if winner.lets_off(repeat, slip_count: 1) {
    // Most near divisors are nothing like the cloth, and each would take five passes over it.
    if not @screen.passes_without_landmarks(repeat, edit @recall, compare) { return }

    // It would be let off its slip, so it can have as many misfits as the winner.
    spare = (@clear_crossings else panic("close runners need a report")) - winner.score
  }

  if lone_slip.best(repeat, edit @recall, compare, spare) is some(slip) { @propose(repeat, [slip]) }
}

fn SlipSearch.winner(self) -> Standing {
  @standings[find_winner(@standings) else panic("the report has a standing")]
}

fn a_thread_off(repeat: Repeat) -> List<Repeat> {
  Direction.all.flat_map(way => [-1, 1].filter_map(change => repeat.resized(way, change)))
}

// Lists the repeats of which this one is two or three copies, but for one thread.
fn near_divisors(repeat: Repeat, sample: Sample) -> List<Repeat> {
  a_thread_off(repeat)
    .flat_map(near => [2, 3].flat_map(copies => divisors.smaller_by(copies, near, sample)))
}

// Finds the winner's survey, among those that this search has accepted, which are the last in the
// standings. Returns none if it has no slips.
fn SlipSearch.find_winner_in(self, accepted: [Survey]) -> Size? {
  Size.of(try find_winner(@standings) - (@standings.size - accepted.size))
}

spec fn SlipSearch.are_finds(self, surveys: [Survey]) -> Bool {
  every survey in surveys { is_find(survey, @recall.sample, @threshold) }
}

spec fn are_grounded(surveys: [Survey]) -> Bool {
  every survey in surveys { survey.is_grounded() }
}

fn SlipSearch.try_shape(edit self, shape: Shape, compare: Compare) {
  claim before ask(a, b) { (old self).recall.covers(a, b) }

  for repeat in @screen.survivors(shape, edit @recall, compare) {
    if not @is_new(repeat) or not @screen.passes(repeat, edit @recall, compare) { continue }
    fitted = @climb_from(repeat, compare)
    @screen.learn_from(fitted, edit @recall, compare)
  }
}

// The screen may drop a repeat and, by luck, pass one of its multiples. A poor scanner may spoil
// its fit too, so it's also proposed with the multiple's slips.
fn SlipSearch.try_divisors(edit self, multiple: Survey, compare: Compare) {
  proved require multiple.sample == @recall.sample

  claim before ask(a, b) { (old self).recall.covers(a, b) }

  for repeat in divisors.promising(multiple, compare) {
    @propose(repeat, multiple.slips)
    if @is_new(repeat) { _ = @try_repeat(repeat, compare) }
  }
}

fn SlipSearch.is_new(self, repeat: Repeat) -> Bool {
  repeat.cell_count() < @cell_limit() and not @tried.has(repeat)
}

// With one thread left out of a pattern of 60, the 118 around it are two copies of a false unit of
// 59. That follows the rest by calling some threads doubled, though they aren't copies and so are
// full of faults. The true unit explains those with no more slips, which rules the false one out
// even if the true one has no room.
fn SlipSearch.is_false_unit(self, survey: Survey, compare: Compare) -> Bool {
  claim before ask(a, b) { @recall.covers(a, b) }

  cells = survey.repeat.cell_count()
  for (repeat, slips) in @cramped {
    if repeat.cell_count() >= 2 * cells or cells >= 2 * repeat.cell_count() { continue }
    if slips.size > survey.slips.size { continue }
    explained =
      survey.misfits().size - Survey(@recall.sample, repeat, compare, slips).misfits().size
    if negligible_ratio * explained > least_charge(@recall.sample) { return true }
  }

  false
}

// A unit that's a few threads off can follow the cloth by slipping in every copy. So this tries a
// repeat, and then those that its slips point to for as long as they fit better. It returns the
// best fit.
fn SlipSearch.climb_from(edit self, start: Repeat, compare: Compare) -> Fit {
  claim before ask(a, b) { (old self).recall.covers(a, b) }

  var (best, best_score) = @try_repeat(start, compare)
  var waiting = corrections(best, @recall.sample)
  while waiting.pop() is some(repeat) {
    if not @is_new(repeat) { continue }

    // If a fit is about to be accepted, a mistake by the screen would leave a false unit in the
    // report.
    if @proposed.is_empty() and not @screen.passes(repeat, edit @recall, compare) { continue }
    (fitted, score) = @try_repeat(repeat, compare)
    if score > best_score {
      waiting = corrections(fitted, @recall.sample)
      (best, best_score) = (fitted, score)
    }
  }

  best
}

// Slips that add up to a thread in this many copies, or fewer, suggest that the unit's size is off.
const copies_per_drift = 8

// Lists the repeats that would take up what a fit's slips add up to, if they drift that fast.
fn corrections(fitted: Fit, sample: Sample) -> List<Repeat> {
  var repeats = List<Repeat>()
  for direction in Direction.all {
    count = sample.thread_count(direction)
    length = if direction is :warp { fitted.repeat.width } else { fitted.repeat.height }
    excess = offset_at(count, direction, fitted.slips) * length
    if copies_per_drift * excess.abs() < count { continue }
    for threads in 1..=excess.abs().ceil_div(count) + 1 {
      repeat = fitted.repeat.resized(direction, -excess.sign() * threads) else continue
      if leave_room([], repeat, sample) { repeats.push(repeat) }
    }
  }

  repeats
}

// Fits a repeat, and proposes it if it has slips and may be acceptable. Returns the fit and its
// rough score.
fn SlipSearch.try_repeat(edit self, repeat: Repeat, compare: Compare) -> (Fit, Int) {
  claim before ask(a, b) { (old self).recall.covers(a, b) }

  forms = divisors.forms_of(repeat, @recall.sample)
  @tried.extend(forms)

  var (fitted, rough) = fit.rough(repeat, edit @recall, compare)

  // A rough fit only misses slips that barely pay, which are worth finding for the hint alone.
  may_slip = not fitted.slips.is_empty() or forms.any(form => @hint == form)
  if may_slip and is_hopeful(rough, @threshold) {
    fitted.settle(edit @recall, compare)
    if not fitted.slips.is_empty() and @may_accept(fitted, compare) {
      @propose(repeat, fitted.slips)
    }
  }

  (fitted, rough.score)
}

// A rough fit is given up if it loses half as much again as the threshold allows, and 1% more.
fn is_hopeful(rough: Estimate, threshold: Threshold) -> Bool {
  rough.reaches(threshold - (1000 - threshold) / 2 - 10)
}

// A report's looks were rechecked, so they can save a survey. Others have too many false misfits.
fn SlipSearch.may_accept(edit self, fitted: Fit, compare: Compare) -> Bool {
  claim before ask(a, b) { (old self).recall.covers(a, b) }

  not @recall.has_report
    or fitted.estimate(@recall.sample.crossing_count(), edit @recall, compare).reaches(@threshold)
}

// Proposes a repeat, in the first of its forms that some slips leave room for.
fn SlipSearch.propose(edit self, repeat: Repeat, slips: [Slip]) {
  forms = smallest_first(divisors.forms_of(repeat, @recall.sample))
  match forms.first_where(form => leave_room(slips, form, @recall.sample)) {
    some(form) => @proposed.push_unique((form, slips))
    none => @cramped.push((repeat, slips))
  }
}

// Larger proposals only matter as rivals of one that's under the limit, so alone they aren't
// surveyed.
fn SlipSearch.withdraw_unless_under(edit self, limit: Int) {
  if @proposed.all(((repeat, _)) => repeat.cell_count() >= limit) { @proposed.clear() }
}

// Returns the proposals that are accepted.
fn SlipSearch.survey_proposed(edit self, compare: Compare) -> List<Survey> {
  claim before ask(a, b) { (old self).recall.covers(a, b) }
  claim if succeeds { @are_finds(result) }
  claim if succeeds { are_grounded(result) }

  var accepted = List<Survey>()
  while @proposed.pop() is some((repeat, slips)) {
    survey = confirm(repeat, slips, @recall.sample, @threshold, compare) else continue
    @standings.push(Standing.of(survey))
    accepted.push(survey)
  }

  accepted
}

// Surveys a repeat with some slips. Returns none unless it's acceptable, and better than without
// them.
fn confirm(
  repeat: Repeat,
  slips: [Slip],
  sample: Sample,
  threshold: Threshold,
  compare: Compare,
) -> Survey? {
  require not slips.is_empty()

  claim before ask(first, second) { sample.has(first) and sample.has(second) }
  claim if succeeds and result is some(found) { is_find(found, sample, threshold) }
  claim if succeeds and result is some(found) { found.is_grounded() }

  survey = Survey(sample, repeat, compare, slips)
  if not survey.is_acceptable(threshold) { return none }

  // A fit counts each cell's commonest look as matching, even where a survey finds it disputed.
  if Survey(sample, repeat, compare).score() >= survey.score() { return none }
  var screen = Screen(sample, compare)
  if screen.sees_shifts_of(repeat, compare) { survey } else { none }
}
