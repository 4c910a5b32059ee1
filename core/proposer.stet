// Screens repeats, fits slips to them, and proposes those that are worth a survey. It doesn't know
// which repeat is winning, so it's told a `cell_limit`, and only tries repeats with fewer cells.

import ./divisors
import ./fit { Estimate, Fit }
import ./landmarks { LandmarkScreen }
import ./lone_slip
import ./recall { Recall }
import ./repeat { Repeat }
import ./sample { Direction, Sample }
import ./scanner { Compare, ask }
import ./shapes { Shape, smallest_first }
import ./slips { Slip, leave_room, offset_at }
import ./survey { Survey, Threshold }

pub data Proposal { repeat: Repeat, slips: List<Slip> }

pub type Proposer {
  pub readonly threshold: Threshold,
  pub readonly recall: Recall,
  screen: LandmarkScreen,
  // The best repeat without slips, which is tried even if the screen drops it.
  hint: Repeat?,
  pub readonly tried: Set<Repeat> = Set(),
  // The fits that are waiting to be surveyed.
  proposed: List<Proposal> = [],
  // The fits that might be acceptable if their slips left room for the unit.
  pub readonly cramped: List<Proposal> = [],
}

pub fn Proposer.new(
  take recall: Recall,
  hint: Repeat?,
  threshold: Threshold,
  compare: Compare,
) -> Proposer {
  screen = LandmarkScreen(edit recall, compare)
  Proposer { threshold, recall, screen, hint }
}

// Hands over the newest fit that's waiting.
pub fn Proposer.next_proposal(edit self) -> Proposal? { @proposed.pop() }

pub fn Proposer.try_shape(edit self, shape: Shape, cell_limit: Int, compare: Compare) {
  claim before ask(a, b) { (old self).recall.covers(a, b) }

  for repeat in @screen.survivors(shape, edit @recall, compare) {
    if not @is_new(repeat, cell_limit) or not @screen.passes(repeat, edit @recall, compare) {
      continue
    }

    fitted = @climb_from(repeat, cell_limit, compare)
    @screen.learn_from(fitted, edit @recall, compare)
  }
}

// Returns the hint, if it has yet to be tried.
pub fn Proposer.untried_hint(self) -> Repeat? {
  if @hint is some(repeat) and not @tried.has(repeat) { repeat } else { none }
}

// Tries a repeat that the screen has dropped. Whatever dropped it may drop its neighbors too, so
// the screen starts afresh.
pub fn Proposer.try_dropped(edit self, repeat: Repeat, cell_limit: Int, compare: Compare) {
  claim before ask(a, b) { (old self).recall.covers(a, b) }

  @screen = LandmarkScreen(edit @recall, compare)
  _ = @climb_from(repeat, cell_limit, compare)
}

// Scores every single slip for a repeat, and proposes the best. If the repeat would be let off that
// slip, `let_off_misfits` says how many misfits it can have.
pub fn Proposer.try_single_slips(
  edit self,
  repeat: Repeat,
  let_off_misfits: Int?,
  compare: Compare,
) {
  claim before ask(a, b) { (old self).recall.covers(a, b) }

  // Most such repeats are nothing like the cloth, and each would take five passes over it.
  if let_off_misfits is not none
      and not @screen.passes_without_landmarks(repeat, edit @recall, compare) {
    return
  }

  slip = lone_slip.best(repeat, edit @recall, compare, spare: let_off_misfits else 0) else return
  @propose(repeat, [slip])
}

// The screen may drop a repeat and, by luck, pass one of its multiples. A poor scanner may spoil
// its fit too, so it's also proposed with the multiple's slips.
pub fn Proposer.try_divisors(edit self, multiple: Survey, cell_limit: Int, compare: Compare) {
  proved require multiple.sample == @recall.sample

  claim before ask(a, b) { (old self).recall.covers(a, b) }

  for repeat in divisors.promising(multiple, compare) {
    @propose(repeat, multiple.slips)
    if @is_new(repeat, cell_limit) { _ = @try_repeat(repeat, compare) }
  }
}

// Keeps some repeats from being fitted from now on.
pub fn Proposer.rule_out(edit self, repeats: [Repeat]) { @tried.extend(repeats) }

fn Proposer.is_new(self, repeat: Repeat, cell_limit: Int) -> Bool {
  repeat.cell_count() < cell_limit and not @tried.has(repeat)
}

// A unit that's a few threads off can follow the cloth by slipping in every copy. So this tries a
// repeat, and then those that its slips point to for as long as they fit better. It returns the
// best fit.
fn Proposer.climb_from(edit self, start: Repeat, cell_limit: Int, compare: Compare) -> Fit {
  claim before ask(a, b) { (old self).recall.covers(a, b) }

  var (best, best_score) = @try_repeat(start, compare)
  var waiting = corrections(best, @recall.sample)
  while waiting.pop() is some(repeat) {
    if not @is_new(repeat, cell_limit) { continue }

    // If a fit is about to be accepted, a mistake by the screen would leave a false unit in the
    // report.
    if @proposed.is_empty() and not @screen.passes(repeat, edit @recall, compare) { continue }
    (fitted, score) = @try_repeat(repeat, compare)
    if score > best_score {
      waiting = corrections(fitted, @recall.sample)
      (best, best_score) = (fitted, score)
    }
  }

  best
}

// Slips that add up to a thread in this many copies, or fewer, suggest that the unit's size is off.
const copies_per_drift = 8

// Lists the repeats that would take up what a fit's slips add up to, if they drift that fast.
fn corrections(fitted: Fit, sample: Sample) -> List<Repeat> {
  var repeats = List<Repeat>()
  for direction in Direction.all {
    count = sample.thread_count(direction)
    length = if direction is :warp { fitted.repeat.width } else { fitted.repeat.height }
    excess = offset_at(count, direction, fitted.slips) * length
    if copies_per_drift * excess.abs() < count { continue }
    for threads in 1..=excess.abs().ceil_div(count) + 1 {
      repeat = fitted.repeat.resized(direction, -excess.sign() * threads) else continue
      if leave_room([], repeat, sample) { repeats.push(repeat) }
    }
  }

  repeats
}

// Fits a repeat, and proposes it if it has slips and may be acceptable. Returns the fit and its
// rough score.
fn Proposer.try_repeat(edit self, repeat: Repeat, compare: Compare) -> (Fit, Int) {
  claim before ask(a, b) { (old self).recall.covers(a, b) }

  forms = divisors.forms_of(repeat, @recall.sample)
  @rule_out(forms)

  var (fitted, rough) = fit.rough(repeat, edit @recall, compare)

  // A rough fit only misses slips that barely pay, which are worth finding for the hint alone.
  may_slip = not fitted.slips.is_empty() or forms.any(form => @hint == form)
  if may_slip and is_hopeful(rough, @threshold) {
    fitted.settle(edit @recall, compare)
    if not fitted.slips.is_empty() and @may_accept(fitted, compare) {
      @propose(repeat, fitted.slips)
    }
  }

  (fitted, rough.score)
}

// A rough fit is given up if it loses half as much again as the threshold allows, and 1% more.
fn is_hopeful(rough: Estimate, threshold: Threshold) -> Bool {
  rough.reaches(threshold - (1000 - threshold) / 2 - 10)
}

// A report's looks were rechecked, so they can save a survey. Others have too many false misfits.
fn Proposer.may_accept(edit self, fitted: Fit, compare: Compare) -> Bool {
  claim before ask(a, b) { (old self).recall.covers(a, b) }

  not @recall.has_report
    or fitted.estimate(@recall.sample.crossing_count(), edit @recall, compare).reaches(@threshold)
}

// Proposes a repeat, in the first of its forms that some slips leave room for.
fn Proposer.propose(edit self, repeat: Repeat, slips: [Slip]) {
  forms = smallest_first(divisors.forms_of(repeat, @recall.sample))
  match forms.first_where(form => leave_room(slips, form, @recall.sample)) {
    some(form) => @proposed.push_unique(Proposal { repeat: form, slips })
    none => @cramped.push(Proposal { repeat, slips })
  }
}

// Larger proposals only matter as rivals of one that's under the limit, so alone they aren't
// surveyed.
pub fn Proposer.withdraw_unless_under(edit self, limit: Int) {
  if @proposed.all(proposal => proposal.repeat.cell_count() >= limit) { @proposed.clear() }
}
