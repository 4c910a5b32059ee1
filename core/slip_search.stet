// Looks for a repeat with slips that's to be chosen over the best one without. Like that search, it
// tries repeats from the smallest up, and verifies those that survive a screen.

import ./fit { Estimate, Fit }
import ./landmarks { LandmarkScreen }
import ./recall { Recall }
import ./repeat { Repeat }
import ./scanner { Compare, ask }
import ./screen { Screen }
import ./search { Choice }
import ./shapes { Shapes, comes_before, shape_of, smallest_first }
import ./slips { leave_room }
import ./survey { Survey, Threshold }
import ./divisors

// A repeat that was fitted with slips, and the score that the fit gave it.
type Scored { repeat: Repeat, score: Int }

type SlipSearch {
  threshold: Threshold,
  recall: Recall,
  screen: LandmarkScreen,
  accepted: Survey? = none,
  // Only units with fewer cells than this are still of interest.
  cell_limit: Int,
  tried: Set<Repeat> = Set(),
  // The fits that would be acceptable if their slips left room for the unit.
  cramped: List<Scored> = [],
}
  claim if @accepted is some(best) {
    best.sample == @recall.sample and best.is_acceptable(@threshold) and not best.slips.is_empty()
  }

// `plain` is what was chosen without slips, if anything. Returns none if that choice or refusal
// stands.
pub fn better_repeat(
  plain: Choice?,
  take recall: Recall,
  threshold: Threshold,
  compare: Compare,
) -> Survey? {
  sample = recall.sample
  least_charge = min(sample.width, sample.height)
  best_case = Estimate {
    score: sample.crossing_count() - least_charge,
    clear: sample.crossing_count(),
  }

  if not reaches(best_case, threshold) { return none }

  // If a slip costs more than all its misfits, only a unit of at most half the area can displace
  // it.
  var first_limit = sample.crossing_count()
  if plain is some(choice) and choice.survey.misfits().size < least_charge {
    first_limit = choice.survey.repeat.cell_count() / 2 + 1
  }

  var search = SlipSearch {
    threshold,
    recall,
    screen: LandmarkScreen(sample),
    cell_limit: plain?.cell_limit else sample.crossing_count(),
  }

  var shapes = Shapes(sample)
  while shapes.next() is some(shape) and shape.width * shape.height < search.cell_limit {
    if search.accepted is none and shape.width * shape.height >= first_limit { break }
    var repeats = search.screen.survivors(shape, edit search.recall, compare)
    if plain is some(choice) and shape_of(choice.survey.repeat) == shape {
      repeats.push(choice.survey.repeat)
    }

    for repeat in repeats { search.try_repeat(repeat, compare) }
  }

  best = try search.accepted
  if search.cramped.any(other => outscores(other, best)) { return none }
  if plain is some(choice)
      and choice.survey.repeat.cell_count() < search.cell_limit
      and not fits_better(best, choice.survey) {
    return none
  }

  best
}

// With one thread left out of a pattern of 60, the 118 around it are two copies of a false unit of
// 59. That's always outscored by the true one, even where the true one has no room to be accepted.
fn outscores(other: Scored, survey: Survey) -> Bool {
  (cells, other_cells) = (survey.repeat.cell_count(), other.repeat.cell_count())
  other.score > survey.score() and other_cells < 2 * cells and cells < 2 * other_cells
}

fn fits_better(survey: Survey, other: Survey) -> Bool {
  survey.score() > other.score()
    or survey.score() == other.score()
      and comes_before(shape_of(survey.repeat), shape_of(other.repeat))
}

fn reaches(estimate: Estimate, per_mille: Int) -> Bool {
  1000 * i128(estimate.score) >= i128(per_mille) * estimate.clear
}

// A rough fit is given up if it loses half as much again as the threshold allows, and 1% more.
fn is_hopeful(rough: Estimate, threshold: Threshold) -> Bool {
  reaches(rough, threshold - (1000 - threshold) / 2 - 10)
}

fn SlipSearch.try_repeat(edit self, repeat: Repeat, compare: Compare) {
  if @tried.has(repeat) { return }
  forms = smallest_first(divisors.forms_of(repeat, @recall.sample))
  @tried.extend(forms)

  var (fitted, rough) = fit.rough(repeat, edit @recall, compare)
  if is_hopeful(rough, @threshold) {
    fitted.settle(edit @recall, compare)
    if not fitted.slips.is_empty() { @verify(fitted, forms, compare) }
  }

  @screen.learn_from(fitted, edit @recall, compare)
}

// Surveys a fit, in the first form of its repeat that its slips leave room for.
fn SlipSearch.verify(edit self, fitted: Fit, forms: [Repeat], compare: Compare) {
  sample = @recall.sample
  estimate = fitted.estimate(sample.crossing_count(), edit @recall, compare)
  if not reaches(estimate, @threshold) { return }
  repeat = forms.first_where(form => leave_room(fitted.slips, form, sample)) else {
    @cramped.push(Scored { repeat: fitted.repeat, score: estimate.score })
    return
  }

  survey = Survey(sample, repeat, compare, fitted.slips)
  if not survey.is_acceptable(@threshold) { return }
  var whole_screen = Screen(sample, compare)
  if not whole_screen.sees_shifts_of(repeat, compare) { return }

  @cell_limit = min(@cell_limit, 2 * repeat.cell_count())
  if @accepted is some(best) and not fits_better(survey, best) { return }
  @accepted = survey
}
