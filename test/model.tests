// Compares the library with a slow model, which sees each crossing's look and tries every repeat.

import random { Rng }
import /core/cloth { Cloth, shown_by }
import /core/majority { Mark }
import /core/repeat { Repeat }
import /core/search { NearMiss, NoRepeat }
import /core/slips { Slip }
import /core/survey { Tally }
import /weave { Options, Report }
import ./grouping { are_same_faults, model_faults }
import ./reports { outcome_of, report_on }

// Slides a crossing by whole copies of the unit until it's in the first, and returns its cell.
pub fn model_cell(repeat: Repeat, start_x: Int, start_y: Int) -> Int {
  var x = start_x, y = start_y
  loop {
    if x >= repeat.width {
      (x, y) = (x - repeat.width, y - repeat.step_y)
    } else if y >= repeat.height {
      (x, y) = (x - repeat.step_x, y - repeat.height)
    } else if x < 0 {
      (x, y) = (x + repeat.width, y + repeat.step_y)
    } else if y < 0 {
      (x, y) = (x + repeat.step_x, y + repeat.height)
    } else {
      return y * repeat.width + x
    }
  }
}

pub fn model_slipped_cell(repeat: Repeat, slips: [Slip], x: Int, y: Int) -> Int {
  model_cell(repeat, shown_by(x, :warp, slips), shown_by(y, :weft, slips))
}

fn model_majority(clear: [u8]) -> u8? {
  if clear.size < 2 { return none }
  clear.first_where(one => 2 * clear.count(other => other == one) > clear.size)
}

fn model_mark(look: u8, clear: [u8]) -> Mark {
  if look == '?' or clear.size < 2 { return :unclear }
  winner = model_majority(clear)
  if winner is none { :disputed } else if winner == look { :matches } else { :departs }
}

// `unit` has the look of each cell's majority.
pub data Fit { repeat: Repeat, slips: List<Slip>, marks: List<Mark>, unit: List<u8?> }

pub fn model_fit(cloth: Cloth, repeat: Repeat, slips: [Slip] = []) -> Fit {
  var cells = List.filled(repeat.width * repeat.height, List<u8>()), marks = List<Mark>()
  for y, row in cloth.rows {
    for x, look in row {
      if look != '?' { cells[model_slipped_cell(repeat, slips, x, y)].push(look) }
    }
  }

  for y, row in cloth.rows {
    for x, look in row {
      marks.push(model_mark(look, cells[model_slipped_cell(repeat, slips, x, y)]))
    }
  }

  Fit { repeat, slips, marks, unit: cells.map(clear => model_majority(clear)) }
}

fn Fit.area(self) -> Int { @repeat.width * @repeat.height }
fn Fit.matches(self) -> Int { @marks.count(mark => mark is :matches) }
fn Fit.shape_rank(self) -> (Int, Int) { ((@repeat.width - @repeat.height).abs(), -@repeat.width) }
fn Fit.clear(self) -> Int { @marks.count(mark => mark is not :unclear) }
fn Fit.agreement(self) -> Int? { (1000 * @matches()).checked_div(@clear()) }

fn Fit.is_outscored(self, fits: [Fit]) -> Bool {
  fits.any(other => other.area() < 2 * @area() and other.matches() > @matches())
}

// Says whether any two clear crossings are a whole number of such shifts apart.
fn is_seen(cloth: Cloth, right: Int, down: Int) -> Bool {
  for y, row in cloth.rows {
    for x, look in row {
      var times = 1
      while cloth.rows.get(y + times * down)?.get(x + times * right) is some(other) {
        if look != '?' and other != '?' { return true }
        times += 1
      }
    }
  }

  false
}

fn fitting_repeats(cloth: Cloth) -> List<Repeat> {
  var repeats = List<Repeat>()
  for width in 1..=cloth.rows[0].size / 2 {
    for height in 1..=cloth.rows.size / 2 {
      for step_x in 0..width { repeats.push(Repeat { width, height, step_x }) }
      for step_y in 1..height { repeats.push(Repeat { width, height, step_y }) }
    }
  }

  repeats
}

fn Fit.is_acceptable(self, cloth: Cloth, threshold: Int) -> Bool {
  1000 * @matches() >= threshold * @clear()
    and 2 * @unit.count(look => look is not none) > @area()
    and is_seen(cloth, @repeat.width, @repeat.step_y)
    and is_seen(cloth, @repeat.step_x, @repeat.height)
}

fn acceptable_fits(cloth: Cloth, threshold: Int) -> List<Fit> {
  fits = fitting_repeats(cloth).map(repeat => model_fit(cloth, repeat))
  fits.filter(fit => fit.is_acceptable(cloth, threshold))
}

// Weaves a random unit that fits at least `copies` times each way, and spoils some crossings.
pub fn random_cloth(edit rng: Rng, faulty: F64, smudged: F64, copies: Size = 2) -> Cloth {
  (width, height) = (1 + rng.below(5), 1 + rng.below(5))
  repeat = if rng.chance(0.5) {
    Repeat { width, height, step_x: rng.below(width) }
  } else {
    Repeat { width, height, step_y: rng.below(height) }
  }

  looks = 2 + rng.below(2)
  unit = List.filled_by(width * height, _ => "abc"[rng.below(looks)])
  across = copies * width + rng.below(6)
  rows = List.filled_by(copies * height + rng.below(6), y => List.filled_by(across, x => {
    if rng.chance(smudged) { return u8('?') }
    if rng.chance(faulty) { "abcd"[rng.below(4)] } else { unit[model_cell(repeat, x, y)] }
  }))

  Cloth { rows }
}

// Each known cell has an example of its majority, and looks are numbered as they first appear.
pub fn has_unit_of(report: Report, fit: Fit, cloth: Cloth) -> Bool {
  var looks = List<u8>()
  for look in fit.unit.filter_map(look => look) { looks.push_unique(look) }
  for index, cell in report.unit {
    at = cell?.example else continue
    if model_slipped_cell(fit.repeat, fit.slips, at.x, at.y) != index
        or fit.unit[index] != cloth.rows[at.y][at.x] {
      return false
    }
  }

  report.unit.map(cell => cell?.look) == fit.unit.map(look => Size.of(try looks.find(try look)))
}

pub fn is_report_of(report: Report, fit: Fit, cloth: Cloth, options: Options) -> Bool {
  tally = Tally {
    matches: fit.marks.count(mark => mark is :matches),
    departs: fit.marks.count(mark => mark is :departs),
    unclear: fit.marks.count(mark => mark is :unclear),
    disputed: fit.marks.count(mark => mark is :disputed),
  }

  faults = model_faults(cloth.sample(), fit.marks, options.min_run, options.max_gap)
  report.slips == fit.slips
    and report.marks == fit.marks
    and report.tally == tally
    and are_same_faults(report.faults, faults)
    and has_unit_of(report, fit, cloth)
}

// It has the agreement that it gives, and isn't copies of a miss that agrees as well, or of an
// acceptable unit.
fn is_true_miss(miss: NearMiss, cloth: Cloth, threshold: Int) -> Bool {
  for repeat in fitting_repeats(cloth).filter(repeat => is_multiple_of(miss.repeat, repeat)) {
    fit = model_fit(cloth, repeat)
    agreement = fit.agreement() else continue
    if fit.is_acceptable(cloth, threshold) { return false }
    if miss.agreement_per_mille <= agreement < threshold { return false }
  }

  model_fit(cloth, miss.repeat).agreement() == miss.agreement_per_mille
    and miss.agreement_per_mille < threshold
}

// `missed` means that the screen dropped a repeat that the model would choose.
type Comparison = same | missed | wrong

fn against_model(cloth: Cloth, threshold: Int) -> Comparison {
  fits = acceptable_fits(cloth, threshold)

  // Short runs are common enough to turn up in these small samples.
  options = Options {
    min_agreement_per_mille: threshold,
    min_run: 2,
    max_gap: 3,
    min_clear_per_mille: 0,
  }

  report = report_on(cloth, options) catch NoRepeat(why) {
    if why is :below_threshold(miss) and not is_true_miss(miss, cloth, threshold) { return :wrong }
    return if fits.is_empty() { :same } else { :missed }
  }

  found = fits.first_where(fit => fit.repeat == report.repeat) else return :wrong
  if not is_report_of(report, found, cloth, options) { return :wrong }

  is_best = not found.is_outscored(fits)
    and fits.filter(fit => fit.area() < found.area()).all(fit => fit.is_outscored(fits))
    and fits
      .filter(fit => fit.area() == found.area() and fit.matches() == found.matches())
      .all(fit => fit.shape_rank() >= found.shape_rank())
  if is_best { :same } else { :missed }
}

test "a sample with no faults gets the smallest unit" {
  var rng = random.new(each(0..100))
  expect against_model(random_cloth(edit rng, 0.0, each(0.0, 0.2)), each(900, 1000)) == :same
}

test "a sample with a few faults gets the smallest unit" {
  var rng = random.new(each(0..200))
  expect against_model(random_cloth(edit rng, 0.04, 0.0), 950) == :same
}

test "a badly damaged sample may be refused, but is never misreported" {
  var rng = random.new(each(0..200))
  expect against_model(random_cloth(edit rng, 0.1, 0.3), 850) is not :wrong
}

test "a repeat is found after a smaller one has been rejected" {
  picture = each(
    "?? b? ?a ?b bb ?? aa ??",
    "?bbbbb??b aaab?a?a? ?babab?ba bbb?baaba aa??a?aaa bb?bab?ba bbbbbbbbb aaaaa?aaa dbabababa "
      + "?b?ba?b?b aabaa??aa",
  )

  expect against_model(Cloth(picture.replace(" ", "\n")), 850) == :same
}

// Both of a multiple's shifts lead from the smaller unit's first cell back to it.
fn is_multiple_of(larger: Repeat, smaller: Repeat) -> Bool {
  larger.width * larger.height > smaller.width * smaller.height
    and model_cell(smaller, larger.width, larger.step_y) == 0
    and model_cell(smaller, larger.step_x, larger.height) == 0
}

test "however damaged a sample is, its unit isn't a multiple of one that fits as well" {
  var rng = random.new(each(0..200))
  cloth = random_cloth(edit rng, 0.35, 0.05, copies: 4)
  options = Options { min_agreement_per_mille: 600 }
  report = report_on(cloth, options) catch NoRepeat(_) { return }

  for repeat in fitting_repeats(cloth) {
    if is_multiple_of(report.repeat, repeat) {
      fit = model_fit(cloth, repeat)
      expect not fit.is_acceptable(cloth, 600) or fit.matches() < report.tally.matches
    }
  }
}

test "however damaged a sample is, its near miss isn't a multiple of a unit that agrees as well" {
  var rng = random.new(each(0..60))
  var cloth = random_cloth(edit rng, 0.3 * rng.float(), each(0.0, 0.3), copies: 3)
  stained = cloth.rows.size / (3 + rng.below(3))
  top = rng.below(cloth.rows.size - stained)
  for edit row in cloth.rows[top..top + stained] { row = List.filled(row.size, 'o') }

  expect against_model(cloth, each(650, 950)) is not :wrong
}

test "min_clear_per_mille refuses a report with less that's clear, and changes nothing else" {
  var rng = random.new(each(0..200))
  cloth = random_cloth(edit rng, 0.15, each(0.0, 0.4))
  options = Options { min_agreement_per_mille: 800, min_clear_per_mille: 0 }
  outcome = outcome_of(cloth, options)
  share = match outcome {
    :accepted(report) =>
      1000 * model_fit(cloth, report.repeat, report.slips).clear() / report.marks.size
    :refused(_) => 1000
  }

  expect outcome_of(cloth, Options { ..options, min_clear_per_mille: share }) == outcome
  if share < 1000 {
    expect outcome_of(cloth, Options { ..options, min_clear_per_mille: share + 1 })
      == :refused(:too_unclear)
  }
}
