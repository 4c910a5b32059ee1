// Screens shifts for the search for slips. A slip puts distant copies of the unit out of line, so
// this only asks whether a shift carries small patches of the cloth onto their next copies.
//
// Many shifts do that inside a plain ground. So each repeat that's tried leaves landmarks, where
// one of its shifts broke down, and larger repeats have to carry the patches around those.

import random { Rng }
import ./fit { Fit }
import ./recall { Recall }
import ./repeat { Repeat }
import ./sample { Crossing, Direction, Sample }
import ./scanner { Compare, Likeness, Stopped, ask }
import ./shapes { Shape }
import ./shifts { Shift, ShiftTable, repeats_that_hold, shifts_of }
import ./window { whole }

// A crossing that a shift has to carry, with those around it, and with the one `beyond` if there is
// one. `way` is 1 for along the shift, or -1 for back.
type Landmark { at: Crossing, way: Int, beyond: Crossing? = none }

type Findings = passed(u32) | refuted

pub type LandmarkScreen {
  rng: Rng,
  sets: List<List<Landmark>>,
  // How many of the sets each shift has passed.
  shifts: ShiftTable<Findings>,
  // A long shift's landmarks may drop the true repeat. A small sample can afford to do without
  // those of this many more fits.
  spare_fits: Int,
}

const landmarks_per_set = 256
const max_spare_fits = 16
const spare_crossings = 100_000

// This is enough to find some landmarks if one crossing in 1000 makes one.
const max_draws = 32_768

pub fn LandmarkScreen.new(edit recall: Recall, compare: Compare) -> LandmarkScreen {
  claim before ask(a, b) { (old recall).covers(a, b) }

  sample = recall.sample
  drawn = whole(sample).scatter(max_draws)
  var places = List<Landmark>()
  for index in 1..drawn.size {
    (at, other) = (drawn[index], drawn[index - 1])
    if at == other or recall.likeness(at, other, compare) is :unclear { continue }
    places.extend([Landmark { at, way: 1 }, Landmark { at, way: -1 }])
    if places.size == landmarks_per_set { break }
  }

  LandmarkScreen {
    rng: random.new(1),
    sets: [places],
    spare_fits: min(max_spare_fits, spare_crossings / sample.crossing_count()),
    shifts: ShiftTable(sample, Findings.passed(0)),
  }
}

// Returns the repeats of one shape whose shifts survive.
pub fn LandmarkScreen.survivors(
  edit self,
  shape: Shape,
  edit recall: Recall,
  compare: Compare,
) -> List<Repeat> {
  claim before ask(a, b) { (old recall).covers(a, b) }

  across = is_least(shape.width, x => @supports(Shift { x, y: 0 }, edit recall, compare))
  down = is_least(shape.height, y => @supports(Shift { x: 0, y }, edit recall, compare))
  repeats_that_hold(shape, across, down, shift => @supports(shift, edit recall, compare))
}

pub fn LandmarkScreen.passes(
  edit self,
  repeat: Repeat,
  edit recall: Recall,
  compare: Compare,
) -> Bool {
  claim before ask(a, b) { (old recall).covers(a, b) }

  shifts_of(repeat).all(shift => @supports(shift, edit recall, compare))
}

// Only tries patches from all over the sample, since a fit's landmarks may drop the true repeat.
pub fn LandmarkScreen.passes_without_landmarks(
  self,
  repeat: Repeat,
  edit recall: Recall,
  compare: Compare,
) -> Bool {
  claim before ask(a, b) { (old recall).covers(a, b) }

  var rng = random.new(1)
  shifts_of(repeat).all(shift => carries_enough(shift, @sets[0], edit rng, edit recall, compare))
}

// A true length may be a few copies of one that holds on most patches, and dropping those loses
// true repeats. So a length is only dropped for being this many copies of another, or more.
const min_copies_to_drop = 5

// Says whether a length holds, and not just because all the multiples of a far shorter one do. In
// that case its units would be copies of some that were screened already.
fn is_least(length: Size, holds: fn(Size) -> Bool fails Stopped) -> Bool {
  if not holds(length) { return false }
  for part in 1..=length / min_copies_to_drop {
    if length % part != 0 { continue }
    var multiple = part
    while multiple < length and holds(multiple) { multiple += part }
    if multiple == length { return false }
  }

  true
}

fn LandmarkScreen.supports(edit self, shift: Shift, edit recall: Recall, compare: Compare) -> Bool {
  recall.count_steps(1, compare)
  edit findings = @shifts.at(shift)
  while findings is :passed(count) and @sets.get(count) is some(next) {
    findings = if carries_enough(shift, next, edit @rng, edit recall, compare) {
      :passed(count + 1)
    } else {
      :refuted
    }
  }

  findings is not :refuted
}

// Chance carries about one patch in 100, while slips and faults may leave a true shift one in five.
// The score rises if over one in 12 is carried. When the trials run out, the score so far decides.
const success_score = 11
const supporting_score = 48
const refuting_score = -32
const max_trials = 2048

fn carries_enough(
  shift: Shift,
  landmarks: [Landmark],
  edit rng: Rng,
  edit recall: Recall,
  compare: Compare,
) -> Bool {
  var score = 0
  for _ in 0..max_trials {
    landmark = rng.choice(landmarks) else break
    match carries(shift, landmark, edit rng, edit recall, compare) {
      :alike => score += success_score
      :different => score -= 1
      :unclear => {}
    }

    if not (refuting_score < score < supporting_score) { break }
  }

  score > 0
}

// A patch is this many alike crossings, drawn from a square around its landmark. It takes a few
// more to make up for one that's different.
const patch_size = 7
const faulty_patch_size = 10

// Steps of 17 visit all of a square of 7 by 7, and spread any few over its ends and picks.
const spread_patch: List<(Int, Int)> =
  List.filled_by(49, step => (17 * step % 7 - 3, 17 * step / 7 % 7 - 3))

// In a sample with fewer threads than this, such a patch would seldom miss a slip, so the nearest
// crossings come first.
const few_threads = 64

const tight_patch: List<(Int, Int)> =
  spread_patch.sorted_by(((right, down)) => right * right + down * down)

fn carries(
  shift: Shift,
  landmark: Landmark,
  edit rng: Rng,
  edit recall: Recall,
  compare: Compare,
) -> Likeness {
  own = likeness_to_next(landmark.at, shift, landmark.way, edit recall, compare)
  if own is not :alike { return own }
  if landmark.beyond is some(beyond) {
    other = likeness_to_next(beyond, shift, landmark.way, edit recall, compare)
    if other is not :alike { return other }
  }

  var alike = 1, has_fault = false

  is_small = min(recall.sample.width, recall.sample.height) < few_threads
  start = rng.below(spread_patch.size)
  for step in 0..spread_patch.size {
    (right, down) = if is_small {
      tight_patch[step]
    } else {
      spread_patch[(start + step) % spread_patch.size]
    }

    at = recall.sample.crossing(landmark.at.x + right, landmark.at.y + down) else continue
    if at == landmark.at { continue }
    match likeness_to_next(at, shift, landmark.way, edit recall, compare) {
      :alike => alike += 1
      :different if has_fault => return :different
      :different => has_fault = true
      :unclear => {}
    }

    if alike == (if has_fault { faulty_patch_size } else { patch_size }) { return :alike }
  }

  :unclear
}

fn likeness_to_next(
  at: Crossing,
  shift: Shift,
  way: Int,
  edit recall: Recall,
  compare: Compare,
) -> Likeness {
  next = moved(at, shift, way, recall.sample) else return :unclear
  recall.likeness(at, next, compare)
}

fn moved(at: Crossing, shift: Shift, way: Int, sample: Sample) -> Crossing? {
  sample.crossing(at.x + way * shift.x, at.y + way * shift.y)
}

// Makes later repeats explain what a fit lost. A true shift only breaks down at faults and slips,
// so just the worse of its two leaves landmarks.
pub fn LandmarkScreen.learn_from(edit self, fit: Fit, edit recall: Recall, compare: Compare) {
  claim before ask(a, b) { (old recall).covers(a, b) }

  if @spare_fits > 0 and not shifts_of(fit.repeat).all(shift => is_short(shift, recall.sample)) {
    @spare_fits -= 1
    return
  }

  losses = some_losses(fit, edit recall, compare)
  [across, down] = shifts_of(fit.repeat)
  first = breakdowns(across, losses, fit, edit recall, compare)
  second = breakdowns(down, losses, fit, edit recall, compare)

  // A long shift often leads out of the sample, so it has fewer chances to break down.
  is_first_worse = first.size * chances(down, losses, recall.sample)
    >= second.size * chances(across, losses, recall.sample)
  @sets.push(if is_first_worse { first } else { second })
}

// A short shift fits in the sample this many times each way, so it seldom leads out of it.
const short_shift_fits = 8

fn is_short(shift: Shift, sample: Sample) -> Bool {
  short_shift_fits * shift.x <= sample.width and short_shift_fits * shift.y <= sample.height
}

fn chances(shift: Shift, losses: [Crossing], sample: Sample) -> Int {
  losses.sum(loss => [1, -1].count(way => moved(loss, shift, way, sample) is not none))
}

// Draws some of the crossings that a fit's score loses, which are its misfits and its slips'
// threads. A slip parts a whole unit's length from its copies, so its losses are spread over that.
fn some_losses(fit: Fit, edit recall: Recall, compare: Compare) -> List<Crossing> {
  slipped = Set.of(fit.slips.map(slip => (slip.direction, slip.thread)))
  var losses = List<Crossing>(), rng = random.new(2)
  for at in whole(recall.sample).scatter(max_draws) {
    if slipped.has((Direction.warp, at.x)) or slipped.has((Direction.weft, at.y)) {
      (right, down) = (rng.below(fit.repeat.width), rng.below(fit.repeat.height))
      losses.push(recall.sample.crossing(at.x + right, at.y + down) else at)
    } else if fit.likeness(at, edit recall, compare) is :different {
      losses.push(at)
    }

    if losses.size == landmarks_per_set / 2 { break }
  }

  losses
}

// Walks both ways from each loss, so a wide motif's edge gets as many landmarks as the whole motif
// has losses.
fn breakdowns(
  shift: Shift,
  losses: [Crossing],
  fit: Fit,
  edit recall: Recall,
  compare: Compare,
) -> List<Landmark> {
  var landmarks = List<Landmark>()
  for loss in losses {
    for way in [1, -1] {
      if breakdown(loss, shift, way, fit, edit recall, compare) is some(landmark) {
        landmarks.push(landmark)
      }
    }
  }

  landmarks
}

// Follows a shift from a loss to the first match, and returns the last loss before that. It also
// stops if the next loss has another look.
fn breakdown(
  loss: Crossing,
  shift: Shift,
  way: Int,
  fit: Fit,
  edit recall: Recall,
  compare: Compare,
) -> Landmark? {
  sample = recall.sample
  var at = loss, next = loss
  loop {
    next = try moved(next, shift, way, sample)
    match fit.likeness(next, edit recall, compare) {
      :alike => break
      :different if at == loss and recall.likeness(at, next, compare) is :different => break
      :different => at = next
      :unclear => {}
    }
  }

  if recall.likeness(at, next, compare) is not :different { return none }

  // The match tells a true shift from one that only holds across a slip. But a distant one seldom
  // has room to be carried too, so it's only kept if a slip does lie between.
  is_at_slip = fit.likeness(at, edit recall, compare) is :alike
  Landmark { at, way, beyond: if is_short(shift, sample) or is_at_slip { next } else { none } }
}
