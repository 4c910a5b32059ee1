// Screens shifts for the search for slips. A slip puts distant copies of the unit out of line, so
// this only asks whether a shift carries small patches of the cloth onto their next copies.
//
// Many shifts do that inside a plain ground. So each repeat that's tried leaves landmarks, where
// one of its shifts broke down, and larger repeats have to carry the patches around those.

import random { Rng }
import ./fit { Fit }
import ./recall { Recall }
import ./repeat { Repeat }
import ./sample { Crossing, Direction, Sample }
import ./scanner { Compare, Likeness, Stopped }
import ./screen { Shift }
import ./shapes { Shape }
import ./window { whole }

// Two crossings that a shift has to carry together, along with some near the first.
type Landmark { first: Crossing, second: Crossing? }

// These only apply to units of at least `from_cells`.
type Landmarks { places: List<Landmark>, from_cells: Int }

type Findings = passed(u32) | refuted

pub type LandmarkScreen {
  rng: Rng,
  sets: List<Landmarks>,
  // How many of the sets each shift of up to half the sample has passed, row by row.
  shifts: List<Findings>,
}

const landmarks_per_set = 256

pub fn LandmarkScreen.new(sample: Sample) -> LandmarkScreen {
  places = whole(sample).scatter(landmarks_per_set).map(first => Landmark { first, second: none })
  LandmarkScreen {
    rng: random.new(1),
    sets: [Landmarks { places, from_cells: 1 }],
    shifts: List.filled((sample.height / 2 + 1) * (sample.width / 2 + 1), Findings.passed(0)),
  }
}

// Returns the repeats of one shape whose shifts survive. Shapes have to come from the smallest up.
pub fn LandmarkScreen.survivors(
  edit self,
  shape: Shape,
  edit recall: Recall,
  compare: Compare,
) -> List<Repeat> {
  Shape { width, height } = shape
  cells = width * height
  repeats_across = is_least(width, x => @supports(Shift { x, y: 0 }, cells, edit recall, compare))
  repeats_down = is_least(height, y => @supports(Shift { x: 0, y }, cells, edit recall, compare))

  var repeats = List<Repeat>()
  if repeats_across and repeats_down { repeats.push(Repeat { width, height }) }

  if repeats_across {
    for step_x in 1..width {
      if @supports(Shift { x: step_x, y: height }, cells, edit recall, compare) {
        repeats.push(Repeat { width, height, step_x })
      }
    }
  }

  if repeats_down {
    for step_y in 1..height {
      if @supports(Shift { x: width, y: step_y }, cells, edit recall, compare) {
        repeats.push(Repeat { width, height, step_y })
      }
    }
  }

  repeats
}

// Says whether a length holds, and not just because all the multiples of a shorter one do. In that
// case its units would be copies of some that were screened already.
fn is_least(length: Size, holds: fn(Size) -> Bool fails Stopped) -> Bool {
  if not holds(length) { return false }
  for part in 1..=length / 2 {
    if length % part != 0 { continue }
    var multiple = part
    while multiple < length and holds(multiple) { multiple += part }
    if multiple == length { return false }
  }

  true
}

fn LandmarkScreen.supports(
  edit self,
  shift: Shift,
  cells: Size,
  edit recall: Recall,
  compare: Compare,
) -> Bool {
  recall.count_steps(1, compare)
  edit findings = @shifts[shift.y * (recall.sample.width / 2 + 1) + shift.x]
  while findings is :passed(count) and @sets.get(count) is some(next) and next.from_cells <= cells {
    findings = if carries_enough(shift, next.places, edit @rng, edit recall, compare) {
      :passed(count + 1)
    } else {
      :refuted
    }
  }

  findings is not :refuted
}

// Chance carries about one patch in 100, while slips and faults may leave a true shift one in five.
// The score rises if over one in 12 is carried. When the trials run out, the score so far decides.
const success_score = 11
const decisive_score = 48
const max_trials = 2048

fn carries_enough(
  shift: Shift,
  landmarks: [Landmark],
  edit rng: Rng,
  edit recall: Recall,
  compare: Compare,
) -> Bool {
  var score = 0
  for _ in 0..max_trials {
    landmark = rng.choice(landmarks) else break
    way = if rng.chance(0.5) { 1 } else { -1 }
    match carries(shift, way, landmark, edit rng, edit recall, compare) {
      :alike => score += success_score
      :different => score -= 1
      :unclear => {}
    }

    if score.abs() >= decisive_score { break }
  }

  score > 0
}

// A patch is this many clear crossings, drawn from a square around its landmark.
const patch_size = 7
const patch_side = 7

fn carries(
  shift: Shift,
  way: Int,
  landmark: Landmark,
  edit rng: Rng,
  edit recall: Recall,
  compare: Compare,
) -> Likeness {
  var alike = 0
  for place in [some(landmark.first), landmark.second] {
    likeness = likeness_to_next(place else continue, shift, way, edit recall, compare)
    if likeness is not :alike { return likeness }
    alike += 1
  }

  // Steps of 17 visit the whole square, and spread the first few over its ends and picks.
  start = rng.below(patch_side * patch_side)
  for step in 0..patch_side * patch_side {
    place = start + 17 * step
    (right, down) =
      (place % patch_side - patch_side / 2, place / patch_side % patch_side - patch_side / 2)
    at = recall.sample.crossing(landmark.first.x + right, landmark.first.y + down) else continue
    if at == landmark.first or at == landmark.second { continue }
    match likeness_to_next(at, shift, way, edit recall, compare) {
      :alike => alike += 1
      :different => return :different
      :unclear => {}
    }

    if alike == patch_size { return :alike }
  }

  :unclear
}

fn likeness_to_next(
  at: Crossing,
  shift: Shift,
  way: Int,
  edit recall: Recall,
  compare: Compare,
) -> Likeness {
  next = moved(at, shift, way, recall.sample) else return :unclear
  recall.likeness(at, next, compare)
}

// `way` is 1 to go along the shift, or -1 to go back.
fn moved(at: Crossing, shift: Shift, way: Int, sample: Sample) -> Crossing? {
  sample.crossing(at.x + way * shift.x, at.y + way * shift.y)
}

// Makes larger repeats explain what a fit lost. A true shift only breaks down at faults and slips,
// so just the worse of its two leaves landmarks. A unit that's nearly the same size is let off,
// since the fit may be a thread short of it, and then its few landmarks would be a poor test.
pub fn LandmarkScreen.learn_from(edit self, fit: Fit, edit recall: Recall, compare: Compare) {
  Repeat { width, height, step_x, step_y } = fit.repeat
  losses = some_losses(fit, edit recall, compare)
  across = breakdowns(Shift { x: width, y: step_y }, losses, fit, edit recall, compare)
  down = breakdowns(Shift { x: step_x, y: height }, losses, fit, edit recall, compare)
  @sets.push(Landmarks {
    places: if across.size >= down.size { across } else { down },
    from_cells: width * height * 3 / 2 + 1,
  })
}

// This is enough to find some misfits if one crossing in 1000 is one.
const max_draws = 32_768

// Draws some of the crossings that a fit's score loses, which are its misfits and its slips'
// threads.
fn some_losses(fit: Fit, edit recall: Recall, compare: Compare) -> List<Crossing> {
  slipped = Set.of(fit.slips.map(slip => (slip.direction, slip.thread)))
  var losses = List<Crossing>()
  for at in whole(recall.sample).scatter(max_draws) {
    if slipped.has((Direction.warp, at.x))
        or slipped.has((Direction.weft, at.y))
        or fit.likeness(at, edit recall, compare) is :different {
      losses.push(at)
    }

    if losses.size == landmarks_per_set / 2 { break }
  }

  losses
}

// Walks both ways along a shift from each loss to the first match, and keeps that and the last loss
// before it. So a wide motif's edge gets as many landmarks as the whole motif has losses.
fn breakdowns(
  shift: Shift,
  losses: [Crossing],
  fit: Fit,
  edit recall: Recall,
  compare: Compare,
) -> List<Landmark> {
  var landmarks = List<Landmark>()
  for loss in losses {
    for way in [1, -1] {
      var first = loss, at = loss
      while moved(at, shift, way, recall.sample) is some(next) {
        at = next
        match fit.likeness(at, edit recall, compare) {
          :different => first = at
          :unclear => {}
          :alike => {
            if recall.likeness(first, at, compare) is :different {
              landmarks.push(Landmark { first, second: at })
            }

            break
          }
        }
      }
    }
  }

  landmarks
}
