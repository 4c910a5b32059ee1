// Tries repeats from the smallest up, and verifies those that survive the screen.

import ./repeat { Repeat }
import ./sample { Sample, ThreadCount }
import ./scanner { Compare }
import ./screen { Screen, Shift }
import ./survey { Survey, Threshold }

pub type NoRepeat =
  // Too little of the sample is clear to build a unit from.
  | too_unclear
  // No repeat that fits twice survived the screen.
  | no_pattern
  // Of the repeats that survived, this came closest to the threshold.
  | below_threshold(NearMiss)

pub data NearMiss { repeat: Repeat, agreement_per_mille: Int }

type Search { sample: Sample, threshold: Threshold, screen: Screen, closest: NearMiss? = none }

pub fn smallest_repeat(sample: Sample, threshold: Threshold, compare: Compare) -> Survey {
  claim if succeeds { result.sample == sample and result.is_acceptable(threshold) }

  if sample.width < 2 or sample.height < 2 { fail NoRepeat.no_pattern }
  var search = Search { sample, threshold, screen: Screen(sample, compare) }
  if search.screen.sees_nothing() { fail NoRepeat.too_unclear }

  var shapes = Shapes(sample)
  while shapes.next() is some(shape) {
    for repeat in search.survivors(shape, compare) {
      if search.verify(repeat, compare) is some(survey) { return survey }
    }
  }

  fail if search.closest is some(miss) { NoRepeat.below_threshold(miss) } else { :no_pattern }
}

// Returns the repeats of one shape whose shifts survive the screen. Nearby copies of a stepped unit
// may all be in one faulty band, so a distant copy is tried too.
fn Search.survivors(edit self, shape: Shape, compare: Compare) -> List<Repeat> {
  Shape { width, height } = shape
  repeats_across = @supports(Shift { x: width, y: 0 }, compare)
  repeats_down = @supports(Shift { x: 0, y: height }, compare)

  var repeats = List<Repeat>()
  if repeats_across and repeats_down { repeats.push(Repeat { width, height }) }

  if repeats_across {
    copies = @sample.height / 2 / height
    for step_x in 1..width {
      if @supports(Shift { x: step_x, y: height }, compare)
          and not @refutes(Shift { x: copies * step_x % width, y: copies * height }, compare) {
        repeats.push(Repeat { width, height, step_x })
      }
    }
  }

  if repeats_down {
    copies = @sample.width / 2 / width
    for step_y in 1..height {
      if @supports(Shift { x: width, y: step_y }, compare)
          and not @refutes(Shift { x: copies * width, y: copies * step_y % height }, compare) {
        repeats.push(Repeat { width, height, step_y })
      }
    }
  }

  repeats
}

fn Search.supports(edit self, shift: Shift, compare: Compare) -> Bool {
  @screen.evidence_for(shift, compare) is :supported
}

fn Search.refutes(edit self, shift: Shift, compare: Compare) -> Bool {
  @screen.evidence_for(shift, compare) is :refuted
}

// Returns the repeat's survey if it's acceptable. If it isn't, its many multiples would fail in the
// same way, so the screen is told what a larger repeat has to explain.
fn Search.verify(edit self, repeat: Repeat, compare: Compare) -> Survey? {
  claim if succeeds and result is some(found) {
    found.sample == @sample and found.is_acceptable(@threshold)
  }

  if not @screen.passes(repeat, compare) { return none }
  survey = Survey(@sample, repeat, compare)
  if survey.is_acceptable(@threshold) { return survey }

  // If it agrees, then it failed for its unknown cells, and a larger unit would only have more.
  agreement = survey.agreement() else fail NoRepeat.too_unclear
  if agreement >= @threshold { fail NoRepeat.too_unclear }

  closest = match @closest {
    some(miss) if miss.agreement_per_mille >= agreement => miss
    else => NearMiss { repeat, agreement_per_mille: agreement }
  }

  @closest = closest
  @screen.require_explaining(survey.unexplained())

  // Departures that match on a second look were the scanner's mistakes. No repeat can explain
  // those, and the screen would pass every multiple of this one.
  if @screen.passes(repeat, compare) { fail NoRepeat.below_threshold(closest) }
  none
}

type Shape { width: ThreadCount, height: ThreadCount }

// One pattern can have two units of the same area, such as a square that drops and a long brick
// that steps sideways. The squarer comes first, and then the wider.
fn comes_before(a: Shape, b: Shape) -> Bool {
  (a.width * a.height, a.width + a.height, a.height)
    < (b.width * b.height, b.width + b.height, b.height)
}

// Goes through the shapes that fit twice, in order. `waiting` has the next one of each width.
type Shapes { waiting: Heap<Shape>, max_height: Int }

fn Shapes.new(sample: Sample) -> Shapes {
  flattest = List.filled_by(sample.width / 2, index => Shape { width: index + 1, height: 1 })
  Shapes { waiting: Heap.of(flattest, comes_before), max_height: sample.height / 2 }
}

fn Shapes.next(edit self) -> Shape? {
  shape = try @waiting.pop(comes_before)
  if shape.height < @max_height {
    @waiting.push(Shape { ..shape, height: shape.height + 1 }, comes_before)
  }

  shape
}
