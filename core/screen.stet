// Rules out shifts and repeats cheaply, so that few have to be verified on the whole sample. It
// only proposes, so a mistake here can cost time or miss a repeat, but can't get a bad one
// accepted.

import random { Rng }
import ./repeat { Repeat }
import ./sample { Crossing, Sample }
import ./scanner { Compare, ask }
import ./shapes { Shape }
import ./shifts { Shift, ShiftTable, repeats_that_hold, shifts_of }
import ./spot_check { Evidence, Probes, spot_check }

pub type Screen {
  pub readonly sample: Sample,
  rng: Rng,
  // A spot check starts from each set in turn. The first is spread over the sample, and each of the
  // others has the crossings that some repeat failed to explain.
  probe_sets: List<Probes>,
  shifts: ShiftTable<Findings>,
}
  claim every probes in @probe_sets { @sample.has_all(probes.crossings) }

type Findings { evidence: Evidence = :unseen, sets_checked: u32 = 0 }

// The seed is fixed, so that the same answers always lead to the same questions and the same
// report.
const seed = 1

// A first probe is kept only if it gave a clear answer. There are enough draws to fill the set even
// if only one answer in 64 is clear.
const max_first_probes = 1024
const draws_per_probe = 64

pub fn Screen.new(sample: Sample, compare: Compare) -> Screen {
  claim before ask(first, second) { sample.has(first) and sample.has(second) }
  claim if succeeds { result.sample == sample }

  var rng = random.new(seed), probes = List<Crossing>()

  // Several probes for each crossing keep a tiny sample's faults from being overrepresented.
  wanted = min(8 * sample.crossing_count(), max_first_probes)
  for _ in 0..wanted * draws_per_probe {
    probe = sample.crossing_at(rng.below(sample.crossing_count()))
    other = sample.crossing_at(rng.below(sample.crossing_count()))
    if probe != other and ask(probe, other, compare) is not :unclear { probes.push(probe) }
    if probes.size == wanted { break }
  }

  shifts = ShiftTable(sample, Findings {})
  Screen { sample, rng, probe_sets: [Probes { kind: :typical, crossings: probes }], shifts }
}

pub fn Screen.sees_nothing(self) -> Bool { @probe_sets[0].crossings.is_empty() }

// From now on, passes only the shifts and repeats under which these crossings recur.
pub fn Screen.require_explaining(edit self, take crossings: List<Crossing>) {
  proved require @sample.has_all(crossings)

  @probe_sets.push(Probes { kind: :departures, crossings, forgive_a_thread: true })
}

// Returns the repeats of one shape whose shifts survive.
pub fn Screen.survivors(edit self, shape: Shape, compare: Compare) -> List<Repeat> {
  claim before ask(first, second) {
    (old self).sample.has(first) and (old self).sample.has(second)
  }

  across = @evidence_for(Shift { x: shape.width, y: 0 }, compare) is :supported
  down = @evidence_for(Shift { x: 0, y: shape.height }, compare) is :supported
  repeats_that_hold(shape, across, down, shift => {
    @evidence_for(shift, compare) is :supported
      and @evidence_for(to_distant_copy(shift, shape, @sample), compare) is not :refuted
  })
}

// Nearby copies of a unit that steps or drops may all be in one faulty band. This takes its
// slanting shift, and returns the one to a copy that's a quarter of the sample away.
fn to_distant_copy(shift: Shift, shape: Shape, sample: Sample) -> Shift {
  if shift.y == shape.height {
    copies = sample.height.ceil_div(4 * shape.height)
    Shift { x: copies * shift.x % shape.width, y: copies * shift.y }
  } else {
    copies = sample.width.ceil_div(4 * shape.width)
    Shift { x: copies * shift.x, y: copies * shift.y % shape.height }
  }
}

// Says whether crossings look like those that are a whole number of such shifts away.
fn Screen.evidence_for(edit self, shift: Shift, compare: Compare) -> Evidence {
  claim before ask(first, second) {
    (old self).sample.has(first) and (old self).sample.has(second)
  }

  edit findings = @shifts.at(shift)
  while findings.evidence is not :refuted and findings.sets_checked < @probe_sets.size {
    evidence = check_shift(shift, @sample, @probe_sets[findings.sets_checked], edit @rng, compare)
    if evidence is not :unseen { findings.evidence = evidence }
    findings.sets_checked += 1
  }

  findings.evidence
}

// Says whether there are any clear comparisons along each of a repeat's two shifts.
pub fn Screen.sees_shifts_of(edit self, repeat: Repeat, compare: Compare) -> Bool {
  claim before ask(first, second) {
    (old self).sample.has(first) and (old self).sample.has(second)
  }

  [across, down] = shifts_of(repeat)
  @evidence_for(across, compare) is not :unseen and @evidence_for(down, compare) is not :unseen
}

// Says whether crossings look like the others of their cells, anywhere in the sample.
pub fn Screen.passes(edit self, repeat: Repeat, compare: Compare) -> Bool {
  claim before ask(first, second) {
    (old self).sample.has(first) and (old self).sample.has(second)
  }

  for probes in reverse @probe_sets {
    if check_repeat(repeat, @sample, probes, edit @rng, compare) is not :supported { return false }
  }

  true
}

// Says whether at least about a third of these crossings recur under a repeat.
pub fn Screen.explains(edit self, repeat: Repeat, crossings: [Crossing], compare: Compare) -> Bool {
  proved require @sample.has_all(crossings)

  claim before ask(first, second) {
    (old self).sample.has(first) and (old self).sample.has(second)
  }

  probes = Probes { kind: :departures, crossings }
  check_repeat(repeat, @sample, probes, edit @rng, compare) is :supported
}

// Checks each of these crossings by itself, and returns those that don't recur under a repeat.
pub fn Screen.unexplained(
  edit self,
  repeat: Repeat,
  crossings: [Crossing],
  compare: Compare,
) -> List<Crossing> {
  proved require @sample.has_all(crossings)

  claim before ask(first, second) {
    (old self).sample.has(first) and (old self).sample.has(second)
  }

  claim if succeeds { @sample.has_all(result) }

  var left = List<Crossing>()
  for at in crossings {
    if not @explains(repeat, [at], compare) { left.push(at) }
  }

  left
}

// A probe's partners are on the line that the shift draws through it.
fn check_shift(
  shift: Shift,
  sample: Sample,
  probes: Probes,
  edit rng: Rng,
  compare: Compare,
) -> Evidence {
  claim before ask(first, second) { probes.crossings.has(first) and sample.has(second) }

  spot_check(
    probes,
    edit rng,
    compare,
    at => {
      ahead = shift.times_within(sample.width - 1 - at.x, sample.height - 1 - at.y)
      shift.times_within(at.x, at.y) + 1 + ahead
    },
    (at, place) => {
      times = place - shift.times_within(at.x, at.y)
      sample.crossing(at.x + times * shift.x, at.y + times * shift.y)
    },
  )
}

// A probe's partners are the crossings of its cell, one in each block.
fn check_repeat(
  repeat: Repeat,
  sample: Sample,
  probes: Probes,
  edit rng: Rng,
  compare: Compare,
) -> Evidence {
  claim before ask(first, second) { probes.crossings.has(first) and sample.has(second) }

  across = sample.width.ceil_div(repeat.width)
  down = sample.height.ceil_div(repeat.height)
  spot_check(
    probes,
    edit rng,
    compare,
    _ => across * down,
    (at, block) => {
      repeat.crossing_in_block(repeat.cell_of(at), block % across, block / across, sample)
    },
  )
}
