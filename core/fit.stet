// Fits slips to one repeat. The best slips depend on the unit, and the unit on the slips, so this
// starts from a guess at one of them and improves each in turn. It only proposes: a survey decides.

import random
import ./course { Course, Threads, best_course, tie_order }
import ./majority { panel }
import ./recall { Recall }
import ./repeat { Repeat }
import ./sample { Crossing, Direction, Sample, crossing_on }
import ./scanner { Compare, Likeness, ask }
import ./slips { Slip, charge, offsets }
import ./window { Span, Window, whole }

pub type Fit {
  pub readonly repeat: Repeat,
  pub readonly slips: List<Slip>,
  // How many threads further on the pattern is at each end, and at each pick.
  right: List<Int>,
  down: List<Int>,
  // A few crossings of each cell's commonest look.
  witnesses: List<List<Crossing>>,
}

fn Fit.new(repeat: Repeat, sample: Sample) -> Fit {
  Fit {
    repeat,
    slips: [],
    right: List.filled(sample.width, 0),
    down: List.filled(sample.height, 0),
    witnesses: [],
  }
}

// A rough fit tries this many crossings on each thread, and is scored on this many in all.
const rough_per_thread = 32
const rough_crossings = 4096

// Returns the best of the fits that start from a window's unit, or from no slips.
pub fn rough(repeat: Repeat, edit recall: Recall, compare: Compare) -> (Fit, Estimate) {
  claim before ask(a, b) { (old recall).covers(a, b) }

  var starts = List.filled(1, Fit(repeat, recall.sample))
  for likely in window.likeliest(repeat, edit recall, compare) {
    starts.push(grown_from(likely, repeat, edit recall, compare))
  }

  var fits = List<(Fit, Estimate)>(), seen = Set<List<Slip>>()
  for edit fit in starts {
    if seen.has(fit.slips) { continue }
    seen.add(fit.slips)
    fit.improve(rough_per_thread, edit recall, compare)
    fits.push((fit, fit.estimate(rough_crossings, edit recall, compare)))
  }

  fits.min_by(((fit, estimate)) => (-estimate.score, tie_order(fit.slips)))
    else panic("there's always a start")
}

// Takes the unit from a window, follows the window's ends through every pick, and then follows the
// picks through every end.
fn grown_from(start: Window, repeat: Repeat, edit recall: Recall, compare: Compare) -> Fit {
  var fit = Fit(repeat, recall.sample)
  fit.learn_unit(start, edit recall, compare)
  fit.follow(:weft, start.picks.start, start.ends, rough_per_thread, edit recall, compare)
  fit.follow(
    :warp,
    start.ends.start,
    whole(recall.sample).picks,
    rough_per_thread,
    edit recall,
    compare,
  )
  fit
}

// A faultless scanner's fit settles in a round or two, but one that changes its mind may never.
const max_rounds = 4

// Improves the fit on every crossing, until its slips stay as they are.
pub fn Fit.settle(edit self, edit recall: Recall, compare: Compare) {
  claim before ask(a, b) { (old recall).covers(a, b) }

  for _ in 0..max_rounds {
    before = copy @slips
    @improve(max(recall.sample.width, recall.sample.height), edit recall, compare)
    if @slips == before { return }
  }
}

fn Fit.improve(edit self, per_thread: Size, edit recall: Recall, compare: Compare) {
  all = whole(recall.sample)
  @learn_unit(all, edit recall, compare)
  @follow(:weft, 0, all.ends, per_thread, edit recall, compare)
  @follow(:warp, 0, all.picks, per_thread, edit recall, compare)
}

// Finds the best slips in one direction, from some of each thread's crossings within a span. The
// offset at the thread `anchor` has to be about right already.
fn Fit.follow(
  edit self,
  direction: Direction,
  anchor: Size,
  span: Span,
  per_thread: Size,
  edit recall: Recall,
  compare: Compare,
) {
  if @repeat.period(direction) == 1 { return }  // No slip would change any cell.
  var places = List.filled_by(span.size, index => span.start + index), rng = random.new(1)
  rng.shuffle(edit places)
  length = min(per_thread, span.size)
  threads = Threads {
    direction,
    count: recall.sample.thread_count(direction),
    length,
    period: @repeat.period(direction),
  }

  // Going back from the anchor only serves to find the offset at the first thread.
  var course = Course {
    start: 0,
    end: if direction is :warp { @right[anchor] } else { @down[anchor] },
  }

  for is_back in [true, false] {
    count = if is_back { anchor } else { threads.count }
    course = best_course(Threads { ..threads, count }, course.end, (step, number, offset) => {
      thread = if is_back { anchor - step } else { step }
      at = crossing_on(direction, thread, places[(thread * length + number) % places.size])
      (right, down) = if direction is :warp {
        (offset, @down[at.y])
      } else {
        (@right[at.x], offset)
      }

      @likeness_to(@repeat.cell_at(at.x + right, at.y + down), at, edit recall, compare) is :alike
    })
  }

  others = @slips.filter(slip => slip.direction != direction)
  moved = offsets(direction, course.slips, recall.sample).map(offset => course.start + offset)
  if direction is :warp {
    (@right, @slips) = (moved, course.slips + others)
  } else {
    (@down, @slips) = (moved, others + course.slips)
  }
}

// Says how a crossing compares with its cell.
pub fn Fit.likeness(self, at: Crossing, edit recall: Recall, compare: Compare) -> Likeness {
  @likeness_to(@cell_of(at), at, edit recall, compare)
}

fn Fit.cell_of(self, at: Crossing) -> Size {
  @repeat.cell_at(at.x + @right[at.x], at.y + @down[at.y])
}

// One answer of alike is enough, so that wrong answers seldom break a tie between two offsets.
fn Fit.likeness_to(
  self,
  cell: Size,
  at: Crossing,
  edit recall: Recall,
  compare: Compare,
) -> Likeness {
  witnesses = @witnesses[cell]
  if witnesses.has(at) { return :alike }
  var different = 0
  for witness in witnesses {
    match recall.likeness(at, witness, compare) {
      :alike => return :alike
      :different => different += 1
      :unclear => {}
    }
  }

  if different >= 2 { :different } else { :unclear }
}

const voters_per_cell = 32
const votes_to_win = 8

fn Fit.learn_unit(edit self, within: Window, edit recall: Recall, compare: Compare) {
  var voters = List.filled(@repeat.cell_count(), List<Crossing>())
  for at in within.scatter(voters_per_cell * voters.size) {
    recall.count_steps(1, compare)
    voters[@cell_of(at)].push_unique(at)
  }

  @witnesses.clear()
  for crossings in voters { @witnesses.push(commonest(crossings, edit recall, compare)) }
}

// Returns a few crossings of the commonest look, or none if no two are alike.
fn commonest(crossings: [Crossing], edit recall: Recall, compare: Compare) -> List<Crossing> {
  var groups = List<List<Crossing>>()
  for at in crossings {
    index = groups.find_where(group => recall.likeness(at, group[0], compare) is :alike) else {
      groups.push([at])
      continue
    }

    groups[index].push(at)
    if groups[index].size == votes_to_win { break }
  }

  if groups.max_by(group => group.size) is some(most) and most.size >= 2 { panel(most) } else { [] }
}

// About what a survey would find, in crossings of the whole sample.
pub data Estimate { score: Int, clear: Int }

pub fn Estimate.reaches(self, per_mille: Int) -> Bool {
  1000 * i128(@score) >= i128(per_mille) * @clear
}

// Tries this many crossings at random, or all of them if there are no more.
pub fn Fit.estimate(self, count: Size, edit recall: Recall, compare: Compare) -> Estimate {
  claim before ask(a, b) { (old recall).covers(a, b) }

  (sample, all) = (recall.sample, recall.sample.crossing_count())
  tries = min(count, all)
  var matches = 0, clear = 0, rng = random.new(2)
  for index in 0..tries {
    at = sample.crossing_at(if tries == all { index } else { rng.below(all) })
    likeness = @likeness(at, edit recall, compare)
    matches += Int(likeness is :alike)
    clear += Int(likeness is not :unclear)
  }

  Estimate {
    score: Int(i128(all) * matches / tries) - charge(@slips, sample),
    clear: Int(i128(all) * clear / tries),
  }
}
