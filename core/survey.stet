// Verifies a repeat against every crossing of the sample, and decides whether to accept it.

import ./majority { Mark, vote }
import ./repeat { Repeat }
import ./sample { Crossing, Direction, Sample, Thread }
import ./scanner { Compare, Likeness, ask, was_undecided }
import ./slips { Slip, charge, crossings_by_cell, leave_room, offsets, slipped_cell, true_cell }

// A share of the clear crossings, in thousandths. A unit that's built by majority needs over half.
pub type Threshold = Int where 500 < it <= 1000

// How many crossings have each mark.
pub data Tally { matches: Size, departs: Size, unclear: Size, disputed: Size }

// `witnesses` has those of each cell's majority, and `marks` has each crossing's, row by row.
pub type Survey {
  pub readonly sample: Sample,
  pub readonly repeat: Repeat,
  pub readonly slips: List<Slip>,
  pub readonly witnesses: List<List<Crossing>>,
  pub readonly marks: List<Mark>,
}
  claim @witnesses.size == @repeat.width * @repeat.height
  claim @marks.size == @sample.width * @sample.height
  // A clear crossing is disputed just if its cell is unknown.
  claim every at: Crossing {
    if mark_at(at, @sample, @marks) is some(mark) and mark is not :unclear {
      (mark is :disputed) == @witnesses[true_cell(at, @repeat, @slips)].is_empty()
    }
  }
  // A cell's witnesses are crossings of that cell which match it.
  claim every cell, majority in @witnesses {
    every at in majority {
      true_cell(at, @repeat, @slips) == cell and mark_at(at, @sample, @marks) is some(:matches)
    }
  }

pub fn Survey.new(sample: Sample, repeat: Repeat, compare: Compare, slips: [Slip] = []) -> Survey {
  claim before ask(first, second) { sample.has(first) and sample.has(second) }
  claim if succeeds {
    result.sample == sample and result.slips == slips and result.is_grounded()
  }

  // Without slips, one cell's crossings can be listed at a time, which takes less memory.
  by_cell = if slips.is_empty() {
    List<List<Crossing>>()
  } else {
    crossings_by_cell(repeat, slips, sample)
  }

  var witnesses = List<List<Crossing>>()
  var marks = List.filled(sample.crossing_count(), Mark.unclear)
  for cell in 0..repeat.cell_count() {
    invariant witnesses.size == cell and marks.size == sample.width * sample.height
    invariant every at: Crossing {
      if mark_at(at, sample, marks) is some(mark) and mark is not :unclear {
        true_cell(at, repeat, slips) < cell
          and (mark is :disputed) == witnesses[true_cell(at, repeat, slips)].is_empty()
      }
    }

    invariant every at: Crossing {
      if sample.has(at) and true_cell(at, repeat, slips) < cell {
        is_grounded_at(
          at,
          mark_at(at, sample, marks),
          not witnesses[true_cell(at, repeat, slips)].is_empty(),
          repeat,
          slips,
        )
      }
    }

    crossings = if slips.is_empty() { repeat.crossings_of(cell, sample) } else { by_cell[cell] }
    outcome = vote(crossings, compare)
    set_marks(edit marks, sample, crossings, outcome.marks)
    witnesses.push(outcome.witnesses)
  }

  Survey { sample, repeat, slips, witnesses, marks }
}

// Puts each crossing's mark in its place in the sample's list.
fn set_marks(edit marks: [Mark], sample: Sample, crossings: [Crossing], new_marks: [Mark]) {
  proved require marks.size == sample.width * sample.height and new_marks.size == crossings.size
  proved require every at in crossings { sample.has(at) and crossings.count_of(at) == 1 }

  claim every index, at in crossings { mark_at(at, sample, marks) == new_marks[index] }
  claim every at: Crossing {
    crossings.has(at) or mark_at(at, sample, marks) == mark_at(at, sample, old marks)
  }

  for index, at in crossings { marks[sample.index_of(at)] = new_marks[index] }
}

// A crossing that's outside the sample has no mark.
pub spec fn mark_at(at: Crossing, sample: Sample, marks: [Mark]) -> Mark? {
  if sample.has(at) { marks.get(at.y * sample.width + at.x) } else { none }
}

// The scanner gave this answer about a crossing and another of its cell.
spec fn was_told_in_cell(answer: Likeness, at: Crossing, repeat: Repeat, slips: [Slip]) -> Bool {
  any ask(first, second) returned said {
    said == answer
      and first == at
      and true_cell(second, repeat, slips) == true_cell(at, repeat, slips)
  }
}

// The scanner's answers bear out a crossing's mark. `is_known` says if its cell has a majority.
spec fn is_grounded_at(
  at: Crossing,
  mark: Mark?,
  is_known: Bool,
  repeat: Repeat,
  slips: [Slip],
) -> Bool {
  was_alike = was_told_in_cell(:alike, at, repeat, slips)
  was_different = was_told_in_cell(:different, at, repeat, slips)
  is_borne_out(at, mark, is_known, was_alike, was_different)
}

pub spec fn is_borne_out(
  at: Crossing,
  mark: Mark?,
  is_known: Bool,
  was_alike: Bool,
  was_different: Bool,
) -> Bool {
  match mark {
    some(:matches) => is_known and was_alike
    some(:departs) => is_known and was_different
    some(:disputed) => not is_known and (was_alike or was_different)
    some(:unclear) => not is_known or was_undecided(at)
    none => false
  }
}

pub spec fn Survey.is_grounded(self) -> Bool {
  every at: Crossing {
    if @sample.has(at) {
      is_known = not @witnesses[true_cell(at, @repeat, @slips)].is_empty()
      is_grounded_at(at, mark_at(at, @sample, @marks), is_known, @repeat, @slips)
    }
  }
}

pub fn Survey.cell_of(self, at: Crossing) -> Size { slipped_cell(at, @repeat, @slips) }

pub fn Survey.tally(self) -> Tally { tally_of(@marks) }

pub fn tally_of(marks: [Mark]) -> Tally {
  Tally {
    matches: marks.count(mark => mark is :matches),
    departs: marks.count(mark => mark is :departs),
    unclear: marks.count(mark => mark is :unclear),
    disputed: marks.count(mark => mark is :disputed),
  }
}

// The matches, less a thread for each slip, are at least the threshold's share of all the crossings
// that aren't unclear.
pub spec fn meets_threshold(marks: [Mark], slips: [Slip], sample: Sample, threshold: Int) -> Bool {
  score = marks.count(mark => mark is :matches)
    - slips.sum(slip => Int(if slip.direction is :weft { sample.width } else { sample.height }))
  score > 0 and 1000 * score >= threshold * marks.count(mark => mark is not :unclear)
}

pub fn Survey.score(self) -> Int {
  @marks.count(mark => mark is :matches) - charge(@slips, @sample)
}

// Returns the score in thousandths of the clear crossings, rounded down, or none if none is clear.
pub fn Survey.agreement(self) -> Int? {
  clear = @marks.count(mark => mark is not :unclear)
  if clear == 0 { return none }
  Int(1000 * i128(@score()) / clear)
}

// Returns the crossings that aren't unclear, in thousandths of them all, rounded down.
pub fn Survey.clear_per_mille(self) -> Int {
  Int(1000 * i128(@marks.count(mark => mark is not :unclear)) / @sample.crossing_count())
}

// Returns how many more of each cell's crossings match than depart.
pub fn Survey.leads(self) -> List<Int> {
  var leads = List.filled(@repeat.cell_count(), 0)
  (right, down) = (offsets(:warp, @slips, @sample), offsets(:weft, @slips, @sample))
  for index, mark in @marks {
    at = @sample.crossing_at(index)
    leads[@repeat.cell_at(at.x + right[at.x], at.y + down[at.y])] += Int(mark is :matches)
      - Int(mark is :departs)
  }

  leads
}

// A unit that's mostly unknown can agree with a few clear crossings by chance.
pub fn Survey.is_mostly_known(self) -> Bool {
  2 * @witnesses.count(majority => not majority.is_empty()) > @witnesses.size
}

pub spec fn Survey.meets_rules(self, threshold: Threshold) -> Bool {
  leave_room(@slips, @repeat, @sample)
    and meets_threshold(@marks, @slips, @sample, threshold)
    and @is_mostly_known()
}

pub fn Survey.is_acceptable(self, threshold: Threshold) -> Bool {
  claim result == @meets_rules(threshold)

  agreement = @agreement() else return false
  leave_room(@slips, @repeat, @sample) and agreement >= threshold and @is_mostly_known()
}

// Lists the crossings that count against the agreement.
pub fn Survey.misfits(self) -> List<Crossing> {
  claim @sample.has_all(result)

  var crossings = List<Crossing>()
  for index, mark in @marks {
    if mark is :departs | :disputed { crossings.push(@sample.crossing_at(index)) }
  }

  crossings
}

// Lists the misfits of the cells that are at least half as bad as the worst. A repeat that's
// slightly off piles them up at the pattern's edges, while real faults are spread among the cells.
// A stained thread piles them up too, so the worst is found without the faultiest end and pick.
pub fn Survey.worst_misfits(self) -> List<Crossing> {
  claim @sample.has_all(result)

  misfits = @misfits()
  (end, pick) = (@faultiest(:warp, misfits), @faultiest(:weft, misfits))
  worst = @weigh_by_cell(misfits.filter(at => not at.is_on(end) and not at.is_on(pick))).max()
    else panic("a unit has at least one cell")
  weights = @weigh_by_cell(misfits)
  misfits.filter(at => 2 * weights[@cell_of(at)] >= worst)
}

// A disputed crossing weighs half as much as a departure, since half of its cell may be sound.
// Otherwise a few tied cells would hide all the others.
fn Survey.weigh_by_cell(self, misfits: [Crossing]) -> List<Int> {
  var weights = List.filled(@repeat.cell_count(), 0)
  for at in misfits {
    weights[@cell_of(at)] += if @marks[@sample.index_of(at)] is :departs { 2 } else { 1 }
  }

  weights
}

fn Survey.faultiest(self, direction: Direction, misfits: [Crossing]) -> Thread {
  var counts = List.filled(@sample.thread_count(direction), 0)
  for at in misfits { counts[at.thread(direction).index] += 1 }
  Thread { direction, index: counts.find_max_by(count => count) else panic("there's a thread") }
}
