// Verifies a repeat against every crossing of the sample, and decides whether to accept it.

import ./majority { Mark, vote }
import ./repeat { Repeat }
import ./sample { Crossing, Sample }
import ./scanner { Compare, Likeness, ask, was_undecided }

// A share of the clear crossings, in thousandths. A unit that's built by majority needs over half.
pub type Threshold = Int where 500 < it <= 1000

// How many crossings have each mark.
pub data Tally { matches: Size, departs: Size, unclear: Size, disputed: Size }

// `witnesses` has those of each cell's majority, and `marks` has each crossing's, row by row.
pub type Survey {
  pub readonly sample: Sample,
  pub readonly repeat: Repeat,
  pub readonly witnesses: List<List<Crossing>>,
  pub readonly marks: List<Mark>,
}
  claim @witnesses.size == @repeat.width * @repeat.height
  claim @marks.size == @sample.width * @sample.height
  // A cell's witnesses are crossings of that cell which match it.
  claim every cell, majority in @witnesses {
    every at in majority {
      @repeat.is_in_cell(at, cell, @sample) and mark_at(at, @sample, @marks) is some(:matches)
    }
  }

pub fn Survey.new(sample: Sample, repeat: Repeat, compare: Compare) -> Survey {
  claim before ask(first, second) { sample.has(first) and sample.has(second) }
  claim if succeeds { result.sample == sample and result.is_grounded() }

  var witnesses = List<List<Crossing>>()
  var marks = List.filled(sample.crossing_count(), Mark.unclear)
  for cell in 0..repeat.cell_count() {
    invariant witnesses.size == cell and marks.size == sample.width * sample.height
    invariant every at: Crossing {
      if sample.has(at) and repeat.cell_of(at) < cell {
        is_grounded_at(
          at,
          mark_at(at, sample, marks),
          not witnesses[repeat.cell_of(at)].is_empty(),
          repeat,
        )
      }
    }

    crossings = repeat.crossings_of(cell, sample)
    outcome = vote(crossings, compare)
    set_marks(edit marks, sample, crossings, outcome.marks)
    witnesses.push(outcome.witnesses)
  }

  Survey { sample, repeat, witnesses, marks }
}

// Puts each crossing's mark in its place in the sample's list.
fn set_marks(edit marks: [Mark], sample: Sample, crossings: [Crossing], new_marks: [Mark]) {
  proved require marks.size == sample.width * sample.height and new_marks.size == crossings.size
  proved require every at in crossings { sample.has(at) and crossings.count_of(at) == 1 }

  claim every index, at in crossings { mark_at(at, sample, marks) == new_marks[index] }
  claim every at: Crossing {
    crossings.has(at) or mark_at(at, sample, marks) == mark_at(at, sample, old marks)
  }

  for index, at in crossings { marks[sample.index_of(at)] = new_marks[index] }
}

// A crossing that's outside the sample has no mark.
pub spec fn mark_at(at: Crossing, sample: Sample, marks: [Mark]) -> Mark? {
  if sample.has(at) { marks.get(at.y * sample.width + at.x) } else { none }
}

// The scanner gave this answer about a crossing and another of its cell.
spec fn was_told_in_cell(answer: Likeness, at: Crossing, repeat: Repeat) -> Bool {
  any ask(first, second) returned said {
    said == answer and first == at and repeat.cell_of(second) == repeat.cell_of(at)
  }
}

// The scanner's answers bear out a crossing's mark. `is_known` says if its cell has a majority.
pub spec fn is_grounded_at(at: Crossing, mark: Mark?, is_known: Bool, repeat: Repeat) -> Bool {
  was_alike = was_told_in_cell(:alike, at, repeat)
  was_different = was_told_in_cell(:different, at, repeat)
  match mark {
    some(:matches) => is_known and was_alike
    some(:departs) => is_known and was_different
    some(:disputed) => not is_known and (was_alike or was_different)
    some(:unclear) => not is_known or was_undecided(at)
    none => false
  }
}

pub spec fn Survey.is_grounded(self) -> Bool {
  every at: Crossing {
    if @sample.has(at) {
      is_known = not @witnesses[@repeat.cell_of(at)].is_empty()
      is_grounded_at(at, mark_at(at, @sample, @marks), is_known, @repeat)
    }
  }
}

pub fn Survey.tally(self) -> Tally {
  Tally {
    matches: @marks.count(mark => mark is :matches),
    departs: @marks.count(mark => mark is :departs),
    unclear: @marks.count(mark => mark is :unclear),
    disputed: @marks.count(mark => mark is :disputed),
  }
}

// Some crossings match, and they're at least the threshold's share of all that aren't unclear.
pub spec fn meets_threshold(marks: [Mark], threshold: Int) -> Bool {
  matches = marks.count(mark => mark is :matches)
  matches > 0 and 1000 * matches >= threshold * marks.count(mark => mark is not :unclear)
}

// Returns the thousandths of the clear crossings that match, rounded down, or none if none is
// clear.
pub fn Survey.agreement(self) -> Int? {
  clear = @marks.count(mark => mark is not :unclear)
  if clear == 0 { return none }
  Int(1000 * i128(@marks.count(mark => mark is :matches)) / clear)
}

// Returns the thousandths of all the crossings that aren't unclear, rounded down.
pub fn Survey.clear_per_mille(self) -> Int {
  Int(1000 * i128(@marks.count(mark => mark is not :unclear)) / @marks.size)
}

// Returns how many more of each cell's crossings match than depart.
pub fn Survey.leads(self) -> List<Int> {
  var leads = List.filled(@repeat.cell_count(), 0)
  for index, mark in @marks {
    leads[@repeat.cell_of(@sample.crossing_at(index))] += Int(mark is :matches)
      - Int(mark is :departs)
  }

  leads
}

// A unit that's mostly unknown can agree with a few clear crossings by chance.
pub fn Survey.is_mostly_known(self) -> Bool {
  2 * @witnesses.count(majority => not majority.is_empty()) > @witnesses.size
}

pub fn Survey.is_acceptable(self, threshold: Threshold) -> Bool {
  claim result
    == (2 * @repeat.width <= @sample.width
      and 2 * @repeat.height <= @sample.height
      and meets_threshold(@marks, threshold)
      and @is_mostly_known())

  agreement = @agreement() else return false
  @repeat.fits_twice_in(@sample) and agreement >= threshold and @is_mostly_known()
}

// Lists the crossings that count against the agreement.
pub fn Survey.misfits(self) -> List<Crossing> {
  claim @sample.has_all(result)

  var crossings = List<Crossing>()
  for index, mark in @marks {
    if mark is :departs | :disputed { crossings.push(@sample.crossing_at(index)) }
  }

  crossings
}

// Lists the misfits of the cells that have at least half as many as the worst. A repeat that's
// slightly off piles them up at the pattern's edges, while real faults are spread among the cells.
pub fn Survey.worst_misfits(self) -> List<Crossing> {
  claim @sample.has_all(result)

  misfits = @misfits()
  var counts = List.filled(@repeat.cell_count(), 0)
  for at in misfits { counts[@repeat.cell_of(at)] += 1 }
  worst = counts.max() else panic("a unit has at least one cell")
  misfits.filter(at => 2 * counts[@repeat.cell_of(at)] >= worst)
}
