// Finds the smallest repeating unit of a woven sample, and the places that break the pattern.

import ./core/faults { Faults, RunSize, is_true_run }
import ./core/majority { Mark }
import ./core/margins { Margins }
import ./core/repeat { Repeat }
import ./core/sample { Crossing, Sample }
import ./core/scanner { Compare, Likeness, Stopped, ask }
import ./core/search { NoRepeat }
import ./core/slips { Slip, fits_between, true_cell }
import ./core/survey { Survey, Tally, Threshold, is_borne_out, mark_at, meets_threshold, tally_of }
import ./core/unit { Cell, describes }
import ./core/slip_search

pub type PerMille = Int where 0 <= it <= 1000

pub data Options {
  // How many of each thousand clear crossings have to match the unit.
  min_agreement_per_mille: Threshold = 950,
  // The fewest departures along one thread that make a run.
  min_run: RunSize = 3,
  // The most matching crossings between two departures of a run. A missing thread only shows where
  // it should have been on top, so its run has gaps as long as the weave's floats.
  max_gap: Size = 4,
  // How many of each thousand crossings of the sample have to match, depart or be disputed. Those
  // in the margins count as unclear.
  min_clear_per_mille: PerMille = 500,
  // Whether to look for threads that were left out or doubled.
  find_slips: Bool = true,
  // The threads to leave out at each edge, such as selvedges. They have to leave some of the
  // sample.
  margins: Margins = Margins {},
}

pub data Report {
  repeat: Repeat,
  // The unit's cells, row by row. One that has no majority is none.
  unit: List<Cell?>,
  faults: Faults,
  // How each crossing of the sample compares with the unit, row by row.
  marks: List<Mark>,
  tally: Tally,
  // The warp's come first, and each direction's are in order of thread.
  slips: List<Slip>,
}

spec fn Report.cell_of(self, at: Crossing) -> Int { true_cell(at, @repeat, @slips) }

// The scanner gave this answer about one of the body's crossings and another of its cell.
spec fn Report.was_told(self, answer: Likeness, at: Crossing, margins: Margins) -> Bool {
  any ask(first, second) returned said {
    said == answer
      and first == at
      and @cell_of(margins.place(second)) == @cell_of(margins.place(at))
  }
}

// Says whether one cell comes before another in a unit that begins at the body's corner.
spec fn Report.is_before(self, cell: Size, other: Size, margins: Margins) -> Bool {
  @repeat.moved_cell(cell, -margins.left, -margins.top)
    < @repeat.moved_cell(other, -margins.left, -margins.top)
}

spec fn Report.has_look_before(self, index: Size, look: Int, margins: Margins) -> Bool {
  any earlier, cell in @unit { @is_before(earlier, index, margins) and cell?.look == look }
}

export fn default_options() -> Options { Options {} }

// Finds the sample's repeat and its faults. `compare` says whether two crossings look alike. It's
// called on this thread, with two different crossings inside the margins, and may fail to stop the
// work. Every position is the whole sample's. It uses no clock or outside randomness, so the same
// answers always give the same report.
export fn analyze(sample: Sample, options: Options, compare: Compare) -> Report
    fails NoRepeat | Stopped uses nothing {
  require options.margins.leave_a_body(sample)

  // `ask` takes the body's positions, and the scanner gets them once they've been placed.
  spec edges = options.margins
  spec inside = edges.body_of(sample)

  // The scanner is never asked about a place that's in a margin, or outside its images.
  claim before ask(first, second) {
    edges.enclose(edges.place(first), sample) and edges.enclose(edges.place(second), sample)
  }

  // A crossing in a margin is unclear, so it's neither listed as a fault nor a cell's example.
  claim if succeeds {
    every at: Crossing {
      if sample.has(at) and not edges.enclose(at, sample) {
        mark_at(at, sample, result.marks) is some(:unclear)
      }
    }
  }

  // The repeat fits twice in each direction of the body, with no slip between.
  claim if succeeds {
    2 * result.repeat.width <= inside.width
      and 2 * result.repeat.height <= inside.height
      and fits_between(result.slips, result.repeat, inside, edges.left, edges.top)
  }

  // It meets the threshold, over the whole sample, with a thread of the body charged for each slip.
  claim if succeeds {
    result.marks.size == sample.width * sample.height
      and meets_threshold(result.marks, result.slips, inside, options.min_agreement_per_mille)
  }

  claim if succeeds and not options.find_slips { result.slips.is_empty() }

  // At least as much of the sample is clear as the caller asked for.
  claim if succeeds {
    1000 * result.marks.count(mark => mark is not :unclear)
      >= options.min_clear_per_mille * sample.width * sample.height
  }

  // The unit has every cell that a crossing can map to, and over half of them are known.
  claim if succeeds {
    result.unit.size == result.repeat.width * result.repeat.height
      and 2 * result.unit.count(cell => cell is not none) > result.unit.size
  }

  // A crossing matches or departs only if the scanner clearly said so of it and another of its
  // cell.
  claim if succeeds {
    every at: Crossing {
      if inside.has(at) {
        is_borne_out(
          at,
          mark_at(edges.place(at), sample, result.marks),
          is_known: result.unit[result.cell_of(edges.place(at))] is not none,
          was_alike: result.was_told(:alike, at, edges),
          was_different: result.was_told(:different, at, edges),
        )
      }
    }
  }

  // Each crossing that departs is listed as a fault once, and no other is.
  claim if succeeds {
    every at: Crossing {
      result.faults.times_listed(at) == Int(mark_at(at, sample, result.marks) is some(:departs))
    }
  }

  // A run is on one thread, and is as long as the caller asked.
  claim if succeeds {
    every run in result.faults.runs {
      is_true_run(run, sample, result.marks) and run.crossings.size >= options.min_run
    }
  }

  // The tally counts each crossing under its mark.
  claim if succeeds {
    result.tally.matches == result.marks.count(mark => mark is :matches)
      and result.tally.departs == result.marks.count(mark => mark is :departs)
      and result.tally.unclear == result.marks.count(mark => mark is :unclear)
      and result.tally.disputed == result.marks.count(mark => mark is :disputed)
  }

  // A cell's example is one of its own crossings, and matches it.
  claim if succeeds {
    every index, cell in result.unit {
      if cell is some(known) {
        result.cell_of(known.example) == index
          and mark_at(known.example, sample, result.marks) is some(:matches)
      }
    }
  }

  // A cell shares a look only if one of its crossings was found alike to an earlier cell's. Here
  // the cells are in order from the body's corner.
  claim if succeeds {
    every index, cell in result.unit {
      if cell is some(known) and result.has_look_before(index, known.look, edges) {
        any ask(first, second) returned :alike {
          earlier = result.cell_of(edges.place(second))
          result.cell_of(edges.place(first)) == index
            and result.is_before(earlier, index, edges)
            and result.unit[earlier]?.look == known.look
        }
      }
    }
  }

  margins = options.margins
  (found, described) =
    find_repeat(margins.body_of(sample), options, (a, b) => margins.relay(a, b, compare))
  if found.clear_per_mille(sample) < options.min_clear_per_mille { fail NoRepeat.too_unclear }

  cells = described else unit_of(found, (a, b) => margins.relay(a, b, compare))
  marks = margins.place_marks(found.marks, sample)
  Report {
    repeat: found.repeat,
    unit: margins.place_unit(cells, found.repeat),
    faults: faults.group(sample, marks, options.min_run, options.max_gap),
    tally: tally_of(marks),
    marks,
    slips: margins.place_slips(found.slips),
  }
}

// Returns the chosen repeat's survey, and its unit if that had to be described along the way.
fn find_repeat(sample: Sample, options: Options, compare: Compare) -> (Survey, List<Cell?>?) {
  claim before ask(first, second) { sample.has(first) and sample.has(second) }
  claim if succeeds {
    result.0.sample == sample and result.0.meets_rules(options.min_agreement_per_mille)
  }

  claim if succeeds { result.0.is_grounded() }
  claim if succeeds and not options.find_slips { result.0.slips.is_empty() }
  claim if succeeds and result.1 is some(cells) { describes(cells, result.0.witnesses) }

  threshold = options.min_agreement_per_mille
  plain = search.smallest_repeat(sample, threshold, compare) catch NoRepeat(refusal) {
    if not options.find_slips { fail refusal }
    slipped = slip_search.overturn(refusal, sample, threshold, compare) else fail refusal
    return (slipped, none)
  }

  if not options.find_slips { return (plain.survey, none) }
  cells = unit_of(plain.survey, compare)
  match slip_search.improve_on(plain, cells, threshold, compare) {
    some(slipped) => (slipped, none)
    none => (plain.survey, cells)
  }
}

fn unit_of(survey: Survey, compare: Compare) -> List<Cell?> {
  unit.describe(survey.witnesses, compare, is_flawless: not survey.marks.has(:departs))
}
