// Finds the smallest repeating unit of a woven sample, and the places that break the pattern.

import ./core/faults { Faults, RunSize, is_true_run }
import ./core/majority { Mark }
import ./core/margins { Margins, crossings_keep_their_cells, slips_keep_their_room }
import ./core/repeat { Repeat, move_is_undone }
import ./core/sample { Crossing, Sample }
import ./core/scanner { Compare, Likeness, Stopped, ask }
import ./core/search { NoRepeat }
import ./core/slips { Slip, fits_between, true_cell }
import ./core/survey { Survey, Tally, Threshold, is_borne_out, mark_at, meets_threshold, tally_of }
import ./core/unit { Cell, describes, has_examples_of, has_look_before }
import ./core/slip_search

pub type PerMille = Int where 0 <= it <= 1000

pub data Options {
  // How many of each thousand clear crossings have to match the unit.
  min_agreement_per_mille: Threshold = 950,
  // The fewest departures along one thread that make a run.
  min_run: RunSize = 3,
  // The most matching crossings between two departures of a run. A missing thread only shows where
  // it should have been on top, so its run has gaps as long as the weave's floats.
  max_gap: Size = 4,
  // How many of each thousand crossings inside the margins have to match, depart or be disputed.
  min_clear_per_mille: PerMille = 500,
  // Whether to look for threads that were left out or doubled.
  find_slips: Bool = true,
  // The threads to leave out at each edge, such as selvedges. They have to leave some of the
  // sample.
  margins: Margins = Margins {},
}

pub data Report {
  repeat: Repeat,
  // The unit's cells, row by row. One that has no majority is none.
  unit: List<Cell?>,
  faults: Faults,
  // How each crossing of the sample compares with the unit, row by row.
  marks: List<Mark>,
  tally: Tally,
  // The warp's come first, and each direction's are in order of thread.
  slips: List<Slip>,
}

spec fn Report.cell_of(self, at: Crossing) -> Int { true_cell(at, @repeat, @slips) }

// Returns the cell of a crossing whose position is the body's.
spec fn Report.placed_cell(self, at: Crossing, margins: Margins) -> Int {
  margins.placed_cell(at, @repeat, @slips)
}

// The scanner gave this answer about one of the body's crossings and another of its cell.
spec fn Report.was_told(self, answer: Likeness, at: Crossing, margins: Margins) -> Bool {
  any ask(first, second) returned said {
    said == answer and first == at and @placed_cell(second, margins) == @placed_cell(at, margins)
  }
}

// Says whether one cell comes before another in a unit that begins at the body's corner.
spec fn Report.is_before(self, cell: Size, other: Size, margins: Margins) -> Bool {
  margins.body_cell(cell, @repeat) < margins.body_cell(other, @repeat)
}

spec fn Report.has_look_before(self, index: Size, look: Int, margins: Margins) -> Bool {
  any earlier, cell in @unit { @is_before(earlier, index, margins) and cell?.look == look }
}

export fn default_options() -> Options { Options {} }

// Finds the sample's repeat and its faults. `compare` says whether two crossings look alike. It's
// called on this thread, with two different crossings inside the margins, and may fail to stop the
// work. Every position is the whole sample's. It uses no clock or outside randomness, so the same
// answers always give the same report.
export fn analyze(sample: Sample, options: Options, compare: Compare) -> Report
    fails NoRepeat | Stopped uses nothing {
  require options.margins.leave_a_body(sample)

  // `ask` takes the body's positions, and the scanner gets them once they've been placed.
  spec edges = options.margins
  spec inside = edges.body_of(sample)

  // The scanner is never asked about a place that's in a margin, or outside its images.
  claim before ask(first, second) {
    edges.enclose(edges.place(first), sample) and edges.enclose(edges.place(second), sample)
  }

  // A crossing in a margin is unclear, so it's neither listed as a fault nor a cell's example.
  claim if succeeds {
    every at: Crossing {
      if sample.has(at) and not edges.enclose(at, sample) {
        mark_at(at, sample, result.marks) is some(:unclear)
      }
    }
  }

  // The repeat fits twice in each direction of the body, with no slip between.
  claim if succeeds {
    2 * result.repeat.width <= inside.width
      and 2 * result.repeat.height <= inside.height
      and fits_between(result.slips, result.repeat, inside, edges.left, edges.top)
  }

  // It meets the threshold, over the whole sample, with a thread of the body charged for each slip.
  claim if succeeds {
    result.marks.size == sample.width * sample.height
      and meets_threshold(result.marks, result.slips, inside, options.min_agreement_per_mille)
  }

  claim if succeeds and not options.find_slips { result.slips.is_empty() }

  // At least as much of the body is clear as the caller asked for.
  claim if succeeds {
    1000 * result.marks.count(mark => mark is not :unclear)
      >= options.min_clear_per_mille * inside.width * inside.height
  }

  // The unit has every cell that a crossing can map to, and over half of them are known.
  claim if succeeds {
    result.unit.size == result.repeat.width * result.repeat.height
      and 2 * result.unit.count(cell => cell is not none) > result.unit.size
  }

  // A crossing matches or departs only if the scanner clearly said so of it and another of its
  // cell.
  claim if succeeds {
    every at: Crossing {
      if inside.has(at) {
        is_borne_out(
          at,
          mark_at(edges.place(at), sample, result.marks),
          is_known: result.unit[result.cell_of(edges.place(at))] is not none,
          was_alike: result.was_told(:alike, at, edges),
          was_different: result.was_told(:different, at, edges),
        )
      }
    }
  }

  // Each crossing that departs is listed as a fault once, and no other is.
  claim if succeeds {
    every at: Crossing {
      result.faults.times_listed(at) == Int(mark_at(at, sample, result.marks) is some(:departs))
    }
  }

  // A run is on one thread, and is as long as the caller asked.
  claim if succeeds {
    every run in result.faults.runs {
      is_true_run(run, sample, result.marks) and run.crossings.size >= options.min_run
    }
  }

  // The tally counts each crossing under its mark.
  claim if succeeds {
    result.tally.matches == result.marks.count(mark => mark is :matches)
      and result.tally.departs == result.marks.count(mark => mark is :departs)
      and result.tally.unclear == result.marks.count(mark => mark is :unclear)
      and result.tally.disputed == result.marks.count(mark => mark is :disputed)
  }

  // A cell's example is one of its own crossings, and matches it.
  claim if succeeds {
    every index, cell in result.unit {
      if cell is some(known) {
        result.cell_of(known.example) == index
          and mark_at(known.example, sample, result.marks) is some(:matches)
      }
    }
  }

  // A cell shares a look only if one of its crossings was found alike to an earlier cell's. Here
  // the cells are in order from the body's corner.
  claim if succeeds {
    every index, cell in result.unit {
      if cell is some(known) and result.has_look_before(index, known.look, edges) {
        any ask(first, second) returned :alike {
          earlier = result.placed_cell(second, edges)
          result.placed_cell(first, edges) == index
            and result.is_before(earlier, index, edges)
            and result.unit[earlier]?.look == known.look
        }
      }
    }
  }

  margins = options.margins
  (found, described) =
    find_repeat(margins.body_of(sample), options, (a, b) => margins.relay(a, b, compare))
  if found.clear_per_mille() < options.min_clear_per_mille { fail NoRepeat.too_unclear }

  cells = described else unit_of(found, (a, b) => margins.relay(a, b, compare))
  prove every index, cell in cells {
    if cell is some(known) and has_look_before(index, known.look, cells) {
      any ask(first, second) returned :alike {
        earlier = true_cell(second, found.repeat, found.slips)
        true_cell(first, found.repeat, found.slips) == index
          and earlier < index
          and cells[earlier]?.look == known.look
      }
    }
  }

  report_of(found, cells, sample, options)
}

// Places the body's survey and unit in the whole sample.
fn report_of(found: Survey, cells: [Cell?], sample: Sample, options: Options) -> Report {
  proved require options.margins.leave_a_body(sample)
    and found.sample == options.margins.body_of(sample)
  proved require fits_between(found.slips, found.repeat, found.sample, 0, 0)
  proved require cells.size == found.witnesses.size and has_examples_of(cells, found.witnesses)

  spec edges = options.margins

  claim result.repeat == found.repeat and result.unit.size == cells.size
  claim fits_between(result.slips, found.repeat, found.sample, edges.left, edges.top)

  // Each of the body's crossings goes with its cell, and keeps its mark.
  claim every at: Crossing {
    cell = true_cell(at, found.repeat, found.slips)
    result.placed_cell(at, edges) == found.repeat.exact_move(cell, edges.left, edges.top)
      and edges.body_cell(result.placed_cell(at, edges), found.repeat) == cell
  }

  claim every at: Crossing {
    if found.sample.has(at) {
      mark_at(edges.place(at), sample, result.marks) == mark_at(at, found.sample, found.marks)
        and (result.unit[result.cell_of(edges.place(at))] is none)
          == found.witnesses[true_cell(at, found.repeat, found.slips)].is_empty()
    }
  }

  claim every index, cell in result.unit {
    if cell is some(known) {
      result.cell_of(known.example) == index
        and mark_at(known.example, sample, result.marks) is some(:matches)
    }
  }

  // The cells that share a look are those that did in the body's unit.
  claim every index, cell in result.unit {
    from = edges.body_cell(index, found.repeat)
    if cell is some(known) and result.has_look_before(index, known.look, edges) {
      cells[from] is some(first) and has_look_before(from, first.look, cells)
    }
  }

  claim every index, cell in result.unit {
    every at: Crossing {
      (from, other) =
        (edges.body_cell(index, found.repeat), true_cell(at, found.repeat, found.slips))
      (result.placed_cell(at, edges) == index) == (other == from)
        and (result.unit[result.placed_cell(at, edges)]?.look == cell?.look)
          == (cells[other]?.look == cells[from]?.look)
    }
  }

  margins = options.margins
  marks = margins.place_marks(found.marks, sample)
  slips = margins.place_slips(found.slips)
  placed = margins.place_unit(cells, found.repeat)
  prove every cell in 0..cells.size {
    found.repeat.exact_move(margins.body_cell(cell, found.repeat), margins.left, margins.top)
      == cell
  } by {
    move_is_undone(found.repeat, cell, -margins.left, -margins.top)
  }

  proof slips_keep_their_room(margins, found.repeat, slips, found.slips, sample)
  prove every at: Crossing {
    cell = true_cell(at, found.repeat, found.slips)
    margins.placed_cell(at, found.repeat, slips)
        == found.repeat.exact_move(cell, margins.left, margins.top)
      and margins.body_cell(margins.placed_cell(at, found.repeat, slips), found.repeat) == cell
  } by {
    crossings_keep_their_cells(margins, found.repeat, slips, found.slips, at)
  }

  prove every at: Crossing {
    if found.sample.has(at) {
      true_cell(margins.place(at), found.repeat, slips)
        == margins.placed_cell(at, found.repeat, slips)
    }
  }

  prove every index, cell in placed {
    if cell is some(known) {
      true_cell(known.example, found.repeat, slips) == index
        and mark_at(known.example, sample, marks) is some(:matches)
    }
  } by {
    spec from = margins.body_cell(index, found.repeat)
    if cell is some(known) and cells[from] is some(first) {
      prove found.witnesses[from].has(first.example)
      prove true_cell(first.example, found.repeat, found.slips) == from
        and mark_at(first.example, found.sample, found.marks) is some(:matches)
    }
  }

  Report {
    repeat: found.repeat,
    unit: placed,
    faults: faults.group(sample, marks, options.min_run, options.max_gap),
    tally: tally_of(marks),
    marks,
    slips,
  }
}

// Returns the chosen repeat's survey, and its unit if that had to be described along the way.
fn find_repeat(sample: Sample, options: Options, compare: Compare) -> (Survey, List<Cell?>?) {
  claim before ask(first, second) { sample.has(first) and sample.has(second) }
  claim if succeeds {
    result.0.sample == sample and result.0.meets_rules(options.min_agreement_per_mille)
  }

  claim if succeeds { result.0.is_grounded() }
  claim if succeeds and not options.find_slips { result.0.slips.is_empty() }
  claim if succeeds and result.1 is some(cells) { describes(cells, result.0.witnesses) }

  threshold = options.min_agreement_per_mille
  plain = search.smallest_repeat(sample, threshold, compare) catch NoRepeat(refusal) {
    if not options.find_slips { fail refusal }
    slipped = slip_search.overturn(refusal, sample, threshold, compare) else fail refusal
    return (slipped, none)
  }

  if not options.find_slips { return (plain.survey, none) }
  cells = unit_of(plain.survey, compare)
  match slip_search.improve_on(plain, cells, threshold, compare) {
    some(slipped) => (slipped, none)
    none => (plain.survey, cells)
  }
}

fn unit_of(survey: Survey, compare: Compare) -> List<Cell?> {
  unit.describe(survey.witnesses, compare, is_flawless: not survey.marks.has(:departs))
}
