// Finds the smallest repeating unit of a woven sample, and the places that break the pattern.

import ./core/faults { Faults, RunSize, is_true_run }
import ./core/majority { Mark }
import ./core/repeat { Repeat }
import ./core/sample { Crossing, Sample }
import ./core/scanner { Compare, Stopped, ask }
import ./core/search { NoRepeat }
import ./core/slips { Slip, fits_between, true_cell }
import ./core/survey { Survey, Tally, Threshold, is_grounded_at, mark_at, meets_threshold }
import ./core/unit { Cell, describes, has_look_before }
import ./core/slip_search

pub type PerMille = Int where 0 <= it <= 1000

pub data Options {
  // How many of each thousand clear crossings have to match the unit.
  min_agreement_per_mille: Threshold = 950,
  // The fewest departures along one thread that make a run.
  min_run: RunSize = 3,
  // The most matching crossings between two departures of a run. A missing thread only shows where
  // it should have been on top, so its run has gaps as long as the weave's floats.
  max_gap: Size = 4,
  // How many of each thousand crossings of the sample have to match, depart or be disputed.
  min_clear_per_mille: PerMille = 500,
  // Whether to look for threads that were left out or doubled.
  find_slips: Bool = true,
}

pub data Report {
  repeat: Repeat,
  // The unit's cells, row by row. One that has no majority is none.
  unit: List<Cell?>,
  faults: Faults,
  // How each crossing of the sample compares with the unit, row by row.
  marks: List<Mark>,
  tally: Tally,
  // The warp's come first, and each direction's are in order of thread.
  slips: List<Slip>,
}

spec fn Report.cell_of(self, at: Crossing) -> Int { true_cell(at, @repeat, @slips) }

export fn default_options() -> Options { Options {} }

// Finds the sample's repeat and its faults. `compare` says whether two crossings look alike. It's
// called on this thread, with two different crossings of the sample, and may fail to stop the work.
// It uses no clock or outside randomness, so the same answers always give the same report.
export fn analyze(sample: Sample, options: Options, compare: Compare) -> Report
    fails NoRepeat | Stopped uses nothing {
  // The scanner is never asked about a place that's outside its images.
  claim before ask(first, second) { sample.has(first) and sample.has(second) }

  // The repeat fits twice in each direction, with no slip between.
  claim if succeeds {
    2 * result.repeat.width <= sample.width
      and 2 * result.repeat.height <= sample.height
      and fits_between(result.slips, result.repeat, sample)
  }

  // It meets the threshold, over the whole sample, with its slips charged.
  claim if succeeds {
    result.marks.size == sample.width * sample.height
      and meets_threshold(result.marks, result.slips, sample, options.min_agreement_per_mille)
  }

  claim if succeeds and not options.find_slips { result.slips.is_empty() }

  // At least as much of the sample is clear as the caller asked for.
  claim if succeeds {
    1000 * result.marks.count(mark => mark is not :unclear)
      >= options.min_clear_per_mille * sample.width * sample.height
  }

  // The unit has every cell that a crossing can map to, and over half of them are known.
  claim if succeeds {
    result.unit.size == result.repeat.width * result.repeat.height
      and 2 * result.unit.count(cell => cell is not none) > result.unit.size
  }

  // A crossing matches or departs only if the scanner clearly said so of it and another of its
  // cell.
  claim if succeeds {
    every at: Crossing {
      if sample.has(at) {
        is_known = result.unit[result.cell_of(at)] is not none
        is_grounded_at(at, mark_at(at, sample, result.marks), is_known, result.repeat, result.slips)
      }
    }
  }

  // Each crossing that departs is listed as a fault once, and no other is.
  claim if succeeds {
    every at: Crossing {
      result.faults.times_listed(at) == Int(mark_at(at, sample, result.marks) is some(:departs))
    }
  }

  // A run is on one thread, and is as long as the caller asked.
  claim if succeeds {
    every run in result.faults.runs {
      is_true_run(run, sample, result.marks) and run.crossings.size >= options.min_run
    }
  }

  // The tally counts each crossing under its mark.
  claim if succeeds {
    result.tally.matches == result.marks.count(mark => mark is :matches)
      and result.tally.departs == result.marks.count(mark => mark is :departs)
      and result.tally.unclear == result.marks.count(mark => mark is :unclear)
      and result.tally.disputed == result.marks.count(mark => mark is :disputed)
  }

  // A cell's example is one of its own crossings, and matches it.
  claim if succeeds {
    every index, cell in result.unit {
      if cell is some(known) {
        result.cell_of(known.example) == index
          and mark_at(known.example, sample, result.marks) is some(:matches)
      }
    }
  }

  // A cell shares a look only if one of its crossings was found alike to an earlier cell's.
  claim if succeeds {
    every index, cell in result.unit {
      if cell is some(known) and has_look_before(index, known.look, result.unit) {
        any ask(first, second) returned :alike {
          earlier = result.cell_of(second)
          result.cell_of(first) == index
            and earlier < index
            and result.unit[earlier]?.look == known.look
        }
      }
    }
  }

  (found, cells) = find_repeat(sample, options, compare)
  if found.clear_per_mille() < options.min_clear_per_mille { fail NoRepeat.too_unclear }

  Report {
    repeat: found.repeat,
    unit: cells else unit_of(found, compare),
    faults: faults.group(sample, found.marks, options.min_run, options.max_gap),
    tally: found.tally(),
    marks: found.marks,
    slips: found.slips,
  }
}

// Returns the chosen repeat's survey, and its unit if that had to be described along the way.
fn find_repeat(sample: Sample, options: Options, compare: Compare) -> (Survey, List<Cell?>?) {
  claim before ask(first, second) { sample.has(first) and sample.has(second) }
  claim if succeeds {
    result.0.sample == sample and result.0.meets_rules(options.min_agreement_per_mille)
  }

  claim if succeeds { result.0.is_grounded() }
  claim if succeeds and not options.find_slips { result.0.slips.is_empty() }
  claim if succeeds and result.1 is some(cells) { describes(cells, result.0.witnesses) }

  threshold = options.min_agreement_per_mille
  plain = search.smallest_repeat(sample, threshold, compare) catch NoRepeat(refusal) {
    if not options.find_slips { fail refusal }
    slipped = slip_search.overturn(refusal, sample, threshold, compare) else fail refusal
    return (slipped, none)
  }

  if not options.find_slips { return (plain.survey, none) }
  cells = unit_of(plain.survey, compare)
  match slip_search.improve_on(plain, cells, threshold, compare) {
    some(slipped) => (slipped, none)
    none => (plain.survey, cells)
  }
}

fn unit_of(survey: Survey, compare: Compare) -> List<Cell?> {
  unit.describe(survey.witnesses, compare, is_flawless: not survey.marks.has(:departs))
}
