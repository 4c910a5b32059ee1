import ./core/cloth { Cloth, plain, twill, twill_weave, woven }
import ./core/faults { Run }
import ./core/sample { Crossing }
import ./test/reports { report_on }

// A few faults are a large share of these small samples.
const lenient = Options { min_agreement_per_mille: 900 }

test "a twill with a missing end, a knot and a smudge" {
  var cloth = woven(20, 12, twill)
  for edit row in cloth.rows { row[0] = '.' }
  cloth.rows[7][13] = 'o'
  cloth.rows[2][9] = '?'

  report = report_on(cloth, lenient)
  expect report.repeat == twill_weave
  expect report.unit.filter_map(cell => cell?.look) == [0, 0, 1, 1]
  expect report.tally == Tally { matches: 232, departs: 7, unclear: 1, disputed: 0 }
  expect report.faults.isolated == [Crossing { x: 13, y: 7 }]

  [run] = report.faults.runs else panic("there should be one run")
  expect run.direction == :warp and run.thread == 0
  expect run.crossings.map(at => at.y) == [0, 3, 4, 7, 8, 11]
}

// Puts a knot at each X along one pick of a twill, and returns the sizes of the runs.
fn run_sizes(pick: Str, options: Options) -> List<Size> {
  var cloth = woven(20, 12, twill)
  for x, letter in pick.bytes {
    if letter == 'X' { cloth.rows[5][x] = 'o' }
  }

  report = report_on(cloth, options)
  report.faults.runs.map(run => run.crossings.size)
}

test "by default a run has three departures, with at most four matches between them" {
  expect run_sizes("XX", default_options()) == []
  expect run_sizes("X....X....X", default_options()) == [3]
  expect run_sizes("X....X.....X", default_options()) == []
}

test "the caller's min_run decides how short a run can be" {
  min_run = each(2..=6)
  expect run_sizes("X".repeat(min_run), Options { min_run }) == [min_run]
  expect run_sizes("X".repeat(min_run - 1), Options { min_run }) == []
}

test "the caller's max_gap decides where a run ends" {
  max_gap = each(0..=8)
  expect run_sizes("XXX" + ".".repeat(max_gap) + "XXX", Options { max_gap }) == [6]
  expect run_sizes("XXX" + ".".repeat(max_gap + 1) + "XXX", Options { max_gap }) == [3, 3]
}

test "a floating end in a long satin is a run only if max_gap spans the floats" {
  cloth = woven(240, 240, (x, y) => x != 70 and (x - 3 * y) % 8 == 0)
  missing = List.filled_by(30, index => Crossing { x: 70, y: 2 + 8 * index })
  options = each(Options {}, Options { max_gap: 6 }, Options { max_gap: 7 })
  report = report_on(cloth, options)
  expect report.repeat == Repeat { width: 8, height: 1, step_x: 3 }
  expect report.tally == Tally { matches: 57_570, departs: 30, unclear: 0, disputed: 0 }
  expect report.faults
    == if options.max_gap == 7 {
      Faults { runs: [Run { direction: :warp, thread: 70, crossings: missing }], isolated: [] }
    } else {
      Faults { runs: [], isolated: missing }
    }
}

test "the defaults are those in README.md" {
  expect default_options() == Options {
    min_agreement_per_mille: 950,
    min_run: 3,
    max_gap: 4,
    min_clear_per_mille: 500,
    find_slips: true,
    margins: Margins { left: 0, right: 0, top: 0, bottom: 0 },
  }
}

test "a cell's example is one of its sound crossings" {
  var cloth = woven(20, 12, twill)
  cloth.rows[0][each(0..4)] = each('o', '?')
  report = report_on(cloth, lenient)
  for index, cell in report.unit {
    at = cell?.example else panic("every cell has a majority")
    expect report.repeat.cell_of(at) == index and cloth.rows[at.y][at.x] == "##.."[index]
  }
}

test "a cell's example is never listed as a fault, even if the scanner contradicts itself" {
  cloth = woven(20, 12, twill)
  corner = Crossing { x: 0, y: 0 }
  report = analyze(cloth.sample(), default_options(), (a, b) => {
    if a == corner { :different } else { cloth.compare(a, b) }
  })

  expect report.faults.isolated == [corner]
  expect report.unit[0] is some(cell) and cell.example != corner
}

test "a cell that's always unclear is unknown, and has no faults" {
  report = report_on(Cloth("ab?ab?ab?\nab?ab?ab?"), lenient)
  expect report.unit.map(cell => cell is none) == [false, false, true]
  expect report.faults == Faults { runs: [], isolated: [] }
}

test "two cells that the scanner can't compare aren't given the same look" {
  cloth = Cloth("abcabcabc\nabcabcabc")
  report = analyze(cloth.sample(), default_options(), (a, b) => {
    is_a_and_b = a.x % 3 + b.x % 3 == 1
    if is_a_and_b { :unclear } else { cloth.compare(a, b) }
  })

  expect report.unit.filter_map(cell => cell?.look) == [0, 1, 2]
}

test "a scanner that stops isn't asked again" {
  cloth = woven(8, 8, plain)
  var total = 0
  _ = analyze(cloth.sample(), default_options(), (a, b) => {
    total += 1
    cloth.compare(a, b)
  })

  limit = each(1, total / 3, total * 2 / 3, total)
  var asked = 0
  expect analyze(cloth.sample(), default_options(), (a, b) => {
    asked += 1
    if asked == limit { fail Stopped {} }
    cloth.compare(a, b)
  }) fails Stopped {}

  expect asked == limit
}

test "a strip of tape with a blurred edge doesn't hide the cloth below it" {
  var cloth = woven(40, 40, twill)
  for edit row in cloth.rows { row[17] = 'o' }
  for y in 0..4 { cloth.rows[y] = List.filled(40, "tt??"[y]) }

  report = analyze(cloth.sample(), default_options(), (a, b) => {
    if (a.y < 2) == (b.y < 2) { cloth.compare(a, b) } else { :unclear }
  })

  expect report.tally == Tally { matches: 39 * 36, departs: 36, unclear: 160, disputed: 0 }
  expect report.unit.filter_map(cell => cell?.look) == [0, 0, 1, 1]
}

test "a small sample still shows its fault" {
  var cloth = woven(8, 3, twill)
  cloth.rows[1][5] = 'o'
  report = report_on(cloth)
  expect report.repeat == twill_weave and report.tally.matches == 23
  expect report.faults == Faults { runs: [], isolated: [Crossing { x: 5, y: 1 }] }
}

// Weaves a twill of 100 by 100, and smudges all but its first few picks.
fn smudged_twill(clear_picks: Size) -> Cloth {
  var cloth = woven(100, 100, twill)
  for edit row in cloth.rows[clear_picks..] { row = List.filled(100, '?') }
  cloth
}

test "by default, half of the sample has to be clear" {
  expect report_on(smudged_twill(2), lenient) fails NoRepeat.too_unclear

  var cloth = smudged_twill(50)
  expect report_on(cloth, lenient).tally
    == Tally { matches: 5000, departs: 0, unclear: 5000, disputed: 0 }
  cloth.rows[0][0] = '?'
  expect report_on(cloth, lenient) fails NoRepeat.too_unclear
}

test "exactly the caller's min_clear_per_mille is enough" {
  cloth = smudged_twill(2)
  (enough, too_much) =
    (Options { min_clear_per_mille: each(0, 20) }, Options { min_clear_per_mille: 21 })
  report = report_on(cloth, enough)
  expect report.tally == Tally { matches: 200, departs: 0, unclear: 9800, disputed: 0 }
  expect report_on(cloth, too_much) fails NoRepeat.too_unclear
}

test "a weave with one look that's always unclear passes as 1 by 1, if half may be unclear" {
  var cloth = woven(240, 240, twill)
  for edit row in cloth.rows { row = row.replace(".", "?") }

  report = report_on(cloth)
  expect report.repeat == Repeat { width: 1, height: 1 }
  expect report.tally == Tally { matches: 28_800, departs: 0, unclear: 28_800, disputed: 0 }
  expect report.faults == Faults { runs: [], isolated: [] }
  expect report_on(cloth, Options { min_clear_per_mille: 501 }) fails NoRepeat.too_unclear
}

fn comparisons_for(cloth: Cloth) -> Int {
  var asked = 0
  _ = analyze(cloth.sample(), default_options(), (a, b) => {
    asked += 1
    cloth.compare(a, b)
  })

  asked
}

// A lab pays for each comparison, and most cloth is flawless. That has nothing to recheck and no
// slip to find, so it should pay only for the screen and for surveys. The budgets below have no
// slack, so that any other question shows up.
//
// A survey takes two comparisons to nominate each crossing's look, and two to judge it.
const one_survey = 4 * 60 * 60

test "a flawless plain weave or twill takes one survey, and the screen's spot checks" {
  // The screen draws 1,024 probes, and then checks a few shifts. A twill has more to rule out.
  expect comparisons_for(woven(60, 60, plain)) <= one_survey + 1469
  expect comparisons_for(woven(60, 60, twill)) <= one_survey + 2274
}

// A satin is mostly of one look, so false repeats pass the screen, and each takes a survey. The
// screen is narrowed once 100,000 crossings have been surveyed, which is 28 surveys here. The satin
// of five ends is found before that.
test "a flawless satin takes only the surveys of the false repeats that come before its own" {
  (ends, step, most) = each((5, 2, 274_698), (8, 3, 488_664), (16, 3, 457_756))
  expect comparisons_for(woven(60, 60, (x, y) => (x - step * y) % ends == 0)) <= most
}
