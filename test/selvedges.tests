// Tries samples whose edges are left out by margins.

import random { Rng }
import /core/cloth { Cloth, left_out, plain, slipped, twill, twill_weave, woven }
import /core/flaws { Flaws }
import /core/margins { Margins }
import /core/repeat { Repeat }
import /core/sample { Crossing, Direction }
import /core/search { NearMiss, NoRepeat }
import /core/slips { Slip }
import /core/survey { Tally }
import /weave { Options, Report, analyze }
import ./model { is_report_of, model_fit, random_cloth }
import ./reports { Outcome, outcome_of, report_on }

fn twill_report(cloth: Cloth, margins: Margins, threshold: Int = 950) -> Report {
  report = report_on(cloth, Options { margins, min_agreement_per_mille: threshold })
  expect report.repeat == twill_weave and report.tally.disputed == 0
  report
}

fn twill_miss(agreement_per_mille: Int) -> Outcome {
  :refused(:below_threshold(NearMiss { repeat: twill_weave, agreement_per_mille }))
}

fn tally(matches: Size, departs: Size, unclear: Size) -> Tally {
  Tally { matches, departs, unclear, disputed: 0 }
}

fn runs_of(report: Report) -> List<(Direction, Int, Int)> {
  report.faults.runs.map(run => (run.direction, Int(run.thread), Int(run.crossings.size)))
}

fn with_selvedges() -> Cloth {
  woven(240, 240, (x, y) => if 16 <= x < 224 { twill(x, y) } else { plain(x, y) })
}

test "a twill with plain selvedges is refused unless they're left out" {
  expect outcome_of(with_selvedges(), Options {}) == twill_miss(933)

  report = twill_report(with_selvedges(), Margins { left: 16, right: 16 })
  expect report.tally == tally(49_920, 0, 7680) and report.slips == []
  expect report.faults.runs == [] and report.faults.isolated == []
}

test "the part of a selvedge that's inside the margins is listed as runs" {
  margins = Margins { left: 12, right: 16 }
  report = twill_report(with_selvedges(), margins)
  expect report.tally == tally(50_400, 480, 6720)
  expect runs_of(report) == List.filled_by(4, index => (Direction.warp, 12 + index, 120))

  first = report.faults.runs[0].crossings
  expect first.first() == Crossing { x: 12, y: 2 } and first.last() == Crossing { x: 12, y: 239 }
  expect outcome_of(with_selvedges(), Options { margins, min_agreement_per_mille: 991 })
    == twill_miss(990)
}

test "slips and faults have the whole sample's positions" {
  var cloth = slipped(240, 240, [left_out(:weft, 80)], twill)
  for y in 0..240 {
    for x in 0..240 {
      if min(x, y) < 8 or max(x, y) >= 232 or x == 70 { cloth.rows[y][x] = 'o' }
    }
  }

  cloth.rows[200][200] = 'o'
  report = twill_report(cloth, Margins { left: 8, right: 8, top: 8, bottom: 8 })
  expect report.tally == tally(49_951, 225, 7424) and report.slips == [left_out(:weft, 80)]
  expect runs_of(report) == [(:warp, 70, 224)]
  expect report.faults.runs[0].crossings == List.filled_by(224, y => Crossing { x: 70, y: 8 + y })
  expect report.faults.isolated == [Crossing { x: 200, y: 200 }]
}

test "a slip costs one thread of the body" {
  cloth = slipped(240, 240, [left_out(:weft, 100)], twill)
  margins = Margins { left: 24, right: 24 }
  report = twill_report(cloth, margins, 995)
  expect report.tally == tally(46_080, 0, 11_520) and report.slips == [left_out(:weft, 100)]
  expect twill_report(cloth, margins, 996) fails NoRepeat.below_threshold(_)
}

test "a slip near the bottom margin is listed only if it pays inside the body" {
  cloth = slipped(240, 240, [left_out(:weft, 230)], twill)
  hidden = twill_report(cloth, Margins { bottom: 10 })
  expect hidden.slips == [] and hidden.tally == tally(55_200, 0, 2400)

  unpaid = twill_report(cloth, Margins { bottom: 8 })
  expect unpaid.slips == [] and runs_of(unpaid) == [(:weft, 230, 120), (:weft, 231, 120)]

  paid = twill_report(cloth, Margins { bottom: 7 })
  expect paid.slips == [left_out(:weft, 230)] and paid.tally.departs == 0
}

test "a slip just inside a margin is found where it is" {
  set_time_limit(120s)
  slips = List.filled(1, left_out(:warp, 24)) + List.filled(each(0, 1), left_out(:weft, 58))
  cloth = slipped(240, 240, slips, (x, y) => twill(if x % 16 < 8 { x } else { 1 - x }, y))
  margins = Margins { left: 20, right: 20 }
  report = report_on(cloth, Options { margins, min_agreement_per_mille: each(950, 985) })
  expect report.repeat == Repeat { width: 16, height: 4 } and report.slips == slips
  expect report.tally == tally(48_000, 0, 9600)
}

test "a repeat is let off its slip inside margins too" {
  set_time_limit(120s)
  body = slipped(240, 240, [left_out(:warp, 124)], (x, y) => x % 48 < 20 and y % 32 < 8)
  margins = Margins { left: 10, right: 6, top: 3 }
  report = report_on(framed(body, margins, 'o'), Options { margins })
  expect report.repeat == Repeat { width: 48, height: 32 }
    and report.slips == [left_out(:warp, 126)]
  expect report.tally == tally(57_600, 0, 4608)
}

test "the repeat has to fit twice in the body" {
  cloth = woven(9, 9, twill)
  expect twill_report(cloth, Margins { right: 1, bottom: 2 }).tally == tally(56, 0, 25)
  expect twill_report(cloth, Margins { right: 2, bottom: 2 }) fails NoRepeat.no_pattern
  expect twill_report(cloth, Margins { left: 4, right: 4, top: 8 }) fails NoRepeat.no_pattern
}

test "margins don't count against min_clear_per_mille" {
  cloth = woven(240, 240, twill)
  wide = Margins { left: 36, right: 36, top: 36, bottom: 36 }
  expect twill_report(cloth, wide).tally == tally(28_224, 0, 29_376)

  margins = Margins { left: 100, right: 100, top: 100, bottom: 100 }
  patch = report_on(cloth, Options { margins, min_clear_per_mille: 1000 })
  expect patch.repeat == twill_weave and patch.tally == tally(1600, 0, 56_000)
}

test "a body that's exactly as clear as the caller asked is enough" {
  var cloth = woven(240, 240, twill)
  for edit row in cloth.rows {
    for x in 20..120 { row[x] = '?' }
  }

  margins = Margins { left: 20, right: 20 }
  expect twill_report(cloth, margins).tally == tally(24_000, 0, 33_600)
  expect report_on(cloth, Options { margins, min_clear_per_mille: 501 }) fails NoRepeat.too_unclear
}

// Draws a damaged body, which may have a thread left out each way, and margins to put around it.
fn random_body(edit rng: Rng) -> (Cloth, Margins) {
  var body = random_cloth(edit rng, 0.1 * rng.float(), 0.2 * rng.float(), copies: 5)
  if rng.chance(0.5) { _ = body.rows.remove(rng.below(body.rows.size)) }
  if rng.chance(0.5) {
    end = rng.below(body.rows[0].size)
    for edit row in body.rows { _ = row.remove(end) }
  }

  margins = Margins {
    left: rng.below(8),
    right: rng.below(3),
    top: rng.below(8),
    bottom: rng.below(3),
  }

  (body, margins)
}

// Fills the margins with one look. By default it's a smudge, which the model marks as unclear.
fn framed(body: Cloth, margins: Margins, look: u8 = '?') -> Cloth {
  (width, height) = (margins.left + body.rows[0].size, margins.top + body.rows.size)
  rows = List.filled_by(height + margins.bottom, y => List.filled_by(width + margins.right, x => {
    body.rows.get(y - margins.top)?.get(x - margins.left) else look
  }))

  Cloth { rows }
}

test "a report with margins has the model's marks, faults and unit for the whole sample" {
  var rng = random.new(each(0..150))
  (body, margins) = random_body(edit rng)
  cloth = framed(body, margins)
  options = Options { margins, min_agreement_per_mille: 800, min_clear_per_mille: 0, min_run: 2 }
  report = report_on(cloth, options) catch NoRepeat(why) {
    expect outcome_of(body, Options { ..options, margins: Margins {} }) == :refused(why)
    return
  }

  expect is_report_of(report, model_fit(cloth, report.repeat, report.slips), cloth, options)
}

// Scans a body inside some margins. Returns the questions too, in the body's positions.
fn scan_inside(
  body: Cloth,
  options: Options,
  flaws: Flaws,
) -> (Outcome, List<(Crossing, Crossing)>) {
  Margins { left, top, .. } = options.margins
  var questions = List<(Crossing, Crossing)>()
  report = analyze(framed(body, options.margins).sample(), options, (a, b) => {
    (first, second) = (moved(a, -left, -top), moved(b, -left, -top))
    questions.push((first, second))
    flaws.steady_answer(body, 1, first, second)
  }) catch NoRepeat(why) {
    return (:refused(why), questions)
  }

  (:accepted(report), questions)
}

fn moved(at: Crossing, right: Int, down: Int) -> Crossing {
  Crossing { x: at.x + right, y: at.y + down }
}

test "with any scanner, a sample gets the questions and the answer that its body would alone" {
  var rng = random.new(each(0..50))
  flaws = each(Flaws { unclear: 0.0 }, Flaws { unclear: 0.2, wrong: 0.03 })
  (body, margins) = random_body(edit rng)
  options = Options {
    min_agreement_per_mille: 750 + rng.below(200),
    min_run: 2,
    find_slips: rng.chance(0.8),
    min_clear_per_mille: each(0, 600 + rng.below(401)),
  }

  (alone, asked_alone) = scan_inside(body, options, flaws)
  (outcome, asked) = scan_inside(body, Options { ..options, margins }, flaws)
  expect asked == asked_alone
  if alone is :accepted(cut) {
    expect outcome is :accepted(report) and is_moved_report(report, cut, margins.left, margins.top)
  } else {
    expect outcome == alone
  }
}

fn is_moved_report(report: Report, cut: Report, right: Int, down: Int) -> Bool {
  slips = cut.slips.map(slip => {
    Slip { ..slip, thread: slip.thread + if slip.direction is :warp { right } else { down } }
  })

  report.repeat == cut.repeat
    and report.slips == slips
    and report.faults.isolated == cut.faults.isolated.map(at => moved(at, right, down))
    and report.faults.runs.map(run => run.crossings)
      == cut.faults.runs.map(run => run.crossings.map(at => moved(at, right, down)))
}
