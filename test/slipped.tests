// Tries samples that have threads left out or doubled. The largest are in hosts/cpp/slips_test.cpp.
// The tests are grouped by the rules in NOTES.md.

import random
import /core/cloth {
  Cloth, doubled, left_out, plain, shown_by, slipped, striped_satin, twill, twill_weave, woven,
}
import /core/repeat { Repeat }
import /core/sample { Crossing, Direction }
import /core/search { NoRepeat }
import /core/slips { Slip, slipped_cell }
import /core/survey { Tally }
import /weave { Options }
import ./reports { report_on }

const all_match = Tally { matches: 57_600, departs: 0, unclear: 0, disputed: 0 }

// A motif that's one block of `size` ends and picks, at the corner of each copy of a unit. The
// sample begins this far `into` the pattern.
type Blocks { repeat: Repeat, size: (Int, Int), into: (Int, Int) = (0, 0) }

fn Blocks.cover(self, x: Int, y: Int) -> Bool {
  cell = @repeat.cell_at(x + @into.0, y + @into.1)
  cell % @repeat.width < @size.0 and cell / @repeat.width < @size.1
}

// Weaves the blocks on a blank ground.
fn Blocks.with_slip(self, width: Size, height: Size, slip: Slip) -> Cloth {
  slipped(width, height, [slip], (x, y) => @cover(x, y))
}

// --- A repeat's slips are those that score best, and ties go to the earliest thread.

test "a doubled pick has the cells of the one before it" {
  report = report_on(slipped(240, 240, [doubled(:weft, 60)], twill))
  expect report.repeat == twill_weave and report.slips == [doubled(:weft, 60)]
  expect slipped_cell(Crossing { x: 7, y: 60 }, report.repeat, report.slips)
    == slipped_cell(Crossing { x: 7, y: 59 }, report.repeat, report.slips)
}

test "a plain weave can't show that a slip is a doubled thread" {
  expect report_on(slipped(240, 240, [doubled(:weft, 60)], plain)).slips == [left_out(:weft, 60)]
}

test "one wrong pick is a run, and not two slips" {
  report = report_on(woven(240, 240, (x, y) => twill(x, if y == 100 { 101 } else { y })))
  [run] = report.faults.runs else panic("there should be one run")
  expect run.direction == :weft and run.thread == 100 and run.crossings.size == 120
  expect report.slips == []
}

test "a slip under a smudge is put at its first thread" {
  var cloth = slipped(240, 240, [left_out(:weft, 120)], twill)
  for edit row in cloth.rows[110..130] { row = List.filled(240, '?') }
  report = report_on(cloth)
  expect report.slips == [left_out(:weft, 110)]
  expect report.tally == Tally { matches: 52_800, departs: 0, unclear: 4800, disputed: 0 }
}

// A twill with a stripe on one end in every few, whose first stripe is left out.
fn pinstripe(spacing: Size, stripe: Size) -> Cloth {
  var cloth = slipped(240, 240, [left_out(:warp, stripe)], twill)
  for edit row in cloth.rows {
    for x in stripe + spacing - 1..240 by spacing { row[x] = 'o' }
  }

  cloth
}

test "a slip near the first end is found and placed as one in the middle is" {
  (width, stripe, threshold) = each((12, 5, 950), (24, 11, 970))
  report = report_on(pinstripe(width, stripe), Options { min_agreement_per_mille: threshold })
  expect report.repeat == Repeat { width, height: 4 } and report.tally == all_match
  expect report.slips == [left_out(:warp, stripe)]
}

test "a slip near the first pick is found" {
  rows = pinstripe(12, 5).rows
  report = report_on(Cloth { rows: List.filled_by(240, y => rows.map(row => row[y])) })
  expect report.repeat == Repeat { width: 4, height: 12 } and report.tally == all_match
  expect report.slips == [left_out(:weft, 5)]
}

// --- Rule 1: the unit fits twice between its slips.

test "a sample of a single thread is refused" {
  (width, height) = each((1, 1), (40, 1), (1, 40))
  expect report_on(woven(width, height, plain)) fails NoRepeat.no_pattern
}

test "a drop that has no room between its slips may still fit as a brick" {
  cloth = slipped(60, 40, [left_out(:weft, 19)], (x, y) => x % 12 < (y + x / 12 * 6) % 12)
  report = report_on(cloth)
  expect report.repeat == Repeat { width: 24, height: 6, step_x: 12 }
  expect report.slips == [left_out(:weft, 19)]
}

test "a unit that's a thread short doesn't follow the cloth by slipping in every copy" {
  var rng = random.new(each(0..5))
  motif = List.filled_by(6 * 30, _ => rng.chance(0.5))
  slips = [left_out(:weft, 50)]
  report = report_on(slipped(40, each(110, 170), slips, (x, y) => motif[y % 30 * 6 + x % 6]))
  expect report.repeat == Repeat { width: 6, height: 30 } and report.slips == slips

  // Here only a unit of 29 picks has room.
  expect report_on(slipped(40, 109, slips, (x, y) => motif[y % 30 * 6 + x % 6])) fails NoRepeat(_)
}

test "two doubled picks with just room between them aren't taken for one that's left out" {
  var rng = random.new(each(0..5))
  motif = List.filled_by(6 * 30, _ => rng.chance(0.5))
  slips = [doubled(:weft, 20), doubled(:weft, 81)]
  report = report_on(slipped(40, 105, slips, (x, y) => motif[y % 30 * 6 + x % 6]))
  expect report.repeat == Repeat { width: 6, height: 30 } and report.slips == slips
}

// --- Rules 2 and 7: a repeat with slips has to meet the threshold, and have enough that's clear.

test "the threshold alone decides whether a regular skip is pattern" {
  slips = List.filled_by(3, index => left_out(:weft, 25 + 25 * index))
  cloth = slipped(40, 100, slips, twill)
  expect report_on(cloth, Options { min_agreement_per_mille: 970 }).slips == slips

  strict = report_on(cloth, Options { min_agreement_per_mille: 971 })
  expect strict.repeat == Repeat { width: 4, height: 25, step_x: 2 } and strict.slips == []
}

test "a threshold that leaves no room for a slip's charge gets a unit that hides it" {
  cloth = slipped(240, 240, [left_out(:weft, 120)], twill)
  shown = report_on(cloth, Options { min_agreement_per_mille: 995 })
  expect shown.repeat == twill_weave and shown.slips == [left_out(:weft, 120)]

  hidden = report_on(cloth, Options { min_agreement_per_mille: 996 })
  expect hidden.repeat == Repeat { width: 4, height: 120, step_x: 1 } and hidden.slips == []
  expect shown.tally == all_match and hidden.tally == all_match
}

test "min_clear_per_mille applies to a repeat with slips" {
  var cloth = slipped(60, 100, [left_out(:weft, 13)], twill)
  for edit row in cloth.rows[40..] { row = List.filled(60, '?') }
  expect report_on(cloth, Options { min_clear_per_mille: 400 }).slips == [left_out(:weft, 13)]
  expect report_on(cloth, Options { min_clear_per_mille: 401 }) fails NoRepeat.too_unclear
}

// --- Rule 5: the true unit outscores a near rival.

test "a slip that doesn't pay doesn't leave the unit a thread short" {
  repeat = Repeat { width: 30, height: 27, step_x: 15 }
  report = report_on(Blocks { repeat, size: (9, 5) }.with_slip(128, 128, left_out(:warp, 49)))
  expect report.repeat == repeat and report.slips == [] and report.tally.matches == 16_309
}

test "a slip that only just pays is found, even if its unit loses without it" {
  (repeat, size, end, earliest) = each(
    (Repeat { width: 20, height: 18 }, (9, 5), 88, 80),
    (Repeat { width: 28, height: 25 }, (18, 8), 76, 74),
  )

  report = report_on(Blocks { repeat, size }.with_slip(128, 128, left_out(:warp, end)))
  expect report.repeat == repeat and report.slips == [left_out(:warp, earliest)]
  expect report.tally.matches == 128 * 128
}

test "a unit that's a thread short doesn't win just because its slip is easier to see" {
  repeat = Repeat { width: 42, height: 30, step_y: 15 }
  cloth = Blocks { repeat, size: (13, 13), into: (29, 6) }.with_slip(168, 120, left_out(:warp, 97))

  // With a slip, 41 by 30 scores 19,936, and the true unit 20,040. With none, 83 by 30 scores
  // 20,056.
  report = report_on(cloth)
  expect report.repeat == repeat and report.slips == [left_out(:warp, 97)]
  expect report.tally.matches == 168 * 120
}

test "a unit that's a thread short doesn't win by slips that cancel out" {
  set_time_limit(120s)
  (repeat, slips) = (Repeat { width: 58, height: 58, step_x: 28 }, [left_out(:weft, 120)])
  blocks = Blocks { repeat, size: (15, 38), into: (12, 16) }
  rows = List.filled_by(240, y => List.filled_by(240, x => {
    pick = shown_by(y, :weft, slips)
    if blocks.cover(x, pick) { u8('o') } else { ".#"[(x + pick) % 2] }
  }))

  report = report_on(Cloth { rows })
  expect report.repeat == repeat and report.slips == slips and report.tally == all_match
}

test "wide stripes that fit only twice aren't taken for narrower ones with slips" {
  report = report_on(woven(400, 40, (x, _) => x % 200 < 100))
  expect report.repeat == Repeat { width: 200, height: 1 } and report.slips == []
}

test "a striped satin isn't taken for half of its unit with a slip" {
  report = report_on(striped_satin(), Options { min_agreement_per_mille: 955 })
  expect report.repeat == Repeat { width: 32, height: 8 } and report.slips == []
}

// --- Rule 5: a repeat is let off a slip against a much larger rival.

test "a left-out thread isn't taken for pattern by a unit that's a thread short of two copies" {
  set_time_limit(120s)
  (direction, repeat, size) = each(
    (Direction.warp, Repeat { width: 48, height: 32 }, (20, 8)),
    (Direction.weft, Repeat { width: 32, height: 48 }, (8, 20)),
  )

  report = report_on(Blocks { repeat, size }.with_slip(240, 240, left_out(direction, 124)))
  expect report.repeat == repeat
  expect report.slips == [left_out(direction, 116)] and report.tally == all_match
}

test "a slip that pays little is found, though a larger unit has under a thread of faults" {
  set_time_limit(120s)
  (side, repeat, size, slip, earliest) = each(
    (128, Repeat { width: 32, height: 24 }, (10, 5), left_out(:warp, 73), 64),
    (240, Repeat { width: 40, height: 40 }, (16, 6), left_out(:warp, 139), 136),
    (240, Repeat { width: 40, height: 24 }, (16, 6), doubled(:warp, 108), 97),
    (200, Repeat { width: 48, height: 48 }, (16, 12), doubled(:warp, 110), 97),
  )

  report = report_on(Blocks { repeat, size }.with_slip(side, side, slip))
  expect report.repeat == repeat
  expect report.slips == [Slip { ..slip, thread: earliest }] and report.tally.matches == side * side
}

test "a stain doesn't hide a slip that pays little" {
  repeat = Repeat { width: 32, height: 24 }
  var cloth = Blocks { repeat, size: (10, 5) }.with_slip(128, 128, left_out(:warp, 73))
  stained = each(40, 128)
  for edit row in cloth.rows[..stained] { row[20] = 'o' }
  report = report_on(cloth)
  expect report.repeat == repeat and report.slips == [left_out(:warp, 64)]
  expect report.tally.departs == stained and report.tally.matches == 128 * 128 - stained
}

test "a few faults don't let the larger unit take the slip for pattern" {
  set_time_limit(120s)
  repeat = Repeat { width: 48, height: 32 }
  var cloth = Blocks { repeat, size: (20, 8) }.with_slip(240, 240, left_out(:warp, 124))
  spots = [(30, 20), (150, 100), (200, 210)].map(((x, y)) => Crossing { x, y })
  for at in spots { cloth.rows[at.y][at.x] = 'o' }
  report = report_on(cloth)
  expect report.repeat == repeat and report.slips == [left_out(:warp, 116)]
  expect report.tally.matches == 57_597 and report.faults.isolated == spots
}

test "a unit that needs its slip to meet the threshold isn't reported five times too wide" {
  set_time_limit(120s)
  repeat = Repeat { width: 24, height: 41 }
  cloth = Blocks { repeat, size: (10, 4), into: (0, 45) }.with_slip(240, 177, left_out(:warp, 123))
  report = report_on(cloth, Options { min_agreement_per_mille: 995 })
  expect report.repeat == repeat and report.slips == [left_out(:warp, 120)]
}

test "a unit that both screens drop is found from the larger one that hides its slip" {
  repeat = Repeat { width: 38, height: 30, step_y: 15 }
  cloth = Blocks { repeat, size: (16, 8), into: (100, 11) }.with_slip(152, 137, left_out(:warp, 52))
  report = report_on(cloth)
  expect report.repeat == repeat and report.slips == [left_out(:warp, 52)]
}

// --- Rule 5's two exceptions.

test "being let off a slip doesn't turn sound, unevenly spaced motifs into one with slips" {
  (across, down) = each((4, 5), (6, 3), (8, 5))
  report = report_on(woven(200, 120, (x, y) => x % 50 % 17 < across and y % 20 < down))
  expect report.repeat == Repeat { width: 50, height: 20 } and report.slips == []
}

test "a unit that's a thread too wide doesn't open the way for one that's twice as wide" {
  // The true unit scores 14,760 with its slip, 29 by 20 scores 14,784, and 57 by 20 is flawless.
  repeat = Repeat { width: 28, height: 20 }
  report = report_on(Blocks { repeat, size: (16, 4) }.with_slip(124, 120, doubled(:warp, 64)))
  expect report.repeat == repeat and report.slips == [doubled(:warp, 57)]
}

// --- Rule 8: a report with no slips is the one that `find_slips` off gives.

test "a slip in the middle is taken for pattern only with find_slips off" {
  cloth = slipped(240, 240, [left_out(:weft, 120)], twill)
  (on, off) = (report_on(cloth), report_on(cloth, Options { find_slips: false }))
  expect on.repeat == twill_weave and on.slips == [left_out(:weft, 120)]
  expect off.repeat == Repeat { width: 4, height: 120, step_x: 1 }
  expect off.slips == [] and off.tally.matches == 57_600
}

test "a doubled thread is still taken for pattern with find_slips off" {
  repeat = Repeat { width: 48, height: 48 }
  cloth = Blocks { repeat, size: (16, 12) }.with_slip(200, 200, doubled(:warp, 110))
  report = report_on(cloth, Options { find_slips: false })
  expect report.repeat == Repeat { width: 97, height: 48 } and report.slips == []
}

test "a repeat without slips isn't reported unless it would be with find_slips off" {
  bands = ".".repeat(21) + "o".repeat(19) + "#".repeat(10) + "o" + ".".repeat(5)
  cloth = Cloth { rows: List.filled(40, List.filled_by(240, x => bands[(x + Int(x >= 109)) % 56])) }

  // This takes the slip for pattern, and so scores best.
  strict = report_on(cloth, Options { min_agreement_per_mille: 1000 })
  expect strict.repeat == Repeat { width: 111, height: 1 }

  // But without slips, the search stops short of twice 55.
  expect report_on(cloth, Options { find_slips: false }).repeat == Repeat { width: 55, height: 1 }
  report = report_on(cloth)
  expect report.repeat == Repeat { width: 56, height: 1 } and report.slips == [left_out(:warp, 107)]
}
