// Compares the search for slips with a slow model, which scores every list of up to two.

import random { Rng }
import /core/cloth { Cloth, doubled, left_out }
import /core/repeat { Repeat }
import /core/sample { Direction }
import /core/slips { Slip }
import /weave { Options }
import ./model { is_report_of, model_fit, model_slipped_cell, random_cloth }
import ./reports { outcome_of, report_on }

// At this threshold, a sample of this size can afford two slips and not three.
const width = 18
const height = 17
const threshold = 835

fn every_list() -> List<List<Slip>> {
  var slips = List<Slip>(), lists = List.filled(1, List<Slip>())
  for end in 1..width { slips.extend([left_out(:warp, end), doubled(:warp, end)]) }
  for pick in 1..height { slips.extend([left_out(:weft, pick), doubled(:weft, pick)]) }
  for index, first in slips {
    lists.push([first])
    for second in slips[index..] { lists.push([first, second]) }
  }

  lists
}

fn charge(slips: [Slip], cloth: Cloth) -> Int {
  slips.sum(slip => Int(if slip.direction is :weft { cloth.rows[0].size } else { cloth.rows.size }))
}

fn score(cloth: Cloth, repeat: Repeat, slips: [Slip]) -> Int {
  var cells = List.filled(repeat.width * repeat.height, [0; 4]), matches = 0
  for y, row in cloth.rows {
    for x, look in row {
      if look != '?' {
        cells[model_slipped_cell(repeat, slips, x, y)][look - 'a'] += 1
      }
    }
  }

  for counts in cells {
    for count in counts {
      if count >= 2 and 2 * count > counts.sum() { matches += count }
    }
  }

  matches - charge(slips, cloth)
}

fn longest_stretch(slips: [Slip], direction: Direction, threads: Size) -> Int {
  var longest = 0, length = 0
  for thread in 0..threads {
    is_moved = slips.any(slip => slip.direction == direction and slip.thread == thread)
    length = if is_moved { 1 } else { length + 1 }
    longest = max(longest, length)
  }

  longest
}

fn has_room(cloth: Cloth, repeat: Repeat, slips: [Slip]) -> Bool {
  longest_stretch(slips, :warp, cloth.rows[0].size) >= 2 * repeat.width
    and longest_stretch(slips, :weft, cloth.rows.size) >= 2 * repeat.height
}

fn model_slips(cloth: Cloth, repeat: Repeat) -> List<Slip> {
  lists = every_list()
  best = lists.min_by(slips => {
    threads = slips.map(slip => Int(slip.thread))
    (-score(cloth, repeat, slips), slips.size, threads, slips.map(slip => slip.kind is :doubled))
  }) else panic("the empty list is always there")

  if has_room(cloth, repeat, best) { best } else { [] }
}

// Returns what a repeat scores against a rival. It's let off its dearest slip if the rival has over
// one and a half times its area, and fewer slips.
fn score_against(cloth: Cloth, own: (Repeat, List<Slip>), rival: (Repeat, List<Slip>)) -> Int {
  is_let_off = 2 * rival.0.cell_count() > 3 * own.0.cell_count() and rival.1.size < own.1.size
  dearest = own.1.map(slip => charge([slip], cloth)).max() else 0
  score(cloth, own.0, own.1) + (if is_let_off { dearest } else { 0 })
}

fn slipped_cloth(repeat: Repeat, edit rng: Rng) -> Cloth {
  unit = List.filled_by(repeat.width * repeat.height, _ => "abcd"[rng.below(4)])
  slips = rng.choice(every_list()) else panic("there are many")
  rows = List.filled_by(height, y => List.filled_by(width, x => {
    if rng.chance(0.03) {
      "abcd????"[rng.below(8)]
    } else {
      unit[model_slipped_cell(repeat, slips, x, y)]
    }
  }))

  Cloth { rows }
}

test "a slipped sample gets the model's slips, and no worse a repeat than it was woven with" {
  var rng = random.new(each(0..40))
  (across, down) = (1 + rng.below(4), 1 + rng.below(3))
  woven = if rng.chance(0.5) {
    Repeat { width: across, height: down, step_x: rng.below(across) }
  } else {
    Repeat { width: down, height: across, step_y: rng.below(across) }
  }

  cloth = slipped_cloth(woven, edit rng)
  woven_slips = model_slips(cloth, woven)
  options = Options { min_agreement_per_mille: threshold, min_run: 2 }
  report = report_on(cloth, options)
  slips = if report.repeat == woven { woven_slips } else { model_slips(cloth, report.repeat) }
  expect is_report_of(report, model_fit(cloth, report.repeat, slips), cloth, options)
  found = (report.repeat, slips)
  truth = (woven, woven_slips)
  expect 2 * report.repeat.cell_count() <= woven.cell_count()
    or report.repeat.cell_count() < 2 * woven.cell_count()
      and score_against(cloth, found, truth) >= score_against(cloth, truth, found)
}

test "whatever is cut from a sample, find_slips changes nothing unless it reports slips" (
  seed: u32,
) {
  check_cut_sample(seed)
}

test "slips that only pay by counting disputed crossings aren't reported" { check_cut_sample(2687) }

fn check_cut_sample(seed: u32) {
  var rng = random.new(seed)
  var cloth = random_cloth(edit rng, 0.15 * rng.float(), 0.3 * rng.float(), copies: 4)
  for _ in 0..rng.below(3) { _ = cloth.rows.remove(rng.below(cloth.rows.size)) }
  for _ in 0..rng.below(3) {
    end = rng.below(cloth.rows[0].size)
    for edit row in cloth.rows { row.insert(end, row[end]) }
  }

  options = Options { min_agreement_per_mille: 501 + rng.below(500), min_clear_per_mille: 0 }
  outcome = outcome_of(cloth, options)
  if outcome is :accepted(report) and not report.slips.is_empty() {
    fit = model_fit(cloth, report.repeat, report.slips)
    expect is_report_of(report, fit, cloth, options)
      and has_room(cloth, report.repeat, report.slips)
    expect report.slips.map(slip => (slip.direction is :weft, slip.thread)).is_sorted()
    expect 1000 * score(cloth, report.repeat, report.slips)
      >= options.min_agreement_per_mille * fit.marks.count(mark => mark is not :unclear)
    expect score(cloth, report.repeat, report.slips) > score(cloth, report.repeat, [])
  } else {
    expect outcome == outcome_of(cloth, Options { ..options, find_slips: false })
  }
}
