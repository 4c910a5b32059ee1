// Tries scanners that are unclear or wrong about single pairs, however the two crossings look.

import random { Rng }
import /core/cloth { Cloth, left_out, plain, slipped, twill, twill_weave, woven }
import /core/flaws { Flaws, opposite }
import /core/repeat { Repeat }
import /core/sample { Crossing }
import /core/search { NoRepeat }
import /core/survey { Survey }
import /weave { Options, analyze }
import ./grouping { are_same_faults, model_faults }
import ./model { is_report_of, model_cell, model_fit, model_slipped_cell, random_cloth }
import ./reports { report_on }

fn look_at(cloth: Cloth, at: Crossing) -> u8 { cloth.rows[at.y][at.x] }

fn crossings_of(cloth: Cloth) -> List<Crossing> {
  width = cloth.rows[0].size
  List.filled_by(width * cloth.rows.size, index => Crossing { x: index % width, y: index / width })
}

// Pairs off the crossings of each cell, since those are the ones that get compared.
fn random_partners(cloth: Cloth, repeat: Repeat, edit rng: Rng) -> Map<Crossing, Crossing> {
  var partners = Map<Crossing, Crossing>()
  for cell in 0..repeat.width * repeat.height {
    var members = crossings_of(cloth).filter(at => model_cell(repeat, at.x, at.y) == cell)
    rng.shuffle(edit members)
    for index in 1..members.size by 2 {
      partners[members[index]] = members[index - 1]
      partners[members[index - 1]] = members[index]
    }
  }

  partners
}

test "one wrong or unclear pair for every crossing leaves the report as the model's" {
  var rng = random.new(each(0..100))
  is_wrong = each(true, false)
  cloth = random_cloth(edit rng, 0.03, 0.0, copies: 4)
  options = Options { min_agreement_per_mille: 900, min_run: 2 }
  repeat = report_on(cloth, options).repeat

  partners = random_partners(cloth, repeat, edit rng)
  report = analyze(cloth.sample(), options, (a, b) => {
    if partners.get(a) != b { return cloth.compare(a, b) }
    if is_wrong { opposite(cloth.compare(a, b)) } else { :unclear }
  })

  expect report.repeat == repeat
  expect is_report_of(report, model_fit(cloth, repeat), cloth, options)
}

test "unclear pairs alone never make a flawless cloth look faulty" {
  seed = each(0..60)
  var rng = random.new(seed)
  cloth = random_cloth(edit rng, 0.0, 0.0, copies: 4)
  flaws = Flaws { unclear: each(0.2, 0.6) }
  options = Options { min_agreement_per_mille: 1000 }
  report = analyze(cloth.sample(), options, flaws.scanner(cloth, seed))
  expect report.repeat == report_on(cloth, options).repeat
  expect report.tally.departs == 0 and report.tally.disputed == 0
}

test "however many pairs are unclear, what's said of the rest is true" (seed: u32) {
  var rng = random.new(seed)
  cloth = random_cloth(edit rng, 0.08, 0.1)
  flaws = Flaws { unclear: 0.9 * rng.float() }
  options = Options { min_agreement_per_mille: 800, min_clear_per_mille: 0 }
  report = analyze(cloth.sample(), options, flaws.scanner(cloth, seed)) catch NoRepeat(_) { return }

  for index, at in crossings_of(cloth) {
    mark = report.marks[index]
    if look_at(cloth, at) == '?' { expect mark == :unclear }
    if mark is :unclear { continue }
    expect mark == match report.unit[model_slipped_cell(report.repeat, report.slips, at.x, at.y)] {
      none => :disputed
      some(cell) if look_at(cloth, cell.example) == look_at(cloth, at) => :matches
      some(_) => :departs
    }
  }

  cells = report.unit.filter_map(cell => cell)
  for a in cells {
    for b in cells {
      if a.look == b.look {
        expect look_at(cloth, a.example) == look_at(cloth, b.example)
      }
    }
  }
}

test "a scanner that contradicts itself gets a report that doesn't" (seed: u32) {
  var rng = random.new(seed)
  cloth = random_cloth(edit rng, 0.05, 0.05)
  flaws = Flaws { unclear: 0.6 * rng.float(), wrong: 0.25 * rng.float() }
  options = Options {
    min_agreement_per_mille: 600,
    min_run: 2 + rng.below(3),
    max_gap: 2,
    min_clear_per_mille: 0,
  }

  report = analyze(
    cloth.sample(),
    options,
    (a, b) => flaws.spoil(cloth.compare(a, b), edit rng),
  ) catch NoRepeat(_) {
    return
  }

  expected = model_faults(cloth.sample(), report.marks, options.min_run, options.max_gap)
  expect are_same_faults(report.faults, expected)

  for index, cell in report.unit {
    members = crossings_of(cloth)
      .filter(at => model_slipped_cell(report.repeat, report.slips, at.x, at.y) == index)
    marks = members.map(at => report.marks[at.y * cloth.rows[0].size + at.x])
    if cell is some(known) {
      expect members.find(known.example) is some(place) and marks[place] == :matches
      expect 2 * marks.count(mark => mark is :matches) > marks.count(mark => mark is not :unclear)
    } else {
      expect marks.all(mark => mark is :unclear | :disputed)
    }
  }
}

test "a broken end is found by a poor scanner, with no false faults" {
  seed = each(0..20)
  var cloth = woven(60, 60, twill)
  for edit row in cloth.rows { row[17] = 'o' }
  flaws = Flaws { unclear: 0.1, wrong: 0.02 }
  report = analyze(cloth.sample(), Options {}, flaws.scanner(cloth, seed))
  expect report.repeat == twill_weave

  [run] = report.faults.runs else panic("there should be one run")
  expect run.direction == :warp and run.thread == 17 and run.crossings.size >= 57
  expect report.faults.isolated.is_empty()
}

// A plain weave that has a stripe on one end in each `period`.
fn striped(period: Size) -> Cloth {
  var cloth = woven(120, 40, plain)
  for edit row in cloth.rows {
    for x in 7..120 by period { row[x] = 'r' }
  }

  cloth
}

test "a poor scanner's mistakes don't hide a stripe" {
  seed = each(0..5)
  (cloth, flaws) = (striped(30), Flaws { unclear: 0.0, wrong: 0.08 })
  options = Options { min_agreement_per_mille: 970 }
  report = analyze(cloth.sample(), options, flaws.scanner(cloth, seed))
  expect report.repeat == Repeat { width: 30, height: 2 }
}

test "a flawless cloth isn't refused if its repeat meets the threshold despite wrong answers" {
  seed = each(0..40)
  var rng = random.new(seed)
  repeat = Repeat { width: 2 * (5 + rng.below(16)), height: 2 }
  cloth = striped(repeat.width)
  flaws = Flaws { unclear: 0.3 * rng.float(), wrong: 0.1 * rng.float() }
  survey = Survey(cloth.sample(), repeat, flaws.scanner(cloth, seed))

  options = Options { min_agreement_per_mille: survey.agreement() else panic("most is clear") }
  _ = analyze(cloth.sample(), options, flaws.scanner(cloth, seed))
}

test "wrong answers don't make a flawless twill look faulty" {
  cloth = woven(240, 240, twill)
  flaws = each(Flaws { unclear: 0.0, wrong: 0.03 }, Flaws { unclear: 0.3, wrong: 0.02 / 0.7 })
  report = analyze(cloth.sample(), Options {}, flaws.scanner(cloth, 1))
  expect report.repeat == twill_weave
  expect report.faults.isolated.size <= 5
  expect report.faults.runs.is_empty()
}

test "a broken end stands out from the scanner's wrong answers" {
  var cloth = woven(240, 240, twill)
  for edit row in cloth.rows { row[70] = 'o' }
  flaws = Flaws { unclear: 0.0, wrong: 0.03 }
  report = analyze(cloth.sample(), Options {}, flaws.scanner(cloth, 1))
  expect report.faults.isolated.size <= 5

  [run] = report.faults.runs else panic("there should be one run")
  expect run.direction == :warp and run.thread == 70 and run.crossings.size >= 235
}

test "in large cells, a poor scanner's mistakes are cleared and the true faults aren't" {
  var faulty = 0, found = 0, false_faults = 0
  for seed in 0..40 {
    var rng = random.new(seed)
    cloth = random_cloth(edit rng, 0.04, 0.05, copies: 8)
    flaws = Flaws { unclear: 0.3 * rng.float(), wrong: 0.05 * rng.float() }
    options = Options { min_agreement_per_mille: 900 }
    report = analyze(cloth.sample(), options, flaws.scanner(cloth, seed))
    for index, truth in model_fit(cloth, report.repeat, report.slips).marks {
      is_listed = report.marks[index] is :departs
      faulty += Int(truth is :departs)
      found += Int(is_listed and truth is :departs)
      false_faults += Int(is_listed and truth is not :departs)
    }
  }

  expect false_faults == 0
  expect faulty == 850 and found >= 831  // The witnesses alone find this many.
}

test "a stain isn't cleared by the few of its crossings that were mistaken for sound" {
  (seed, top) = (each(0..8), each(0, 25, 50))
  cloth = woven(80, 80, (_, y) => top <= y < top + 30)
  flaws = Flaws { unclear: 0.3, wrong: 0.03 }
  survey = Survey(cloth.sample(), Repeat { width: 1, height: 1 }, flaws.scanner(cloth, seed))

  // The witnesses leave about 6 in 100 unclear or matching.
  expect survey.tally().departs >= 80 * 30 * 92 / 100
}

test "with a poor scanner, a stained twill's near miss is its own unit, or else agrees better" {
  var cloth = woven(64, 64, twill), near_misses = 0
  for edit row in cloth.rows[34..50] { row = List.filled(64, 'o') }
  for seed in 0..20 {
    flaws = Flaws { unclear: if seed < 10 { 0.3 } else { 0.0 }, wrong: 0.03 }
    own = Survey(cloth.sample(), twill_weave, flaws.scanner(cloth, seed))
    agreement = own.agreement() else panic("most is clear")
    _ = analyze(cloth.sample(), Options {}, flaws.scanner(cloth, seed)) catch NoRepeat(why) {
      // With over a fifth of the sample faulty, the screen may drop every repeat.
      :below_threshold(miss) = why else continue
      expect miss.repeat.cell_count() == 4 or miss.agreement_per_mille > agreement
      near_misses += 1
      continue
    }

    panic("a quarter of the sample is stained, so it should be refused")
  }

  expect near_misses == 18
}

test "a poor scanner finds a slip, whether or not the sample is acceptable without it" {
  (seed, slips) = (each(0..8), [left_out(:weft, each(10, 50))])
  (cloth, flaws) = (slipped(120, 120, slips, twill), Flaws { unclear: 0.2, wrong: 0.03 })
  report = analyze(cloth.sample(), Options {}, flaws.scanner(cloth, seed))
  expect report.repeat == twill_weave and report.slips == slips and report.faults.runs.is_empty()
}
