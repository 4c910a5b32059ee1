// Draws weaves whose cells have hundreds of crossings, damages them anywhere, and checks the unit
// that a poor scanner gets against the cloth itself.

import random { Rng }
import /core/cloth { Cloth, twill, woven }
import /core/divisors
import /core/flaws { Flaws }
import /core/repeat { Repeat }
import /core/survey { Survey }
import /weave { Options, Report, analyze }
import ./model { has_unit_of, model_cell, model_fit }

const side = 48
const options = Options { min_agreement_per_mille: 850 }

// Returns the first of some neighboring threads, which are often at an edge.
fn random_band(threads: Size, edit rng: Rng) -> Int {
  [0, side - threads, rng.below(side - threads)][rng.below(3)]
}

type Damage = stained | frayed | miswoven

// Up to four neighboring picks or ends are damaged.
fn damaged_cloth(edit rng: Rng) -> Cloth {
  (width, height) = (2 + rng.below(3), 1 + rng.below(2))
  repeat = Repeat { width, height, step_x: rng.below(width) }
  var unit = List.filled_by(width * height, cell => "abc"[cell % 3])
  rng.shuffle(edit unit)

  (damage, is_weft, threads) = (Damage.all[rng.below(3)], rng.chance(0.5), rng.below(5))
  first = random_band(threads, edit rng)
  rows = List.filled_by(side, y => List.filled_by(side, x => {
    thread = if is_weft { y } else { x }
    if thread < first or thread >= first + threads { return unit[model_cell(repeat, x, y)] }
    match damage {
      :stained => u8('o')
      :frayed => "abcwxyz"[rng.below(7)]
      :miswoven => unit[model_cell(repeat, x + 1, y)]
    }
  }))

  Cloth { rows }
}

fn has_true_examples(report: Report, cloth: Cloth) -> Bool {
  shown = report.unit.map(cell => cell.map(known => cloth.rows[known.example.y][known.example.x]))
  shown == model_fit(cloth, report.repeat, report.slips).unit
}

test "wherever the damage lies, each cell's example looks like most of its crossings" {
  seed = each(0..100)
  var rng = random.new(seed)
  cloth = damaged_cloth(edit rng)
  flaws = each(Flaws { unclear: 0.0, wrong: 0.03 }, Flaws { unclear: 0.3, wrong: 0.02 / 0.7 })
  report = analyze(cloth.sample(), options, flaws.scanner(cloth, seed))
  expect has_true_examples(report, cloth)
}

test "the part of a stain that matches by mistake isn't an example, wherever it is" {
  var cloth = woven(16, 8, twill)
  missed = cloth.sample().crossing_at(each(0..16 * 8))
  cloth.rows[missed.y][missed.x] = 'o'
  cloth.rows[missed.y][missed.x ^ 1] = 'o'
  report = analyze(cloth.sample(), options, (a, b) => {
    is_mistaken = a == missed and b.y == 0 and b.x < 8 or b == missed and a.y == 0 and a.x < 8
    if is_mistaken { :alike } else { cloth.compare(a, b) }
  })

  expect has_true_examples(report, cloth)
}

test "however unsure the scanner is, cells share a look just when they truly look alike" {
  seed = each(0..40)
  var rng = random.new(seed)
  cloth = damaged_cloth(edit rng)
  flaws = each(
    Flaws { unclear: 0.0, wrong: 0.03 },
    Flaws { unclear: 0.3, wrong: 0.02 / 0.7 },
    Flaws { unclear: 0.7 },
  )

  report = analyze(cloth.sample(), options, flaws.scanner(cloth, seed))
  expect has_unit_of(report, model_fit(cloth, report.repeat, report.slips), cloth)
}

test "wherever a stain lies, it doesn't hide that a unit is copies of a smaller one" {
  seed = each(0..100)
  var rng = random.new(seed), cloth = woven(side, side, twill)
  top = random_band(12, edit rng)
  for edit row in cloth.rows[top..top + 12] { row = List.filled(side, 'o') }

  flaws = Flaws { unclear: 0.3, wrong: 0.02 / 0.7 }
  double = Repeat { width: 8, height: 1, step_x: 1 }
  survey = Survey(cloth.sample(), double, flaws.scanner(cloth, seed))
  promising = divisors.promising(survey, flaws.scanner(cloth, seed))
  expect promising.has(Repeat { ..double, width: 4 })
}
