import ./cloth { Cloth, doubled, left_out, slipped, twill, twill_weave }

fn fitted(cloth: Cloth, repeat: Repeat) -> (List<Slip>, Estimate) {
  var recall = Recall(cloth.sample(), cloth.scanner())
  var fit = rough(repeat, edit recall, cloth.scanner()).0
  fit.settle(edit recall, cloth.scanner())
  (fit.slips, fit.estimate(cloth.sample().crossing_count(), edit recall, cloth.scanner()))
}

test "slips in both directions are fitted, among faults and smudges" {
  slips = [doubled(:warp, 20), left_out(:warp, 45), left_out(:weft, 30)]
  var cloth = slipped(80, 60, slips, twill)
  for edit row in cloth.rows { (row[3], row[70]) = ('o', '?') }
  expect fitted(cloth, twill_weave) == (slips, Estimate { score: 78 * 60 - 200, clear: 79 * 60 })
}

test "slips may carry a stepped motif far from where it began" {
  var rng = random.new(1)
  repeat =
    each(Repeat { width: 13, height: 7, step_x: 4 }, Repeat { width: 7, height: 13, step_y: 4 })
  motif = List.filled_by(91, _ => rng.chance(0.5))
  slips = List.filled_by(12, index => left_out(:weft, 7 + 7 * index))
  expect fitted(slipped(50, 120, slips, (x, y) => motif[repeat.cell_at(x, y)]), repeat).0 == slips
}

test "one crossing decides whether a slip pays" {
  slips = [left_out(:weft, 3)]
  var cloth = slipped(200, 40, slips, twill)
  cloth.rows[0] = List.filled(200, '?')
  expect fitted(cloth, twill_weave).0 == []
  cloth.rows[0][each(0, 100)] = '#'
  expect fitted(cloth, twill_weave).0 == slips
}
