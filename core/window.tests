import ./cloth { Cloth, doubled, left_out, slipped, twill, twill_weave, woven }

fn windows_of(cloth: Cloth, repeat: Repeat) -> List<Window> {
  var recall = Recall(cloth.sample(), cloth.scanner())
  likeliest(repeat, edit recall, cloth.scanner())
}

test "the likeliest window is the only rectangle with no slip" {
  var rng = random.new(1)
  motif = List.filled_by(400, _ => rng.chance(0.5))
  slips = [left_out(:warp, 13), doubled(:warp, 53), left_out(:weft, 40)]
  cloth = slipped(70, 70, slips, (x, y) => motif[y % 20 * 20 + x % 20])
  expect windows_of(cloth, Repeat { width: 20, height: 20 })[0].picks == Span { start: 0, size: 40 }
  expect windows_of(cloth, Repeat { width: 20, height: 20 })[0].ends == Span { start: 13, size: 40 }
}

test "a stain doesn't take every window" {
  cloth = woven(100, 100, (x, y) => y < 25 or twill(x, y))
  expect windows_of(cloth, twill_weave).any(window => window.picks.start >= 25)
}

test "a unit that only just fits twice has the whole sample as its window" {
  cloth = woven(8, 2, twill)
  expect windows_of(cloth, twill_weave) == [whole(cloth.sample())]
}

test "a small window is scattered whole, and a large one in part" {
  window = Window { ends: Span { start: 3, size: 5 }, picks: Span { start: 9, size: 4 } }
  expect Set.of(window.scatter(11)).size == 20 and window.scatter(10).size == 10
  expect window.scatter(each(10, 11)).all(at => 3 <= at.x < 8 and 9 <= at.y < 13)
}
