import ./cloth { Cloth, twill, woven }
import ./flaws { Flaws }
import ./repeat { Repeat }
import ./scanner { Stopped }

const picture = "aabaabaab\naxbaa?aab\naabaabbax"

fn recall_of(cloth: Cloth) -> Recall {
  survey = Survey(cloth.sample(), Repeat { width: 3, height: 1 }, cloth.scanner())
  Recall.of(survey, unit.describe(survey.witnesses, cloth.scanner()))
}

test "every pair gets the answer that a faultless scanner gives" {
  cloth = Cloth(picture)
  var recall = if each(true, false) {
    recall_of(cloth)
  } else {
    Recall(cloth.sample(), cloth.scanner())
  }

  for pair in 0..27 * 27 {
    (first, second) = (cloth.sample().crossing_at(pair / 27), cloth.sample().crossing_at(pair % 27))
    if first == second { continue }
    expect recall.likeness(first, second, cloth.scanner()) == cloth.compare(first, second)
  }
}

test "a misfit is judged against a look only once, and a match never" {
  cloth = Cloth(picture)
  var recall = recall_of(cloth)
  (fault, sound) = (Crossing { x: 1, y: 1 }, Crossing { x: 0, y: 0 })
  _ = recall.likeness(fault, sound, cloth.scanner())
  expect recall.likeness(Crossing { x: 4, y: 2 }, fault, (_, _) => panic("asked")) == :different
  expect recall.likeness(Crossing { x: 4, y: 2 }, sound, (_, _) => panic("asked")) == :alike
}

test "a long run of recalled answers can be canceled" {
  var recall = recall_of(Cloth(picture))
  (first, second) = (Crossing { x: 0, y: 0 }, Crossing { x: 1, y: 0 })
  for _ in 1..steps_per_offer { _ = recall.likeness(first, second, (_, _) => panic("asked")) }
  expect recall.likeness(first, second, (_, _) => fail Stopped {}) fails Stopped {}
}

test "without a report, crossings that keep coming up stop costing comparisons" {
  cloth = Cloth(picture)
  var recall = Recall(cloth.sample(), cloth.scanner())
  (first, second) = (Crossing { x: 0, y: 0 }, Crossing { x: each(0..9), y: 1 })
  for _ in 0..=questions_before_look { _ = recall.likeness(first, second, cloth.scanner()) }

  expect recall.likeness(first, second, (_, _) => panic("asked")) == cloth.compare(first, second)
}

test "a poor scanner seldom mixes two looks in one's witnesses" {
  (cloth, flaws) = (woven(40, 40, twill), Flaws { unclear: 0.2, wrong: 0.03 })
  var mixed = 0, rng = random.new(1)
  for _ in 0..500 {
    looks = common_looks(cloth.sample(), (a, b) => flaws.spoil(cloth.compare(a, b), edit rng))
    mixed += looks.count(look => look.any(at => cloth.compare(at, look[0]) is :different))
  }

  expect mixed <= 2
}
