import random
import ./cloth { doubled, left_out, slipped }

test "a unit with slips gives way to the one that it's copies of, even if that one's fit failed" {
  set_time_limit(120s)
  var rng = random.new(each(0..12))
  width = 4 + rng.below(3)
  (repeat, float) = (Repeat { width, height: 1, step_x: 1 }, 1 + rng.below(width - 1))
  slips = [doubled(:warp, 10 + rng.below(15)), left_out(each(:warp, :weft), 35 + rng.below(15))]
  cloth = slipped(60, 60, slips, (x, y) => repeat.cell_at(x, y) < float)

  copies = each(2, 3, 4)
  multiple = Repeat { width, height: copies, step_x: copies % width }
  recall = Recall(cloth.sample(), cloth.scanner())
  var proposer = Proposer(recall, multiple, 950, cloth.scanner())

  // Each smaller repeat has been tried already, and nothing came of it.
  for across in 1..multiple.cell_count() {
    for down in 1..multiple.cell_count().ceil_div(across) {
      for step_x in 0..across {
        proposer.rule_out([Repeat { width: across, height: down, step_x }])
      }

      for step_y in 1..down {
        proposer.rule_out([Repeat { width: across, height: down, step_y }])
      }
    }
  }

  var search = SlipSearch(proposer, report: none, standings: [])
  best = search.run(cloth.scanner())
  expect best is some(found) and found.repeat == repeat and found.slips == slips
}
