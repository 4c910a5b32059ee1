import ./cloth { Cloth, left_out, plain, plain_weave, slipped }

fn survey_of(picture: Str, repeat: Repeat = plain_weave) -> Survey {
  cloth = Cloth(picture)
  Survey(cloth.sample(), repeat, cloth.scanner())
}

test "a fault in the first copy of the unit is outvoted" {
  survey = survey_of("..#.#\n.#.#.")
  expect survey.marks[0] == :departs
  expect survey.tally() == Tally { matches: 9, departs: 1, unclear: 0, disputed: 0 }
}

test "agreement that's exactly at the threshold is enough" {
  survey = survey_of("..#.#\n.#.#.")
  expect survey.is_acceptable(900) and not survey.is_acceptable(901)
}

test "smudges neither raise nor lower the agreement" {
  survey = survey_of("..#.#\n.#.#.\n?????\n?????")
  expect survey.agreement() == 900
  expect survey.tally() == Tally { matches: 9, departs: 1, unclear: 10, disputed: 0 }
}

test "a sample that's all unclear agrees with nothing" {
  survey = survey_of("????\n????")
  expect survey.agreement() is none and not survey.is_acceptable(501)
}

test "a tied cell has no faults, but all of it counts against the agreement" {
  survey = survey_of("abcdabcx\nabcdabcx", Repeat { width: 4, height: 1 })
  expect survey.tally() == Tally { matches: 12, departs: 0, unclear: 0, disputed: 4 }
  expect survey.agreement() == 750 and survey.witnesses[3].is_empty()
  expect survey.misfits().map(at => (at.x, at.y)) == [(3, 0), (7, 0), (3, 1), (7, 1)]
}

test "a stained thread doesn't hide the worst of the other misfits" {
  sound = "ab".repeat(6) + "\n"
  picture = "o".repeat(12) + "\n" + sound + sound + "xb" + sound[2..] + sound.repeat(4)
  survey = survey_of(picture, Repeat { width: 2, height: 2 })
  expect survey.misfits().size == 13 and survey.worst_misfits() == survey.misfits()
}

test "a tied cell doesn't hide one that has nearly half as many misfits" {
  picks = ["ab", "ab", "ab", "xb", "ao", "ao", "xo", "xo"].map(pair => pair.repeat(20))
  survey = survey_of(picks.join("\n"), Repeat { width: 2, height: 1 })
  expect survey.tally() == Tally { matches: 100, departs: 60, unclear: 0, disputed: 160 }
  expect survey.worst_misfits() == survey.misfits()
}

test "a repeat that agrees perfectly still has to fit twice" {
  expect not survey_of(each("#.#\n.#.", "#.#.#.")).is_acceptable(501)
}

test "most of the unit's cells have to be known" {
  repeat = Repeat { width: 4, height: 1 }
  expect survey_of("abc?abc?\nabc?abc?", repeat).is_acceptable(1000)
  expect not survey_of("ab??ab??\nab??ab??", repeat).is_acceptable(501)
}

test "a slip is charged against the threshold, and adds nothing to the tally" {
  slips = [left_out(:weft, 4)]
  var cloth = slipped(20, 10, slips, plain)
  cloth.rows[7][3] = 'o'
  survey = Survey(cloth.sample(), plain_weave, cloth.scanner(), slips)
  expect survey.tally() == Tally { matches: 199, departs: 1, unclear: 0, disputed: 0 }
  expect survey.score() == 179 and survey.misfits() == [Crossing { x: 3, y: 7 }]
  expect survey.is_acceptable(895) and not survey.is_acceptable(896)
}

test "a repeat has to fit twice on one side of a slip" {
  end = each(1..6)
  slips = [left_out(:warp, end)]
  cloth = slipped(6, 10, slips, plain)
  survey = Survey(cloth.sample(), plain_weave, cloth.scanner(), slips)
  expect survey.is_acceptable(800) == (end != 3)
}
