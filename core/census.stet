// Sorts a survey's clear crossings by look, once, to show how well each divisor of its repeat could
// agree. A large unit has thousands of divisors, which are too many to survey. With a faultless
// scanner, the estimate only errs toward a needless survey.

import ./majority { panel }
import ./repeat { Repeat }
import ./sample { Crossing }
import ./scanner { Compare, ask, judge }
import ./survey { Survey }

// Looks are numbered from 0. Any beyond these count as one more, since each crossing of a mottled
// yarn may have its own.
const max_looks = 16

// Crossings that look alike, in the cell that `at` is in. `look` is none if it could be any.
type Group { at: Crossing, size: Size, look: Size? }

pub type Census { groups: List<Group> }

pub fn Census.new(survey: Survey, compare: Compare) -> Census {
  claim before ask(first, second) { survey.sample.has(first) and survey.sample.has(second) }

  // `looks` has the witnesses of each look.
  var groups = List<Group>(), looks = List<List<Crossing>>()
  for cell, witnesses in survey.witnesses {
    crossings = survey.repeat.crossings_of(cell, survey.sample)
    marks = crossings.map(at => survey.marks[survey.sample.index_of(at)])
    if not witnesses.is_empty() {
      size = marks.count(mark => mark is :matches)
      look = look_of(panel(witnesses), edit looks, compare)
      groups.push(Group { at: crossings[0], size, look })
    } else if not marks.has(:disputed) {
      // It may have one clear crossing, which had nothing to be compared with.
      groups.push(Group { at: crossings[0], size: 1, look: none })
    }
  }

  for at in survey.misfits() {
    invariant every other: Crossing {
      if is_witness(other, looks) { survey.sample.has(other) }
    }

    groups.push(Group { at, size: 1, look: look_of([at], edit looks, compare) })
  }

  Census { groups }
}

spec fn is_witness(at: Crossing, looks: [List<Crossing>]) -> Bool {
  any witnesses in looks { witnesses.has(at) }
}

// Finds the look that some crossings share, and adds it if they differ from all that are known.
fn look_of(witnesses: [Crossing], edit looks: List<List<Crossing>>, compare: Compare) -> Size? {
  claim before ask(first, second) { witnesses.has(first) and is_witness(second, old looks) }
  claim every at: Crossing {
    if is_witness(at, looks) { witnesses.has(at) or is_witness(at, old looks) }
  }

  var is_new = true
  for look, others in looks {
    lead = witnesses.sum(at => judge(at, others, compare).vote)
    if lead > 0 { return look }
    if lead == 0 { is_new = false }
  }

  if not is_new { return none }
  look = looks.size
  if look < max_looks { looks.push(witnesses) }
  look
}

// Says whether a divisor of the surveyed repeat may have this agreement, in thousandths, or more.
pub fn Census.may_reach(self, agreement: Int, divisor: Repeat) -> Bool {
  var by_look = List.filled(divisor.cell_count(), [0; max_looks + 1])
  var unsure = List.filled(divisor.cell_count(), 0)
  for group in @groups {
    cell = divisor.cell_of(group.at)
    if group.look is some(look) {
      by_look[cell][look] += group.size
    } else {
      unsure[cell] += group.size
    }
  }

  // At best, an unsure crossing joins its cell's majority, and is unclear if there's none.
  var matches = 0, misfits = 0
  for cell, counts in by_look {
    commonest = counts.max() else panic("there's a count for each look")
    others = counts.sum() - commonest
    if commonest + unsure[cell] > others {
      matches += commonest + unsure[cell]
      misfits += others
    } else {
      misfits += commonest + others
    }
  }

  1000 * i128(matches) >= i128(agreement) * (matches + misfits)
}
