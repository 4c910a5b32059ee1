// Describes the repeating unit, by which of its cells look alike.

import ./sample { Crossing }
import ./scanner { Compare, ask }

// A cell that has a majority. `example` is a crossing of that majority, whose image shows the cell.
// Looks are numbered from 0, and a cell gets a new one unless it's found alike to an earlier one.
pub data Cell { look: Size, example: Crossing }

pub spec fn describes(cells: [Cell?], majorities: [List<Crossing>]) -> Bool {
  cells.size == majorities.size
    and has_examples_of(cells, majorities)
    and cells.count(cell => cell is not none)
      == majorities.count(majority => not majority.is_empty())
    and has_grounded_looks(cells, majorities)
}

pub spec fn has_examples_of(cells: [Cell?], majorities: [List<Crossing>]) -> Bool {
  every index, cell in cells {
    if cell is some(known) {
      majorities[index].has(known.example)
    } else {
      majorities[index].is_empty()
    }
  }
}

// Unclear answers never give two cells the same look.
spec fn has_grounded_looks(cells: [Cell?], majorities: [List<Crossing>]) -> Bool {
  every index, cell in cells {
    if cell is some(known) and has_look_before(index, known.look, cells) {
      any earlier in 0..index {
        cells[earlier]?.look == known.look and were_alike(majorities[index], majorities[earlier])
      }
    }
  }
}

// Takes the witnesses of each cell's majority. A cell that has none is unknown. A sample
// `is_flawless` if no crossing departs, and then its examples aren't worth checking.
pub fn describe(
  majorities: [List<Crossing>],
  compare: Compare,
  is_flawless: Bool = false,
) -> List<Cell?> {
  claim before ask(first, second) {
    majorities.any(majority => majority.has(first))
      and majorities.any(majority => majority.has(second))
  }

  claim if succeeds { describes(result, majorities) }

  // `firsts` has the first cell of each look.
  var cells = List<Cell?>(), firsts = List<Size>()
  for index, witnesses in majorities {
    invariant cells.size == index
    invariant every look, first in firsts { first < index and cells[first]?.look == look }

    // Each cell is the first of its look, or was found alike to that one.
    invariant every done, cell in cells {
      if cell is some(known) {
        first = firsts[known.look]
        first == done or first < done and were_alike(majorities[done], majorities[first])
      }
    }

    if witnesses.is_empty() {
      cells.push(none)
      continue
    }

    example = if is_flawless { witnesses[0] } else { choose_example(witnesses, compare) }
    found = firsts.find_where(first => look_alike(witnesses, majorities[first], compare))
    cells.push(Cell { look: found else firsts.size, example })
    if found is none { firsts.push(index) }
  }

  cells
}

const lead_for_example = 3

// A fault may have matched by mistake, so this returns the first witness that the others bear out,
// or else the one that came closest.
fn choose_example(witnesses: [Crossing], compare: Compare) -> Crossing {
  proved require not witnesses.is_empty()

  claim before ask(first, second) { witnesses.has(first) and witnesses.has(second) }
  claim if succeeds { witnesses.has(result) }

  enough = min(lead_for_example, witnesses.size - 1)
  var best = witnesses[0], best_lead = Int.min_value()
  for index, at in witnesses {
    // Those that were passed over are asked last, since they may all be one stain.
    others = witnesses[index + 1..] + witnesses[..index]
    lead = lead_of_alike([at], others, enough, compare)
    if lead == enough { return at }
    if lead > best_lead { (best, best_lead) = (at, lead) }
  }

  best
}

// With 3% of answers wrong, the wrong side gets this far ahead about once in a billion times.
const lead_for_look = 6

fn look_alike(witnesses: [Crossing], others: [Crossing], compare: Compare) -> Bool {
  lead_of_alike(witnesses, others, lead_for_look, compare) > 0
}

// Returns how many more pairs are alike than different, once either is `enough` ahead or none is
// left. Both lists take turns, so that one crossing which matched by mistake can't decide it.
fn lead_of_alike(crossings: [Crossing], others: [Crossing], enough: Int, compare: Compare) -> Int {
  claim before ask(first, second) { crossings.has(first) and others.has(second) }
  claim if succeeds and result > 0 { were_alike(crossings, others) }

  var lead = 0
  for round in 0..others.size {
    for index, at in crossings {
      invariant lead <= 0 or were_alike(crossings, others)

      lead += ask(at, others[(index + round) % others.size], compare).vote
      if lead.abs() == enough { return lead }
    }
  }

  lead
}

// Numbers the looks in order of first appearance, after the cells have been moved.
pub fn renumbered(cells: [Cell?]) -> List<Cell?> {
  claim result.size == cells.size
  claim result.count(cell => cell is not none) == cells.count(cell => cell is not none)
  claim every index, cell in result { cell?.example == cells[index]?.example }

  // No look is split or merged.
  claim every index, cell in result {
    every other in 0..cells.size {
      (cell?.look == result[other]?.look) == (cells[index]?.look == cells[other]?.look)
    }
  }

  var numbered = List<Cell?>(), numbers = Map<Size, Size>()
  for index, cell in cells {
    invariant numbered.size == index
    invariant every _, number in numbers { number < numbers.size }
    invariant every look, number in numbers {
      every other, other_number in numbers { look == other or number != other_number }
    }

    invariant every done, new in numbered {
      new?.example == cells[done]?.example
        and if cells[done] is some(known) {
          numbers.has(known.look) and numbers.get(known.look) == new?.look
        }
    }

    known = cell else {
      numbered.push(none)
      continue
    }

    numbered.push(Cell { ..known, look: numbers.get_or_insert(known.look, numbers.size) })
  }

  numbered
}

pub spec fn has_look_before(index: Int, look: Int, cells: [Cell?]) -> Bool {
  any earlier, cell in cells { earlier < index and cell?.look == look }
}

// The scanner said that one of these crossings is like one of the others.
spec fn were_alike(crossings: [Crossing], others: [Crossing]) -> Bool {
  any ask(first, second) returned :alike { crossings.has(first) and others.has(second) }
}
