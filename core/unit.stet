// Describes the repeating unit, by which of its cells look alike.

import ./sample { Crossing }
import ./scanner { Compare, judge }

// A cell that has a majority. `example` is a crossing of that majority, whose image shows the cell.
// Looks are numbered from 0, and a cell gets a new one unless it's found alike to an earlier one.
pub data Cell { look: Size, example: Crossing }

// Takes the witnesses of each cell's majority. A cell that has none is unknown.
pub fn describe(majorities: [List<Crossing>], compare: Compare) -> List<Cell?> {
  claim if succeeds { result.size == majorities.size }
  claim if succeeds {
    every index, cell in result {
      if cell is some(known) {
        majorities[index].has(known.example)
      } else {
        majorities[index].is_empty()
      }
    }
  }

  var looks = List<List<Crossing>>()
  majorities.map(witnesses => {
    example = try witnesses.first()
    found = looks.find_where(look => witnesses.sum(at => judge(at, look, compare).vote) > 0)
    if found is some(look) { return Cell { look, example } }
    looks.push(witnesses)
    Cell { look: looks.size - 1, example }
  })
}
