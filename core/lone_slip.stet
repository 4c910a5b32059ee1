// Tries every single slip for a repeat, and scores each as a survey would. A fit counts half of a
// disputed cell as matching, so it can miss a slip that gains little more than its thread.

import ./course { tie_order }
import ./recall { Recall, look_numbers }
import ./repeat { Repeat }
import ./sample { Crossing, Direction, crossing_on }
import ./scanner { Compare, ask }
import ./slips { Slip, SlipKind, negligible_ratio }

// How many crossings of each look are in each cell.
type Ballot { cells: List<[Int; look_numbers]> }

fn matches_in(counts: [Int; look_numbers]) -> Int {
  most = counts.max() else panic("there's a count for each look")
  if most >= 2 and 2 * most > counts.sum() { most } else { 0 }
}

// Changes one count, and returns the matches that are gained.
fn Ballot.add(edit self, cell: Size, look: Size, change: Int) -> Int {
  before = matches_in(@cells[cell])
  @cells[cell][look] += change
  matches_in(@cells[cell]) - before
}

// Returns the slip that gives the best score, of those that pay and leave negligible misfits, or at
// most `spare`. One that leaves more may only have broken a tie in sound cloth.
pub fn best(repeat: Repeat, edit recall: Recall, compare: Compare, spare: Int = 0) -> Slip? {
  claim before ask(a, b) { (old recall).covers(a, b) }

  if repeat.cell_count() == 1 { return none }
  sample = recall.sample
  var unmoved = Ballot { cells: List.filled(repeat.cell_count(), [0; look_numbers]) }
  for index in 0..sample.crossing_count() {
    at = sample.crossing_at(index)
    look = recall.look_number(at, compare) else continue
    unmoved.cells[repeat.cell_of(at)][look] += 1
  }

  misfits = unmoved.cells.sum(counts => counts.sum() - matches_in(counts))
  var gains = List<(Slip, Int)>()
  for direction in Direction.all {
    length = sample.thread_length(direction)
    if misfits <= length { continue }
    for kind in SlipKind.all {
      (right, down) = if direction is :warp { (kind.offset, 0) } else { (0, kind.offset) }
      var ballot = copy unmoved, explained = 0

      // Moving the slip one thread earlier moves just that thread's crossings.
      for thread in reverse 1..sample.thread_count(direction) {
        for along in 0..length {
          at = crossing_on(direction, thread, along)
          look = recall.look_number(at, compare) else continue
          explained += ballot.add(repeat.cell_of(at), look, -1)
          explained += ballot.add(repeat.cell_at(at.x + right, at.y + down), look, 1)
        }

        left = misfits - explained
        if explained > length and (negligible_ratio * left < length or left <= spare) {
          gains.push((Slip { direction, thread, kind }, explained - length))
        }
      }
    }
  }

  (try gains.min_by(((slip, gain)) => (-gain, tie_order([slip])))).0
}
