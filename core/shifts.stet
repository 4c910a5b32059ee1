// The shifts that carry a unit onto its copies. Both screens judge repeats by these.

import ./repeat { Repeat }
import ./sample { Sample, ThreadIndex }
import ./scanner { Stopped }
import ./shapes { Shape }

pub data Shift { x: ThreadIndex, y: ThreadIndex } where x > 0 or y > 0

// Returns how many times the shift can be made in this much room.
pub fn Shift.times_within(self, room_x: Int, room_y: Int) -> Int {
  if @x == 0 { return room_y / @y }
  if @y == 0 { return room_x / @x }
  min(room_x / @x, room_y / @y)
}

// Returns the shifts to a unit's copy on the right, and to its copy below.
pub fn shifts_of(repeat: Repeat) -> [Shift; 2] {
  [Shift { x: repeat.width, y: repeat.step_y }, Shift { x: repeat.step_x, y: repeat.height }]
}

// Lists the straight, stepped and dropped repeats of one shape whose shifts hold. The caller says
// whether the cloth repeats straight across and straight down, and is asked about slanting shifts.
pub fn repeats_that_hold(
  shape: Shape,
  repeats_across: Bool,
  repeats_down: Bool,
  holds: fn(Shift) -> Bool fails Stopped,
) -> List<Repeat> {
  Shape { width, height } = shape
  var repeats = List<Repeat>()
  if repeats_across and repeats_down { repeats.push(Repeat { width, height }) }

  if repeats_across {
    for step_x in 1..width {
      if holds(Shift { x: step_x, y: height }) { repeats.push(Repeat { width, height, step_x }) }
    }
  }

  if repeats_down {
    for step_y in 1..height {
      if holds(Shift { x: width, y: step_y }) { repeats.push(Repeat { width, height, step_y }) }
    }
  }

  repeats
}

// Keeps a value for each shift of up to half the sample, which is as far as a unit that fits twice
// can reach.
pub type ShiftTable<T: Plain> { row_size: Size, values: List<T> }

pub fn ShiftTable.new(sample: Sample, first: T) -> ShiftTable<T> {
  row_size = sample.width / 2 + 1
  ShiftTable { row_size, values: List.filled((sample.height / 2 + 1) * row_size, first) }
}

pub fn ShiftTable.at(self, shift: Shift) -> edit T { @values[shift.y * @row_size + shift.x] }
