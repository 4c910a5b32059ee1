// The shapes that a unit can have, in the order that they're tried.

import ./repeat { Repeat }
import ./sample { Sample, ThreadCount }

pub data Shape { width: ThreadCount, height: ThreadCount }

pub fn shape_of(repeat: Repeat) -> Shape { Shape { width: repeat.width, height: repeat.height } }

// One pattern can have two units of the same area, such as a square that drops and a long brick
// that steps sideways. The squarer comes first, and then the wider.
pub fn Shape.rank(self) -> (Int, Int, Int) { (@width * @height, @width + @height, @height) }

fn comes_before(a: Shape, b: Shape) -> Bool { a.rank() < b.rank() }

pub fn smallest_first(take repeats: List<Repeat>) -> List<Repeat> {
  repeats.sort_with((a, b) => comes_before(shape_of(a), shape_of(b)))
  repeats
}

// Goes through the shapes that fit twice, in order. `waiting` has the next one of each width.
pub type Shapes { waiting: Heap<Shape>, max_height: Int }

pub fn Shapes.new(sample: Sample) -> Shapes {
  flattest = List.filled_by(sample.width / 2, index => Shape { width: index + 1, height: 1 })
  Shapes { waiting: Heap.of(flattest, comes_before), max_height: sample.height / 2 }
}

// Returns the next shape, if it has fewer cells than a limit.
pub fn Shapes.next_under(edit self, cell_limit: Int) -> Shape? {
  shape = try @waiting.peek()
  if shape.width * shape.height >= cell_limit { return none }
  _ = @waiting.pop(comes_before)
  if shape.height < @max_height {
    @waiting.push(Shape { ..shape, height: shape.height + 1 }, comes_before)
  }

  shape
}
