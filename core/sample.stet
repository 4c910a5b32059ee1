// A woven sample, which the library knows only by its size and by what the scanner says about it.

// With this many threads each way, the number of crossings is the largest size of a list.
const max_threads = 1 << 28

pub type ThreadCount = Int where 1 <= it <= max_threads
pub type ThreadIndex = Int where 0 <= it < max_threads

// The place where warp end `x` meets weft pick `y`. Both count from 0.
pub data Crossing { x: ThreadIndex, y: ThreadIndex }

// A warp end's crossings share an x, and a weft pick's share a y.
pub type Direction = warp | weft

// One warp end, or one weft pick.
pub data Thread { direction: Direction, index: ThreadIndex }

pub fn Crossing.thread(self, direction: Direction) -> Thread {
  Thread { direction, index: if direction is :warp { @x } else { @y } }
}

pub fn Crossing.is_on(self, thread: Thread) -> Bool { @thread(thread.direction) == thread }

pub fn crossing_on(direction: Direction, thread: Size, along: Size) -> Crossing {
  if direction is :warp {
    Crossing { x: thread, y: along }
  } else {
    Crossing { x: along, y: thread }
  }
}

// A sample that's `width` warp ends across, and `height` weft picks down.
pub data Sample { width: ThreadCount, height: ThreadCount }

pub spec fn Sample.has(self, at: Crossing) -> Bool { at.x < @width and at.y < @height }

pub spec fn Sample.has_all(self, crossings: [Crossing]) -> Bool {
  every at in crossings { @has(at) }
}

// Returns none for a place that's outside the sample.
pub fn Sample.crossing(self, x: Int, y: Int) -> Crossing? {
  if 0 <= x < @width and 0 <= y < @height { Crossing { x, y } } else { none }
}

pub fn Sample.crossing_count(self) -> Size { @width * @height }

pub fn Sample.thread_count(self, direction: Direction) -> ThreadCount {
  if direction is :warp { @width } else { @height }
}

pub fn Sample.thread_length(self, direction: Direction) -> ThreadCount {
  if direction is :warp { @height } else { @width }
}

// Returns a crossing's position in a list that goes row by row.
pub fn Sample.index_of(self, at: Crossing) -> Size { at.y * @width + at.x }

pub fn Sample.crossing_at(self, index: Size) -> Crossing {
  claim result.x < @width and result.y * @width + result.x == index

  Crossing { x: index % @width, y: index / @width }
}
