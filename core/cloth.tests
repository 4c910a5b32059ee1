// A scanner for tests. Each crossing is a character, and '?' is a smudge that's always unclear.

import ./repeat { Repeat }
import ./sample { Crossing, Direction, Sample, ThreadIndex }
import ./scanner { Likeness }
import ./slips { Slip }

pub data Cloth { rows: List<List<u8>> }

pub fn Cloth.new(picture: Str) -> Cloth {
  Cloth { rows: picture.lines().map(line => copy line.bytes) }
}

pub fn Cloth.sample(self) -> Sample { Sample { width: @rows[0].size, height: @rows.size } }

pub fn Cloth.compare(self, first: Crossing, second: Crossing) -> Likeness {
  (a, b) = (@rows[first.y][first.x], @rows[second.y][second.x])
  if a == '?' or b == '?' { :unclear } else if a == b { :alike } else { :different }
}

// Returns a faultless scanner for a copy of the cloth.
pub fn Cloth.scanner(self) -> fn(Crossing, Crossing) -> Likeness { Cloth.compare(self, _, _) }

// Weaves a cloth in which `is_raised` says where the warp is on top.
pub fn woven(width: Size, height: Size, is_raised: fn(Int, Int) -> Bool) -> Cloth {
  rows = List.filled_by(height, y => {
    List.filled_by(width, x => if is_raised(x, y) { raised } else { sunk })
  })

  Cloth { rows }
}

const raised: u8 = '#'
const sunk: u8 = '.'

pub fn plain(x: Int, y: Int) -> Bool { (x + y) % 2 == 0 }
pub fn twill(x: Int, y: Int) -> Bool { (x - y).floor_mod(4) < 2 }

pub const plain_weave = Repeat { width: 2, height: 1, step_x: 1 }
pub const twill_weave = Repeat { width: 4, height: 1, step_x: 1 }

// A satin whose raised crossings have a second color on 12 ends in 32.
pub fn striped_satin() -> Cloth {
  var cloth = woven(240, 240, (x, y) => (x - 3 * y) % 8 == 0)
  for edit row in cloth.rows {
    for x in 0..240 {
      if row[x] == '#' and x % 32 < 12 { row[x] = 'o' }
    }
  }

  cloth
}

pub fn left_out(direction: Direction, thread: ThreadIndex) -> Slip {
  Slip { direction, thread, kind: :left_out }
}

pub fn doubled(direction: Direction, thread: ThreadIndex) -> Slip {
  Slip { direction, thread, kind: :doubled }
}

// Returns the thread of the pattern that one of the sample's threads shows.
pub fn shown_by(thread: Int, direction: Direction, slips: [Slip]) -> Int {
  var shown = thread
  for slip in slips {
    if slip.direction != direction or thread < slip.thread { continue }
    if slip.kind is :left_out { shown += 1 } else { shown -= 1 }
  }

  shown
}

pub fn slipped(width: Size, height: Size, slips: [Slip], is_raised: fn(Int, Int) -> Bool) -> Cloth {
  woven(width, height, (x, y) => is_raised(shown_by(x, :warp, slips), shown_by(y, :weft, slips)))
}
