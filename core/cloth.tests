// A scanner for tests. Each crossing is a character, and '?' is a smudge that's always unclear.

import ./sample { Crossing, Sample }
import ./scanner { Likeness }

pub data Cloth { rows: List<List<u8>> }

pub fn Cloth.new(picture: Str) -> Cloth {
  Cloth { rows: picture.lines().map(line => copy line.bytes) }
}

pub fn Cloth.sample(self) -> Sample { Sample { width: @rows[0].size, height: @rows.size } }

pub fn Cloth.compare(self, first: Crossing, second: Crossing) -> Likeness {
  (a, b) = (@rows[first.y][first.x], @rows[second.y][second.x])
  if a == '?' or b == '?' { :unclear } else if a == b { :alike } else { :different }
}
