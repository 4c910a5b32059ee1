import random

table mark_for(letter: u8) -> Mark {
  'X'  => :departs
  '?'  => :unclear
  '!'  => :disputed
  else => :matches
}

// Takes rows with spaces between them. Draws warp runs as |, weft runs as - and isolated faults as
// o.
fn drawn(picture: Str) -> Text {
  require not picture.is_blank()
  require picture.words().all(row => picture.words().all(other => other.size == row.size))

  var rows = picture.words().map(row => copy row.bytes)
  sample = Sample { width: rows[0].size, height: rows.size }
  faults = group(sample, rows.flat_map(row => row.map(mark_for)), 3, 1)
  for at in faults.isolated { rows[at.y][at.x] = 'o' }
  for run in faults.runs {
    for at in run.crossings {
      rows[at.y][at.x] = if run.direction is :warp { '|' } else { '-' }
    }
  }

  rows.map(row => row.utf8_lossy()).join(" ")
}

test drawn {
  "..?!"                => "..?!"
  ".XX."                => ".oo."
  "XXX."                => "---."
  "X X X"               => "| | |"
  "X.X.X..X"            => "-.-.-..o"
  "X?X"                 => "o?o"
  "X?.?X!!X"            => "-?.?-!!-"
  "X.. .X. ..X"         => "o.. .o. ..o"
  "..XX XX.."           => "..oo oo.."
  "XXXX XXXX XXXX"      => "---- ---- ----"
  "XXX XXX XXX XXX"     => "||| ||| ||| |||"
  ".X.. XXXX .X.. .X.." => ".|.. -|-- .|.. .|.."
}

test "a departure that goes to a run on its other thread still bridges a gap" {
  expect drawn("..X... ..X... X.X.XX ..X... ..X...") == "..|... ..|... -.|.-- ..|... ..|..."
}

test "every departure is listed once, and nothing else is" (seed: u32) {
  var rng = random.new(seed)
  sample = Sample { width: 1 + rng.below(12), height: 1 + rng.below(12) }
  mix = [Mark.matches, :matches, :departs, :departs, :unclear, :disputed]
  marks = List.filled_by(sample.width * sample.height, _ => mix[rng.below(mix.size)])
  min_run = 2 + rng.below(3)
  faults = group(sample, marks, min_run, rng.below(3))

  var listed = List.filled(marks.size, 0)
  for at in faults.isolated { listed[at.y * sample.width + at.x] += 1 }
  for run in faults.runs {
    expect run.crossings.size >= min_run and run.crossings.map(at => at.x + at.y).is_sorted()
    for at in run.crossings {
      expect run.thread == if run.direction is :warp { at.x } else { at.y }
      listed[at.y * sample.width + at.x] += 1
    }
  }

  expect listed == marks.map(mark => Int(mark is :departs))
}
