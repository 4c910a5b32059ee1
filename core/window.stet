// Finds rectangles of the sample that are likely to hold a repeat with no slip inside them.

import random
import ./recall { Recall }
import ./repeat { Repeat }
import ./sample { Crossing, Direction, Sample, crossing_on }
import ./scanner { Compare, ask }

pub data Span { start: Size, size: Size }
pub data Window { ends: Span, picks: Span }

pub fn whole(sample: Sample) -> Window {
  Window {
    ends: Span { start: 0, size: sample.width },
    picks: Span { start: 0, size: sample.height },
  }
}

// Draws this many of the window's crossings, or shuffles them all if it has under twice as many.
// The seed is fixed, so that the same answers always give the same report.
pub fn Window.scatter(self, count: Size) -> List<Crossing> {
  var rng = random.new(1)
  area = @ends.size * @picks.size
  var places = if area < 2 * count {
    List.filled_by(area, place => Int(place))
  } else {
    List.filled_by(count, _ => rng.below(area))
  }

  rng.shuffle(edit places)
  places.map(place => Crossing {
    x: @ends.start + place % @ends.size,
    y: @picks.start + place / @ends.size,
  })
}

// Every repeat holds in a stain, so windows are taken from several parts of the sample.
const window_count = 3

// A small unit's window is widened to this many threads, so that a few faults can't spoil it.
const least_threads = 16

const pairs_per_thread = 32

// Lists windows that hold the unit at least twice each way, likeliest first.
pub fn likeliest(repeat: Repeat, edit recall: Recall, compare: Compare) -> List<Window> {
  claim before ask(a, b) { (old recall).covers(a, b) }

  ends = likeliest_spans(:warp, repeat.width, repeat.step_y, edit recall, compare)
  picks = likeliest_spans(:weft, repeat.height, repeat.step_x, edit recall, compare)
  var windows = List<Window>()
  for rank in 0..window_count {
    windows.push_unique(Window { ends: ends[rank], picks: picks[rank] })
  }

  windows
}

// The next copy of a thread is `period` threads on, and is moved along by `step`.
fn likeliest_spans(
  direction: Direction,
  period: Size,
  step: Size,
  edit recall: Recall,
  compare: Compare,
) -> List<Span> {
  (count, length) = (recall.sample.thread_count(direction), recall.sample.thread_length(direction))

  // For each thread, this has how many crossings before it were found alike to their next copies.
  var alike_before: List<Int> = [0], rng = random.new(1)
  for thread in 0..count - period {
    var alike = 0
    for pair in 0..min(pairs_per_thread, length - step) {
      along = if length - step <= pairs_per_thread { pair } else { rng.below(length - step) }
      (at, next) = (
        crossing_on(direction, thread, along),
        crossing_on(direction, thread + period, along + step),
      )
      if recall.likeness(at, next, compare) is :alike { alike += 1 }
    }

    alike_before.push(alike_before[thread] + alike)
  }

  size = max(2 * period, min(least_threads, count / 3))
  var spans = List.filled_by(count - size + 1, start => Span { start, size })
  spans.sort_by(span => alike_before[span.start] - alike_before[span.start + size - period])

  var chosen = List<Span>()
  distance = (count - size) / (2 * window_count)
  for _ in 0..window_count {
    apart =
      spans.first_where(span => chosen.all(other => (span.start - other.start).abs() >= distance))
    chosen.push(apart else panic("each rules out under a third of the spans"))
  }

  chosen
}
