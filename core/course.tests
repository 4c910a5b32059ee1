import random
import ./cloth { doubled, left_out, shown_by, twill }

// Each letter is a pick. A digit is the one offset that it matches, and any other matches none.
fn slips_of(picks: Str, period: Int) -> List<Slip> {
  threads = Threads { direction: :weft, count: picks.size, length: 10, period }
  best_course(threads, 0, (pick, _, offset) => Int(picks[pick]) - '0' == offset).slips
}

test "a slip has to gain more than a thread" {
  expect slips_of(each("00001", "10000", "0011000"), 4) == []
  expect slips_of("00011", 4) == [left_out(:weft, 3)]
  expect slips_of("0011100", 4) == [left_out(:weft, 2), doubled(:weft, 5)]
}

test "ties go to earlier threads, and then to left out" {
  expect slips_of("00???33", 4) == [doubled(:weft, 2)]
  expect slips_of("1100", 2) == [left_out(:weft, 2)]
  expect slips_of("222000", 4) == [left_out(:weft, 3), left_out(:weft, 3)]
}

test "four slips may share a thread, and they add up without limit" {
  expect slips_of("000004444444444888888888899", 100)
    == List.filled(4, left_out(:weft, 5))
      + List.filled(4, left_out(:weft, 15))
      + [left_out(:weft, 25)]
}

test "no list of up to three slips is better than the course's" (seed: u32) {
  var rng = random.new(seed)
  threads = Threads { direction: :weft, count: 9, length: 2, period: 1 + rng.below(5) }
  var favored = 0
  misses = List.filled_by(threads.count, _ => {
    if rng.chance(0.3) { favored = rng.below(threads.period) }
    List.filled_by(threads.period, offset => if offset == favored {
      0
    } else {
      min(rng.below(8), 2)
    })
  })

  course = best_course(threads, 0, (pick, along, offset) => along >= misses[pick][offset])
  expect course.loss == loss_of(course.start, course.slips, misses)

  var lists = List.filled(1, List<Slip>())
  while lists.pop() is some(slips) {
    for start in 0..threads.period {
      loss = loss_of(start, slips, misses)
      expect loss > course.loss
        or loss == course.loss and tie_order(slips) >= tie_order(course.slips)
    }

    if slips.size == 3 { continue }
    for pick in (slips.last()?.thread else 1)..threads.count {
      lists.extend([slips + [left_out(:weft, pick)], slips + [doubled(:weft, pick)]])
    }
  }
}

fn loss_of(start: Int, slips: [Slip], misses: [List<Int>]) -> Int {
  var loss = 2 * slips.size
  for pick, by_offset in misses {
    loss += by_offset[(start + shown_by(pick, :weft, slips) - pick).floor_mod(by_offset.size)]
  }

  loss
}

// A twill has a stripe on one thread in `period`, so offsets that are four apart match elsewhere.
test "one slip costs no more than its thread, however near an edge it is" {
  (period, stripe, at) = (each(12, 24), each(0..12), each(1..40))
  slips = [each(left_out(:weft, at), doubled(:weft, at))]

  // The unit may have been learned on either side of the slip.
  near = each(0, slips[0].kind.offset)
  threads = Threads { direction: :weft, count: 40, length: 4, period }
  course = best_course(threads, near, (pick, along, offset) => {
    striped(along, shown_by(pick, :weft, slips), period, stripe)
      == striped(along, pick + offset, period, stripe)
  })

  expect course.loss <= threads.length
}

fn striped(x: Int, y: Int, period: Int, stripe: Int) -> Int {
  if y.floor_mod(period) == stripe { 2 } else { Int(twill(x, y)) }
}

test "an offset that's plainly wrong takes about one question on each thread" {
  var asked = 0
  _ = best_course(
    Threads { direction: :warp, count: 200, length: 200, period: 50 },
    0,
    (_, _, offset) => {
      asked += 1
      offset == 0
    },
  )

  expect asked < 200 * 200 * 115 / 100
}
