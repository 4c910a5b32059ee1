// Follows the pattern from thread to thread, and finds the slips in one direction that lose the
// fewest crossings. This is the Viterbi algorithm, over the offsets that are near the best so far.

import ./sample { Direction }
import ./scanner { Stopped }
import ./slips { Slip, SlipKind }

// There are `count` threads, and `length` crossings are tried on each, which is what a slip costs.
// Moving by `period` threads leaves every crossing in its cell.
pub data Threads { direction: Direction, count: Size, length: Size, period: Int }

// The pattern is `start` threads further on at the first thread, and `end` at the last. `loss` is
// the crossings that don't match, with the slips' charge.
pub data Course { start: Int, end: Int, slips: List<Slip> = [], loss: Int = 0 }

// Each offset that's followed costs comparisons, so this is the most slips that one thread can
// take.
const reach = 4

// Returns the best course that starts within reach of an offset. `matches` takes a thread, the
// number of one of its crossings, and an offset.
pub fn best_course(
  threads: Threads,
  near: Int,
  matches: fn(Size, Size, Int) -> Bool fails Stopped,
) -> Course {
  var courses = threads.offsets_near(near).map(start => Course { start, end: start })
  var settled = List<Slip>()
  for thread in 0..threads.count {
    if thread > 0 {
      courses = threads.offsets_to_follow(courses, near)
        .map(offset => threads.best_way_to(offset, thread, courses))
    }

    for index in 0..courses.size {
      // Once it would be cheaper to slip here from another course, the rest needn't be asked.
      offset = courses[index].end
      limit = courses[..index].map(other => threads.loss_at(offset, other)).min()
      for along in 0..threads.length {
        if limit is some(most) and courses[index].loss > most { break }
        if not matches(thread, along, offset) { courses[index].loss += 1 }
      }
    }

    settled.append(take_shared_slips(edit courses))
  }

  best = best_of(courses)
  Course { ..best, slips: settled + best.slips }
}

// Courses are copied at every thread, so the slips that they all begin with are set aside.
fn take_shared_slips(edit courses: [Course]) -> List<Slip> {
  var shared_slips = List<Slip>()
  while courses[0].slips.first() is some(slip)
      and courses.all(course => course.slips.first() == slip) {
    shared_slips.push(slip)
    for edit course in courses { _ = course.slips.remove(0) }
  }

  shared_slips
}

// A course starts at any offset for nothing, so one that only fits the ground may lead for a while,
// and the true one would drop out of reach. So this also stays near the course that would lead if
// it had to slip to its start, as it would in the middle of the cloth.
fn Threads.offsets_to_follow(self, courses: [Course], near: Int) -> List<Int> {
  steadiest = courses.min_by(course => course.loss + @length * @jump(near, course.start).abs())
    else panic("there's always a course")
  best = best_of(courses)
  var offsets = @offsets_near(best.end)
  if steadiest.start != best.start {
    for offset in @offsets_near(steadiest.end) { offsets.push_unique(offset) }
  }

  offsets
}

// Lists the different offsets that are within reach, nearest first.
fn Threads.offsets_near(self, offset: Int) -> List<Int> {
  var offsets = List<Int>()
  for distance in 0..=reach {
    offsets.push_unique((offset + distance).floor_mod(@period))
    offsets.push_unique((offset - distance).floor_mod(@period))
  }

  offsets
}

// Returns the fewest slips that lead from one offset to another, as a negative number if they're
// doubled. A tie goes to left out.
fn Threads.jump(self, from: Int, to: Int) -> Int {
  ahead = (to - from).floor_mod(@period)
  if 2 * ahead <= @period { ahead } else { ahead - @period }
}

fn Threads.loss_at(self, offset: Int, course: Course) -> Int {
  course.loss + @length * @jump(course.end, offset).abs()
}

fn Threads.best_way_to(self, offset: Int, thread: Size, courses: [Course]) -> Course {
  loss = courses.map(course => @loss_at(offset, course)).min() else panic("there's always a course")
  var ways = List<Course>()
  for course in courses {
    if @loss_at(offset, course) > loss { continue }
    jump = @jump(course.end, offset)
    kind = if jump > 0 { SlipKind.left_out } else { :doubled }
    slips = course.slips + List.filled(jump.abs(), Slip { direction: @direction, thread, kind })
    ways.push(Course { start: course.start, end: offset, slips, loss })
  }

  best_of(ways)
}

fn best_of(courses: [Course]) -> Course {
  courses.min_by(course => (course.loss, tie_order(course.slips)))
    else panic("there's always a course")
}

// Ties go to fewer slips, then to earlier threads, then to left out.
pub fn tie_order(slips: [Slip]) -> (Int, List<Int>, List<Bool>) {
  (slips.size, slips.map(slip => Int(slip.thread)), slips.map(slip => slip.kind is :doubled))
}
