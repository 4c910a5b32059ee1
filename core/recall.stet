// Answers the search for slips from what's known of the crossings' looks, and asks the scanner the
// rest. A report without slips gives the look of each crossing that matches it, so flawless cloth
// needs almost no more comparisons. After a refusal, a crossing's look is found once it has come up
// often.

import random
import ./majority { panel, panel_size }
import ./sample { Crossing, Sample }
import ./scanner { Compare, Likeness, ask, judge, offer_to_stop }
import ./survey { Survey }
import ./unit { Cell }

type Known =
  | look(Size)
  | unclear
  // It's a misfit, or has none of the common looks.
  | odd
  // It has been in this many questions, which is too few to pay for finding its look.
  | asked(Size)

const questions_before_look = 8

pub type Recall {
  pub readonly sample: Sample,
  pub readonly has_report: Bool = false,
  // What's known of each crossing, row by row.
  known: List<Known>,
  // The witnesses of each look, and how the odd crossings that were judged against them compare.
  witnesses: List<List<Crossing>>,
  judged: Map<(Crossing, Size), Likeness> = Map(),
  steps_since_offer: Int = 0,
}
  claim every crossings in @witnesses { @sample.has_all(crossings) }

pub spec fn Recall.covers(self, first: Crossing, second: Crossing) -> Bool {
  @sample.has(first) and @sample.has(second)
}

// Starts with no report.
pub fn Recall.new(sample: Sample, compare: Compare) -> Recall {
  claim before ask(first, second) { sample.has(first) and sample.has(second) }
  claim if succeeds { result.sample == sample }

  Recall {
    sample,
    known: List.filled(sample.crossing_count(), Known.asked(0)),
    witnesses: common_looks(sample, compare),
  }
}

const look_draws = 48
const max_common_looks = 8

// Returns a panel of witnesses for each of the looks that turn up often in a few crossings.
fn common_looks(sample: Sample, compare: Compare) -> List<List<Crossing>> {
  claim before ask(first, second) { sample.has(first) and sample.has(second) }
  claim if succeeds {
    every group in result { sample.has_all(group) }
  }

  var groups = List<List<Crossing>>(), rng = random.new(1)
  for _ in 0..look_draws {
    invariant every group in groups { sample.has_all(group) }

    at = sample.crossing_at(rng.below(sample.crossing_count()))
    if groups.any(group => group.has(at)) { continue }
    match groups.find_where(group => judge(at, group, compare) is :alike) {
      some(index) => groups[index] = joined(at, groups[index], compare)
      none => groups.push([at])
    }

    // The oldest loner may be a smudge or a fault.
    if groups.size > max_common_looks {
      _ = groups.remove(
        groups.find_where(group => group.size == 1) else panic("one was just added")
      )
    }
  }

  // A wrong or unclear answer may have split one look into two groups.
  var looks = List<List<Crossing>>()
  for group in groups {
    invariant every witnesses in looks { sample.has_all(witnesses) }

    if group.size == panel_size and not group.any(at => find_look(at, looks, compare) is :look(_)) {
      looks.push(group)
    }
  }

  looks
}

// A newcomer puts out any witness that differs from it, and joins only if it's alike to the rest.
// So a wrong answer seldom leaves two looks mixed.
fn joined(at: Crossing, group: [Crossing], compare: Compare) -> List<Crossing> {
  claim before ask(first, second) { first == at and group.has(second) }
  claim if succeeds {
    every witness in result { witness == at or group.has(witness) }
  }

  var kept = List<Crossing>(), is_sure = true
  for witness in group {
    answer = ask(at, witness, compare)
    if answer is not :different { kept.push(witness) }
    if answer is :unclear { is_sure = false }
  }

  if is_sure and kept.size < panel_size { kept.push(at) }
  kept
}

// `cells` describes the survey's unit.
pub fn Recall.of(survey: Survey, cells: [Cell?]) -> Recall {
  claim result.sample == survey.sample

  var witnesses = List<List<Crossing>>()
  for index, cell in cells {
    if cell?.look == witnesses.size { witnesses.push(panel(survey.witnesses[index])) }
  }

  known = List.filled_by(survey.marks.size, index => match survey.marks[index] {
    :matches => {
      cell = cells[survey.cell_of(survey.sample.crossing_at(index))]
      Known.look(cell?.look else panic("a crossing only matches a known cell"))
    }
    :unclear => :unclear
    :departs | :disputed => :odd
  })

  Recall { sample: survey.sample, has_report: true, known, witnesses }
}

// Says whether the crossings at two different places look alike. One that's outside the sample is
// unclear.
pub fn Recall.likeness(edit self, first: Crossing, second: Crossing, compare: Compare) -> Likeness {
  claim before ask(a, b) { (old self).covers(a, b) }

  if @sample.crossing(first.x, first.y) is none or @sample.crossing(second.x, second.y) is none {
    return :unclear
  }

  @count_steps(1, compare)
  of_first = @look_up(first, compare)
  match (of_first, @look_up(second, compare)) {
    (:unclear, _) | (_, :unclear) => :unclear
    (:look(one), :look(other)) => if one == other { :alike } else { :different }
    (:odd, :look(look)) => @likeness_to_look(first, look, compare)
    (:look(look), :odd) => @likeness_to_look(second, look, compare)
    (:odd, :odd) | (:asked(_), _) | (_, :asked(_)) => ask(first, second, compare)
  }
}

// Counts a question about a crossing, and returns what's known of it.
fn Recall.look_up(edit self, at: Crossing, compare: Compare) -> Known {
  edit known = @known[@sample.index_of(at)]
  if known is :asked(count) {
    known = if count < questions_before_look {
      :asked(count + 1)
    } else {
      find_look(at, @witnesses, compare)
    }
  }

  known
}

fn find_look(at: Crossing, looks: [List<Crossing>], compare: Compare) -> Known {
  claim before ask(first, second) {
    first == at and looks.any(witnesses => witnesses.has(second))
  }

  var is_smudge = not looks.is_empty()
  for look, witnesses in looks {
    verdict = judge(at, witnesses, compare)
    if verdict is :alike { return :look(look) }
    if verdict is not :unclear { is_smudge = false }
  }

  if is_smudge { :unclear } else { :odd }
}

fn Recall.likeness_to_look(edit self, at: Crossing, look: Size, compare: Compare) -> Likeness {
  if @judged.get((at, look)) is some(answer) { return answer }
  answer: Likeness = match judge(at, @witnesses[look], compare) {
    :alike => :alike
    :different => :different
    :tied | :unclear => :unclear
  }

  @judged[(at, look)] = answer
  answer
}

// Looks are numbered from 0 to one less than this, so that a cell can count them in an array.
pub const look_numbers = 8

// Returns the number of a crossing's look, or none if it's unclear. The last number stands for all
// the looks that have no other.
pub fn Recall.look_number(edit self, at: Crossing, compare: Compare) -> Size? {
  claim before ask(a, b) { (old self).covers(a, b) }

  if @sample.crossing(at.x, at.y) is none { return none }
  @count_steps(1, compare)
  last = look_numbers - 1
  match @known[@sample.index_of(at)] {
    :look(look) => min(look, last)
    :unclear => none
    :odd | :asked(_) => {
      for look in 0..min(@witnesses.size, last) {
        if @likeness_to_look(at, look, compare) is :alike { return look }
      }

      last
    }
  }
}

// This many take a few milliseconds.
const steps_per_offer = 100_000

// Notes some work that may have needed no comparison, and now and then lets the caller cancel.
pub fn Recall.count_steps(edit self, steps: Int, compare: Compare) {
  claim before ask(a, b) { (old self).covers(a, b) }

  @steps_since_offer += steps
  if @steps_since_offer < steps_per_offer { return }
  @steps_since_offer = 0
  offer_to_stop(@sample, compare)
}
