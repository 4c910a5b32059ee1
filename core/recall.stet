// Answers the search for slips from the report that has none, where it can. That report knows the
// look of each crossing that matches, so flawless cloth needs almost no more comparisons.

import ./sample { Crossing, Sample }
import ./scanner { Compare, Likeness, ask, judge, offer_to_stop }
import ./survey { Survey }
import ./unit { Cell }

type Known = look(Size) | unclear | nothing

pub type Recall {
  pub readonly sample: Sample,
  // What's known of each crossing, row by row. It's empty if there's no report.
  known: List<Known> = [],
  // The witnesses of each look, and how the misfits that were judged against them compare.
  witnesses: List<List<Crossing>> = [],
  judged: Map<(Crossing, Size), Likeness> = Map(),
  steps_since_offer: Int = 0,
}
  claim every crossings in @witnesses { @sample.has_all(crossings) }

pub fn Recall.new(sample: Sample) -> Recall { Recall { sample } }

// `cells` describes the survey's unit.
pub fn Recall.of(survey: Survey, cells: [Cell?]) -> Recall {
  claim result.sample == survey.sample

  var witnesses = List<List<Crossing>>()
  for index, cell in cells {
    if cell?.look == witnesses.size { witnesses.push(survey.witnesses[index]) }
  }

  known = List.filled_by(survey.marks.size, index => match survey.marks[index] {
    :matches => {
      cell = cells[survey.cell_of(survey.sample.crossing_at(index))]
      Known.look(cell?.look else panic("a crossing only matches a known cell"))
    }
    :unclear => :unclear
    :departs | :disputed => :nothing
  })

  Recall { sample: survey.sample, known, witnesses }
}

// Says whether the crossings at two different places look alike. One that's outside the sample is
// unclear.
pub fn Recall.likeness(edit self, first: Crossing, second: Crossing, compare: Compare) -> Likeness {
  claim before ask(a, b) { (old self).sample.has(a) and (old self).sample.has(b) }

  if @sample.crossing(first.x, first.y) is none or @sample.crossing(second.x, second.y) is none {
    return :unclear
  }

  @count_steps(1, compare)
  match (@known_of(first), @known_of(second)) {
    (:unclear, _) | (_, :unclear) => :unclear
    (:look(one), :look(other)) => if one == other { :alike } else { :different }
    (:nothing, :look(look)) => @likeness_to_look(first, look, compare)
    (:look(look), :nothing) => @likeness_to_look(second, look, compare)
    (:nothing, :nothing) => ask(first, second, compare)
  }
}

fn Recall.known_of(self, at: Crossing) -> Known {
  if @known.is_empty() { :nothing } else { @known[@sample.index_of(at)] }
}

fn Recall.likeness_to_look(edit self, at: Crossing, look: Size, compare: Compare) -> Likeness {
  if @judged.get((at, look)) is some(answer) { return answer }
  answer: Likeness = match judge(at, @witnesses[look], compare) {
    :alike => :alike
    :different => :different
    :tied | :unclear => :unclear
  }

  @judged[(at, look)] = answer
  answer
}

// This many take a few milliseconds.
const steps_per_offer = 100_000

// Notes some work that may have needed no comparison, and now and then lets the caller cancel.
pub fn Recall.count_steps(edit self, steps: Int, compare: Compare) {
  claim before ask(a, b) { (old self).sample.has(a) and (old self).sample.has(b) }

  @steps_since_offer += steps
  if @steps_since_offer < steps_per_offer { return }
  @steps_since_offer = 0
  offer_to_stop(@sample, compare)
}
