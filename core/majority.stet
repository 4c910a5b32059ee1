// Finds the look that most of one cell's crossings share.

part proofs/majority

import random
import ./sample { Crossing }
import ./scanner { Compare, Verdict, ask, judge, recheck, was_told, was_undecided }

// How a crossing compares with its cell of the unit.
pub type Mark =
  // It looks like the majority.
  | matches
  // It looks different from the majority, so it's a fault.
  | departs
  // The scanner couldn't tell. This is neither a fault nor agreement.
  | unclear
  // It's clear, but its cell has no majority, so there's no telling which side is at fault.
  | disputed

// `witnesses` are drawn from all the crossings that match, so there are none without a majority.
// There's a mark for each crossing that voted.
pub data Vote { witnesses: List<Crossing>, marks: List<Mark> }

pub fn vote(crossings: [Crossing], compare: Compare) -> Vote {
  claim before ask(first, second) { crossings.has(first) and crossings.has(second) }
  claim if succeeds { result.marks.size == crossings.size }

  // Only a clear answer about a crossing and another of these can give it a mark that counts.
  claim if succeeds {
    every index, mark in result.marks { has_grounds(mark, crossings[index], crossings) }
  }

  // Over half of the crossings that count match the majority. Without one, none matches or departs.
  claim if succeeds {
    if result.witnesses.is_empty() {
      every mark in result.marks { mark is :unclear | :disputed }
    } else {
      not result.marks.has(:disputed)
        and 2 * result.marks.count(mark => mark is :matches)
          > result.marks.count(mark => mark is not :unclear)
    }
  }

  // Where there's a majority, a crossing is left out only if its answers decided nothing.
  claim if succeeds and not result.witnesses.is_empty() {
    every index, mark in result.marks { mark is not :unclear or was_undecided(crossings[index]) }
  }

  claim if succeeds {
    every witness in result.witnesses { is_matching(witness, crossings, result.marks) }
  }

  // A majority has to be of all that this nominee or a likelier one could judge, or a blurred one
  // that only a few crossings can be compared with might win. A tied crossing counts too, since a
  // wrong answer can give a nominee witnesses of two looks, and then all the others are tied.
  var is_clear = List.filled(crossings.size, false)
  for nominee in nominate(crossings, compare) {
    invariant is_clear.size == crossings.size
    invariant every index, clear in is_clear {
      not clear or has_grounds(:disputed, crossings[index], crossings)
    }

    verdicts = judge_each(crossings, nominee.witnesses, compare)
    for index, verdict in verdicts {
      invariant is_clear.size == crossings.size
      invariant every done, clear in is_clear {
        not clear or has_grounds(:disputed, crossings[done], crossings)
      }

      invariant every done in 0..index { verdicts[done] is :unclear or is_clear[done] }

      if verdict is not :unclear { is_clear[index] = true }
    }

    if 2 * verdicts.count(verdict => verdict is :alike) > is_clear.count(clear => clear) {
      marks = recheck_departures(verdicts, crossings, nominee.witnesses, compare).map(mark_for)
      proof marks_count_as_verdicts(marks, verdicts, is_clear)
      return Vote { witnesses: draw_witnesses(crossings, marks), marks }
    }
  }

  Vote { witnesses: [], marks: is_clear.map(clear => if clear { Mark.disputed } else { :unclear }) }
}

pub spec fn has_grounds(mark: Mark, at: Crossing, others: [Crossing]) -> Bool {
  match mark {
    :matches => was_told(:alike, at, others)
    :departs => was_told(:different, at, others)
    :disputed => was_told(:alike, at, others) or was_told(:different, at, others)
    :unclear => true
  }
}

pub spec fn is_matching(at: Crossing, crossings: [Crossing], marks: [Mark]) -> Bool {
  any index, mark in marks { mark is :matches and crossings.get(index) == at }
}

fn judge_each(crossings: [Crossing], witnesses: [Crossing], compare: Compare) -> List<Verdict> {
  claim if succeeds { result.size == crossings.size }
  claim if succeeds {
    every index, verdict in result {
      (verdict is not :alike | :tied or was_told(:alike, crossings[index], witnesses))
        and (verdict is not :tied | :unclear or was_undecided(crossings[index]))
        and (verdict is not :different or was_told(:different, crossings[index], witnesses))
    }
  }

  var verdicts = List<Verdict>()
  for at in crossings { verdicts.push(judge(at, witnesses, compare)) }

  verdicts
}

// A few wrong answers from the witnesses would make a fault, so the rest of the majority is asked.
fn recheck_departures(
  verdicts: [Verdict],
  crossings: [Crossing],
  witnesses: [Crossing],
  compare: Compare,
) -> List<Verdict> {
  proved require verdicts.size == crossings.size

  claim before ask(first, second) {
    crossings.has(first) and (crossings.has(second) or witnesses.has(second))
  }

  claim if succeeds { result.size == verdicts.size }
  claim if succeeds {
    every index, verdict in result {
      may_become(verdicts[index], verdict, crossings[index], crossings)
    }
  }

  var rechecked = copy verdicts
  if not verdicts.has(:different) { return rechecked }

  var others = List<Crossing>()
  for index, at in crossings {
    invariant every other in others { crossings.has(other) }

    if verdicts[index] is :alike and not witnesses.has(at) { others.push(at) }
  }

  // In order, the first few might all be a stain's crossings that were mistaken for sound, and they
  // would clear the rest of it. The seed is fixed, so the same answers give the same marks.
  var rng = random.new(1)
  rng.shuffle(edit others)

  for index, at in crossings {
    if verdicts[index] is :different { rechecked[index] = recheck(at, witnesses, others, compare) }
  }

  rechecked
}

// Only a departure's verdict can change, and only if it was found alike to another of its cell.
spec fn may_become(first: Verdict, last: Verdict, at: Crossing, crossings: [Crossing]) -> Bool {
  last == first
    or first is :different
      and was_told(:alike, at, crossings)
      and (last is :alike or last is :tied and was_undecided(at))
}

// This gives two cells 100 pairs to compare, so some are clear even if nine in ten aren't.
const max_witnesses = 10

// A nominee's own witnesses won't do, since a scanner that has changed its mind may fault them. Nor
// will the first few matches, since a damaged edge's only matches are the scanner's mistakes.
fn draw_witnesses(crossings: [Crossing], marks: [Mark]) -> List<Crossing> {
  claim result.is_empty() == not marks.has(:matches)
  claim every at in result { is_matching(at, crossings, marks) }

  var matching = List<Crossing>()
  for index, mark in marks {
    if mark is :matches { matching.push(crossings[index]) }
  }

  if matching.size <= max_witnesses { return matching }
  var rng = random.new(1)
  rng.sample(matching, max_witnesses)
}

// This many witnesses judge a crossing, so that no single wrong or unclear answer decides it.
pub const panel_size = 3

// Returns as many of a majority's witnesses as it takes to judge one crossing.
pub fn panel(witnesses: [Crossing]) -> [Crossing] { witnesses.first_items(panel_size) }

table mark_for(verdict: Verdict) -> Mark {
  :alike            => :matches
  :different        => :departs
  :tied or :unclear => :unclear
}

// Until a nominee has had a clear answer, it may just be a smudge.
type Nominee { witnesses: List<Crossing>, support: Int, is_clear: Bool }

spec fn is_witness(at: Crossing, nominees: [Nominee]) -> Bool {
  any nominee in nominees { nominee.witnesses.has(at) }
}

// Without these limits, the comparisons for a smudged cell would grow as the square of its size.
const max_nominees = 16
const max_unclear_nominees = 3
const clear_pair_reach = 32

// Returns the looks that might be the majority's, likeliest first. This is the Misra-Gries summary
// of the clear crossings. It starts from a clear one, so that it can tell which the others are.
fn nominate(crossings: [Crossing], compare: Compare) -> List<Nominee> {
  claim before ask(first, second) { crossings.has(first) and crossings.has(second) }
  claim if succeeds {
    every at: Crossing {
      if is_witness(at, result) { crossings.has(at) }
    }
  }

  start = find_clear(crossings, compare) else return []
  var nominees = List<Nominee>()
  for at in crossings[start..] {
    invariant every other: Crossing {
      if is_witness(other, nominees) { crossings.has(other) }
    }

    consider(at, edit nominees, compare)
  }

  for at in crossings[..start] {
    invariant every other: Crossing {
      if is_witness(other, nominees) { crossings.has(other) }
    }

    consider(at, edit nominees, compare)
  }

  nominees
}

fn find_clear(crossings: [Crossing], compare: Compare) -> Size? {
  for index, at in crossings {
    nearby = crossings[index + 1..].first_items(clear_pair_reach)
    if nearby.any(other => ask(at, other, compare) is not :unclear) { return index }
  }

  none
}

fn consider(at: Crossing, edit nominees: List<Nominee>, compare: Compare) {
  claim before ask(first, second) { first == at and is_witness(second, old nominees) }
  claim every other: Crossing {
    if is_witness(other, nominees) { other == at or is_witness(other, old nominees) }
  }

  var is_clear = nominees.is_empty()  // The first crossing was chosen for being clear.
  for index in 0..nominees.size {
    match judge(at, nominees[index].witnesses, compare) {
      :alike => {
        nominees[index].is_clear = true
        nominees[index].support += 1
        if nominees[index].witnesses.size < panel_size { nominees[index].witnesses.push(at) }
        if index > 0 { nominees.sort_by(nominee => -nominee.support) }
        return
      }
      :different => {
        nominees[index].is_clear = true
        is_clear = true
      }
      :tied | :unclear => {}
    }
  }

  if is_clear and nominees.size == max_nominees {
    for edit nominee in nominees { nominee.support -= 1 }
    nominees.retain(nominee => nominee.support > 0)
  }

  // An unclear crossing may still stand, since the blur may be the others'. It only displaces the
  // oldest unclear nominee, so that smudges can't keep a later group from standing.
  if not is_clear and nominees.count(nominee => not nominee.is_clear) == max_unclear_nominees {
    oldest = nominees.find_where(nominee => not nominee.is_clear) else panic("some were counted")
    _ = nominees.remove(oldest)
  }

  if nominees.size < max_nominees {
    nominees.push(Nominee { witnesses: [at], support: 1, is_clear })
  }
}
