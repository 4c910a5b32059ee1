// Tells from a few comparisons whether some crossings look like those that they're paired with.
//
// Each trial compares one probe with a few of its partners, and succeeds if they're all alike. A
// score goes up with each success and down with each failure, until it's plain which way it's
// going.

import random { Rng }
import ./sample { Crossing, Thread }
import ./scanner { Compare, ask }

pub type Evidence = supported | refuted | unseen

// By chance, a typical crossing may be like half of the others. A departure is like far fewer.
pub type ProbeKind = typical | departures

// One stained thread may hold most of the departures, or a partner of each, and no repeat explains
// it. Probes that `forgive_a_thread` are tried again without it, if it alone refutes them.
pub data Probes { kind: ProbeKind, crossings: List<Crossing>, forgive_a_thread: Bool = false }

const partners_per_trial = 3
const failure_cost = 5

// What a success scores, by how many clear partners it had. With three, chance succeeds at most one
// time in 8, and the score rises only above twice that rate. A long shift leaves a probe fewer
// partners, so success is easier and is worth less.
table success_score(kind: ProbeKind, partners: Int) -> Int {
  :typical    | 1 => 3
  :typical    | 2 => 7
  :departures | 1 => 7
  _           | _ => 15
}

// With three partners, chance reaches this score about twice in ten million checks.
const decisive_score = 200

// These limit the work where most answers are unclear. When the draws run out, the score so far
// decides.
const max_draws_per_trial = 32
const max_draws = 1024

// Each probe has `count_of(probe)` places, which `partner_of` takes by number. It returns none for
// one that's outside the sample, and may return the probe itself, which is skipped.
pub fn spot_check(
  probes: Probes,
  edit rng: Rng,
  compare: Compare,
  count_of: fn(Crossing) -> Int,
  partner_of: fn(Crossing, Size) -> Crossing?,
) -> Evidence {
  (evidence, mismatches) = run_trials(probes, edit rng, compare, count_of, partner_of)
  if evidence is not :refuted or not probes.forgive_a_thread { return evidence }

  stain = thread_to_blame(mismatches) else return :refuted
  rest = Probes { ..probes, crossings: probes.crossings.filter(at => not at.is_on(stain)) }
  if rest.crossings.is_empty() { return :refuted }
  run_trials(rest, edit rng, compare, count_of, (at, place) => {
    partner = try partner_of(at, place)
    if partner.is_on(stain) { none } else { partner }
  }).0
}

type Mismatch { probe: Crossing, partner: Crossing }

fn Mismatch.is_on(self, thread: Thread) -> Bool { @probe.is_on(thread) or @partner.is_on(thread) }

// Returns a thread that seven in eight of the mismatches are on. It's nearly sure to be a thread of
// one of the first two.
fn thread_to_blame(mismatches: [Mismatch]) -> Thread? {
  for first in mismatches.first_items(2) {
    for at in [first.probe, first.partner] {
      for thread in [at.thread(:warp), at.thread(:weft)] {
        on_it = mismatches.count(mismatch => mismatch.is_on(thread))
        if 8 * on_it >= 7 * mismatches.size { return thread }
      }
    }
  }

  none
}

fn run_trials(
  probes: Probes,
  edit rng: Rng,
  compare: Compare,
  count_of: fn(Crossing) -> Int,
  partner_of: fn(Crossing, Size) -> Crossing?,
) -> (Evidence, List<Mismatch>) {
  var score = 0, draws = 0, saw_any = false, drawn = List<Int>(), mismatches = List<Mismatch>()
  while score.abs() < decisive_score and draws < max_draws {
    probe = rng.choice(probes.crossings) else break
    drawn.clear()
    outcome = trial(probe, count_of(probe), edit drawn, edit rng, compare, partner_of)
    draws += drawn.size

    match outcome {
      :all_alike(partners) => score += success_score(probes.kind, partners)
      :mismatch(partner) => {
        score -= failure_cost
        mismatches.push(Mismatch { probe, partner })
      }
      :unclear => continue
    }

    saw_any = true
  }

  (if not saw_any { :unseen } else if score > 0 { :supported } else { :refuted }, mismatches)
}

type Trial = all_alike(Int) | mismatch(Crossing) | unclear

// No place is drawn twice, since a second answer about the same pair isn't more evidence.
fn trial(
  probe: Crossing,
  places: Int,
  edit drawn: List<Int>,
  edit rng: Rng,
  compare: Compare,
  partner_of: fn(Crossing, Size) -> Crossing?,
) -> Trial {
  require places > 0

  var alike = 0
  while alike < partners_per_trial and drawn.size < min(places, max_draws_per_trial) {
    place = rng.below(places)
    if drawn.has(place) { continue }
    drawn.push(place)

    partner = partner_of(probe, place) else continue
    if partner == probe { continue }
    match ask(probe, partner, compare) {
      :alike => alike += 1
      :different => return :mismatch(partner)
      :unclear => {}
    }
  }

  if alike > 0 { :all_alike(alike) } else { :unclear }
}
