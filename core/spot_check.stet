// Tells from a few comparisons whether some crossings look like those that they're paired with.
//
// Each trial compares one probe with a few of its partners, and succeeds if they're all alike. A
// score goes up with each success and down with each failure, until it's plain which way it's
// going.

import random { Rng }
import ./sample { Crossing }
import ./scanner { Compare, ask }

pub type Evidence = supported | refuted | unseen

// By chance, a typical crossing may be like half of the others. A departure is like far fewer.
pub type ProbeKind = typical | departures
pub data Probes { kind: ProbeKind, crossings: List<Crossing> }

const partners_per_trial = 3
const failure_cost = 5

// What a success scores, by how many clear partners it had. With three, chance succeeds at most one
// time in 8, and the score rises only above twice that rate. A long shift leaves a probe fewer
// partners, so success is easier and is worth less.
table success_score(kind: ProbeKind, partners: Int) -> Int {
  :typical    | 1 => 3
  :typical    | 2 => 7
  :departures | 1 => 7
  _           | _ => 15
}

// With three partners, chance reaches this score about twice in ten million checks.
const decisive_score = 200

// These limit the work where most answers are unclear. When the draws run out, the score so far
// decides.
const max_draws_per_trial = 32
const max_draws = 1024

// Each probe has `count_of(probe)` places, which `partner_of` takes by number. It returns none for
// one that's outside the sample, and may return the probe itself, which is skipped.
pub fn spot_check(
  probes: Probes,
  edit rng: Rng,
  compare: Compare,
  count_of: fn(Crossing) -> Int,
  partner_of: fn(Crossing, Size) -> Crossing?,
) -> Evidence {
  var score = 0, draws = 0, saw_any = false, drawn = List<Int>()
  while score.abs() < decisive_score and draws < max_draws {
    probe = rng.choice(probes.crossings) else break
    drawn.clear()
    outcome = trial(probe, count_of(probe), edit drawn, edit rng, compare, partner_of)
    draws += drawn.size

    match outcome {
      :all_alike(partners) => score += success_score(probes.kind, partners)
      :mismatch => score -= failure_cost
      :unclear => continue
    }

    saw_any = true
  }

  if not saw_any { :unseen } else if score > 0 { :supported } else { :refuted }
}

type Trial = all_alike(Int) | mismatch | unclear

// No place is drawn twice, since a second answer about the same pair isn't more evidence.
fn trial(
  probe: Crossing,
  places: Int,
  edit drawn: List<Int>,
  edit rng: Rng,
  compare: Compare,
  partner_of: fn(Crossing, Size) -> Crossing?,
) -> Trial {
  require places > 0

  var alike = 0
  while alike < partners_per_trial and drawn.size < min(places, max_draws_per_trial) {
    place = rng.below(places)
    if drawn.has(place) { continue }
    drawn.push(place)

    partner = partner_of(probe, place) else continue
    if partner == probe { continue }
    match ask(probe, partner, compare) {
      :alike => alike += 1
      :different => return :mismatch
      :unclear => {}
    }
  }

  if alike > 0 { :all_alike(alike) } else { :unclear }
}
