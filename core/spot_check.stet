// Tells from a few comparisons whether some crossings look like those that they're paired with.

import random { Rng }
import ./sample { Crossing }
import ./scanner { Compare, Likeness, ask }

pub type Evidence = supported | refuted | unseen

// A trial compares one probe with this many partners, and succeeds if they're all alike. So a probe
// that's like no more than half of its partners, as by chance, succeeds at most one time in 8.
const partners_per_trial = 3
const max_draws_per_trial = 32

// A success scores this much, and a failure costs 1. The score then rises if over a quarter of the
// trials succeed, which is twice the rate of chance.
const success_score = 3

// Chance reaches this score about twice in ten million checks.
const decisive_score = 40

// When this many partners have been drawn, the score so far decides.
const max_draws = 1024

// `partner_of` draws one of a probe's partners at random, or returns none if that draw missed.
pub fn spot_check(
  probes: [Crossing],
  edit rng: Rng,
  compare: Compare,
  partner_of: fn(Crossing, edit Rng) -> Crossing?,
) -> Evidence {
  var score = 0, draws = 0, saw_any = false
  while score.abs() < decisive_score and draws < max_draws {
    probe = rng.choice(probes) else break
    outcome = trial(probe, compare, () => {
      draws += 1
      partner_of(probe, edit rng)
    })

    match outcome {
      :alike => score += success_score
      :different => score -= 1
      :unclear => continue
    }

    saw_any = true
  }

  if not saw_any { :unseen } else if score > 0 { :supported } else { :refuted }
}

fn trial(probe: Crossing, compare: Compare, next_partner: fn() -> Crossing?) -> Likeness {
  var alike = 0
  for _ in 0..max_draws_per_trial {
    partner = next_partner() else continue
    match ask(probe, partner, compare) {
      :alike => alike += 1
      :different => return :different
      :unclear => {}
    }

    if alike == partners_per_trial { return :alike }
  }

  :unclear
}
