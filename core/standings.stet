// Chooses among the acceptable repeats, with or without slips. This is rule 5 in NOTES.md, with its
// two exceptions. The searches also ask here which repeats could still beat their winner.

import ./divisors
import ./repeat { Repeat }
import ./sample { Direction, Sample }
import ./shapes { shape_of }
import ./slips { dearest_charge, least_charge }
import ./survey { Survey }

// What the rule needs to know of an acceptable repeat.
pub data Standing {
  repeat: Repeat,
  score: Int,
  slip_count: Size = 0,
  dearest_charge: Int = 0,
  fits_four_times: Bool = false,
}

pub fn Standing.of(survey: Survey) -> Standing {
  sample = survey.sample
  Standing {
    repeat: survey.repeat,
    score: survey.score(),
    slip_count: survey.slips.size,
    dearest_charge: dearest_charge(survey.slips, sample),
    fits_four_times: divisors.forms_of(survey.repeat, sample)
      .any(form => 4 * form.width <= sample.width and 4 * form.height <= sample.height),
  }
}

// Each limit takes the repeat that's to be beaten, and a challenger needs fewer cells than it
// gives.

// A check that's 200 threads wide may meet the threshold with a repeat of 198, whose errors would
// be reported as faults. So a repeat has rivals, of under twice its area. Its own multiples aren't
// among them, since they would take faults that recur for a part of the pattern.
pub fn rival_limit(defender: Repeat) -> Int { 2 * defender.cell_count() }

// A unit that's one thread short of two copies can take a slip for pattern, and so save its charge.
// So a challenger is let off a slip against one that has over one and a half times its area.
fn let_off_limit(defender: Repeat) -> Int { (2 * defender.cell_count()).ceil_div(3) }

// A challenger of at most half the area wins at any score, since the defender isn't its rival.
fn unrivaled_limit(defender: Repeat) -> Int { defender.cell_count() / 2 + 1 }

// Says whether a challenger with this many slips is let off the dearest against this standing.
pub fn Standing.lets_off(self, challenger: Repeat, slip_count: Size) -> Bool {
  challenger.cell_count() < let_off_limit(@repeat) and slip_count > @slip_count
}

// The first exception. Three motifs in 50 ends can be read as one in 17 with slips, and only a
// rival of 33 stops that. So a repeat isn't let off if it would still be behind this score, which
// is the best of those that have no slips and fit four times.
fn sound_score_of(standings: [Standing]) -> Int? {
  standings.filter(one => one.slip_count == 0 and one.fits_four_times).map(one => one.score).max()
}

fn Standing.is_behind(self, other: Standing, sound_score: Int?) -> Bool {
  let_off_score = @score + @dearest_charge
  is_let_off = other.lets_off(@repeat, @slip_count)
    and not (sound_score is some(sound) and sound > let_off_score)
  other.score > (if is_let_off { let_off_score } else { @score })
}

// Finds the smallest repeat that no rival outscores. Ties go to the shape that's tried first, and
// then to the earlier standing.
fn find_smallest_unbeaten(standings: [Standing], sound_score: Int?) -> Size? {
  standings.find_min_by(one => {
    is_outscored = standings.any(other => {
      other.repeat.cell_count() < rival_limit(one.repeat) and one.is_behind(other, sound_score)
    })

    (is_outscored, shape_of(one.repeat).rank())
  })
}

pub fn find_winner(standings: [Standing]) -> Size? {
  sound_score = sound_score_of(standings)
  first = try find_smallest_unbeaten(standings, sound_score)

  // The second exception. With one thread doubled, a unit of 40 may be outscored by one of 41, and
  // that by one of 81. So the smallest unbeaten repeat gives way to one with a single slip, which
  // isn't behind it once let off.
  unbeaten = standings[first]
  level = standings.filter(one => {
    unbeaten.lets_off(one.repeat, one.slip_count) and not one.is_behind(unbeaten, sound_score)
  })

  best = level[find_smallest_unbeaten(level, sound_score) else return first]
  if best.slip_count == 1 { standings.find(best) } else { first }
}

// A unit takes a slip for pattern by having one in each copy. The false ones are bound to leave
// misfits if it fits four times, or if each thread goes through every cell, as in a twill.
pub fn Standing.may_hide_a_slip(self) -> Bool {
  @slip_count == 0
    and not @fits_four_times
    and Direction.all.any(direction => @repeat.period(direction) < @repeat.cell_count())
}

// Says whether a repeat that's let off its only slip could beat this one, whose score is `lost`
// short of the clear crossings.
pub fn Standing.may_lose_to_a_let_off(self, lost: Int) -> Bool {
  @slip_count == 0 and lost > 0 or @may_hide_a_slip()
}

// Returns the limit for a challenger with slips, against a repeat that has none. If one slip costs
// more than all that this has lost, the challenger has to be let off, or have at most half its
// area.
pub fn Standing.limit_with_slips(self, lost: Int, sample: Sample) -> Int {
  if lost >= least_charge(sample) {
    rival_limit(@repeat)
  } else if @may_lose_to_a_let_off(lost) {
    let_off_limit(@repeat)
  } else {
    unrivaled_limit(@repeat)
  }
}
