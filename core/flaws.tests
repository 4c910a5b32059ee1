// A poor scanner for tests, which is unclear or wrong about some pairs however they look.

import random { Rng }
import ./cloth { Cloth }
import ./sample { Crossing }
import ./scanner { Likeness }

// How often a scanner is unclear, and how often it's wrong when it isn't.
pub data Flaws { unclear: F64, wrong: F64 = 0.0 }

pub table opposite(answer: Likeness) -> Likeness {
  :alike     => :different
  :different => :alike
  :unclear   => :unclear
}

// Draws afresh for each question, so a pair may get another answer the next time.
pub fn Flaws.spoil(self, truth: Likeness, edit rng: Rng) -> Likeness {
  if rng.chance(@unclear) { return :unclear }
  if rng.chance(@wrong) { opposite(truth) } else { truth }
}

// Gives a pair the same answer each time, whichever way it's asked.
pub fn Flaws.steady_answer(self, cloth: Cloth, seed: Int, a: Crossing, b: Crossing) -> Likeness {
  sample = cloth.sample()
  (first, second) = (sample.index_of(a), sample.index_of(b))
  var rng = random.stream(seed, min(first, second) * sample.crossing_count() + max(first, second))
  @spoil(cloth.compare(a, b), edit rng)
}

// Returns a scanner that gives those steady answers about a copy of the cloth.
pub fn Flaws.scanner(self, cloth: Cloth, seed: Int) -> fn(Crossing, Crossing) -> Likeness {
  Flaws.steady_answer(self, cloth, seed, _, _)
}
