// Checks whose work and memory test/check_cost.sh counts.

import random
import remap { Plan }
import ./check_model { Islands }
import ./helpers { flaw_in }

// Checks drawn plans whose bytes lie this far apart, and counts those that pass.
fn accepted_count(stride: Size) -> Int {
  var islands = Islands { rng: random.new(2), stride }, count = 0
  for _ in 0..200 {
    (moves, steps) = islands.moves_and_steps()
    if flaw_in(Plan.from_steps(steps, islands.end(), islands.end()), moves) is none { count += 1 }
  }

  count
}
