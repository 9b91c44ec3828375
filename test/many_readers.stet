// Plans 64,000 moves, with a billion pairs in which one reads the other's destination.

import remap { Move }
import /tests/layouts { copied_reversal }

const words = 32_000
const size = 4 * words

fn is_refused(moves: [Move], max_steps: Size) -> Bool {
  _ = remap.plan(moves, size * (words + 1), 64, max_steps) catch :too_many_steps(_) { return true }
  false
}

fn main() -> u8 {
  moves = copied_reversal(words)
  plan = remap.plan(moves, size * (words + 1), 64)
  Console.print("{plan.steps.size} steps write {plan.byte_count} bytes")
  is_right = plan.steps.size <= 64_000 and plan.byte_count == 4_096_128_000
  if is_right and plan.scratch_size == 0 and is_refused(moves, 0) { 0 } else { 1 }
}
