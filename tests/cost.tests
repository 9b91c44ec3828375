// Layouts for measuring the work that planning takes. These tests set no time limit, so that the
// usual limit on a test's work applies, which is the same on every machine.

import remap { Move }

test "a buffer is rotated, and the words that wrap around are also copied out in reverse" {
  words = 30_000
  wrapped = 8 * words
  size = 4 * wrapped
  rotation = [Move.range(wrapped, 0, size - wrapped), Move.range(0, size - wrapped, wrapped)]
  copies = List.filled_by(words, i => Move.range(4 * (words - 1 - i), size + 4 * i, 4))
  moves = rotation + copies

  plan = remap.plan(moves, size + 4 * words, 64)
  plan.check(moves)
}
