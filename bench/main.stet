// Times planning, checking, spreading and running, on large layouts of several shapes.

import random
import remap { Move, Plan }
import /tests/layouts { as_moves, rotation }

const scratch_size = 64

// Shuffles fields of 1 to 16 bytes.
fn shuffled_fields(count: Size) -> List<Move> {
  var rng = random.new(1)
  sizes = List.filled_by(count, _ => 1 + rng.below(16))
  as_moves(layouts.shuffled_fields(edit rng, sizes))
}

// Shuffles 4-byte words that start `stride` bytes apart.
fn shuffled_words(count: Size, stride: Size = 4) -> List<Move> {
  var rng = random.new(1), words = List.filled_by(count, word => word)
  rng.shuffle(edit words)
  List.filled_by(count, word => Move.range(stride * words[word], stride * word, 4))
}

// Fills each 8-byte field from anywhere, so that sources overlap and repeat.
fn scattered_reads(count: Size) -> List<Move> {
  var rng = random.new(1)
  List.filled_by(count, field => Move.range(rng.below(8 * count - 7), 8 * field, 8))
}

// Shuffles words, and also makes many copies of them all, so that each word has many readers.
fn copied_words(count: Size, copies: Size) -> List<Move> {
  shuffled_words(count) + List.filled_by(copies, i => Move.range(0, 4 * count * (i + 1), 4 * count))
}

fn measure(name: Str, moves: [Move]) {
  size = moves.map(move => move.end()).max() else 0
  var memory = List.filled(size, u8(1)), scratch = [u8(0); scratch_size]

  start = Clock.monotonic()
  plan = remap.plan(moves, size, scratch_size)
  planned = Clock.monotonic()
  plan.check(moves)
  checked = Clock.monotonic()
  plan.run(edit memory, edit scratch)
  ran = Clock.monotonic()

  Console.print(
    "{name}: {size} bytes of memory, {plan.steps.size} steps, {plan.byte_count} written"
  )
  Console.print("  plan {planned - start}, check {checked - planned}, run {ran - checked}")
  measure_spread(plan, edit memory, edit scratch)
}

fn measure_spread(plan: Plan, edit memory: [u8], edit scratch: [u8]) {
  start = Clock.monotonic()
  spread = remap.spread(plan, budget: 2000, overhead: 10, max_steps: Int.max_value())
  cut = Clock.monotonic()
  var rng = random.new(1), written = 0
  for _ in 0..10_000 {
    field = rng.below(memory.size)
    if spread.accesses(field, field + 4).first_write is not none { written += 1 }
  }

  asked = Clock.monotonic()
  var run = spread.start()
  while not run.take_tick(edit memory, edit scratch) {}
  ran = Clock.monotonic()

  Console.print("  {spread.ticks.size} ticks, which write {written} of 10,000 drawn fields")
  Console.print("  spread {cut - start}, accesses {asked - cut}, all ticks {ran - asked}")
}

fn main() {
  measure("1,000 fields", shuffled_fields(1000))
  measure("1,000 words", shuffled_words(1000))
  measure("100,000 fields", shuffled_fields(100_000))
  measure("1,000,000 words", shuffled_words(1_000_000))
  measure("1,000,000 words, 8 bytes apart", shuffled_words(1_000_000, stride: 8))
  measure("1,000,000 scattered reads", scattered_reads(1_000_000))
  measure("1,000 copies of 1,000 words", copied_words(1000, 1000))
  measure("rotate by 4", rotation(1 << 24, 4))
  measure("swap halves", rotation(1 << 24, 1 << 23))
  measure("rotate by nearly half", rotation((1 << 20) + 1, 1 << 19))
}
