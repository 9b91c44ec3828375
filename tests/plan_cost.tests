// Layouts that try the work and the memory that planning takes. Those are counted, and not timed,
// so the results are the same on every machine.

import random
import remap { Move, Transfer }
import ./layouts { copied_reversal, rotation, shuffled_fields }

// This sets no time limit, so that the usual limit on a test's work applies.
test "a buffer is rotated, and the words that wrap around are also copied out in reverse" {
  words = 30_000
  wrapped = 8 * words
  size = 4 * wrapped
  copies = List.filled_by(words, i => Move.range(4 * (words - 1 - i), size + 4 * i, 4))
  moves = rotation(size, wrapped) + copies

  plan = remap.plan(moves, size + 4 * words, 64)
  plan.check(moves)
}

const words_per_unit = 2048

// Shuffles a few blocks, and adds some that come from anywhere. Each block moves whole or word by
// word, so long ranges and many short ones get in each other's way. No byte has many readers.
fn mixed_layout(edit rng: random.Rng) -> List<Move> {
  sizes = List.filled_by(2 + rng.below(3), _ => 1 + rng.below(4))
  var blocks = shuffled_fields(edit rng, sizes).map(t => (t.from, t.size))
  for _ in 0..rng.below(3) {
    blocks.insert(rng.below(blocks.size + 1), (rng.below(sizes.sum()), 1))
  }

  unit = 4 * words_per_unit
  var moves = List<Move>(), to = 0
  for (from, size) in blocks {
    var words = List.filled_by(size * words_per_unit, word => word)
    match rng.below(6) {
      0 => words.reverse()
      1 => rng.shuffle(edit words)
      else => {}  // The planner merges these words into one range.
    }

    for word in words {
      moves.push(Move.range(from * unit + 4 * word, to, 4))
      to += 4
    }

    to += [0, 0, 0, 1, unit][rng.below(5)]
  }

  moves
}

// Plans a drawn layout, and counts its moves and steps. test/plan_cost.sh compares that with the
// work.
fn moves_and_steps(seed: u64) -> Int {
  var rng = random.new(seed)
  moves = mixed_layout(edit rng)
  size = moves.map(move => move.end()).max() else panic("there are moves")
  moves.size + remap.plan(moves, size, [1, 64, size][rng.below(3)]).steps.size
}

// Shuffles small fields and a few huge tables, and then reads some from near another's edge, or
// leaves a gap after them. The tables have to creep through small gaps, or through the scratch.
fn huge_layout(edit rng: random.Rng) -> List<Move> {
  var sizes = List.filled_by(1 + rng.below([3, 40][rng.below(2)]), _ => 1 + rng.below(16))
  for _ in 0..1 + rng.below(3) {
    sizes.insert(rng.below(sizes.size + 1), (1 << 40) + rng.below(3))
  }

  blocks = shuffled_fields(edit rng, sizes)
  noise = rng.below(4)
  var moves = List<Move>(), to = 0
  for Transfer { from: start, size, .. } in blocks {
    from = if rng.below(8) < noise {
      blocks[rng.below(blocks.size)].from + rng.below(8)
    } else {
      start
    }

    moves.push(Move.range(from, to, size))
    to += size + Int(rng.below(8) < noise)
  }

  moves
}

// Plans a drawn layout under a limit, and adds that to its moves. test/plan_cost.sh compares the
// sum with the work.
fn moves_and_limit(seed: u64) -> Int {
  var rng = random.new(seed)
  moves = huge_layout(edit rng)
  limit = [0, 100, 1000, 10_000][rng.below(4)]
  _ = remap.plan(moves, Size.largest(), 1 + rng.below(64), limit) catch :too_many_steps(_) {}
  moves.size + limit
}

test "most huge layouts are refused, and the others' plans are within the limit" {
  var rng = random.new(1), refused = 0
  for _ in 0..300 {
    plan = remap.plan(huge_layout(edit rng), Size.largest(), 64, 500) catch :too_many_steps(500) {
      refused += 1
      continue
    }

    expect plan.steps.size <= 500
  }

  expect refused > 150
}

// Plans the moves, and adds up them and their steps, or them and the limit if they're refused.
// test/plan_memory.sh compares the sum with the memory.
fn moves_and_length(moves: [Move], limit: Size) -> Int {
  plan = remap.plan(moves, Size.largest(), 64, limit) catch :too_many_steps(_) {
    return moves.size + limit
  }

  moves.size + plan.steps.size
}

// Rearranges a buffer of words, while many windows onto it are copied elsewhere. Some words may
// come from those copies' places, so that the windows and the words wait for each other.
fn many_readers(seed: u64) -> List<Move> {
  var rng = random.new(seed)
  words = 1500
  size = 4 * words
  var sources = List.filled_by(words, word => 4 * word)
  if rng.below(2) == 0 { sources.reverse() } else { rng.shuffle(edit sources) }

  var moves = List<Move>()
  width = [size, size / 2][rng.below(2)]
  odds = [0, 1, 8][rng.below(3)]
  for i, source in sources {
    window = size * (i + 1)
    moves.push(Move.range(4 * rng.below((size - width) / 4 + 1), window, width))
    moves.push(Move.range(if rng.below(10) < odds { window } else { source }, 4 * i, 4))
  }

  // One more copy may wait for nothing.
  if rng.below(2) == 0 { moves.push(Move.range(0, size * (words + 1), size)) }
  moves
}
