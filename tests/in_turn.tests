// If the moves can be taken one at a time with no scratch, the plan's length mustn't follow their
// sizes. A model, which calls none of the package's code, finds the layouts where they can.

import random
import remap { Transfer }
import ./layouts { as_moves, end_to_end }

fn reads(t: Transfer, at: Int) -> Bool { t.from <= at < t.from + t.size }

// Whether every old byte that the others need would still lie somewhere, once `next` is finished.
fn can_take(next: Transfer, finished: [Transfer], waiting: [Transfer]) -> Bool {
  // The bytes between two of these have the same readers.
  edges = [next.to] + (finished + waiting).flat_map(t => [t.from, t.from + t.size])
  edges.filter(at => next.to <= at < next.to + next.size).all(at => {
    reads(next, at) or finished.any(t => reads(t, at)) or not waiting.any(t => reads(t, at))
  })
}

// Taking a move never holds up another, so any that can go next may.
fn can_take_in_turn(transfers: [Transfer]) -> Bool {
  var finished = List<Transfer>(), waiting = transfers.filter(t => t.from != t.to)
  while waiting.find_where(t => can_take(t, finished, waiting)) is some(index) {
    finished.push(waiting.remove(index))
  }

  waiting.is_empty()
}

// Moves that touch and travel together count as one.
fn add(edit transfers: List<Transfer>, t: Transfer) {
  if edit transfers.last() is some(last)
      and (last.from + last.size, last.to + last.size) == (t.from, t.to) {
    last.size += t.size
  } else {
    transfers.push(t)
  }
}

// Lays out up to three tables among some fields. The fields are moved about, and may be dropped, or
// be read from near the edge of any block or from anywhere. Now and then a table is copied as well.
fn layout(edit rng: random.Rng, table_size: Size) -> List<Transfer> {
  var sizes = List.filled_by(1 + rng.below(8), _ => 1 + rng.below(12))
  for _ in 0..1 + rng.below(3) {
    sizes.insert(rng.below(sizes.size + 1), table_size * (1 + rng.below(2)))
  }

  blocks = end_to_end(sizes)
  var placed = blocks.filter(((_, size)) => size >= table_size)
  for (start, size) in blocks {
    is_added = if size < table_size { rng.below(4) > 0 } else { rng.below(6) == 0 }
    if not is_added { continue }
    from = match rng.below(3) {
      0 => start
      1 => max(blocks[rng.below(blocks.size)].0 + rng.below(24) - 12, 0)
      else => rng.below(sizes.sum())
    }

    placed.insert(rng.below(placed.size + 1), (from, size))
  }

  var transfers = List<Transfer>(), to = 0
  for (from, size) in placed {
    add(edit transfers, Transfer { from, to, size })
    to += size + [0, 0, 0, 4][rng.below(4)]
  }

  transfers
}

test "moves that can be taken one at a time get a short plan, whatever their sizes" {
  set_time_limit(120s)
  var rng = random.new(1), tried = 0
  table_size: Size = each(1024, 1 << 40)
  for _ in 0..6000 {
    transfers = layout(edit rng, table_size)
    if not can_take_in_turn(transfers) { continue }
    tried += 1

    // Each move may have to read its bytes from a few places.
    moves = as_moves(transfers)
    plan = remap.plan(moves, 1 << 56, [0, 64][rng.below(2)], max_steps: 3 * moves.size)
    expect plan.scratch_size == 0
    expect plan.byte_count == transfers.sum(t => if t.from == t.to { 0 } else { t.size })
    if table_size == 1024 { plan.check(moves) }
  }

  expect tried > 2000
}

// Cuts the memory near a few multiples of a huge size, and fills most parts from near another. So
// huge ranges may cross or overlap each other, as well as slide.
fn crossing_layout(edit rng: random.Rng) -> List<Transfer> {
  unit = 1 << 40
  var cuts = List.filled_by(3 + rng.below(10), _ => unit * rng.below(5) + rng.below(16))
  cuts.sort()
  cuts.dedup()
  var transfers = List<Transfer>()
  for i in 1..cuts.size {
    if rng.below(8) == 0 { continue }
    from = unit * rng.below(4) + rng.below(16)
    add(edit transfers, Transfer { from, to: cuts[i - 1], size: cuts[i] - cuts[i - 1] })
  }

  transfers
}

test "huge ranges that cross each other get a short plan too, if they can go one at a time" {
  set_time_limit(120s)
  var rng = random.new(2), tried = 0
  for _ in 0..10_000 {
    transfers = crossing_layout(edit rng)
    if not can_take_in_turn(transfers) { continue }
    tried += 1
    moves = as_moves(transfers)
    expect remap.plan(moves, 1 << 56, 0, max_steps: 5 * moves.size) succeeds
  }

  expect tried > 5000
}
