// Worked examples whose plans have to stay short, whichever steps they take. A layout that's found
// to take too many steps belongs here.

import remap { Move, Plan, Transfer }
import ./helpers { steps_for }
import ./layouts { as_moves, mirror_image }

fn range(from: Size, to: Size, size: Size) -> Transfer { Transfer { from, to, size } }

fn each_table_size() -> Size { each(4096, 1 << 24, 1 << 40) }

// Plans the transfers, and then their mirror image. Each plan is checked, unless it's huge.
fn both_plans(transfers: [Transfer], size: Size, scratch_size: Size, limit: Size) -> List<Plan> {
  var plans = List<Plan>()
  for layout in [transfers, mirror_image(transfers, size)] {
    moves = as_moves(layout)
    plan = remap.plan(moves, size, scratch_size, limit)
    if size < 1 << 30 { plan.check(moves) }
    plans.push(plan)
  }

  plans
}

test "small fields are reordered around a table" {
  set_time_limit(120s)
  n = each_table_size()
  fields = [range(9, 0, 2), range(5, 2, 4), range(3, 6, 2), range(0, n + 8, 3)]
  expect both_plans(fields + [range(11, 8, n)], n + 11, each(3, 64), limit: 30) succeeds
}

test "two fields pass two tables" {
  set_time_limit(120s)
  n = each_table_size()
  m = n / 2
  transfers = [range(4, 0, n), range(n + 8, n, m), range(0, n + m, 4), range(n + 4, n + m + 4, 4)]
  expect both_plans(transfers, n + m + 8, 64, limit: 10) succeeds
}

test "a short table that slides further goes first, if that makes room for the long one too" {
  n = each_table_size()
  transfers = [range(4, 0, n), range(n + 8, n, 256), range(0, n + 256, 4), range(n + 4, n + 260, 4)]
  expect both_plans(transfers, n + 264, 64, limit: 6) succeeds
}

test "a table slides, and one of its words is copied to the room that it leaves" {
  set_time_limit(120s)
  n = each_table_size()
  for plan in both_plans([range(8, 0, n), range(16, n, 4)], n + 8, each(0, 64), limit: 10) {
    expect plan.byte_count == n + 4 and plan.scratch_size == 0
  }
}

test "any of a sliding table's words may be the one that's copied" {
  scratch_size: Size = each(0, 64)
  for word in 0..1024 {
    transfers = [range(8, 0, 4096), range(8 + 4 * word, 4096, 4)]
    expect both_plans(transfers, 4104, scratch_size, limit: 10) succeeds
  }
}

test "a table slides over a word that's copied twice to the room behind it" {
  set_time_limit(120s)
  n = each_table_size()
  transfers = [range(8, 0, n), range(0, n, 4), range(0, n + 8, 4)]
  for plan in both_plans(transfers, n + 12, each(0, 64), limit: 10) {
    expect plan.byte_count == n + 8 and plan.scratch_size == 0
  }
}

test "a table slides in one step, however many fields are copied from it" {
  n = 1 << 40
  fields = List.filled_by(100, i => range(1600 + i, n + 8 * i, 8))
  expect both_plans(fields + [range(800, 0, n)], n + 800, 0, limit: 101) succeeds
}

// A table slides up by 2. One byte of its gap opens a few steps after the other, because a short
// range has to creep out of the way. Two of the table's bytes are also copied to where it started.
fn late_opening(size: Size) -> List<Move> {
  [
    Move.range(0, 2, size),
    Move.range(10, 0, 2),
    Move.range(size + 11, size + 2, 16),
    Move.range(size + 3, size + 18, 8),
    Move.range(size, size + 26, 1),
  ]
}

test "a long slide whose gap opens late takes no more steps than a shorter one" {
  expect steps_for(late_opening(100_000), 100_027).size == steps_for(late_opening(100), 127).size
}

test "the cost of planning doesn't depend on the ranges' sizes" {
  huge = remap.plan([Move.range(1, 0, 1 << 50), Move.range(0, 1 << 51, 1 << 50)], 1 << 52, 0)
  expect huge.steps.size == 2 and huge.byte_count == 1 << 51
}

test "two fields that pass the same long blocks take a few steps" {
  moves = [
    Move.range(4, 0, 2000),
    Move.range(2008, 2000, 1000),
    Move.range(0, 3000, 4),
    Move.range(2004, 3004, 4),
  ]

  expect steps_for(moves, 3008).size == 6
}

// Each word of a buffer is copied out, and then filled from one of many copies of the whole buffer.
// If the words all went first, each of those copies would have to gather them one by one.
fn scattered_buffer(words: Size, at: Size = 0) -> List<Move> {
  size = 4 * words
  List.filled_by(words, i => i).flat_map(i => [
    Move.range(at + 4 * i, at + size * (words + 1) + 8 * i, 4),
    Move.range(at + size * (i + 1) + 4 * (words - 1 - i), at + 4 * i, 4),
    Move.range(at, at + size * (i + 1), size),
  ])
}

test "many readers of the same bytes aren't each cut into many steps" {
  moves = scattered_buffer(300)
  remap.plan(moves, Size.largest(), 0, max_steps: 4 * moves.size).check(moves)
}

test "a table that creeps while those readers are split doesn't do so for long" {
  (at, size) = (1 << 50, 1 << 40)
  slide = [Move.range(8, 0, size), Move.range(16, size, 4)]
  moves = scattered_buffer(300, at) + slide
  expect remap.plan(moves, Size.largest(), 0, max_steps: 12 * moves.size) succeeds
}
