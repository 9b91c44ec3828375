// Worked examples of planning, with the exact steps that each should take, or the refusal.

import remap { Conflict, Move, Refusal, plan }
import ./helpers { steps_for, texts_of }
import ./layouts { rotation, swap_of }

expect steps_for([], 0).is_empty()
expect steps_for([Move.range(2, 2, 4)], 8).is_empty()

test "a range that slides over itself takes one step, in either direction" {
  expect steps_for([Move.range(1, 0, 99)], 100) == ["copy 1..100 to 0..99"]
  expect steps_for([Move.range(0, 1, 99)], 100) == ["copy 0..99 to 1..100"]
}

test "a range is read before it's overwritten" {
  expect steps_for([Move.bytes(0, [7, 7]), Move.range(0, 2, 2), Move.range(2, 5, 2)], 7)
    == ["copy 2..4 to 5..7", "copy 0..2 to 2..4", "write 0707 to 0..2"]
}

test "ranges that block each other are split, if their bytes form no cycle" {
  expect steps_for([Move.range(6, 0, 4), Move.range(2, 4, 4)], 10)
    == ["copy 6..8 to 0..2", "copy 2..6 to 4..8", "copy 8..10 to 2..4"]
}

test "a range that only waits for such ranges stays whole" {
  expect steps_for([Move.range(20, 0, 4), Move.range(2, 8, 4), Move.range(6, 4, 4)], 24)
    == ["copy 4..6 to 10..12", "copy 6..10 to 4..8", "copy 2..4 to 8..10", "copy 20..24 to 0..4"]
}

test "a long slide waits for its gap to open fully" {
  // Bytes 96..98 are free at once, but 98..100 are read by a range that has to be split first.
  moves = [Move.range(0, 4, 96), Move.range(98, 106, 4), Move.range(104, 100, 4)]
  expect steps_for(moves, 110) == [
    "copy 106..108 to 102..104",
    "copy 98..102 to 106..110",
    "copy 0..96 to 4..100",
    "copy 104..106 to 100..102",
  ]
}

expect plan(swap_of(0, 1, 1), 2, 0) fails :needs_scratch

test "a cycle is broken through a duplicate, with no scratch" {
  expect steps_for([Move.range(0, 4, 4), Move.range(4, 0, 4), Move.range(0, 8, 4)], 12)
    == ["copy 0..4 to 8..12", "copy 4..12 to 0..8"]
}

test "a duplicate of one byte frees its whole cycle" {
  moves = [Move.range(0, 1, 5), Move.range(5, 0, 1), Move.range(2, 7, 1)]
  expect steps_for(moves, 8) == [
    "copy 2..3 to 7..8",
    "copy 0..2 to 1..3",
    "copy 5..6 to 0..1",
    "copy 3..5 to 4..6",
    "copy 7..8 to 3..4",
  ]
}

test "a duplicate of one byte comes before scratch, even if the table then creeps" {
  moves = rotation(4096, 4) + [Move.range(0, 4096, 1)]
  planned = plan(moves, 4097, 16)
  expect planned.steps.size == 2050 and planned.byte_count == 4100 and planned.scratch_size == 3
  expect plan(moves, 4097, 0) fails :needs_scratch
}

test "a word that a table slides over is read from its duplicate, and joins the table's step" {
  expect steps_for([Move.range(8, 0, 16), Move.range(0, 16, 4), Move.range(0, 24, 4)], 28, 0)
    == ["copy 0..4 to 24..28", "copy 8..28 to 0..20"]
}

test "a swap goes through as much scratch as it's offered" {
  swap = swap_of(0, 3, 3)
  expect steps_for(swap, 6)
    == ["save 0..3 to scratch 0..3", "copy 3..6 to 0..3", "restore scratch 0..3 to 3..6"]
  expect steps_for(swap, 6, 2) == [
    "save 0..2 to scratch 0..2",
    "copy 3..5 to 0..2",
    "restore scratch 0..2 to 3..5",
    "save 2..3 to scratch 0..1",
    "copy 5..6 to 2..3",
    "restore scratch 0..1 to 5..6",
  ]
}

test "a rotation saves only the bytes that wrap around" {
  expect steps_for(rotation(1005, 4), 1005) == [
    "save 0..4 to scratch 0..4",
    "copy 4..1005 to 0..1001",
    "restore scratch 0..4 to 1001..1005",
  ]
  expect steps_for(rotation(1005, 1001), 1005) == [
    "save 1001..1005 to scratch 0..4",
    "copy 0..1001 to 4..1005",
    "restore scratch 0..4 to 0..4",
  ]
}

test "everything that can be written directly comes before the first save" {
  moves = [Move.range(0, 1, 1), Move.range(1, 0, 1), Move.bytes(2, [9]), Move.range(2, 3, 1)]
  expect steps_for(moves, 4)[..3]
    == ["copy 2..3 to 3..4", "write 09 to 2..3", "save 0..1 to scratch 0..1"]
}

test "a swap of two words in the largest memory is planned and checked" {
  size = Size.largest()
  moves = swap_of(each(size - 8, 0), size - 4, 4)
  planned = plan(moves, size, 4)
  expect planned.steps.size == 3 and planned.byte_count == 12
  planned.check(moves)
}

test "swapping two huge ranges is refused, if no limit is given" {
  set_time_limit(120s)
  half = 1 << 40
  _ = plan(swap_of(0, half, half), 2 * half, 16) catch refusal {
    expect "{refusal}" == "the plan needs more than 4,000,000 steps"
    return
  }

  panic("the swap was planned")
}

test "a plan may have exactly as many steps as the limit" {
  moves = swap_of(0, 64, 64)
  planned = plan(moves, 128, 16)
  expect planned.steps.size == 12 and planned.byte_count == 192
  expect plan(moves, 128, 16, max_steps: each(12, Int.max_value())).steps == planned.steps
  expect plan(moves, 128, 16, max_steps: 11) fails :too_many_steps(11)
}

expect "{Refusal.too_many_steps(11)}" == "the plan needs more than 11 steps"
expect "{Refusal.too_many_steps(1)}" == "the plan needs more than 1 step"

// A table slides down by 8, through a gap of 2 bytes and then one of 6. There's no cycle.
fn creeping_table(size: Size) -> List<Move> { [Move.range(8, 0, size), Move.range(0, size + 2, 8)] }

test "scratch isn't used early to meet the limit" {
  moves = creeping_table(16_384)
  planned = plan(moves, 16_394, 8, max_steps: 8196)
  expect planned.steps.size == 8196 and planned.byte_count == 16_392 and planned.scratch_size == 0
  expect plan(moves, 16_394, 8, max_steps: 8195) fails :too_many_steps(8195)
}

test "a huge plan is refused at once under a low limit, with or without a cycle" {
  size = 1 << 40
  expect plan(swap_of(0, size, size), 2 * size, 16, max_steps: 1000) fails :too_many_steps(1000)
  expect plan(creeping_table(size), size + 10, 8, max_steps: 1000) fails :too_many_steps(1000)
}

test "the limit counts steps after they're joined" {
  moves = [Move.range(1, 0, 2), Move.range(1, 2, 1)]
  expect texts_of(plan(moves, 3, 0, max_steps: 2).steps)
    == ["copy 1..3 to 0..2", "copy 0..1 to 2..3"]
  expect plan(moves, 3, 0, max_steps: 1) fails :too_many_steps(1)
}

test "a limit of 0 allows an empty plan, and other faults are reported before it" {
  expect plan([Move.range(0, 0, 8)], 8, 0, max_steps: 0).steps.is_empty()

  moves = [Move.bytes(0, [1]), Move.bytes(0, [2]), Move.bytes(8, [3])]
  conflict = Conflict { first: 0, second: 1, address: 0 }
  expect plan(moves[..1], 8, 0, max_steps: 0) fails :too_many_steps(0)
  expect plan(moves[..2], 8, 0, max_steps: 0) fails Refusal.conflict(conflict)
  expect plan(moves, 8, 0, max_steps: 0) fails :out_of_bounds(2)
}
