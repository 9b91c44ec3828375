// Worked examples of tracing and checking, with the flaw that each should have.

import remap { Flaw, Move, Origin, Plan, Step, TooMuchToCheck, Transfer, WrongOrigin }
import ./helpers { direct, flaw_in, sample_steps }
import ./layouts { rotation }

fn wrong_origin(address: Int, wanted: Origin, found: Origin) -> Flaw {
  :wrong_origin(WrongOrigin { address, wanted, found })
}

fn failure_of(plan: Plan, moves: [Move], max_bytes: Size) -> Text? {
  plan.check(moves, max_bytes) catch failure { return "{failure}" }
  none
}

test "a trace follows bytes through scratch" {
  expect Plan.from_steps(sample_steps(), 7, 2).trace()
    == [:constant('*'), :memory(3), :memory(4), :memory(5), :memory(0), :memory(1), :memory(6)]
}

test "a trace follows bytes through scratch that's beyond the memory's size" {
  far: Size = each(1, 2, 1 << 40, Size.largest() - 2)
  save = Step.save(Transfer { from: 0, to: far, size: 2 })
  restores: List<Step> = [
    :restore(Transfer { from: far, to: 1, size: 1 }),
    :restore(Transfer { from: far + 1, to: 0, size: 1 }),
  ]

  Plan.from_steps([save] + restores, 2, far + 2).check([Move.range(0, 1, 1), Move.range(1, 0, 1)])
  expect Plan.from_steps(restores, 2, far + 2).trace() == [:scratch(far + 1), :scratch(far)]
}

test "the checker accepts a plan for its own moves, and for no others" {
  plan = Plan.from_steps(sample_steps(), 6, 2)
  copies = [Move.range(3, 1, 3), Move.range(0, 4, 2)]
  plan.check([Move.bytes(0, ['*']), copies[0], copies[1]])

  expect plan.check(copies) fails :stray_write(0)
  expect plan.check([Move.range(5, 0, 2)]) fails :move_out_of_bounds(0)
  expect flaw_in(plan, [Move.bytes(0, ['+']), copies[0], copies[1]])
    == wrong_origin(0, :constant('+'), :constant('*'))
}

test "the checker finds a source that was overwritten too early" {
  plan = Plan.from_steps([direct(0, 1, 1), direct(1, 0, 1)], 2, 0)
  expect flaw_in(plan, [Move.range(0, 1, 1), Move.range(1, 0, 1)])
    == wrong_origin(0, :memory(1), :memory(0))
}

test "the checker finds a move that was left out" {
  expect flaw_in(Plan.from_steps([], 2, 0), [Move.range(0, 1, 1)])
    == wrong_origin(1, :memory(0), :memory(1))
}

test "the checker finds a byte that's restored without having been saved" {
  plan = Plan.from_steps([:restore(Transfer { from: 0, to: 1, size: 1 })], 2, 1)
  expect flaw_in(plan, [Move.range(0, 1, 1)]) == wrong_origin(1, :memory(0), :scratch(0))
}

test "the checker refuses a write outside the destinations, even one that's undone" {
  plan = Plan.from_steps([direct(0, 1, 1), direct(2, 0, 1), direct(1, 0, 1)], 3, 0)
  expect plan.check([Move.range(0, 1, 1)]) fails :stray_write(0)
}

test "the checker names the flaws of small steps in the largest memory" {
  b = 1 << 40
  moves = [Move.range(b, b + 8, 4)]
  off_by_one = Plan.from_steps([direct(b + 1, b + 8, 4)], Size.largest(), 0)
  expect flaw_in(off_by_one, moves) == wrong_origin(b + 8, :memory(b), :memory(b + 1))

  too_long = Plan.from_steps([direct(b, b + 8, 5)], Size.largest(), 0)
  expect too_long.check(moves) fails Flaw.stray_write(b + 12)

  swap = [Move.range(b, b + 4, 4), Move.range(b + 4, b, 4)]
  unsaved = Plan.from_steps([direct(b, b + 4, 4), direct(b + 4, b, 4)], Size.largest(), 0)
  expect flaw_in(unsaved, swap) == wrong_origin(b, :memory(b + 4), :memory(b))
}

test "the checker's limit comes after a move that's out of bounds, and before any other flaw" {
  b = 1 << 40
  moves = [Move.range(b, b + 8, 4)]
  plan = Plan.from_steps([direct(b + 1, b + 8, 4)], Size.largest(), 0)
  expect flaw_in(plan, moves, 9) == wrong_origin(b + 8, :memory(b), :memory(b + 1))
  for limit in [8, 1] {
    expect plan.check(moves, limit) fails TooMuchToCheck { limit }
  }

  expect plan.check(moves + [Move.range(0, Size.largest() - 1, 2)], 0) fails :move_out_of_bounds(1)
  expect Plan.from_steps([], Size.largest(), 0).check([], 0) succeeds
}

expect "{wrong_origin(4, :constant(7), :memory(2))}"
  == "byte 4 gets old byte 2, but should get the constant 07"

expect "{wrong_origin(4, :memory(2), :scratch(1))}"
  == "byte 4 gets leftover scratch byte 1, but should get old byte 2"

expect "{Flaw.move_out_of_bounds(3)}" == "move 3 reaches outside the plan's memory"
expect "{Flaw.stray_write(5)}" == "byte 5 is written, but it's outside all destinations"

test "checking a huge rotation fails, and doesn't end the program" {
  moves = rotation(1 << 40, 4)
  remap.plan(moves, 1 << 40, 4).check(moves) catch failure {
    expect "{failure}" == "checking would touch more than 250,000,000 bytes"
    return
  }

  panic("the rotation was checked")
}

test "checking's limit counts the memory and the scratch together" {
  moves = rotation(4096, 4)
  planned = remap.plan(moves, 4096, 4)
  planned.check(moves, max_bytes: each(4100, Int.max_value()))
  expect planned.check(moves, max_bytes: 4099) fails TooMuchToCheck { limit: 4099 }
}

test "the limit counts a move's source even if no step reads it" {
  plan = Plan.from_steps([], 12, 0)
  moves = [Move.range(0, 8, 4)]
  expect failure_of(plan, moves, 8) == "byte 8 gets old byte 8, but should get old byte 0"
  expect failure_of(plan, moves, 7) == "checking would touch more than 7 bytes"
}

test "the limit counts a stray write's bytes" {
  plan = Plan.from_steps([direct(0, 4, 2)], 12, 0)
  expect failure_of(plan, [], 4) == "byte 4 is written, but it's outside all destinations"
  expect failure_of(plan, [], 3) == "checking would touch more than 3 bytes"
}

expect "{TooMuchToCheck { limit: 4099 }}" == "checking would touch more than 4,099 bytes"
expect "{TooMuchToCheck { limit: 1 }}" == "checking would touch more than 1 byte"
