// Worked examples of spreading, with the exact ticks that each should have.

import remap { Constant, Move, Plan, Spread, Step, Transfer }

fn texts(spread: Spread) -> List<List<Text>> {
  List.filled_by(spread.ticks.size, tick => spread.steps_in(tick).map(step => "{step}"))
}

fn costs(spread: Spread) -> List<Int> { spread.ticks.map(tick => tick.cost) }

fn keeps(spread: Spread) -> List<Bool> { spread.ticks.map(tick => tick.must_keep_scratch) }

fn refusal(plan: Plan, budget: Int, overhead: Int, max_steps: Int) -> Text? {
  _ = remap.spread(plan, budget, overhead, max_steps) catch e { return "{e}" }
  none
}

// Moves the first four bytes to the end.
fn rotation(size: Size) -> Plan {
  remap.plan([Move.range(4, 0, size - 4), Move.range(0, size - 4, 4)], size, 4)
}

fn slide_up() -> Plan { remap.plan([Move.range(0, 2, 8)], 10, 0) }

test "a long copy is cut to fill each tick, and every piece pays the overhead" {
  spread = remap.spread(rotation(4096), budget: 2000, overhead: 10)
  expect texts(spread) == [
    ["save 0..4 to scratch 0..4", "copy 4..1980 to 0..1976"],
    ["copy 1980..3970 to 1976..3966"],
    ["copy 3970..4096 to 3966..4092", "restore scratch 0..4 to 4092..4096"],
  ]

  expect costs(spread) == [2000, 2000, 150] and spread.plan.byte_count == 4100
  expect keeps(spread) == [true, true, false]
}

test "a copy to a higher address gives up its highest bytes first" {
  expect texts(remap.spread(slide_up(), 3))
    == [["copy 5..8 to 7..10"], ["copy 2..5 to 4..7"], ["copy 0..2 to 2..4"]]
}

test "a step is only cut if one of its bytes fits" {
  swap_halves = remap.plan([Move.range(0, 8, 8), Move.range(8, 0, 8)], 16, 4)
  whole = remap.spread(swap_halves, budget: each(18, 20), overhead: 2)
  expect whole.plan.steps == swap_halves.steps and costs(whole) == [18, 18]
  expect keeps(whole) == [false, false]

  cut = remap.spread(swap_halves, budget: 21, overhead: 2)
  expect texts(cut)[0].last() == "save 4..5 to scratch 0..1"
  expect texts(cut)[1].first() == "save 5..8 to scratch 1..4"
  expect costs(cut) == [21, 17] and keeps(cut) == [true, false]
}

test "handwritten constants are cut, and steps of no bytes are dropped" {
  steps: List<Step> = [
    :save(Transfer { from: 0, to: 0, size: 2 }),
    :direct(Transfer { from: 0, to: 1, size: 0 }),
    :write(Constant { to: 0, bytes: [1, 2, 3] }),
    :save(Transfer { from: 4, to: 0, size: 2 }),
    :restore(Transfer { from: 0, to: 6, size: 2 }),
  ]

  spread = remap.spread(Plan.from_steps(steps, 8, 2), budget: 3, overhead: 1)
  expect texts(spread) == [
    ["save 0..2 to scratch 0..2"],
    ["write 0102 to 0..2"],
    ["write 03 to 2..3"],
    ["save 4..6 to scratch 0..2"],
    ["restore scratch 0..2 to 6..8"],
  ]

  expect costs(spread) == [3, 3, 2, 3, 3]
  expect keeps(spread) == [false, false, false, true, false]
}

test "the scratch must be kept for one byte of a huge area, even if no step saved it" {
  half = 1 << 55
  gap = each(0, 1)
  steps: List<Step> = [
    :direct(Transfer { from: half, to: 0, size: half }),
    :save(Transfer { from: 0, to: 0, size: half }),
    :save(Transfer { from: 0, to: half + gap, size: half - gap }),
    :restore(Transfer { from: 0, to: 0, size: 2 * half }),
  ]

  spread = remap.spread(Plan.from_steps(steps, 2 * half, 2 * half), half)
  expect keeps(spread) == [gap == 1, true, true, true, false]
}

test "a budget has to be more than the overhead, and that's reported before the limit" {
  plan = rotation(4096)
  expect refusal(plan, 10, 10, each(0, 5000)) == "a tick needs a budget of at least 11"
  expect refusal(plan, 5, 999, 0) == "a tick needs a budget of at least 1,000"
  expect remap.spread(plan, 0) fails :needs_budget(1)
  expect remap.spread(plan, 11, 10).ticks.size == 4100
}

test "the budget and the overhead may be as large as any Int" {
  most = Int.max_value()
  expect costs(remap.spread(rotation(1 << 56), most)) == [(1 << 56) + 4]
  expect costs(remap.spread(slide_up(), most, most - 5)) == [most, most - 2]
  expect refusal(slide_up(), each(0, most), most, most)
    == "a tick needs a budget of at least 9,223,372,036,854,775,808"
}

test "the limit counts the steps after cutting" {
  expect remap.spread(rotation(4096), 2000, 10, max_steps: 5).plan.steps.size == 5
  expect refusal(rotation(4096), 2000, 10, max_steps: 4) == "the plan needs more than 4 steps"
}

test "the limit is 4,000,000 steps by default" {
  set_time_limit(120s)
  expect remap.spread(rotation(1 << 40), 1) fails :too_many_steps(4_000_000)
}

test "a plan that writes nothing has no ticks, whatever the budget" {
  steps = List.filled(each(0, 2), Step.save(Transfer { from: 1, to: 3, size: 0 }))
  spread = remap.spread(Plan.from_steps(steps, 8, 4), 0, each(0, 10), max_steps: 0)
  expect spread.ticks.is_empty() and spread.plan.steps.is_empty()
  expect spread.plan.scratch_size == 0

  var run = spread.start(), memory = List<u8>(), scratch = List<u8>()
  expect run.take_tick(edit memory, edit scratch)
}

test "a huge plan is spread or refused at once" {
  plan = rotation(1 << 40)
  spread = remap.spread(plan, 1 << 39)
  expect spread.plan.steps.size == 4 and costs(spread) == [1 << 39, 1 << 39, 4]
  expect refusal(plan, 100, 0, max_steps: 1000) == "the plan needs more than 1,000 steps"
}

test "a run takes each tick once, and keeps its place if a call fails" {
  var run = remap.spread(slide_up(), 3).start()
  var memory = copy "abcdefghij".bytes, short = copy "123456789".bytes, scratch = List<u8>()
  expect not run.take_tick(edit memory, edit scratch) and memory == "abcdefgfgh".bytes

  // The next tick would fit in nine bytes, but the whole plan wouldn't.
  expect run.take_tick(edit short, edit scratch) fails :memory(10)
  expect "{remap.TooSmall.memory(10)}" == "the plan needs 10 bytes of memory"
  expect short == "123456789".bytes and run.next_tick == 1

  expect not run.take_tick(edit memory, edit scratch) and memory == "abcdcdefgh".bytes
  expect run.take_tick(edit memory, edit scratch) and memory == "ababcdefgh".bytes
  expect run.take_tick(edit memory, edit scratch) and memory == "ababcdefgh".bytes
  expect run.take_tick(edit short, edit scratch) and short == "123456789".bytes
}

test "a tick that uses no scratch still needs the cut plan's" {
  var run = remap.spread(rotation(12), 4).start()
  var memory = copy "abcdefghijkl".bytes, scratch = [u8(0); 4]
  expect not run.take_tick(edit memory, edit scratch)
  expect run.take_tick(edit memory, edit scratch[..3]) fails :scratch(4)
  expect memory == "abcdefghijkl".bytes and scratch == "abcd".bytes and run.next_tick == 1
}

// The first write, the last write and the last read.
fn touches(spread: Spread, start: Int, end: Int) -> List<Size?> {
  found = spread.accesses(start, end)
  [found.first_write, found.last_write, found.last_read]
}

test "a range is touched by each tick that touches any of it" {
  spread = remap.spread(rotation(4096), budget: 2000, overhead: 10)
  expect touches(spread, 1976, 1980) == [1, 1, 0]
  expect touches(spread, 1900, 4000) == [0, 2, 2]
  expect touches(spread, Int.min_value(), Int.max_value()) == [0, 2, 2]
  expect touches(spread, 100, each(100, 50)) == [none, none, none]
}

test "a range may be read after it's written, and nothing past the memory's end is touched" {
  spread = remap.spread(remap.plan([Move.range(1, 0, 2), Move.range(1, 2, 1)], 3, 0), 2)
  expect texts(spread) == [["copy 1..3 to 0..2"], ["copy 0..1 to 2..3"]]
  expect touches(spread, 0, 1) == [0, 0, 1]
  expect touches(spread, 2, 100) == [1, 1, 0]
  expect touches(spread, 3, 100) == [none, none, none]
}
