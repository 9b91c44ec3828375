// Worked examples of spreading, with the exact ticks that each should have.

import remap { Constant, Move, Plan, Spread, Step, Transfer }
import ./helpers { direct, texts_of }
import ./layouts { rotation, swap_of }

fn texts(spread: Spread) -> List<List<Text>> {
  List.filled_by(spread.ticks.size, tick => texts_of(spread.steps_in(tick)))
}

fn costs(spread: Spread) -> List<Int> { spread.ticks.map(tick => tick.cost) }

fn keeps(spread: Spread) -> List<Bool> { spread.ticks.map(tick => tick.must_keep_scratch) }

fn refusal(plan: Plan, budget: Int, overhead: Int, max_steps: Int, word_size: Int = 1) -> Text? {
  _ = remap.spread(plan, budget, overhead, max_steps, word_size) catch e { return "{e}" }
  none
}

fn rotating_plan(size: Size) -> Plan { remap.plan(rotation(size, 4), size, 4) }

fn slide_up() -> Plan { remap.plan([Move.range(0, 2, 8)], 10, 0) }

test "a long copy is cut to fill each tick, and every piece pays the overhead" {
  spread = remap.spread(rotating_plan(4096), budget: 2000, overhead: 10)
  expect texts(spread) == [
    ["save 0..4 to scratch 0..4", "copy 4..1980 to 0..1976"],
    ["copy 1980..3970 to 1976..3966"],
    ["copy 3970..4096 to 3966..4092", "restore scratch 0..4 to 4092..4096"],
  ]

  expect costs(spread) == [2000, 2000, 150] and spread.plan.byte_count == 4100
  expect keeps(spread) == [true, true, false]
}

test "a copy to a higher address gives up its highest bytes first" {
  expect texts(remap.spread(slide_up(), 3))
    == [["copy 5..8 to 7..10"], ["copy 2..5 to 4..7"], ["copy 0..2 to 2..4"]]
}

test "a step is only cut if one of its bytes fits" {
  swap_halves = remap.plan(swap_of(0, 8, 8), 16, 4)
  whole = remap.spread(swap_halves, budget: each(18, 20), overhead: 2)
  expect whole.plan.steps == swap_halves.steps and costs(whole) == [18, 18]
  expect keeps(whole) == [false, false]

  cut = remap.spread(swap_halves, budget: 21, overhead: 2)
  expect texts(cut)[0].last() == "save 4..5 to scratch 0..1"
  expect texts(cut)[1].first() == "save 5..8 to scratch 1..4"
  expect costs(cut) == [21, 17] and keeps(cut) == [true, false]
}

test "handwritten constants are cut, and steps of no bytes are dropped" {
  steps: List<Step> = [
    :save(Transfer { from: 0, to: 0, size: 2 }),
    direct(0, 1, 0),
    :write(Constant { to: 0, bytes: [1, 2, 3] }),
    :save(Transfer { from: 4, to: 0, size: 2 }),
    :restore(Transfer { from: 0, to: 6, size: 2 }),
  ]

  spread = remap.spread(Plan.from_steps(steps, 8, 2), budget: 3, overhead: 1)
  expect texts(spread) == [
    ["save 0..2 to scratch 0..2"],
    ["write 0102 to 0..2"],
    ["write 03 to 2..3"],
    ["save 4..6 to scratch 0..2"],
    ["restore scratch 0..2 to 6..8"],
  ]

  expect costs(spread) == [3, 3, 2, 3, 3]
  expect keeps(spread) == [false, false, false, true, false]
}

test "the scratch must be kept for one byte of a huge area, even if no step saved it" {
  half = 1 << 55
  gap = each(0, 1)
  steps: List<Step> = [
    direct(half, 0, half),
    :save(Transfer { from: 0, to: 0, size: half }),
    :save(Transfer { from: 0, to: half + gap, size: half - gap }),
    :restore(Transfer { from: 0, to: 0, size: 2 * half }),
  ]

  spread = remap.spread(Plan.from_steps(steps, 2 * half, 2 * half), half)
  expect keeps(spread) == [gap == 1, true, true, true, false]
}

test "a budget has to be more than the overhead, and that's reported before the limit" {
  plan = rotating_plan(4096)
  expect refusal(plan, 10, 10, each(0, 5000)) == "a tick needs a budget of at least 11"
  expect refusal(plan, 5, 999, 0) == "a tick needs a budget of at least 1,000"
  expect remap.spread(plan, 0) fails :needs_budget(1)
  expect remap.spread(plan, 11, 10).ticks.size == 4100
}

test "the budget and the overhead may be as large as any Int" {
  most = Int.max_value()
  expect costs(remap.spread(rotating_plan(Size.largest()), most)) == [Size.largest() + 4]
  expect costs(remap.spread(slide_up(), most, most - 5)) == [most, most - 2]
  expect refusal(slide_up(), each(0, most), most, most)
    == "a tick needs a budget of at least 9,223,372,036,854,775,808"
}

test "the limit counts the steps after cutting" {
  expect remap.spread(rotating_plan(4096), 2000, 10, max_steps: 5).plan.steps.size == 5
  expect refusal(rotating_plan(4096), 2000, 10, max_steps: 4) == "the plan needs more than 4 steps"
}

test "the limit is 4,000,000 steps by default" {
  set_time_limit(120s)
  expect remap.spread(rotating_plan(1 << 40), 1) fails :too_many_steps(4_000_000)
}

test "a plan that writes nothing has no ticks, whatever the budget" {
  steps = List.filled(each(0, 2), Step.save(Transfer { from: 1, to: 3, size: 0 }))
  spread = remap.spread(Plan.from_steps(steps, 8, 4), 0, each(0, 10), max_steps: 0)
  expect spread.ticks.is_empty() and spread.plan.steps.is_empty()
  expect spread.plan.scratch_size == 0

  var run = spread.start(), memory = List<u8>(), scratch = List<u8>()
  expect run.take_tick(edit memory, edit scratch)
}

test "a save of no bytes counts toward the plan's scratch, but not toward the cut plan's" {
  plan = Plan.from_steps([:save(Transfer { from: 0, to: 3, size: 0 })], 8, 4)
  expect plan.byte_count == 0 and plan.scratch_size == 3

  spread = remap.spread(plan, 1)
  expect spread.ticks.is_empty() and spread.plan.scratch_size == 0
}

test "a huge plan is spread or refused at once" {
  plan = rotating_plan(1 << 40)
  spread = remap.spread(plan, 1 << 39)
  expect spread.plan.steps.size == 4 and costs(spread) == [1 << 39, 1 << 39, 4]
  expect refusal(plan, 100, 0, max_steps: 1000) == "the plan needs more than 1,000 steps"
}

test "a run takes each tick once, and keeps its place if a call fails" {
  var run = remap.spread(slide_up(), 3).start()
  var memory = copy "abcdefghij".bytes, short = copy "123456789".bytes, scratch = List<u8>()
  expect not run.take_tick(edit memory, edit scratch) and memory == "abcdefgfgh".bytes

  // The next tick would fit in nine bytes, but the whole plan wouldn't.
  expect run.take_tick(edit short, edit scratch) fails :memory(10)
  expect "{remap.TooSmall.memory(10)}" == "the plan needs 10 bytes of memory"
  expect short == "123456789".bytes and run.next_tick == 1

  expect not run.take_tick(edit memory, edit scratch) and memory == "abcdcdefgh".bytes
  expect run.take_tick(edit memory, edit scratch) and memory == "ababcdefgh".bytes
  expect run.take_tick(edit memory, edit scratch) and memory == "ababcdefgh".bytes
  expect run.take_tick(edit short, edit scratch) and short == "123456789".bytes
}

test "a tick that uses no scratch still needs the cut plan's" {
  var run = remap.spread(rotating_plan(12), 4).start()
  var memory = copy "abcdefghijkl".bytes, scratch = [u8(0); 4]
  expect not run.take_tick(edit memory, edit scratch)
  expect run.take_tick(edit memory, edit scratch[..3]) fails :scratch(4)
  expect memory == "abcdefghijkl".bytes and scratch == "abcd".bytes and run.next_tick == 1
}

// The first write, the last write and the last read.
fn touches(spread: Spread, start: Int, end: Int) -> List<Size?> {
  found = spread.accesses(start, end)
  [found.first_write, found.last_write, found.last_read]
}

test "a range is touched by each tick that touches any of it" {
  spread = remap.spread(rotating_plan(4096), budget: 2000, overhead: 10)
  expect touches(spread, 1976, 1980) == [1, 1, 0]
  expect touches(spread, 1900, 4000) == [0, 2, 2]
  expect touches(spread, Int.min_value(), Int.max_value()) == [0, 2, 2]
  expect touches(spread, 100, each(100, 50)) == [none, none, none]
}

test "a range may be read after it's written, and nothing past the memory's end is touched" {
  spread = remap.spread(remap.plan([Move.range(1, 0, 2), Move.range(1, 2, 1)], 3, 0), 2)
  expect texts(spread) == [["copy 1..3 to 0..2"], ["copy 0..1 to 2..3"]]
  expect touches(spread, 0, 1) == [0, 0, 1]
  expect touches(spread, 2, 100) == [1, 1, 0]
  expect touches(spread, 3, 100) == [none, none, none]
}

test "a word that has slid is read again from its new place, in a later tick" {
  plan = remap.plan([Move.range(8, 0, 24), Move.range(16, 24, 4)], 32, 0)
  spread = remap.spread(plan, budget: 12, word_size: 4)
  expect texts(spread)
    == [["copy 8..20 to 0..12"], ["copy 20..32 to 12..24"], ["copy 8..12 to 24..28"]]
  expect touches(spread, 8, 12) == [0, 0, 2]
}

test "a long copy is cut between words, so that each is written in one tick" {
  spread = remap.spread(rotating_plan(4096), budget: 2000, overhead: 10, word_size: 4)
  expect texts(spread) == [
    ["save 0..4 to scratch 0..4", "copy 4..1980 to 0..1976"],
    ["copy 1980..3968 to 1976..3964"],
    ["copy 3968..4096 to 3964..4092", "restore scratch 0..4 to 4092..4096"],
  ]

  expect costs(spread) == [2000, 1998, 152] and touches(spread, 3964, 3968) == [2, 2, 1]

  by_bytes = remap.spread(rotating_plan(4096), budget: 2000, overhead: 10, word_size: 1)
  expect costs(by_bytes) == [2000, 2000, 150] and touches(by_bytes, 3964, 3968) == [1, 2, 1]
}

test "a copy to a higher address gives up its highest words first" {
  spread = remap.spread(slide_up(), 5, word_size: 4)
  expect texts(spread) == [["copy 6..8 to 8..10"], ["copy 2..6 to 4..8"], ["copy 0..2 to 2..4"]]

  var run = spread.start(), memory = copy "abcdefghij".bytes, scratch = List<u8>()
  expect not run.take_tick(edit memory, edit scratch) and memory == "abcdefghgh".bytes
  expect not run.take_tick(edit memory, edit scratch) and memory == "abcdcdefgh".bytes
  expect run.take_tick(edit memory, edit scratch) and memory == "ababcdefgh".bytes
}

test "a step is only cut if one of its words fits" {
  swap_halves = remap.plan(swap_of(0, 8, 8), 16, 4)
  whole = remap.spread(swap_halves, budget: 23, overhead: 2, word_size: 4)
  expect whole.plan.steps == swap_halves.steps and whole.steps_in(0).size == 3
  expect costs(whole) == [18, 18] and keeps(whole) == [false, false]

  cut = remap.spread(swap_halves, budget: 23, overhead: 2, word_size: 2)
  expect texts(cut)[0].last() == "save 4..6 to scratch 0..2"
  expect texts(cut)[1].first() == "save 6..8 to scratch 2..4"
  expect costs(cut) == [22, 16] and keeps(cut) == [true, false]
}

test "a swap through whole words of scratch leaves each word all old or all new" {
  plan = remap.plan(swap_of(0, 8, 8), 16, 4)
  spread = remap.spread(plan, budget: 12, word_size: 4)
  expect costs(spread) == [12, 12]

  var run = spread.start(), memory = copy "aaaabbbbccccdddd".bytes, scratch = [u8(0); 4]
  expect not run.take_tick(edit memory, edit scratch) and memory == "ccccbbbbaaaadddd".bytes
  expect run.take_tick(edit memory, edit scratch) and memory == "ccccddddaaaabbbb".bytes
}

test "a swap through a word and a half of scratch leaves a word half new" {
  spread = remap.spread(remap.plan(swap_of(0, 8, 8), 16, 6), budget: 12, word_size: 4)
  expect costs(spread) == [12, 12] and keeps(spread) == [true, false]
  expect texts(spread)[0] == ["save 0..6 to scratch 0..6", "copy 8..14 to 0..6"]
  expect touches(spread, 4, 8)[..2] == [0, 1]
}

test "saves and restores are cut by the memory's words, and not the scratch's" {
  steps: List<Step> = [
    :save(Transfer { from: 2, to: 1, size: 8 }),
    :restore(Transfer { from: 1, to: 15, size: 8 }),
  ]

  spread = remap.spread(Plan.from_steps(steps, 24, 9), 7, word_size: 4)
  expect texts(spread) == [
    ["save 2..8 to scratch 1..7"],
    ["save 8..10 to scratch 7..9", "restore scratch 1..6 to 15..20"],
    ["restore scratch 6..9 to 20..23"],
  ]

  expect costs(spread) == [6, 7, 3]
}

test "constants are cut between words, and the limit counts those pieces" {
  plan = remap.plan([Move.bytes(1, [1, 2, 3, 4, 5, 6, 7, 8])], 9, 0)
  expect texts(remap.spread(plan, 4, word_size: 3))
    == [["write 0102 to 1..3"], ["write 030405 to 3..6"], ["write 060708 to 6..9"]]
  expect refusal(plan, 4, 0, max_steps: 2, word_size: 3) == "the plan needs more than 2 steps"
  expect refusal(plan, 4, 0, max_steps: 2, word_size: 1) is none
}

test "no later step is brought forward to fill a tick" {
  steps: List<Step> = [direct(12, 1, 2), direct(12, 4, 4), direct(12, 9, 1)]

  spread = remap.spread(Plan.from_steps(steps, 16, 0), 4, word_size: 4)
  expect spread.plan.steps == steps and costs(spread) == [2, 4, 1]
}

test "a huge plan is cut between huge words at once" {
  budget = 1 << 39
  word_size = 1 << 20
  spread = remap.spread(rotating_plan(1 << 40), budget, word_size: word_size)
  expect spread.plan.steps.size == 5
  expect costs(spread) == [budget - word_size + 4, budget, word_size]
}

test "a budget that can't hold a word is refused, and that's reported before the limit" {
  plan = rotating_plan(4096)
  expect refusal(plan, each(0, 10, 14, 17), 10, each(0, 5000), word_size: 8)
    == "a tick needs a budget of at least 18"
  expect refusal(plan, 18, 10, 5000, word_size: 8) is none
}

test "a budget only has to hold as much of a word as one step has" {
  plan = remap.plan([Move.range(each(0, 10), 6, 5)], 16, 0)
  expect remap.spread(plan, each(0..3), word_size: 8) fails :needs_budget(3)
  expect costs(remap.spread(plan, 3, word_size: 8)).sorted() == [2, 3]
}

test "a word may be as large as any Int, and then no step is cut" {
  most = Int.max_value()
  plan = rotating_plan(4096)
  expect costs(remap.spread(plan, 4092, word_size: most)) == [4, 4092, 4]
  expect remap.spread(plan, 4091, word_size: most) fails :needs_budget(4092)
  expect refusal(slide_up(), each(0, most), most, most, word_size: most)
    == "a tick needs a budget of at least 9,223,372,036,854,775,815"
}

test "a tick still ends inside a word where one of the plan's own steps does" {
  swap_words = remap.plan(swap_of(0, 4, 4), 8, 2)
  spread = remap.spread(swap_words, 6, word_size: 4)
  expect spread.plan.steps == swap_words.steps and touches(spread, 0, 4) == [0, 1, 1]
}
