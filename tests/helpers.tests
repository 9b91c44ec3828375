// Helpers that several files of tests share.

import remap { ByteCount, Constant, Flaw, Move, Plan, Spread, Step, Transfer }

pub fn direct(from: Size, to: Size, size: Size) -> Step { :direct(Transfer { from, to, size }) }

// Moves the first two of six bytes to the end, and then writes over the new first byte.
pub fn sample_steps() -> List<Step> {
  [
    :save(Transfer { from: 0, to: 0, size: 2 }),
    :direct(Transfer { from: 2, to: 0, size: 4 }),
    :restore(Transfer { from: 0, to: 4, size: 2 }),
    :write(Constant { to: 0, bytes: ['*'] }),
  ]
}

pub fn texts_of(steps: [Step]) -> List<Text> { steps.map(step => "{step}") }

// Plans the moves, checks the plan, and returns the text of each step.
pub fn steps_for(moves: [Move], memory_size: Size, scratch_size: Size = 16) -> List<Text> {
  plan = remap.plan(moves, memory_size, scratch_size)
  plan.check(moves)
  texts_of(plan.steps)
}

pub fn flaw_in(plan: Plan, moves: [Move], max_bytes: ByteCount = Int.max_value()) -> Flaw? {
  plan.check(moves, max_bytes) catch Flaw(flaw) { return flaw }
  none
}

// Takes all the ticks, which have to turn `before` into `after`, and to leave every word all old or
// all new each time.
pub fn expect_no_torn_word(spread: Spread, word_size: Size, before: [u8], after: [u8]) {
  var run = spread.start(), memory = copy before
  var scratch = List.filled(spread.plan.scratch_size, u8(0))
  while not run.take_tick(edit memory, edit scratch) {
    for at in 0..memory.size by word_size {
      word = memory[at..at + word_size]
      expect word == before[at..at + word_size] or word == after[at..at + word_size]
    }
  }

  expect memory == after
}
