// This file is only here for its proofs. It has no "pub module" line, so the package's users can't
// import it.
import ./remap { ByteCount, Cost, Spread, StepCount, WordSize }
import ./src/cutting
import ./src/moves { Move, Transfer }
import ./src/plans { Plan, Step }

// A plan that passes the checker gives the same bytes as copying from an untouched snapshot.
pub fn check_then_run(
  plan: Plan,
  moves: [Move],
  max_bytes: ByteCount,
  edit memory: [u8],
  edit scratch: [u8],
) {
  spec snapshot = old memory

  claim if succeeds {
    every move in moves {
      match move {
        :transfer(t) => every i in 0..t.size { memory[t.to + i] == snapshot[t.from + i] }
        :constant(c) => every i, byte in c.bytes { memory[c.to + i] == byte }
      }
    }
  }

  claim every at in 0..memory.size {
    memory[at] == snapshot[at] or any move in moves { plans.covers(move, at) }
  }

  plan.check(moves, max_bytes)
  plan.run(edit memory, edit scratch)
}

// So does every plan that the planner returns, with no check. And if the moves fit and agree, one
// byte of scratch is enough to get one, under a limit of three steps for each byte of the memory.
pub fn plan_then_run(moves: [Move], max_steps: StepCount, edit memory: [u8], edit scratch: [u8]) {
  spec snapshot = old memory

  claim if scratch.size > 0 and max_steps >= 3 * memory.size {
    succeeds == ((every move in moves { move.fits(memory.size) }) and plans.all_agree(moves))
  }

  claim if succeeds {
    every move in moves {
      match move {
        :transfer(t) => every i in 0..t.size { memory[t.to + i] == snapshot[t.from + i] }
        :constant(c) => every i, byte in c.bytes { memory[c.to + i] == byte }
      }
    }
  }

  claim every at in 0..memory.size {
    memory[at] == snapshot[at] or any move in moves { plans.covers(move, at) }
  }

  plan = remap.plan(moves, memory.size, scratch.size, max_steps)
  plan.run(edit memory, edit scratch)
}

// Taking all the ticks gives the same bytes as running the plan at once, even if the scratch is
// overwritten wherever it needn't be kept. `leftovers` is what other code leaves there after each
// tick, and the result is the memory that running the plan at once gives.
pub fn spread_then_run(
  plan: Plan,
  budget: Cost,
  overhead: Cost,
  max_steps: StepCount,
  word_size: WordSize,
  leftovers: [List<u8>],
  edit memory: [u8],
  edit scratch: [u8],
) -> List<u8> {
  claim terminates
  claim if succeeds { memory == result }
  claim if budget >= overhead + word_size and max_steps >= plan.byte_count {
    succeeds == (memory.size >= plan.memory_size and scratch.size >= plan.scratch_size)
  }

  var at_once = copy memory, spare = copy scratch
  plan.run(edit at_once, edit spare)

  spread = remap.spread(plan, budget, overhead, max_steps, word_size)
  spec steps = spread.plan.steps
  var run = spread.start()
  loop {
    spec done = cutting.steps_before(spread.ticks, run.next_tick)

    decreases spread.ticks.size - run.next_tick
    invariant plans.will_leave(steps[done..], memory, scratch, at_once)

    spec memory_before = memory
    spec scratch_before = scratch
    number = run.next_tick
    if run.take_tick(edit memory, edit scratch) { return at_once }
    tick = spread.ticks[number]
    proof plans.rest_will_leave(
      spread.steps_in(number),
      steps[tick.end..],
      memory_before,
      scratch_before,
      memory,
      scratch,
      at_once,
    )
    if not tick.must_keep_scratch
        and leftovers.get(number) is some(bytes)
        and bytes.size == scratch.size {
      proof plans.any_scratch_will_do(steps[tick.end..], memory, scratch, bytes, at_once)
      scratch.copy_from(bytes)
    }
  }
}

// A cut plan passes the checker exactly when the original does, under any limit.
pub fn spread_then_check(
  plan: Plan,
  budget: Cost,
  overhead: Cost,
  max_steps: StepCount,
  word_size: WordSize,
  moves: [Move],
  max_bytes: ByteCount,
) -> (Bool, Bool) {
  claim if succeeds { result.0 == result.1 }

  spread = remap.spread(plan, budget, overhead, max_steps, word_size)
  proof plans.as_many_are_touched(spread.plan.steps, plan.steps, moves)
  (passes(spread.plan, moves, max_bytes), passes(plan, moves, max_bytes))
}

fn passes(plan: Plan, moves: [Move], max_bytes: ByteCount) -> Bool {
  plan.check(moves, max_bytes) catch _ { return false }
  true
}

// Spreading tears no word. If the plan always writes two neighbors in a word together, so does each
// piece, and so each tick.
pub fn spread_keeps_words_whole(
  plan: Plan,
  budget: Cost,
  overhead: Cost,
  max_steps: StepCount,
  word_size: WordSize,
) -> Spread {
  claim if succeeds {
    every at: Size {
      if at % word_size != 0 and tears_at(result.plan.steps, at) { tears_at(plan.steps, at) }
    }
  }

  remap.spread(plan, budget, overhead, max_steps, word_size)
}

spec fn tears_at(steps: [Step], at: Int) -> Bool {
  any step in steps { plans.writes_to(step, at - 1) != plans.writes_to(step, at) }
}

// The next four show that the terms in `plan`'s claims about scratch do rule out needless uses.

// A byte whose old value isn't wanted anywhere has to be written before any save.
pub proof fn no_save_before_a_free_byte(steps: [Step], save: Transfer, moves: [Move], at: Size) {
  require plans.source_of(steps, :memory(at)) == :memory(at)
  require every other: Int { plans.goal(moves, other) != :memory(at) }
  claim not plans.saves_as_last_resort(steps + [:save(save)], moves)
}

// So does a byte whose old value has a duplicate.
pub proof fn no_save_before_a_duplicate(steps: [Step], save: Transfer, moves: [Move], at: Size) {
  require plans.source_of(steps, :memory(at)) == :memory(at), plans.goal(moves, at) != :memory(at)
  require any other: Size {
    other != at and plans.source_of(steps, :memory(other)) == :memory(at)
  }

  claim not plans.saves_as_last_resort(steps + [:save(save)], moves)
}

// Once every byte is in place, nothing more is saved.
pub proof fn no_save_after_the_end(steps: [Step], save: Transfer, moves: [Move]) {
  require every at: Int { plans.source_of(steps, :memory(at)) == plans.goal(moves, at) }
  claim not plans.saves_as_last_resort(steps + [:save(save)], moves)
}

// Moves that read no destination have no cycle, so they're never refused for want of scratch.
pub proof fn no_cycle_without_an_overlap(moves: [Move]) {
  require every at: Int {
    every reader: Int {
      not (plans.is_covered(moves, at) and plans.is_wanted(moves, reader, :memory(at)))
    }
  }

  claim not plans.has_closed_cycle(moves)
}
