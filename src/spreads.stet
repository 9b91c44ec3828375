// A plan that's spread over ticks, and what's known of it before it runs.

import ./cutting { Cost, SpreadRefusal, Tick, WordSize }
import ./live_scratch { LiveScratch }
import ./plans { Plan, Step, StepCount, TooSmall }
import ./span_index { SpanIndex }

// Its parts are frozen, so that each run can share them.
pub type Spread {
  pub readonly plan: Frozen<Plan>,  // All of the cut steps.
  pub readonly ticks: Frozen<List<Tick>>,
  reads: Frozen<SpanIndex>,  // What each cut step reads in the memory.
  writes: Frozen<SpanIndex>,
}
  claim cutting.take_in_order(@ticks, @plan.steps.size)
  claim every tick in @ticks { is_marked(tick, @plan.steps) }
  claim @reads.spans.size == @plan.steps.size and @writes.spans.size == @plan.steps.size
  claim every index, step in @plan.steps {
    @reads.spans[index] == step.read() and @writes.spans[index] == step.written()
  }

// The scratch must be kept exactly when the later steps read a byte of it before they write it.
spec fn is_marked(tick: Tick, steps: [Step]) -> Bool {
  tick.end <= steps.size and tick.must_keep_scratch == plans.needs_old_scratch(steps[tick.end..])
}

pub fn spread(
  plan: Plan,
  budget: Cost,
  overhead: Cost,
  max_steps: StepCount,
  word_size: WordSize,
) -> Spread fails SpreadRefusal {
  var cut = cutting.cut_into_ticks(plan, budget, overhead, max_steps, word_size)
  mark_kept_scratch(edit cut.ticks, cut.steps)
  cut_plan = Plan.from_steps(cut.steps, plan.memory_size, plan.scratch_size) catch _ { never }
  reads = Frozen.of(SpanIndex(cut_plan.steps.map(step => step.read())))
  writes = Frozen.of(SpanIndex(cut_plan.steps.map(step => step.written())))
  Spread { plan: Frozen.of(cut_plan), ticks: Frozen.of(cut.ticks), reads, writes }
}

fn mark_kept_scratch(edit ticks: [Tick], steps: [Step]) {
  proved require cutting.take_in_order(ticks, steps.size)
  proved require every step in steps { step.is_addressable() }
  claim every tick in ticks { is_marked(tick, steps) }
  claim every number, tick in ticks {
    tick == Tick { ..(old ticks)[number], must_keep_scratch: tick.must_keep_scratch }
  }

  var live = LiveScratch()
  for number, edit tick in reverse ticks {
    // `live` has the scratch bytes that the ticks which have been passed still need.
    invariant live.is_before(steps[cutting.steps_before(old ticks, number)..])

    tick.must_keep_scratch = not live.is_empty()
    live.go_back_over(steps, tick.start, tick.end)
  }
}

// Returns the steps of the tick that has this number.
pub fn Spread.steps_in(self, tick: Size) -> [Step] {
  require tick < @ticks.size

  @plan.steps[@ticks[tick].start..@ticks[tick].end]
}

// The numbers of the ticks that first write, last write and last read any of a range.
pub data Accesses { first_write: Size?, last_write: Size?, last_read: Size? }

spec fn Spread.writes_any(self, tick: Tick, start: Int, end: Int) -> Bool {
  any index, step in @plan.steps {
    tick.start <= index < tick.end and any at in start..end { plans.writes_to(step, at) }
  }
}

spec fn Spread.reads_any(self, tick: Tick, start: Int, end: Int) -> Bool {
  any index, step in @plan.steps {
    tick.start <= index < tick.end and any at in start..end { plans.reads_from(step, at) }
  }
}

// Says when a run touches the bytes of the memory in `start..end`, which may reach outside it.
pub fn Spread.accesses(self, start: Int, end: Int) -> Accesses {
  claim never panics
  claim terminates

  // Each tick that it names does touch the range.
  claim if result.first_write is some(n) { n < @ticks.size and @writes_any(@ticks[n], start, end) }
  claim if result.last_write is some(n) { n < @ticks.size and @writes_any(@ticks[n], start, end) }
  claim if result.last_read is some(n) { n < @ticks.size and @reads_any(@ticks[n], start, end) }

  // No tick writes the range earlier or later than that, or reads it later.
  claim every number, tick in @ticks {
    if @writes_any(tick, start, end) {
      result.first_write is some(first)
        and result.last_write is some(last)
        and first <= number <= last
    }
  }

  claim every number, tick in @ticks {
    if @reads_any(tick, start, end) { result.last_read is some(last) and number <= last }
  }

  prove every step in @plan.steps {
    step.written().overlaps(start, end) == (any at in start..end { plans.writes_to(step, at) })
      and step.read().overlaps(start, end) == any at in start..end { plans.reads_from(step, at) }
  } by {
    prove if step.written().overlaps(start, end) {
      plans.writes_to(step, max(step.written().start, start))
    }

    prove if step.read().overlaps(start, end) {
      plans.reads_from(step, max(step.read().start, start))
    }
  }

  Accesses {
    first_write: @writes.find_first(start, end).map(index => @tick_of(index)),
    last_write: @writes.find_last(start, end).map(index => @tick_of(index)),
    last_read: @reads.find_last(start, end).map(index => @tick_of(index)),
  }
}

// Returns the number of the tick that takes the cut step at this index.
fn Spread.tick_of(self, index: Size) -> Size { @ticks.partition_point(tick => tick.end <= index) }

// One run of a spread. It can't be copied, since the copy could take a tick again.
pub unique type Run { pub readonly spread: Spread, pub readonly next_tick: Size = 0 }
  claim @next_tick <= @spread.ticks.size

// Returns a run that's about to take tick 0. It shares the spread's steps, and may outlive it.
pub fn Spread.start(self) -> Run { Run { spread: self } }

pub fn Run.is_finished(self) -> Bool { @next_tick == @spread.ticks.size }

// Takes the next tick, if there is one, and returns whether the run is now finished. If either area
// is too small for the whole cut plan, it fails before it changes anything.
pub fn Run.take_tick(edit self, edit memory: [u8], edit scratch: [u8]) -> Bool fails TooSmall {
  spec number = old @next_tick
  spec has_tick = number < (old @spread).ticks.size

  claim never allocates
  claim never panics
  claim terminates
  claim identical(@spread, old @spread)
  claim fails
    == (has_tick
      and (memory.size < @spread.plan.memory_size or scratch.size < @spread.plan.scratch_size))
  claim if succeeds { result == (@next_tick == @spread.ticks.size) }
  claim if succeeds and has_tick {
    @next_tick == number + 1
      and plans.is_run_of(@spread.steps_in(number), old memory, old scratch, memory, scratch)
  } else {
    @next_tick == number and memory == old memory and scratch == old scratch
  }

  tick = @spread.ticks.get(@next_tick) else return true
  @spread.plan.run_part(tick.start, tick.end, edit memory, edit scratch)
  @next_tick += 1
  @is_finished()
}
