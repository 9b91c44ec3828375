// A plan that's spread over ticks, and what's known of it before it runs.

import ./cutting { Cost, SpreadRefusal, Tick }
import ./live_scratch { LiveScratch }
import ./merge { StepCount }
import ./plans { Plan, Step, TooSmall }

// Its parts are frozen, so that each run can share them.
pub type Spread {
  pub readonly plan: Frozen<Plan>,  // All of the cut steps.
  pub readonly ticks: Frozen<List<Tick>>,
}

pub fn spread(plan: Plan, budget: Cost, overhead: Cost, max_steps: StepCount) -> Spread
    fails SpreadRefusal {
  var cut = cutting.cut_into_ticks(plan.steps, budget, overhead, max_steps)
  mark_kept_scratch(edit cut.ticks, cut.steps)
  cut_plan = Plan.from_steps(cut.steps, plan.memory_size, plan.scratch_size) catch _ { never }
  Spread { plan: Frozen.of(cut_plan), ticks: Frozen.of(cut.ticks) }
}

fn mark_kept_scratch(edit ticks: [Tick], steps: [Step]) {
  var live = LiveScratch()
  for edit tick in reverse ticks {
    tick.must_keep_scratch = not live.is_empty()
    live.go_back_over(steps[tick.start..tick.end])
  }
}

// Returns the steps of the tick that has this number.
pub fn Spread.steps_in(self, tick: Size) -> [Step] {
  require tick < @ticks.size

  @plan.steps[@ticks[tick].start..@ticks[tick].end]
}

// One run of a spread. It can't be copied, since the copy could take a tick again.
pub unique type Run { pub readonly spread: Spread, pub readonly next_tick: Size = 0 }

// Returns a run that's about to take tick 0. It shares the spread's steps, and may outlive it.
pub fn Spread.start(self) -> Run { Run { spread: self } }

pub fn Run.is_finished(self) -> Bool { @next_tick == @spread.ticks.size }

// Takes the next tick, if there is one, and returns whether the run is now finished. If either area
// is too small for the whole cut plan, it fails before it changes anything.
pub fn Run.take_tick(edit self, edit memory: [u8], edit scratch: [u8]) -> Bool fails TooSmall {
  claim never allocates

  tick = @spread.ticks.get(@next_tick) else return true
  @spread.plan.run_part(tick.start, tick.end, edit memory, edit scratch)
  @next_tick += 1
  @is_finished()
}
