// A plan that's spread over ticks, and what's known of it before it runs.

import ./cutting { Cost, SpreadRefusal, Tick }
import ./live_scratch { LiveScratch }
import ./merge { StepCount }
import ./plans { Plan, Step }

// Its parts are frozen, so that a copy shares them.
pub type Spread {
  pub readonly plan: Frozen<Plan>,  // All of the cut steps.
  pub readonly ticks: Frozen<List<Tick>>,
}

pub fn spread(plan: Plan, budget: Cost, overhead: Cost, max_steps: StepCount) -> Spread
    fails SpreadRefusal {
  var cut = cutting.cut_into_ticks(plan.steps, budget, overhead, max_steps)
  mark_kept_scratch(edit cut.ticks, cut.steps)
  cut_plan = Plan.from_steps(cut.steps, plan.memory_size, plan.scratch_size) catch _ { never }
  Spread { plan: Frozen.of(cut_plan), ticks: Frozen.of(cut.ticks) }
}

fn mark_kept_scratch(edit ticks: [Tick], steps: [Step]) {
  var live = LiveScratch()
  for edit tick in reverse ticks {
    tick.must_keep_scratch = not live.is_empty()
    live.go_back_over(steps[tick.start..tick.end])
  }
}

// Returns the steps of the tick that has this number.
pub fn Spread.steps_in(self, tick: Size) -> [Step] {
  require tick < @ticks.size

  @plan.steps[@ticks[tick].start..@ticks[tick].end]
}
