// Stops the scheduler once its plan is sure to be too long. The scheduler can't read a limit, and
// only learns that it's over one. For the caller's limit, that ends the planning, so it can't
// affect which steps a plan has. `Scheduler.is_short_in` makes a limit of its own, to end a trial.

import ./join { fewest_steps, leave_at_least }
import ./plans { Step, StepCount }

pub type StepLimit {
  max_steps: StepCount,
  count_after: Int,  // The steps aren't counted until there are more than this, before joining.
}

pub data OverLimit {}

pub spec fn StepLimit.value(self) -> Int { @max_steps }

// Whatever follows these steps, the joined plan would be too long.
pub spec fn StepLimit.rules_out(self, steps: [Step]) -> Bool {
  @max_steps < steps.size and leave_at_least(steps, @max_steps + 1)
}

pub fn StepLimit.new(max_steps: StepCount) -> StepLimit {
  StepLimit { max_steps, count_after: max_steps }
}

// This may let a plan run a little over, so the finished one has to be counted too.
pub fn StepLimit.enforce(edit self, steps: [Step]) fails OverLimit {
  proved require every step in steps { step.is_addressable() }
  claim @value() == (old self).value()
  claim if fails { @rules_out(steps) }

  if steps.size <= @count_after { return }
  if fewest_steps(steps) > @max_steps { fail OverLimit {} }

  // A count reads all the steps, so doing one for each step would be quadratic.
  @count_after = steps.size + steps.size / 8
}
