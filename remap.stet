// Turns a set of simultaneous byte-range copies into a fixed sequence of steps that can run in
// place, with a small scratch area for circular dependencies.

pub module

import ./src/join
import ./src/merge
import ./src/moves as requests
import ./src/plans
import ./src/schedule

pub type Move = requests.Move
pub type Transfer = requests.Transfer
pub type Constant = requests.Constant

pub type Refusal = merge.Refusal
pub type Conflict = merge.Conflict

pub type Plan = plans.Plan
pub type Step = plans.Step
pub type StepOutOfBounds = plans.StepOutOfBounds
pub type TooManyBytes = plans.TooManyBytes
pub type TooSmall = plans.TooSmall

pub type Origin = requests.Origin
pub type Flaw = plans.Flaw
pub type WrongOrigin = plans.WrongOrigin

// Plans the moves for a memory of `memory_size` bytes, using at most `scratch_size` bytes of
// scratch. One byte is always enough, and more can save steps.
pub fn plan(moves: [Move], memory_size: Size, scratch_size: Size) -> Plan fails Refusal {
  spec all_fit = every move in moves { move.fits(memory_size) }

  // Moves that conflict or don't fit are refused, and what a refusal says is true.
  claim if succeeds or fails :needs_scratch { all_fit and plans.all_agree(moves) }
  claim if fails :out_of_bounds(index) { index < moves.size and not moves[index].fits(memory_size) }
  claim if fails :conflict(conflict) { all_fit and conflict.is_in(moves) }
  claim if fails :needs_scratch { scratch_size == 0 }

  claim if succeeds {
    result.memory_size == memory_size and result.scratch_size <= scratch_size
  }

  steps = join.join_neighbors(schedule.schedule(merge.merge(moves, memory_size), scratch_size))
  Plan.from_steps(steps, memory_size, scratch_size) catch _ { panic("the planner stays in bounds") }
}
