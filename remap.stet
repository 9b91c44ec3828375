// Turns a set of simultaneous byte-range copies into a fixed sequence of steps that can run in
// place, with a small scratch area for circular dependencies.

pub module

import graph
import sorted
import ./src/cutting
import ./src/join
import ./src/limit { OverLimit, StepLimit }
import ./src/merge
import ./src/moves as requests
import ./src/plans
import ./src/request { Request }
import ./src/schedule
import ./src/spreads

pub type Move = requests.Move
pub type Transfer = requests.Transfer
pub type Constant = requests.Constant

pub type Refusal = merge.Refusal
pub type Conflict = merge.Conflict

pub type Plan = plans.Plan
pub type Step = plans.Step
pub type StepCount = plans.StepCount
pub type StepOutOfBounds = plans.StepOutOfBounds
pub type TooManyBytes = plans.TooManyBytes
pub type TooSmall = plans.TooSmall

pub type Origin = requests.Origin
pub type Flaw = plans.Flaw
pub type WrongOrigin = plans.WrongOrigin
pub type ByteCount = plans.ByteCount
pub type TooMuchToCheck = plans.TooMuchToCheck

pub type Spread = spreads.Spread
pub type Run = spreads.Run
pub type Tick = cutting.Tick
pub type Accesses = spreads.Accesses
pub type Cost = cutting.Cost
pub type WordSize = cutting.WordSize
pub type SpreadRefusal = cutting.SpreadRefusal

const default_max_steps = 4_000_000

// Plans the moves for a memory of `memory_size` bytes, using at most `scratch_size` bytes of
// scratch. One byte is always enough, and more can save steps. A plan of more than `max_steps`
// steps is refused, without being worked out in full.
pub fn plan(
  moves: [Move],
  memory_size: Size,
  scratch_size: Size,
  max_steps: StepCount = default_max_steps,
) -> Plan fails Refusal {
  spec all_fit = every move in moves { move.fits(memory_size) }

  claim terminates

  // What's left is in libraries: the checks inside graph's search for cycles, which isn't proved,
  // and a SortedMap's limit of 2^48 entries.
  claim never panics except [
    graph.Graph.checked,
    graph.Graph.strongly_connected_components,
    graph.components_of,
    sorted.SortedMap.count_one_more,
  ]

  // Moves that conflict or don't fit are refused, and what a refusal says is true.
  claim if succeeds or fails :needs_scratch { all_fit and plans.all_agree(moves) }
  claim if fails :out_of_bounds(index) { index < moves.size and not moves[index].fits(memory_size) }
  claim if fails :conflict(conflict) { all_fit and conflict.is_in(moves) }
  claim if fails :needs_scratch { scratch_size == 0 and plans.has_closed_cycle(moves) }

  // No plan is over the limit, and three steps for each byte of the memory are always enough.
  claim if succeeds { result.steps.size <= max_steps }
  claim if fails :too_many_steps(limit) {
    limit == max_steps and max_steps < 3 * memory_size and all_fit and plans.all_agree(moves)
  }

  claim if succeeds {
    result.memory_size == memory_size and result.scratch_size <= scratch_size
  }

  // The plan carries out every move, and writes nowhere else, so `check` finds no flaw in it.
  claim if succeeds {
    (every move in moves { plans.carries_out(result.steps, move) })
      and plans.writes_only_destinations(result.steps, moves)
  }

  // It only saves to scratch when no byte can safely be written.
  claim if succeeds { plans.saves_as_last_resort(result.steps, moves) }

  // It asks for no more scratch than it uses.
  claim if succeeds and result.scratch_size > 0 {
    any step in result.steps { plans.uses_scratch(step, result.scratch_size - 1) }
  }

  spec request = Request { moves, memory_size, scratch_size }
  merged = merge.merge(moves, memory_size)
  var step_limit = StepLimit(max_steps)
  scheduled = schedule.schedule(
    merged,
    scratch_size,
    edit step_limit,
    proof_only(request),
  ) catch OverLimit(_) {
    fail :too_many_steps(max_steps)
  }

  steps = join.join_neighbors(scheduled)
  if steps.size > max_steps {
    proof request.each_step_writes_a_byte(steps)
    fail :too_many_steps(max_steps)
  }

  Plan.from_steps(steps, memory_size, scratch_size) catch _ { never }
}

// Spreads a plan over ticks that each cost at most `budget`, and cuts the steps that don't fit. A
// step costs `overhead` plus the bytes that it writes. `max_steps` limits the steps after cutting.
// A step is only cut between the memory's words, which have `word_size` bytes and start at 0.
pub fn spread(
  original: Plan,
  budget: Cost,
  overhead: Cost = 0,
  max_steps: StepCount = default_max_steps,
  word_size: WordSize = 1,
) -> Spread fails SpreadRefusal {
  claim terminates
  claim never panics except [sorted.SortedMap.count_one_more]

  // A budget is refused just if it's too small for what one step has in one word, and the refusal
  // names the least that isn't.
  claim (fails :needs_budget(_))
    == cutting.is_too_small(budget, overhead, original.steps, word_size)
  claim if fails :needs_budget(least) {
    cutting.is_too_small(least - 1, overhead, original.steps, word_size)
      and not cutting.is_too_small(least, overhead, original.steps, word_size)
  }

  // No spread is over the limit, and a step for each byte that's written is always enough.
  claim if succeeds { result.plan.steps.size <= max_steps }
  claim if fails :too_many_steps(limit) { limit == max_steps and max_steps < original.byte_count }

  // No tick costs more than the budget, and its stated cost is exactly that of its steps.
  claim if succeeds {
    every number, tick in result.ticks {
      tick.cost <= budget and tick.cost == plans.cost_of(result.steps_in(number), overhead)
    }
  }

  claim if succeeds {
    cutting.are_cut_between_words(result.plan.steps, original.steps, word_size)
  }

  // No tick has room for another step with the next tick's first word.
  claim if succeeds {
    every number in 0..result.ticks.size - 1 {
      tick = result.ticks[number]
      tick.cost + overhead + cutting.in_first_word(result.plan.steps[tick.end], word_size) > budget
    }
  }

  claim if succeeds {
    plans.do_the_same(result.plan.steps, original.steps)
      and result.plan.byte_count == original.byte_count
      and result.plan.memory_size == original.memory_size
      and result.plan.scratch_size <= original.scratch_size
  }

  spreads.spread(original, budget, overhead, max_steps, word_size)
}
