// The rules that the planner keeps at every step, for the proofs about scheduling and joining.

import ./moves { Move }
import ./plans {
  Source, Step, bytes_written, is_covered, is_deadlocked, saves_as_last_resort, writes_to,
}

// What the caller asked the planner for.
pub spec data Request { moves: List<Move>, memory_size: Size, scratch_size: Size }

pub spec fn Request.has_place(self, place: Source) -> Bool {
  (place is :memory(at) and 0 <= at < @memory_size)
    or (place is :scratch(at) and 0 <= at < @scratch_size)
}

// Whether a step does something, stays within both areas, and writes only to destinations.
pub spec fn Request.allows(self, step: Step) -> Bool {
  step.size() > 0 and step.fits(@memory_size, @scratch_size) and every at: Int {
    if writes_to(step, at) { is_covered(@moves, at) }
  }
}

pub spec fn Request.is_kept_by(self, steps: [Step]) -> Bool {
  (every step in steps { @allows(step) }) and saves_as_last_resort(steps, @moves)
}

// The steps keep the rules, and will still do so with `next` after them.
pub spec fn Request.accepts(self, steps: [Step], next: Step) -> Bool {
  @is_kept_by(steps) and @allows(next) and (next is not :save(_) or is_deadlocked(steps, @moves))
}

pub proof fn Request.each_step_writes_a_byte(self, steps: [Step]) {
  require @is_kept_by(steps)
  claim steps.size <= bytes_written(steps)
}
