// What a list of steps means. The claims about making, running and checking a plan are written in
// these terms, which are never compiled.

part of plans

// An Origin whose address has no limit.
pub spec type Source = memory(Int) | scratch(Int) | constant(u8)

pub spec fn as_source(origin: Origin) -> Source {
  match origin {
    :memory(address) => :memory(address)
    :scratch(address) => :scratch(address)
    :constant(byte) => :constant(byte)
  }
}

// Where the byte that's at `place` after a step was just before it.
pub spec fn source_before(step: Step, place: Source) -> Source {
  match (step, place) {
    (:direct(t), :memory(at)) if t.to <= at < t.to + t.size => :memory(at - t.to + t.from)
    (:save(t), :scratch(at)) if t.to <= at < t.to + t.size => :memory(at - t.to + t.from)
    (:restore(t), :memory(at)) if t.to <= at < t.to + t.size => :scratch(at - t.to + t.from)
    (:write(c), :memory(at)) if c.to <= at < c.to + c.bytes.size => :constant(c.bytes[at - c.to])
    else => place
  }
}

// Where the byte that's at `place` after all the steps was before the first.
pub spec fn source_of(steps: [Step], place: Source) -> Source {
  claim if place is :constant(_) { result == place }

  last = steps.last() else return place
  source_of(steps[..steps.size - 1], source_before(last, place))
}

// The byte that's at a place, or none if there's no such place.
pub spec fn byte_at(place: Source, memory: [u8], scratch: [u8]) -> u8? {
  match place {
    :memory(at) => if 0 <= at < memory.size { memory[at] } else { none }
    :scratch(at) => if 0 <= at < scratch.size { scratch[at] } else { none }
    :constant(byte) => byte
  }
}

// Whether the steps turn the old areas into these.
pub spec fn is_run_of(
  steps: [Step],
  old_memory: [u8],
  old_scratch: [u8],
  memory: [u8],
  scratch: [u8],
) -> Bool {
  every place: Source {
    byte_at(place, memory, scratch) == byte_at(source_of(steps, place), old_memory, old_scratch)
  }
}

pub spec fn writes_to(step: Step, at: Int) -> Bool {
  match step {
    :direct(t) | :restore(t) => t.to <= at < t.to + t.size
    :write(c) => c.to <= at < c.to + c.bytes.size
    :save(_) => false
  }
}

pub spec fn reads_from(step: Step, at: Int) -> Bool {
  step is :direct(t) | :save(t) and t.reads(at)
}

spec fn saves_to(step: Step, at: Int) -> Bool { step is :save(t) and t.writes(at) }

// Whether a step reads or writes this byte of the scratch area.
pub spec fn uses_scratch(step: Step, at: Int) -> Bool {
  saves_to(step, at) or (step is :restore(t) and t.reads(at))
}

// Whether the steps read this byte of the scratch area before they write it.
pub spec fn needs_scratch_byte(steps: [Step], at: Int) -> Bool {
  any index, step in steps {
    step is :restore(t) and t.reads(at) and every i in 0..index { not saves_to(steps[i], at) }
  }
}

pub spec fn needs_old_scratch(steps: [Step]) -> Bool {
  any at: Int { needs_scratch_byte(steps, at) }
}

pub spec fn first_written(step: Step) -> Int {
  match step {
    :direct(t) | :save(t) | :restore(t) => t.to
    :write(c) => c.to
  }
}

pub spec fn bytes_written(steps: [Step]) -> Int { steps.sum(step => step.size()) }

pub spec fn covers(move: Move, at: Int) -> Bool {
  match move {
    :transfer(t) => t.to <= at < t.to + t.size
    :constant(c) => c.to <= at < c.to + c.bytes.size
  }
}

// Where a move wants a byte of its destination to come from.
pub spec fn wanted_source(move: Move, at: Int) -> Source {
  match move {
    :transfer(t) => :memory(at - t.to + t.from)
    :constant(c) => :constant(c.bytes.get(at - c.to) else 0)
  }
}

// Whether some move wants the byte at this address to come from this source.
pub spec fn is_wanted(moves: [Move], at: Int, source: Source) -> Bool {
  any move in moves { covers(move, at) and wanted_source(move, at) == source }
}

pub spec fn is_covered(moves: [Move], at: Int) -> Bool {
  any move in moves { covers(move, at) }
}

pub spec fn disagree_at(a: Move, b: Move, at: Int) -> Bool {
  covers(a, at) and covers(b, at) and wanted_source(a, at) != wanted_source(b, at)
}

pub spec fn all_agree(moves: [Move]) -> Bool {
  every a in moves {
    every b in moves {
      every at: Int { not disagree_at(a, b, at) }
    }
  }
}

// Where the byte at an address should come from in the end, if the moves all agree.
pub spec fn goal(moves: [Move], at: Int) -> Source {
  opaque

  claim if is_covered(moves, at) { is_wanted(moves, at, result) } else { result == :memory(at) }

  index = moves.find_where(move => covers(move, at)) else return :memory(at)
  wanted_source(moves[index], at)
}

spec fn is_stray_write(steps: [Step], moves: [Move], at: Int) -> Bool {
  (any step in steps { writes_to(step, at) }) and not is_covered(moves, at)
}

pub spec fn carries_out(steps: [Step], move: Move) -> Bool {
  every at: Int {
    if covers(move, at) { source_of(steps, :memory(at)) == wanted_source(move, at) }
  }
}

pub spec fn writes_only_destinations(steps: [Step], moves: [Move]) -> Bool {
  every step in steps {
    every at: Int {
      if writes_to(step, at) {
        any move in moves { covers(move, at) }
      }
    }
  }
}

// Whether a step or a move reads or writes this byte of the memory.
spec fn is_touched(steps: [Step], moves: [Move], at: Int) -> Bool {
  is_read(steps, at)
    or is_written(steps, at)
    or any move in moves { covers(move, at) or (move is :transfer(t) and t.reads(at)) }
}

pub spec fn is_scratch_used(steps: [Step], at: Int) -> Bool {
  any step in steps { uses_scratch(step, at) }
}

// How many different bytes the steps and the moves read or write, in both areas together.
pub spec fn bytes_touched(steps: [Step], moves: [Move]) -> Int {
  range_list(0, max_address).count(at => is_touched(steps, moves, at))
    + range_list(0, max_address).count(at => is_scratch_used(steps, at))
}

// Whether a byte that isn't finished after these steps has to get this source's value.
pub spec fn is_needed(steps: [Step], moves: [Move], source: Source) -> Bool {
  any at: Int {
    goal(moves, at) == source and source_of(steps, :memory(at)) != source
  }
}

// After these steps, some byte is unfinished, but none can safely be written: each unfinished one
// holds the memory's only copy of a value that's still needed.
pub spec fn is_deadlocked(steps: [Step], moves: [Move]) -> Bool {
  opaque

  (any at: Int { source_of(steps, :memory(at)) != goal(moves, at) }) and every at: Int {
    held = source_of(steps, :memory(at))
    if held != goal(moves, at) {
      is_needed(steps, moves, held)
        and every other: Int { other == at or source_of(steps, :memory(other)) != held }
    }
  }
}

pub spec fn saves_as_last_resort(steps: [Step], moves: [Move]) -> Bool {
  every index, step in steps {
    if step is :save(_) { is_deadlocked(steps[..index], moves) }
  }
}

pub spec data Cycles { addresses: List<Int> }

// Each of these bytes has to change, and its old value is wanted in just one place, which is among
// them. So whichever is written first loses a value that's needed.
pub spec fn Cycles.are_closed_in(self, moves: [Move]) -> Bool {
  every at in @addresses {
    goal(moves, at) != :memory(at) and any reader in @addresses {
      goal(moves, reader) == :memory(at)
        and every other: Int { other == reader or goal(moves, other) != :memory(at) }
    }
  }
}

pub spec fn has_closed_cycle(moves: [Move]) -> Bool {
  opaque

  any cycles: Cycles { cycles.addresses.size > 0 and cycles.are_closed_in(moves) }
}

pub spec fn have_same_effect(a: [Step], b: [Step]) -> Bool {
  every place: Source { source_of(a, place) == source_of(b, place) }
}

pub spec fn is_written(steps: [Step], at: Int) -> Bool {
  any step in steps { writes_to(step, at) }
}

pub spec fn is_read(steps: [Step], at: Int) -> Bool {
  any step in steps { reads_from(step, at) }
}

// Both leave the same bytes in both areas, write as many, and use the same addresses.
pub spec fn do_the_same(a: [Step], b: [Step]) -> Bool {
  have_same_effect(a, b)
    and bytes_written(a) == bytes_written(b)
    and (every at: Int { is_written(a, at) == is_written(b, at) })
    and (every at: Int { is_read(a, at) == is_read(b, at) })
    and every at: Int { is_scratch_used(a, at) == is_scratch_used(b, at) }
}

pub spec fn cost_of(steps: [Step], overhead: Int) -> Int {
  steps.sum(step => overhead + step.size())
}
