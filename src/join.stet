// Joins neighboring steps that one step can do.

part proofs/join

import ./moves { Transfer }
import ./plans {
  Source, Step, bytes_written, have_same_effect, is_deadlocked, source_before, source_of, writes_to,
}
import ./request { Request }

pub fn join_neighbors(take steps: List<Step>) -> List<Step> {
  spec all = old steps

  proved require every step in steps { step.is_addressable() }
  claim never panics
  claim terminates
  claim result == all_joined(all)
  claim have_same_effect(result, all) and bytes_written(result) == bytes_written(all)
  claim every request: Request {
    if request.is_kept_by(all) { request.is_kept_by(result) }
  }

  var kept = List<Step>()
  kept.reserve(steps.size)
  for done, step in take steps {
    invariant kept == all_joined(all[..done]) and have_same_effect(kept, all[..done])

    prove every request: Request {
      if is_deadlocked(all[..done], request.moves) { is_deadlocked(kept, request.moves) }
    }

    push_joined(edit kept, step)
  }

  kept
}

// Adds a step, and joins it to those before it for as long as it can.
fn push_joined(edit kept: List<Step>, take step: Step) {
  spec apart = old kept + [old step]

  proved require step.is_addressable() and every other in kept { other.is_addressable() }
  claim every other in kept { other.is_addressable() }
  claim kept.size <= apart.size and bytes_written(kept) == bytes_written(apart)
  claim kept == pushed(old kept, old step) and have_same_effect(kept, apart)
  claim every request: Request {
    if request.accepts(old kept, step) { request.is_kept_by(kept) }
  }

  // A step that has grown may now touch the one before it too.
  var latest = step
  while kept.last() is some(previous) and joined_steps(previous, latest) is some(both) {
    invariant kept.size < apart.size and bytes_written(kept) + latest.size() == bytes_written(apart)
    invariant pushed(kept, latest) == pushed(old kept, old step)
    invariant every place: Source {
      source_of(kept, source_before(latest, place)) == source_of(apart, place)
    }

    decreases kept.size

    latest = both
    _ = kept.pop()
  }

  kept.push(latest)
}

// Constants have been merged already, and no save follows another.
fn joined_steps(first: Step, second: Step) -> Step? {
  proved require first.is_addressable() and second.is_addressable()
  claim if result is some(both) {
    both is not :save(_) and both.is_addressable() and both.size() == first.size() + second.size()
  }

  claim if result is some(both) {
    every place: Source {
      source_before(both, place) == source_before(first, source_before(second, place))
    }
  }

  claim if result is some(both) {
    every request: Request {
      if request.allows(first) and request.allows(second) { request.allows(both) }
    }
  }

  if first is :restore(a) and second is :restore(b) { return :restore(try joined(a, b)) }

  // A second step that reads a duplicate from the first would get the old bytes if they were one.
  if first is :direct(a) and second is :direct(b) and not reads_output_of(b, a) {
    return :direct(try joined(a, b))
  }

  none
}

fn reads_output_of(reader: Transfer, writer: Transfer) -> Bool {
  reader.from < writer.to + writer.size and writer.to < reader.from + reader.size
}

fn joined(a: Transfer, b: Transfer) -> Transfer? {
  if a.shift() != b.shift() or (a.to + a.size != b.to and b.to + b.size != a.to) { return none }
  Transfer { from: min(a.from, b.from), to: min(a.to, b.to), size: a.size + b.size }
}

// Returns how many steps are sure to be left after joining, whatever follows these. That may be
// fewer than joining leaves now, since one more step can fill a gap and join many.
pub fn fewest_steps(steps: [Step]) -> Size {
  proved require every step in steps { step.is_addressable() }
  claim result <= steps.size and leave_at_least(steps, result)

  var kept = List<Step>()
  kept.reserve(steps.size)
  for done, step in steps {
    invariant kept == all_joined(steps[..done])

    push_joined(edit kept, step)
  }

  count = lasting_count(kept)
  proof lasting_steps_are_left(steps, count)
  count
}

// Counts the joined steps, up to the last one that can never be joined to the one before it.
fn lasting_count(kept: [Step]) -> Size {
  claim result <= kept.size and (result <= 1 or stays_apart(kept, result - 1))

  var farthest = kept.size - 1
  for i in reverse 1..kept.size {
    if progress(kept[i]) > progress(kept[farthest]) { farthest = i }
    if keeps_apart(kept[farthest], kept[i - 1], kept[i]) { return i + 1 }
  }

  min(kept.size, 1)
}

// How far along its range a copy has got. Bytes that travel down are written lowest first.
fn progress(step: Step) -> Int {
  :direct(t) = step else return 0
  if t.shift() < 0 { t.to + t.size } else { -t.to }
}

// Whether two consecutive steps can never be joined, given a `later` one, which may be the second.
// The second would have to take in the later one first.
fn keeps_apart(later: Step, first: Step, second: Step) -> Bool {
  if first is :restore(a) and second is :restore(b) { return a.shift() != b.shift() }
  :direct(a) = first else return true
  :direct(b) = second else return true
  :direct(c) = later else return true
  if a.shift() != b.shift() { return true }

  // A range that creeps along leaves gaps between its steps. Once it has got past their sources, a
  // step that filled the gap would read what has been written, and so wouldn't be joined.
  if a.shift() < 0 {
    a.to + a.size != b.to and c.to + c.size > max(a.from, b.from)
  } else {
    a.shift() > 0 and b.to + b.size != a.to and c.to < min(a.from + a.size, b.from + b.size)
  }
}
