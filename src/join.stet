// Joins neighboring steps that one step can do.

import ./moves { Transfer }
import ./plans { Step }

pub fn join_neighbors(take steps: List<Step>) -> List<Step> {
  var kept = List<Step>()
  kept.reserve(steps.size)
  for step in take steps {
    // A step that has grown may now touch the one before it too.
    var latest = step
    while kept.last() is some(previous) and joined_steps(previous, latest) is some(both) {
      latest = both
      _ = kept.pop()
    }

    kept.push(latest)
  }

  kept
}

// Constants have been merged already, and no save follows another.
fn joined_steps(first: Step, second: Step) -> Step? {
  if first is :restore(a) and second is :restore(b) { return :restore(try joined(a, b)) }

  // A second step that reads a duplicate from the first would get the old bytes if they were one.
  if first is :direct(a) and second is :direct(b) and not reads_from(b, a) {
    return :direct(try joined(a, b))
  }

  none
}

fn reads_from(reader: Transfer, writer: Transfer) -> Bool {
  reader.from < writer.to + writer.size and writer.to < reader.from + reader.size
}

fn joined(a: Transfer, b: Transfer) -> Transfer? {
  if a.shift() != b.shift() or (a.to + a.size != b.to and b.to + b.size != a.to) { return none }
  Transfer { from: min(a.from, b.from), to: min(a.to, b.to), size: a.size + b.size }
}
