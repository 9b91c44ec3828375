// Puts merged moves in a safe order.
//
// It first copies every byte whose destination nobody needs. What's left is cycles, in which each
// byte has exactly one reader. A cycle unwinds once one of its old bytes can be read from somewhere
// else, which we call a detour.

import ./merge { Merged, Refusal }
import ./moves { Transfer }
import ./pending { Pending, Piece }
import ./plans { Step }

// The old bytes of `start..end` are to be read from `copy_at`.
data Detour { start: Int, end: Int, copy_at: Int }

type Scheduler {
  pending: Pending,
  detours: List<Detour> = [],  // These are sorted and disjoint.
  steps: List<Step> = [],
}

pub fn schedule(take merged: Merged) -> List<Step> fails Refusal {
  var scheduler = Scheduler { pending: Pending(merged.transfers) }
  scheduler.copy_all_safe_bytes()
  scheduler.detour_through_duplicates()
  scheduler.copy_all_safe_bytes()
  if not scheduler.pending.is_empty() { fail :needs_scratch }

  // A constant reads nothing, so it holds nothing up, and can wait until it's free as a whole.
  for constant in take merged.constants { scheduler.steps.push(:write(constant)) }
  scheduler.steps
}

fn Scheduler.copy_all_safe_bytes(edit self) {
  while @pending.take_next() is some(piece) { @copy_piece(piece) }
}

// Each step so far has left a lasting copy of its source, since no byte is written twice.
fn Scheduler.detour_through_duplicates(edit self) {
  for step in @steps {
    :direct(t) = step else continue
    for (start, end) in @pending.rescue(t.from, t.from + t.size) {
      @detours.push(Detour { start, end, copy_at: start + t.shift() })
    }
  }

  @detours.sort_by_int(detour => detour.start)
}

// Adds the steps for a piece: one, unless its source meets a detour.
fn Scheduler.copy_piece(edit self, piece: Piece) {
  t = piece.transfer
  source_end = t.from + t.size
  first_step = @steps.size
  var at: Int = t.from, next = @detours.partition_point(detour => detour.end <= t.from)
  while at < source_end {
    to = at + t.shift()
    if @detours.get(next) is some(detour) and detour.start <= at {
      end = min(detour.end, source_end)
      from = detour.copy_at + (at - detour.start)
      @steps.push(:direct(Transfer { from, to, size: end - at }))
      next += 1
      at = end
    } else {
      end = min(@detours.get(next)?.start else source_end, source_end)
      @steps.push(:direct(Transfer { from: at, to, size: end - at }))
      @pending.release(piece.owner, at, end)
      at = end
    }
  }

  // Bytes that travel up have to go highest first, in case the piece overlaps its own source.
  if t.shift() > 0 { @steps[first_step..].reverse() }
}
