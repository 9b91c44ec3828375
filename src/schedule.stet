// Puts merged moves in a safe order.
//
// It first copies every byte whose destination nobody needs. What's left is cycles, in which each
// byte has exactly one reader. A cycle unwinds once one of its old bytes can be read from somewhere
// else, which we call a detour. That's a duplicate if there is one, and otherwise scratch.

import ./merge { Merged, Refusal }
import ./moves { Transfer }
import ./pending { Pending, Piece }
import ./plans { Step }

// The old bytes of `start..end` are to be read from another place.
data Detour { start: Int, end: Int, place: Place }
type Place = duplicate(Int) | scratch

// Returns the step that carries out a transfer whose source lies within the detour.
fn Detour.step_for(self, transfer: Transfer) -> Step {
  offset = transfer.from - @start
  match @place {
    :duplicate(address) => :direct(Transfer { ..transfer, from: address + offset })
    :scratch => :restore(Transfer { ..transfer, from: offset })
  }
}

type Scheduler {
  pending: Pending,
  detours: List<Detour> = [],  // These are sorted and disjoint.
  steps: List<Step> = [],
}

pub fn schedule(take merged: Merged, scratch_size: Size) -> List<Step> fails Refusal {
  var scheduler = Scheduler { pending: Pending(merged.transfers) }
  scheduler.copy_all_safe_bytes()
  scheduler.detour_through_duplicates()
  scheduler.copy_all_safe_bytes()

  // A constant reads nothing, so it holds nothing up, and can wait until it's free as a whole.
  for constant in take merged.constants { scheduler.steps.push(:write(constant)) }

  if not scheduler.pending.is_empty() {
    if scratch_size == 0 { fail :needs_scratch }
    scheduler.unwind_through_scratch(merged.transfers, scratch_size)
  }

  scheduler.steps
}

fn Scheduler.copy_all_safe_bytes(edit self) {
  while @pending.take_next() is some(piece) { @copy_piece(piece) }
}

// Each step so far has left a lasting copy of its source, since no byte is written twice.
fn Scheduler.detour_through_duplicates(edit self) {
  for step in @steps {
    :direct(t) = step else continue
    for (start, end) in @pending.rescue(t.from, t.from + t.size) {
      @detours.push(Detour { start, end, place: :duplicate(start + t.shift()) })
    }
  }

  @detours.sort_by_int(detour => detour.start)
}

// Every cycle that a save touches unwinds completely, so the scratch is empty again for the next.
fn Scheduler.unwind_through_scratch(edit self, transfers: [Transfer], scratch_size: Size) {
  var owners = List.filled_by(transfers.size, owner => owner)
  owners.sort_by_int(owner => -saving_priority(transfers[owner]))
  for owner in owners {
    while @pending.leading_bytes(owner, scratch_size) is some((start, end)) {
      @steps.push(:save(Transfer { from: start, to: 0, size: end - start }))
      _ = @pending.rescue(start, end)
      @detours = [Detour { start, end, place: :scratch }]
      @copy_all_safe_bytes()
    }
  }
}

// A transfer that slides over itself takes one step if it gets a gap as wide as its slide, and very
// many if it gets a narrower one. So room is made for those first, beginning with the widest slide.
// The others follow, longest first.
fn saving_priority(transfer: Transfer) -> Int {
  slide = transfer.shift().abs()
  if slide < transfer.size { (1 << 56) + slide } else { transfer.size }
}

// Adds the steps for a piece: one, unless its source meets a detour.
fn Scheduler.copy_piece(edit self, piece: Piece) {
  t = piece.transfer
  source_end = t.from + t.size
  first_step = @steps.size
  var at: Int = t.from, next = @detours.partition_point(detour => detour.end <= t.from)
  while at < source_end {
    to = at + t.shift()
    if @detours.get(next) is some(detour) and detour.start <= at {
      end = min(detour.end, source_end)
      @steps.push(detour.step_for(Transfer { from: at, to, size: end - at }))
      next += 1
      at = end
    } else {
      end = min(@detours.get(next)?.start else source_end, source_end)
      @steps.push(:direct(Transfer { from: at, to, size: end - at }))
      @pending.release(piece.owner, at, end)
      at = end
    }
  }

  // Bytes that travel up have to go highest first, in case the piece overlaps its own source.
  if t.shift() > 0 { @steps[first_step..].reverse() }
}
