// Puts merged moves in a safe order.

import ./merge { Merged, Refusal }
import ./pending { Pending }
import ./plans { Step }

pub fn schedule(take merged: Merged) -> List<Step> fails Refusal {
  var pending = Pending(merged.transfers), steps = List<Step>()
  while pending.take_next() is some(piece) {
    t = piece.transfer
    steps.push(:direct(t))
    pending.release(piece.owner, t.from, t.from + t.size)
  }

  if not pending.is_empty() { fail :needs_scratch }

  // A constant reads nothing, so it holds nothing up, and can wait until it's free as a whole.
  for constant in take merged.constants { steps.push(:write(constant)) }
  steps
}
