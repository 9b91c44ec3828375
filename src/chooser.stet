// Chooses which bytes go next, among those that src/pending.stet says can safely be written. The
// choice only affects a plan's length, though it can do so a thousandfold. All that a plan's
// correctness needs of it is that it gives up only when no byte is free.

part proofs/chooser

import ./cells { Cell }
import ./circles { Circles }
import ./early { EarlyTransfers }
import ./pending { Change, Pending, Piece, Stretch }

// A queue holds either transfers' indexes or free cells' ends, oldest first. One that has since
// been written is skipped.
pub type Chooser {
  may_split: List<Bool>,  // Whether each transfer is on a circle.
  free_transfers: Deque<Size>,
  early_transfers: EarlyTransfers,
  new_gaps: Deque<Size>,  // Each of these is taken, or goes to one of the next two queues.
  narrow_gaps: Deque<Size> = Deque(),
  held_gaps: Deque<Size> = Deque(),
}

// This is the whole order of preference.
fn Chooser.next_stretch(edit self, edit pending: Pending) -> Stretch? {
  proved require @is_ready_for(pending)
  claim @is_true_of(pending) and @queues_all_but(pending, result)
  claim if result is some(stretch) { pending.can_write(stretch) } else { @queues_no_gap() }
  claim every at: Int { pending.is_same_at(old pending, at) }

  // 1. A transfer whose destination no other needs.
  if @next_free_transfer(pending) is some(stretch) { return stretch }

  // 2. One whose readers can find their bytes elsewhere, though they may need a step for each
  // detour. Finishing a transfer never holds up another, so if they can all be taken one at a time,
  // these first two find an order for them.
  if @early_transfers.next(pending, @may_split) is some(stretch) { return stretch }

  // 3. A gap, which is a free part of a transfer, if that transfer won't creep through it.
  if @next_wide_gap(edit pending) is some(stretch) { return stretch }

  // 4. A gap that its transfer has to creep through.
  if next_gap_in(edit @narrow_gaps, pending) is some(stretch) { return stretch }

  // 5. A gap in a transfer that's on no circle. These should all have been written by now, with the
  // rest of their transfers. Looking anyway means that a plan is right whatever `may_split` says,
  // which isn't proved.
  next_gap_in(edit @held_gaps, pending)
}

pub fn Chooser.new(pending: Pending, take circles: Circles) -> Chooser {
  proved require circles.may_split.size == pending.transfers.size
  proved require every owner in circles.last_to_first { owner < pending.transfers.size }
  claim result.is_ready_for(pending)

  var free_transfers = Deque<Size>()
  for owner, totals in pending.totals {
    if totals.awaited == 0 { free_transfers.push_back(owner) }
  }

  Circles { may_split, last_to_first } = take circles
  early_transfers = EarlyTransfers(pending, line: last_to_first)
  Chooser { may_split, free_transfers, early_transfers, new_gaps: pending.cells.free_ends() }
}

// Takes the best piece out of the record. If it returns none, every byte that's left has a reader.
pub fn Chooser.take_next(edit self, edit pending: Pending) -> Piece? {
  proved require @is_ready_for(pending)
  claim @is_ready_for(pending) and pending.transfers == old pending.transfers
  claim if result is none {
    every at: Int {
      pending.is_same_at(old pending, at) and pending.has(at) == pending.is_blocked(at)
    }
  }

  claim if result is some(piece) { pending.has_given(old pending, piece) }

  stretch = try @next_stretch(edit pending)
  pending.take_piece(stretch)
}

// Queues whatever a change to the record has set free. It has to be told of each one, at once.
pub fn Chooser.notice(edit self, change: Change, pending: Pending, before: ProofOnly<Pending>) {
  proved require @is_ready_for(before) and pending.frees_only(before, change)
  claim @is_ready_for(pending)

  Change { was, now } = change
  if was.other_readers > 0 and pending.totals[now.owner].awaited == 0 {
    @free_transfers.push_back(now.owner)
  }

  if was.is_irreplaceable() { @early_transfers.offer(now.owner, pending) }
  if now.is_free() { @new_gaps.push_back(now.end) }
}

fn Chooser.next_free_transfer(edit self, pending: Pending) -> Stretch? {
  proved require wait_for_none(@free_transfers.items(), pending)
  claim wait_for_none(@free_transfers.items(), pending)
  claim if result is some(stretch) { pending.can_write(stretch) }

  while @free_transfers.first() is some(owner) {
    invariant wait_for_none(@free_transfers.items(), pending)
    decreases @free_transfers.items().size

    if pending.leading_stretch(owner) is some(stretch) { return stretch }
    _ = @free_transfers.pop_front()
  }

  none
}

// A transfer that slides over itself can creep forward through any gap, at a step for each gap's
// width. So a gap that's narrower than the slide waits, in case other work widens it.
fn Chooser.next_wide_gap(edit self, edit pending: Pending) -> Stretch? {
  proved require @is_ready_for(pending)
  claim @is_true_of(pending) and @queues_all_but(pending, result)
  claim if result is some(stretch) {
    pending.can_write(stretch)
  } else {
    @new_gaps.items().is_empty()
  }

  claim every at: Int { pending.is_same_at(old pending, at) }

  while @new_gaps.pop_front() is some(end) {
    invariant @is_ready_for(pending) and every at: Int { pending.is_same_at(old pending, at) }
    decreases @new_gaps.items().size

    cell = pending.cells.ending_at(end) else continue
    prove every at: Int {
      if pending.free_cell(at) is some(other) { other == cell or @is_queued(other.end) }
    } by {
      pending.cells.is_whole_at(at)
    }

    if not @may_split[cell.owner] {
      @held_gaps.push_back(end)
      continue
    }

    // A gap that waits is measured again whenever it widens. Fusing its cells saves walking over
    // all of them each time.
    gap = if is_narrow(cell, pending) { pending.fuse_around(cell) } else { cell }
    prove pending.cells.holds(gap) and gap.is_free()
    prove every at: Int {
      if pending.free_cell(at) is some(other) { other == gap or @is_queued(other.end) }
    }

    if not is_narrow(gap, pending) or is_catching_up(gap, pending) {
      return pending.gap_around(gap)
    }

    @narrow_gaps.push_back(gap.end)
  }

  none
}

fn next_gap_in(edit queue: Deque<Size>, pending: Pending) -> Stretch? {
  proved require pending.cells.are_free(queue.items())
  claim pending.cells.are_free(queue.items())
  claim if result is some(stretch) { pending.can_write(stretch) } else { queue.items().is_empty() }
  claim loses_no_cell((old queue).items(), queue.items(), pending, result)

  while queue.pop_front() is some(end) {
    decreases queue.items().size

    if pending.cells.ending_at(end) is some(cell) { return pending.gap_around(cell) }
  }

  none
}

// Whether the gap's owner slides over itself, by more than the gap's size.
fn is_narrow(gap: Cell, pending: Pending) -> Bool {
  proved require gap.owner < pending.transfers.size

  transfer = pending.transfers[gap.owner]
  transfer.slides() and gap.size() < transfer.shift().abs()
}

// Whether a gap's source has been cut out already, as it is behind the gap that makes up the rest
// of the slide. If it waited its turn it would never reach that one, and both would creep on.
fn is_catching_up(gap: Cell, pending: Pending) -> Bool {
  proved require pending.cells.holds(gap)

  source = gap.start - pending.transfers[gap.owner].shift()
  pending.cells.ending_at(source + gap.size())?.start == source
}
