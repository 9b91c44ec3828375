// Chooses a transfer to go early, which is to overwrite bytes that others have yet to read, and can
// read elsewhere. It's a part of the chooser's work, and so only affects a plan's length.

import ./patience { Patience }
import ./pending { Pending, Stretch }

pub type EarlyTransfers {
  // Going early can split a transfer's readers. So it has to wait until each transfer ahead of it
  // in this line is finished or may be split. The line's front is the list's end.
  line: List<Size>,
  may_go_early: List<Bool>,      // Whether each transfer has left the line.
  ready: Deque<Size> = Deque(),  // Those that can go early, oldest first, unless they're finished.
  patience: Patience,
}

pub spec fn EarlyTransfers.is_true_of(self, pending: Pending) -> Bool {
  @may_go_early.size == pending.transfers.size
    and (every owner in @line { owner < pending.transfers.size })
    and every owner in @ready.items() { pending.totals.get(owner)?.irreplaceable == 0 }
}

pub fn EarlyTransfers.new(pending: Pending, take line: List<Size>) -> EarlyTransfers {
  proved require every owner in line { owner < pending.transfers.size }
  claim result.is_true_of(pending)

  count = pending.transfers.size
  EarlyTransfers { line, may_go_early: List.filled(count, false), patience: Patience(count) }
}

// Queues a transfer if it still has readers, but could be finished without losing what they need.
pub fn EarlyTransfers.offer(edit self, owner: Size, pending: Pending) {
  proved require @is_true_of(pending) and owner < pending.transfers.size
  claim @is_true_of(pending)

  totals = pending.totals[owner]
  if totals.irreplaceable == 0 and totals.awaited > 0 and @may_go_early[owner] {
    @ready.push_back(owner)
  }
}

// Returns the leading stretch of a transfer that should go early, or none if a split should be
// tried.
pub fn EarlyTransfers.next(edit self, pending: Pending, may_split: [Bool]) -> Stretch? {
  proved require @is_true_of(pending) and may_split.size == pending.transfers.size
  claim @is_true_of(pending)
  claim if result is some(stretch) { pending.can_write(stretch) }

  @advance_line(pending, may_split)
  while not @patience.prefers_splitting() and @ready.first() is some(owner) {
    invariant @is_true_of(pending)
    decreases @ready.items().size

    stretch = pending.leading_stretch(owner) else {
      _ = @ready.pop_front()
      continue
    }

    count_cuts(edit @patience, stretch, pending)
    if @patience.prefers_splitting() { break }
    return stretch
  }

  @patience.count_split()
  none
}

fn EarlyTransfers.advance_line(edit self, pending: Pending, may_split: [Bool]) {
  proved require @is_true_of(pending) and may_split.size == pending.transfers.size
  claim @is_true_of(pending)

  while @line.last() is some(owner) and (may_split[owner] or pending.is_finished(owner)) {
    decreases @line.size

    @may_go_early[owner] = true
    @offer(owner, pending)
    _ = @line.pop()
  }
}

// Counts the readers that may be cut at each end of the stretch, and where its detours part.
fn count_cuts(edit patience: Patience, stretch: Stretch, pending: Pending) {
  proved require stretch.owner < pending.transfers.size

  shift = pending.transfers[stretch.owner].shift()
  var lower = pending.cells.first_from(stretch.start) else return
  patience.count_cuts(lower.other_readers)
  while lower.end < stretch.end and pending.cells.first_from(lower.end) is some(upper) {
    decreases stretch.end - lower.end

    if upper.refuge(shift) != lower.refuge(shift) {
      patience.count_cuts(min(lower.other_readers, upper.other_readers))
    }

    lower = upper
  }

  patience.count_cuts(lower.other_readers)
}
