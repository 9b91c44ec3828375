// The terms that show that a Chooser's queues agree with the record, and miss no free cell.

part of chooser

pub spec fn Chooser.is_ready_for(self, pending: Pending) -> Bool {
  @is_true_of(pending) and @queues_all_but(pending, none)
}

// All that's in a queue can be written, unless it has been.
spec fn Chooser.is_true_of(self, pending: Pending) -> Bool {
  @may_split.size == pending.transfers.size
    and wait_for_none(@free_transfers.items(), pending)
    and @early_transfers.is_true_of(pending)
    and pending.cells.are_free(@new_gaps.items())
    and pending.cells.are_free(@narrow_gaps.items())
    and pending.cells.are_free(@held_gaps.items())
}

spec fn wait_for_none(owners: [Size], pending: Pending) -> Bool {
  every owner in owners { pending.totals.get(owner)?.awaited == 0 }
}

spec fn Chooser.is_queued(self, end: Size) -> Bool {
  @new_gaps.items().has(end) or @narrow_gaps.items().has(end) or @held_gaps.items().has(end)
}

spec fn Chooser.queues_no_gap(self) -> Bool {
  @new_gaps.items().is_empty() and @narrow_gaps.items().is_empty() and @held_gaps.items().is_empty()
}

spec fn takes(chosen: Stretch?, cell: Cell) -> Bool {
  chosen is some(stretch) and stretch.has(cell.end - 1)
}

// Every free cell is in a queue, or else in the stretch that has just been chosen.
spec fn Chooser.queues_all_but(self, pending: Pending, chosen: Stretch?) -> Bool {
  every at: Int {
    if pending.free_cell(at) is some(cell) { @is_queued(cell.end) or takes(chosen, cell) }
  }
}

// Each free cell that was in a queue still is, unless it has just been chosen.
spec fn loses_no_cell(before: [Size], after: [Size], pending: Pending, chosen: Stretch?) -> Bool {
  every at: Int {
    if pending.free_cell(at) is some(cell) and before.has(cell.end) {
      after.has(cell.end) or takes(chosen, cell)
    }
  }
}
