// The terms and lemmas that show that a Pending's totals and queues agree with its cells.

part of pending

spec fn is_owned(cell: Cell, transfers: [Transfer]) -> Bool {
  transfers.get(cell.owner) is some(t) and t.to <= cell.start < cell.end <= t.to + t.size
}

spec fn are_owned(cells: Cells, transfers: [Transfer]) -> Bool {
  every at: Int {
    if cells.at(at) is some(cell) { is_owned(cell, transfers) }
  }
}

// Each cell in the queue is free, unless it has been written.
spec fn are_free(ends: [Size], cells: Cells) -> Bool {
  every end in ends {
    if cells.at(end - 1) is some(cell) { cell.is_free() }
  }
}

spec fn Pending.is_queued(self, end: Size) -> Bool {
  @free_cells.items().has(end) or @narrow_cells.items().has(end) or @held_cells.items().has(end)
}

spec fn Pending.queues_end_by(self, limit: Int) -> Bool {
  every end: Size { end <= limit or not @is_queued(end) }
}

// Every free cell is in a queue, except perhaps the one that has this end.
spec fn Pending.queues_all_but(self, end: Size) -> Bool {
  opaque

  every at: Int {
    if @cells.at(at) is some(cell) and cell.is_free() { cell.end == end or @is_queued(cell.end) }
  }
}

// This cell is free, and every other free cell is in a queue.
spec fn Pending.is_only_unqueued(self, cell: Cell) -> Bool {
  @cells.holds(cell) and cell.is_free() and @queues_all_but(cell.end)
}

spec fn Pending.is_ready_without(self, run: Cell) -> Bool {
  @is_ready() or any end: Size { @queues_all_but(end) and run.has(end - 1) }
}

// No byte outside the run is recorded as waiting to read one inside it.
spec fn is_unneeded(cells: Cells, transfers: [Transfer], run: Cell) -> Bool {
  t = transfers.get(run.owner) else return false
  is_owned(run, transfers) and every at in run.start..run.end {
    reader = at + t.shift()
    cells.at(at) is some(cell)
      and cell.other_readers == 0
      and not (cell.is_read_by_owner and t.reads(at) and cells.has(reader) and not run.has(reader))
  }
}

// The run is made of whole cells, and one step can write it.
spec fn can_write(cells: Cells, transfers: [Transfer], run: Cell) -> Bool {
  is_unneeded(cells, transfers, run) and cells.is_boundary(run.start) and cells.is_boundary(run.end)
}

spec fn extends(run: Cell, inner: Cell) -> Bool {
  run.owner == inner.owner and run.start <= inner.start and inner.end <= run.end
}

spec fn is_counted(cells: Cells, at: Int, least: Int) -> Bool {
  cells.at(at) is some(cell) and cell.other_readers >= least
}

// How many bytes in a range are unwritten, and have at least this many other readers.
spec fn tally(cells: Cells, start: Int, end: Int, least: Int) -> Int {
  opaque

  decreases end - start
  claim 0 <= result <= max(end - start, 0)
  claim (result == 0) == every at in start..end { not is_counted(cells, at, least) }

  if end <= start { return 0 }
  tally(cells, start, end - 1, least) + Int(is_counted(cells, end - 1, least))
}

spec fn are_tallies(totals: [Int], cells: Cells, transfers: [Transfer], least: Int) -> Bool {
  every owner, t in transfers {
    totals.get(owner) == tally(cells, t.to, t.to + t.size, least)
  }
}

// Each byte of the part adds `change` to a tally, and no other byte adds anything.
spec fn differ_by(before: Cells, after: Cells, part: Cell, least: Int, change: Int) -> Bool {
  every at: Int {
    Int(is_counted(after, at, least)) - Int(is_counted(before, at, least))
      == if part.has(at) { change } else { 0 }
  }
}

proof fn tally_follows(
  before: Cells,
  after: Cells,
  start: Size,
  end: Size,
  part: Cell,
  least: Int,
  change: Int,
) {
  require -1 <= change <= 1, differ_by(before, after, part, least, change)
  decreases end
  claim tally(after, start, end, least)
    == tally(before, start, end, least)
      + change * max(min(end, part.end) - max(start, part.start), 0)

  if start < end {
    tally_follows(before, after, start, end - 1, part, least, change)
  }
}

// A change to a part of one transfer only shows in that transfer's tally.
proof fn tallies_follow(
  before: Cells,
  after: Cells,
  transfers: [Transfer],
  part: Cell,
  least: Int,
  change: Int,
) {
  require are_tidy(transfers, 1 << 56), is_owned(part, transfers)
  require -1 <= change <= 1, differ_by(before, after, part, least, change)
  claim every owner, t in transfers {
    tally(after, t.to, t.to + t.size, least)
      == tally(before, t.to, t.to + t.size, least)
        + if owner == part.owner { change * part.size() } else { 0 }
  } by {
    tally_follows(before, after, t.to, t.to + t.size, part, least, change)
  }
}

spec fn others_reading(transfers: [Transfer], at: Int) -> Int {
  transfers.count(t => t.reads(at) and not t.writes(at))
}

proof fn readers_are_owner_and_others(transfers: [Transfer], owner: Size, at: Int) {
  require are_tidy(transfers, 1 << 56), owner < transfers.size, transfers[owner].writes(at)
  claim reader_count(transfers, at)
    == others_reading(transfers, at) + Int(transfers[owner].reads(at))
}

// The cells are the destinations below this address, with all the readers that they start with.
spec fn Pending.is_filled_below(self, end: Int) -> Bool {
  @queues_end_by(end) and every at: Int {
    @has(at) == (at < end and any t in @transfers { t.writes(at) })
      and if @has(at) {
        @other_readers(at) == others_reading(@transfers, at)
          and @duplicate(at) is none
          and @is_read_by_owner(at) == any t in @transfers { t.reads(at) and t.writes(at) }
      }
  }
}

proof fn first_readers_are_true(pending: Pending) {
  require pending.is_filled_below(1 << 56)
  claim every at: Int {
    if pending.has(at) { pending.has_true_readers(at) }
  } by {
    prove every t in pending.transfers { pending.still_reads(t, at) == t.reads(at) }
  }
}
