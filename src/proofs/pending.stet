// The terms and lemmas that show that a Pending's totals agree with its cells.

part of pending

spec fn is_owned(cell: Cell, transfers: [Transfer]) -> Bool {
  transfers.get(cell.owner) is some(t) and t.to <= cell.start < cell.end <= t.to + t.size
}

spec fn is_within_owner(stretch: Stretch, transfers: [Transfer]) -> Bool {
  transfers.get(stretch.owner) is some(t) and t.to <= stretch.start < stretch.end <= t.to + t.size
}

spec fn are_owned(cells: Cells, transfers: [Transfer]) -> Bool {
  every at: Int {
    if cells.at(at) is some(cell) { is_owned(cell, transfers) }
  }
}

// Once the stretch is written, each old byte of it that's recorded as needed lies somewhere else.
spec fn is_expendable(cells: Cells, transfers: [Transfer], stretch: Stretch) -> Bool {
  t = transfers.get(stretch.owner) else return false
  is_within_owner(stretch, transfers) and every at in stretch.start..stretch.end {
    reader = at + t.shift()
    cells.at(at) is some(cell)
      and not cell.is_irreplaceable()
      and not (cell.is_read_by_owner
        and t.reads(at)
        and cells.has(reader)
        and not stretch.has(reader))
  }
}

spec fn extends(stretch: Stretch, inner: Stretch) -> Bool {
  stretch.owner == inner.owner and stretch.start <= inner.start and inner.end <= stretch.end
}

spec fn Pending.is_owners_cell(self, cell: Cell, owner: Size) -> Bool {
  cell.owner == owner
    and is_owned(cell, @transfers)
    and @cells.holds(cell)
    and @cells.is_boundary(cell.start)
    and @cells.is_boundary(cell.end)
}

// The stretch is made of whole cells, and its owner has written all that comes before them.
spec fn Pending.leads(self, stretch: Stretch) -> Bool {
  t = @transfers.get(stretch.owner) else return false
  is_within_owner(stretch, @transfers)
    and @cells.is_boundary(stretch.start)
    and @cells.is_boundary(stretch.end)
    and (every at in stretch.start..stretch.end { @has(at) })
    and every at: Int {
      if t.writes(at) and @has(at) {
        if t.shift() < 0 { stretch.start <= at } else { at < stretch.end }
      }
    }
}

spec type Tallied = unwritten | awaited | irreplaceable

spec fn counts_as(found: Cell?, kind: Tallied) -> Bool {
  cell = found else return false
  match kind {
    :unwritten => true
    :awaited => cell.other_readers > 0
    :irreplaceable => cell.is_irreplaceable()
  }
}

spec fn is_counted(cells: Cells, at: Int, kind: Tallied) -> Bool { counts_as(cells.at(at), kind) }

// How many bytes in a range are of this kind.
spec fn tally(cells: Cells, start: Int, end: Int, kind: Tallied) -> Int {
  opaque

  decreases end - start
  claim 0 <= result <= max(end - start, 0)
  claim (result == 0) == every at in start..end { not is_counted(cells, at, kind) }
  claim if result == end - start {
    every at in start..end { is_counted(cells, at, kind) }
  }

  if end <= start { return 0 }
  tally(cells, start, end - 1, kind) + Int(is_counted(cells, end - 1, kind))
}

spec fn are_tallies(totals: [Totals], cells: Cells, transfers: [Transfer]) -> Bool {
  every owner, t in transfers {
    totals.get(owner) is some(total)
      and total.unwritten == tally(cells, t.to, t.to + t.size, :unwritten)
      and total.awaited == tally(cells, t.to, t.to + t.size, :awaited)
      and total.irreplaceable == tally(cells, t.to, t.to + t.size, :irreplaceable)
  }
}

// Each byte of the part adds `change` to a tally, and no other byte adds anything.
spec fn differ_by(before: Cells, after: Cells, part: Cell, kind: Tallied, change: Int) -> Bool {
  every at: Int {
    Int(is_counted(after, at, kind)) - Int(is_counted(before, at, kind))
      == if part.has(at) { change } else { 0 }
  }
}

proof fn tally_follows(
  before: Cells,
  after: Cells,
  start: Size,
  end: Size,
  part: Cell,
  kind: Tallied,
  change: Int,
) {
  require -1 <= change <= 1, differ_by(before, after, part, kind, change)
  decreases end
  claim tally(after, start, end, kind)
    == tally(before, start, end, kind)
      + change * max(min(end, part.end) - max(start, part.start), 0)

  if start < end {
    tally_follows(before, after, start, end - 1, part, kind, change)
  }
}

// The bytes of one transfer's `part` have gone from being like `was` to being like `now`. That only
// shows in its own tallies.
proof fn tallies_follow(
  before: Cells,
  after: Cells,
  transfers: [Transfer],
  part: Cell,
  was: Cell?,
  now: Cell?,
) {
  require are_tidy(transfers, max_address), is_owned(part, transfers)
  require every kind: Tallied {
    differ_by(before, after, part, kind, change_in(kind, was, now))
  }

  claim every kind: Tallied {
    every owner, t in transfers {
      tally(after, t.to, t.to + t.size, kind)
        == tally(before, t.to, t.to + t.size, kind)
          + if owner == part.owner { change_in(kind, was, now) * part.size() } else { 0 }
    }
  } by {
    tally_follows(before, after, t.to, t.to + t.size, part, kind, change_in(kind, was, now))
  }
}

spec fn change_in(kind: Tallied, was: Cell?, now: Cell?) -> Int {
  Int(counts_as(now, kind)) - Int(counts_as(was, kind))
}

spec fn others_reading(transfers: [Transfer], at: Int) -> Int {
  transfers.count(t => t.reads(at) and not t.writes(at))
}

proof fn readers_are_owner_and_others(transfers: [Transfer], owner: Size, at: Int) {
  require are_tidy(transfers, max_address), owner < transfers.size, transfers[owner].writes(at)
  claim reader_count(transfers, at)
    == others_reading(transfers, at) + Int(transfers[owner].reads(at))
}

// The cells are the destinations below this address, with all the readers that they start with.
spec fn Pending.is_filled_below(self, end: Int) -> Bool {
  every at: Int {
    @has(at) == (at < end and any t in @transfers { t.writes(at) })
      and if @has(at) {
        @other_readers(at) == others_reading(@transfers, at)
          and @duplicate(at) is none
          and @is_read_by_owner(at) == any t in @transfers { t.reads(at) and t.writes(at) }
      }
  }
}
