// Finds the parts of a destination that can be written at once. Nothing here changes the record.

part of pending

// Unwritten bytes that lie side by side, in the destination of the transfer at index `owner`.
pub data Stretch { owner: Size, start: Size, end: Size }

pub fn Stretch.size(self) -> Int { @end - @start }

pub spec fn Stretch.has(self, at: Int) -> Bool { @start <= at < @end }

// The stretch is made of whole cells, and can be written at once without losing a needed byte.
pub spec fn Pending.can_write(self, stretch: Stretch) -> Bool {
  is_expendable(@cells, @transfers, stretch)
    and @cells.is_boundary(stretch.start)
    and @cells.is_boundary(stretch.end)
}

inline fn stretch_of(cell: Cell) -> Stretch {
  Stretch { owner: cell.owner, start: cell.start, end: cell.end }
}

// Returns the bytes that a transfer has to write first, or none if it's finished. They're its
// lowest if the bytes travel down, and its highest if they travel up, so its other bytes don't read
// them. It may stop looking once it has `enough`.
pub fn Pending.leading_stretch(self, owner: Size, enough: Size = max_address) -> Stretch? {
  proved require owner < @transfers.size
  claim if result is none {
    every at: Int { not (@transfers[owner].writes(at) and @has(at)) }
  }

  claim if result is some(stretch) { stretch.owner == owner and @leads(stretch) }
  claim if result is some(stretch)
      and (@totals[owner].awaited == 0 or @totals[owner].irreplaceable == 0) {
    @can_write(stretch)
  }

  t = @transfers[owner]
  unwritten = @totals[owner].unwritten
  if unwritten == 0 { return none }
  if unwritten == t.size { return Stretch { owner, start: t.to, end: t.to + t.size } }

  wanted = min(enough, unwritten)
  is_lowest_first = t.shift() < 0
  first = if is_lowest_first { @cells.first_from(t.to) } else { @cells.last_below(t.to + t.size) }
  var stretch = stretch_of(first else never)
  proof @cells.is_whole_at(stretch.start)
  while stretch.size() < wanted {
    invariant stretch.owner == owner and @leads(stretch)
    decreases wanted - stretch.size()

    next = (if is_lowest_first { @cell_after(stretch) } else { @cell_before(stretch) }) else break
    stretch = stretch.including(next)
  }

  stretch
}

// Returns the start and the end of the bytes that a transfer has to write first, up to `limit` of
// them, or none if it's finished. It leaves out those that the transfer would then free by itself.
pub fn Pending.leading_bytes(self, owner: Size, limit: Size) -> (Size, Size)? {
  proved require owner < @transfers.size and limit > 0
  claim if result is none {
    every at: Int { not (@transfers[owner].writes(at) and @has(at)) }
  }

  claim if result is some((start, end)) {
    start < end <= start + limit and every at in start..end { @has(at) }
  }

  shift = @transfers[owner].shift()
  width = min(limit, shift.abs())
  Stretch { start, end, .. } = try @leading_stretch(owner, enough: width)
  if shift < 0 { (start, min(end, start + width)) } else { (max(start, end - width), end) }
}

// Returns the longest stretch around a free cell that can be written at once, and that no other
// transfer needs.
pub fn Pending.gap_around(self, cell: Cell) -> Stretch {
  proved require @cells.holds(cell) and cell.is_free()
  claim @can_write(result) and result.has(cell.end - 1)

  proof @cells.is_whole_at(cell.start)
  gap = stretch_of(cell)
  Totals { unwritten, awaited, .. } = @totals[cell.owner]
  if gap.size() == unwritten - awaited { return gap }
  shift = @transfers[cell.owner].shift()

  // The side that the bytes travel toward goes first, since it reads the other side.
  if shift < 0 {
    @grown_up(@grown_down(gap, shift), shift)
  } else {
    @grown_down(@grown_up(gap, shift), shift)
  }
}

fn Pending.grown_up(self, take gap: Stretch, shift: Int) -> Stretch {
  proved require @can_write(gap) and @transfers.get(gap.owner)?.shift() == shift
  claim @can_write(result) and extends(result, gap)

  while @cell_after(gap) is some(next) and gap.can_take(next, next.start + shift) {
    decreases max_address - gap.end

    gap.end = next.end
  }

  gap
}

fn Pending.grown_down(self, take gap: Stretch, shift: Int) -> Stretch {
  proved require @can_write(gap) and @transfers.get(gap.owner)?.shift() == shift
  claim @can_write(result) and extends(result, gap)

  while @cell_before(gap) is some(next) and gap.can_take(next, next.end - 1 + shift) {
    decreases gap.start

    gap.start = next.start
  }

  gap
}

// Whether a gap can grow over the cell beside it, whose nearest byte the owner would copy to
// `reader`. A step reads before it writes, so a reader that's inside the gap is no obstacle.
fn Stretch.can_take(self, next: Cell, reader: Int) -> Bool {
  next.other_readers == 0 and (not next.is_read_by_owner or @start <= reader < @end)
}

fn Stretch.including(self, cell: Cell) -> Stretch {
  Stretch { ..self, start: min(@start, cell.start), end: max(@end, cell.end) }
}

// Returns the owner's cell that starts where the stretch ends.
inline fn Pending.cell_after(self, stretch: Stretch) -> Cell? {
  proved require is_within_owner(stretch, @transfers)
  claim if result is some(next) {
    @is_owners_cell(next, stretch.owner) and next.start == stretch.end
  }

  t = @transfers[stretch.owner]
  if stretch.end == t.to + t.size { return none }
  next = try @cells.first_from(stretch.end)
  proof @cells.is_whole_at(next.start)
  if next.start == stretch.end { next } else { none }
}

// Returns the owner's cell that ends where the stretch starts.
inline fn Pending.cell_before(self, stretch: Stretch) -> Cell? {
  proved require is_within_owner(stretch, @transfers)
  claim if result is some(next) {
    @is_owners_cell(next, stretch.owner) and next.end == stretch.start
  }

  if stretch.start == @transfers[stretch.owner].to { return none }
  next = try @cells.ending_at(stretch.start)
  proof @cells.is_whole_at(next.start)
  next
}
