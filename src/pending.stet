// The record of which bytes have yet to be written, and who still needs their old values. A plan's
// correctness rests on it. It says what may safely go next, and src/chooser.stet picks among that.
//
// An unwritten byte loses a reader when that reader has copied it, which is called a release. It
// loses them all when it can be read from somewhere else, which is called a rescue. With none left,
// it's free.
//
// It works on ranges, so its cost depends on how often they're split and not on their sizes.

part stretches, proofs/pending

import ./cells { Cell, Cells }
import ./detours { Detour }
import ./merge { are_tidy }
import ./moves { Transfer, max_address }
import ./sweep { Sweep, reader_count }

// A part of the transfer at index `owner`. Once it's copied, any old bytes that it has overwritten
// and that are still needed have to be read through the detours.
pub data Piece { owner: Size, transfer: Transfer, detours: List<Detour> = [] }

// Counts the bytes of one transfer's destination.
pub data Totals {
  unwritten: Int = 0,
  awaited: Int = 0,        // The unwritten ones that other transfers have yet to read.
  irreplaceable: Int = 0,  // The awaited ones that would be lost if it didn't wait.
}

pub type Pending {
  pub readonly transfers: List<Transfer>,
  pub readonly cells: Cells,
  pub readonly totals: List<Totals>,  // One for each transfer.
}
  claim are_tidy(@transfers, max_address) and @totals.size == @transfers.size
  claim are_owned(@cells, @transfers) and are_tallies(@totals, @cells, @transfers)

// Some bytes have lost readers. They were part of the cell `was`, and are the cell `now`.
pub data Change { was: Cell, now: Cell }

// Whether this byte has yet to be written.
pub spec fn Pending.has(self, at: Int) -> Bool { @cells.has(at) }

pub spec fn Pending.other_readers(self, at: Int) -> Int { @cells.at(at)?.other_readers else 0 }

pub spec fn Pending.is_read_by_owner(self, at: Int) -> Bool {
  @cells.at(at)?.is_read_by_owner else false
}

pub spec fn Pending.duplicate(self, at: Int) -> Int? {
  if @cells.at(at)?.duplicate is some(shift) and @is_blocked(at) { shift } else { none }
}

// Whether this byte is recorded as having a reader.
pub spec fn Pending.is_blocked(self, at: Int) -> Bool {
  @other_readers(at) > 0 or @is_read_by_owner(at)
}

pub spec fn Pending.is_same_at(self, before: Pending, at: Int) -> Bool {
  @has(at) == before.has(at)
    and @other_readers(at) == before.other_readers(at)
    and @is_read_by_owner(at) == before.is_read_by_owner(at)
    and @duplicate(at) == before.duplicate(at)
}

pub spec fn Pending.still_reads(self, t: Transfer, at: Int) -> Bool {
  t.reads(at) and @has(at + t.shift())
}

// Whether the readers and the duplicate that are recorded for this byte are the real ones.
pub spec fn Pending.has_true_readers(self, at: Int) -> Bool {
  opaque

  @other_readers(at) == @transfers.count(t => @still_reads(t, at) and not t.writes(at))
    and @is_read_by_owner(at) == (any t in @transfers { @still_reads(t, at) and t.writes(at) })
    and @has_true_duplicate(at)
}

pub spec fn Pending.has_true_duplicate(self, at: Int) -> Bool {
  if @duplicate(at) is some(shift) {
    not @has(at + shift) and any t in @transfers { t.reads(at) and t.shift() == shift }
  } else {
    not @is_blocked(at) or every t in @transfers { t.reads(at) == @still_reads(t, at) }
  }
}

pub fn Pending.new(transfers: [Transfer]) -> Pending {
  proved require are_tidy(transfers, max_address)
  claim result.transfers == transfers
  claim every at: Int {
    result.has(at) == any t in transfers { t.writes(at) }
  }

  claim every at: Int {
    if result.has(at) { result.has_true_readers(at) }
  }

  totals = List.filled(transfers.size, Totals {})
  var pending = Pending { transfers: copy transfers, cells: Cells(), totals }
  pending.add_cells()
  pending
}

// Cuts the destinations into cells, in one sweep over the places where a source starts or ends.
fn Pending.add_cells(edit self) {
  proved require @is_filled_below(0)
  claim @is_filled_below(max_address)

  var sweep = Sweep(@transfers)
  for owner in 0..@transfers.size {
    spec reached = if owner == 0 {
      0
    } else {
      @transfers[owner - 1].to + @transfers[owner - 1].size
    }

    invariant @is_filled_below(reached)
    invariant sweep.transfers == @transfers and sweep.can_reach(reached)

    t = @transfers[owner]
    var start = t.to
    while start < t.to + t.size {
      invariant t.to <= start <= t.to + t.size and @is_filled_below(start)
      invariant sweep.transfers == @transfers and sweep.can_reach(start)
      decreases t.to + t.size - start

      end: Size = min(sweep.advance_to(start), t.to + t.size)
      is_read_by_owner = t.from <= start < t.from + t.size
      prove every at in start..end {
        reader_count(@transfers, at) == others_reading(@transfers, at) + Int(is_read_by_owner)
      } by {
        readers_are_owner_and_others(@transfers, owner, at)
      }

      prove sweep.readers == others_reading(@transfers, start) + Int(is_read_by_owner)
      other_readers: Size = sweep.readers - Int(is_read_by_owner)
      @add_cell(Cell { start, end, owner, other_readers, is_read_by_owner })
      start = end
    }
  }
}

fn Pending.add_cell(edit self, cell: Cell) {
  proved require cell.start < cell.end and is_owned(cell, @transfers)
  proved require every at in cell.start..cell.end { not @has(at) }
  claim every at: Int {
    @cells.at(at) == if cell.has(at) { cell } else { (old @cells).at(at) }
  }

  @cells.add(cell)
  proof tallies_follow(old @cells, @cells, @transfers, cell, none, cell)
  @totals[cell.owner].unwritten += cell.size()
  if cell.other_readers > 0 { @totals[cell.owner].awaited += cell.size() }
  if cell.is_irreplaceable() { @totals[cell.owner].irreplaceable += cell.size() }
}

pub fn Pending.is_empty(self) -> Bool {
  claim result == every at: Int { not @has(at) }

  @cells.is_empty()
}

pub fn Pending.is_finished(self, owner: Size) -> Bool {
  proved require owner < @transfers.size

  @totals[owner].unwritten == 0
}

// Removes a stretch, and returns the piece that writes it. The caller has to copy that piece, and
// release its source, before it takes another.
pub fn Pending.take_piece(edit self, stretch: Stretch) -> Piece {
  proved require @can_write(stretch)
  claim @has_given(old self, result) and @waits_no_more_than(old self)
  claim every at: Int {
    @cells.at(at) == if stretch.has(at) { none } else { (old @cells).at(at) }
  }

  Stretch { owner, start, .. } = stretch
  detours = @remove(stretch)
  from = start - @transfers[owner].shift()
  Piece { owner, transfer: Transfer { from, to: start, size: stretch.size() }, detours }
}

// The piece has been removed. Any copy that's recorded as needing its destination is within it, or
// can follow one of its detours.
pub spec fn Pending.has_given(self, before: Pending, piece: Piece) -> Bool {
  whole = @transfers.get(piece.owner) else return false
  t = piece.transfer
  t.is_part_of(whole)
    and before.are_detours_for(piece.detours, whole, t.to, t.to + t.size)
    and every at: Int {
      if t.writes(at) {
        before.has(at)
          and not @has(at)
          and not (before.is_read_by_owner(at) and @still_reads(whole, at))
      } else {
        @is_same_at(before, at)
      }
    }
}

// Where the old byte at this address will lie once its owner has overwritten it.
pub spec fn Pending.refuge(self, owner: Transfer, at: Int) -> Int? {
  if @is_read_by_owner(at) { at + owner.shift() } else { at + try @duplicate(at) }
}

// The detours are for just the bytes in this range that have other readers, highest first.
pub spec fn Pending.are_detours_for(
  self,
  detours: [Detour],
  owner: Transfer,
  start: Int,
  end: Int,
) -> Bool {
  (every detour in detours { start <= detour.start < detour.end <= end })
    and (every j in 0..detours.size {
      every i in 0..j { detours[j].end <= detours[i].start }
    })
    and (every at in start..end {
      (@other_readers(at) > 0) == any detour in detours { detour.has(at) }
    })
    and every detour in detours {
      every at in detour.start..detour.end {
        detour.place is :duplicate(shift) and @refuge(owner, at) == at + shift
      }
    }
}

// Removes a stretch's cells, and returns the detours that their other readers will need.
fn Pending.remove(edit self, stretch: Stretch) -> List<Detour> {
  proved require @can_write(stretch)
  claim every at: Int {
    @cells.at(at) == if stretch.has(at) { none } else { (old @cells).at(at) }
  }

  claim @waits_no_more_than(old self)
  claim (old self).are_detours_for(result, @transfers[stretch.owner], stretch.start, stretch.end)

  var detours = List<Detour>(), end = stretch.end
  while end > stretch.start {
    invariant stretch.start <= end <= stretch.end and (old @cells).is_boundary(end)
    invariant every at: Int {
      @cells.at(at) == if end <= at < stretch.end { none } else { (old @cells).at(at) }
    }

    invariant (old self).are_detours_for(detours, @transfers[stretch.owner], end, stretch.end)
    decreases end

    proof { (old @cells).is_whole_at(end - 1) }
    cell = @remove_cell(end)
    if cell.other_readers > 0 {
      shift = cell.refuge(@transfers[cell.owner].shift()) else never
      detours.push(Detour { start: cell.start, end, place: :duplicate(shift) })
    }

    end = cell.start
  }

  detours
}

fn Pending.remove_cell(edit self, end: Size) -> Cell {
  proved require @cells.at(end - 1) is some(cell)
    and cell.end == end
    and not cell.is_irreplaceable()
  claim (old @cells).holds(result) and result.end == end and @waits_no_more_than(old self)
  claim every at: Int {
    @cells.at(at) == if result.has(at) { none } else { (old @cells).at(at) }
  }

  cell = @cells.remove(end)
  proof tallies_follow(old @cells, @cells, @transfers, cell, cell, none)
  @totals[cell.owner].unwritten -= cell.size()
  if cell.other_readers > 0 { @totals[cell.owner].awaited -= cell.size() }
  cell
}

// Records that a transfer has copied the old bytes in this range, which weren't rescued. It stops
// after the first change that may have set something free, and returns that.
pub fn Pending.release_next(edit self, reader: Size, start: Size, end: Size) -> Change? {
  proved require reader < @transfers.size and start <= end
  proved require every at in start..end { @counts_reader(@transfers[reader], at) }
  claim @frees_only(old self, result)
  claim if result is some(change) { start < change.now.end <= end }
  claim @has_released(old self, @transfers[reader], start, result?.now.end else end)

  var next = start
  while next < end and @cells.first_from(next) is some(cell) and cell.start < end {
    invariant start <= next <= end and @frees_only(old self, none)
    invariant @has_released(old self, @transfers[reader], start, next)
    decreases end - next

    // Nothing comes free here, which is the usual case if there are many readers.
    if cell.outlasts(reader, next, end) {
      next = @release_shared(cell, reader, end)
      continue
    }

    var part = cell.within(next, end)
    prove @cells.at(part.start) == cell and @counts_reader(@transfers[reader], part.start)
    if cell.owner == reader { part.is_read_by_owner = false } else { part.other_readers -= 1 }
    part.duplicate = if part.is_free() {
      none
    } else {
      cell.duplicate else @transfers[reader].shift()
    }

    return @drop_readers(cell, part)
  }

  none
}

// If this byte is unwritten, its recorded readers could include the transfer.
pub spec fn Pending.counts_reader(self, t: Transfer, at: Int) -> Bool {
  not @has(at) or if t.writes(at) { @is_read_by_owner(at) } else { @other_readers(at) > 0 }
}

// This byte is as it was before, except that the transfer has copied it.
pub spec fn Pending.is_released_at(self, before: Pending, t: Transfer, at: Int) -> Bool {
  @has(at) == before.has(at)
    and @other_readers(at) == before.other_readers(at) - Int(@has(at) and not t.writes(at))
    and @is_read_by_owner(at) == (before.is_read_by_owner(at) and not t.writes(at))
    and (not @is_blocked(at) or @duplicate(at) == (before.duplicate(at) else t.shift()))
}

pub spec fn Pending.has_released(self, before: Pending, t: Transfer, start: Int, end: Int) -> Bool {
  every at: Int {
    if start <= at < end { @is_released_at(before, t, at) } else { @is_same_at(before, at) }
  }
}

fn Pending.release_shared(edit self, first: Cell, reader: Size, end: Size) -> Size {
  proved require @cells.holds(first) and first.outlasts(reader, first.start, end)
  claim @frees_only(old self, none) and first.start < result <= end
  claim @cells.has_one_reader_fewer(old @cells, reader, first.start, result)

  reached = @cells.drop_reader(first, reader, end)
  proof tallies_follow(old @cells, @cells, @transfers, first, none, none)
  reached
}

// Records that the old bytes in this range can be read somewhere else, so that they may now be
// overwritten. It stops after the first change, and returns that.
pub fn Pending.rescue_next(edit self, start: Size, end: Size) -> Change? {
  proved require start < end
  claim @frees_only(old self, result)
  claim if result is some(change) { start < change.now.end <= end }
  claim @has_rescued(old self, start, result?.now.end else end)

  cell = try @cells.first_where(start, end, cell => not cell.is_free())
  @drop_readers(cell, cell.within(start, end).rescued())
}

// Rescues the first bytes from `start` on that have a duplicate, and also returns the way to it.
pub fn Pending.rescue_next_duplicate(edit self, start: Size) -> (Change, Detour)? {
  claim @frees_only(old self, result?.0)
  claim @has_rescued(old self, result?.1.start else 0, result?.1.end else 0)
  claim every at in start..(result?.1.start else max_address) { (old self).duplicate(at) is none }
  claim if result is some((_, detour)) {
    start <= detour.start < detour.end and (old self).leads_to_duplicates(detour)
  }

  cell = try @cells.first_where(
    start,
    max_address,
    cell => cell.duplicate is not none and not cell.is_free(),
  )
  part = cell.within(start, cell.end)
  detour = Detour { start: part.start, end: part.end, place: :duplicate(cell.duplicate else never) }
  (@drop_readers(cell, part.rescued()), detour)
}

pub spec fn Pending.leads_to_duplicates(self, detour: Detour) -> Bool {
  detour.place is :duplicate(shift)
    and every at in detour.start..detour.end { @duplicate(at) == shift }
}

pub spec fn Pending.has_rescued(self, before: Pending, start: Size, end: Size) -> Bool {
  every at: Int {
    if start <= at < end {
      @has(at) == before.has(at) and not @is_blocked(at)
    } else {
      @is_same_at(before, at)
    }
  }
}

// Gives a part of a cell fewer readers.
fn Pending.drop_readers(edit self, cell: Cell, part: Cell) -> Change {
  proved require @cells.holds(cell) and not cell.is_free()
  proved require cell.start <= part.start < part.end <= cell.end
  proved require part.owner == cell.owner and part.other_readers <= cell.other_readers
  proved require not part.is_irreplaceable()
  claim result.now == part and @frees_only(old self, result)
  claim every at: Int {
    if part.has(at) { @cells.at(at) == part } else { @is_same_at(old self, at) }
  }

  // The owner often goes next, and its transfer is seldom in the cache.
  @transfers.prefetch(cell.owner)
  @cells.replace_part(cell, part)
  proof tallies_follow(old @cells, @cells, @transfers, part, cell, part)
  edit totals = @totals[cell.owner]
  if cell.is_irreplaceable() { totals.irreplaceable -= part.size() }
  if cell.other_readers > 0 and part.other_readers == 0 { totals.awaited -= part.size() }
  Change { was: cell, now: part }
}

// The cell that has this byte, if nothing needs it.
pub spec fn Pending.free_cell(self, at: Int) -> Cell? {
  if @cells.at(at) is some(cell) and cell.is_free() { cell } else { none }
}

pub spec fn Pending.waits_no_more_than(self, before: Pending) -> Bool {
  @transfers == before.transfers and every owner, was in before.totals {
    @totals.get(owner) is some(now)
      and 0 <= now.awaited <= was.awaited
      and 0 <= now.irreplaceable <= was.irreplaceable
  }
}

// All that was free before still is, and no cell has come free except by this change.
pub spec fn Pending.frees_only(self, before: Pending, change: Change?) -> Bool {
  @waits_no_more_than(before)
    and (if change?.now is some(now) { @cells.holds(now) and now.owner < @transfers.size })
    and every at: Int {
      @has(at) == before.has(at)
        and if change?.now is some(now) and now.has(at) {
          before.free_cell(at) is none
        } else {
          @free_cell(at) == before.free_cell(at)
        }
    }
}

// Makes one cell of a free cell and those around it, and returns it. No byte's record changes.
pub fn Pending.fuse_around(edit self, cell: Cell) -> Cell {
  proved require @cells.holds(cell) and cell.is_free()
  claim @has_fused(old self, result) and result.includes(cell)

  var fused = cell
  loop {
    decreases max_address - fused.size()

    (below, above) = @cells.neighbors(fused)
    if below is some(lower) and fused.continues(lower) {
      fused = @fuse(lower, fused)
    } else if above is some(upper) and upper.continues(fused) {
      fused = @fuse(fused, upper)
    } else {
      return fused
    }
  }
}

pub spec fn Pending.has_fused(self, before: Pending, fused: Cell) -> Bool {
  @cells.holds(fused) and fused.is_free() and every at: Int {
    @is_same_at(before, at) and (fused.has(at) or @cells.at(at) == before.cells.at(at))
  }
}

fn Pending.fuse(edit self, lower: Cell, upper: Cell) -> Cell {
  proved require @cells.holds(lower) and @cells.holds(upper) and upper.continues(lower)
  proved require lower.is_free()
  claim result == Cell { ..lower, end: upper.end } and @has_fused(old self, result)

  both = @cells.fuse(lower, upper)

  // None of the tallies changes.
  proof tallies_follow(old @cells, @cells, @transfers, both, none, none)
  both
}
