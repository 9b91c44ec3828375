// Tracks the bytes that have yet to be copied, and chooses which can safely go next. It works on
// ranges, so its cost depends on how often they're split and not on their sizes.

part stretches, proofs/pending

import ./cells { Cell, Cells }
import ./circles { Circles }
import ./detours { Detour }
import ./merge { are_tidy }
import ./moves { Transfer, max_address }
import ./patience { Patience }
import ./sweep { Sweep, reader_count }

// A part of the transfer at index `owner`. Once it's copied, any old bytes that it has overwritten
// and that are still needed have to be read through the detours.
pub data Piece { owner: Size, transfer: Transfer, detours: List<Detour> = [] }

// Counts the bytes of one transfer's destination.
pub data Totals {
  unwritten: Int = 0,
  awaited: Int = 0,        // Those of them that other transfers have yet to read.
  irreplaceable: Int = 0,  // Those of them that would be lost if it didn't wait.
}

pub type Pending {
  pub readonly transfers: List<Transfer>,
  cells: Cells,
  totals: List<Totals>,  // One for each transfer.
  may_split: List<Bool>,

  // A transfer goes early if it overwrites bytes that others have yet to read, which can split
  // those readers. So it has to wait until each transfer ahead of it in this line is finished or
  // may be split. The line's front is the list's end.
  line: List<Size>,
  may_go_early: List<Bool>,
  patience: Patience,

  // These are the candidates, best first. One that has since been written is skipped.
  free_transfers: Deque<Size> = Deque(),
  early_transfers: Deque<Size> = Deque(),
  free_cells: Deque<Size> = Deque(),
  narrow_cells: Deque<Size> = Deque(),
  held_cells: Deque<Size> = Deque(),
}
  claim are_tidy(@transfers, max_address) and @may_split.size == @transfers.size
  claim @totals.size == @transfers.size and @may_go_early.size == @transfers.size
  claim every owner in @line { owner < @transfers.size }
  claim are_owned(@cells, @transfers)
  claim are_tallies(@totals, @cells, @transfers)
  claim every owner in @free_transfers.items() { @totals.get(owner)?.awaited == 0 }
  claim every owner in @early_transfers.items() { @totals.get(owner)?.irreplaceable == 0 }
  claim are_free(@free_cells.items(), @cells)
  claim are_free(@narrow_cells.items(), @cells) and are_free(@held_cells.items(), @cells)

// Whether this byte has yet to be written.
pub spec fn Pending.has(self, at: Int) -> Bool { @cells.has(at) }

pub spec fn Pending.other_readers(self, at: Int) -> Int { @cells.at(at)?.other_readers else 0 }

pub spec fn Pending.is_read_by_owner(self, at: Int) -> Bool {
  @cells.at(at)?.is_read_by_owner else false
}

pub spec fn Pending.duplicate(self, at: Int) -> Int? {
  if @cells.at(at)?.duplicate is some(shift) and @is_blocked(at) { shift } else { none }
}

// Whether this byte is recorded as having a reader.
pub spec fn Pending.is_blocked(self, at: Int) -> Bool {
  @other_readers(at) > 0 or @is_read_by_owner(at)
}

pub spec fn Pending.is_same_at(self, before: Pending, at: Int) -> Bool {
  @has(at) == before.has(at)
    and @other_readers(at) == before.other_readers(at)
    and @is_read_by_owner(at) == before.is_read_by_owner(at)
    and @duplicate(at) == before.duplicate(at)
}

pub spec fn Pending.still_reads(self, t: Transfer, at: Int) -> Bool {
  t.reads(at) and @has(at + t.shift())
}

// Whether the readers and the duplicate that are recorded for this byte are the real ones.
pub spec fn Pending.has_true_readers(self, at: Int) -> Bool {
  opaque

  @other_readers(at) == @transfers.count(t => @still_reads(t, at) and not t.writes(at))
    and @is_read_by_owner(at) == (any t in @transfers { @still_reads(t, at) and t.writes(at) })
    and @has_true_duplicate(at)
}

pub spec fn Pending.has_true_duplicate(self, at: Int) -> Bool {
  if @duplicate(at) is some(shift) {
    not @has(at + shift) and any t in @transfers { t.reads(at) and t.shift() == shift }
  } else {
    not @is_blocked(at) or every t in @transfers { t.reads(at) == @still_reads(t, at) }
  }
}

// Whether every free cell is in a queue. That's only false while a stretch is being taken.
pub spec fn Pending.is_ready(self) -> Bool { @queues_all_but(0) }

pub fn Pending.new(transfers: [Transfer]) -> Pending {
  proved require are_tidy(transfers, max_address)
  claim result.transfers == transfers and result.is_ready()
  claim every at: Int {
    result.has(at) == any t in transfers { t.writes(at) }
  }

  claim every at: Int {
    if result.has(at) { result.has_true_readers(at) }
  }

  Circles { may_split, last_to_first } = circles.find(transfers)
  var pending = Pending {
    transfers: copy transfers,
    cells: Cells(),
    totals: List.filled(transfers.size, Totals {}),
    may_split,
    line: last_to_first,
    may_go_early: List.filled(transfers.size, false),
    patience: Patience(transfers.size),
  }

  pending.add_cells()
  for owner, totals in pending.totals {
    if totals.awaited == 0 { pending.free_transfers.push_back(owner) }
  }

  proof first_readers_are_true(pending)
  pending
}

// Cuts the destinations into cells, in one sweep over the places where a source starts or ends.
fn Pending.add_cells(edit self) {
  proved require @is_ready() and @is_filled_below(0) and @queues_no_transfer()
  claim @is_ready() and @is_filled_below(max_address)

  var sweep = Sweep(@transfers)
  for owner in 0..@transfers.size {
    spec reached = if owner == 0 {
      0
    } else {
      @transfers[owner - 1].to + @transfers[owner - 1].size
    }

    invariant @is_ready() and @is_filled_below(reached)
    invariant sweep.transfers == @transfers and sweep.can_reach(reached)

    t = @transfers[owner]
    var start = t.to
    while start < t.to + t.size {
      invariant t.to <= start <= t.to + t.size and @is_ready() and @is_filled_below(start)
      invariant sweep.transfers == @transfers and sweep.can_reach(start)
      decreases t.to + t.size - start

      end: Size = min(sweep.advance_to(start), t.to + t.size)
      is_read_by_owner = t.from <= start < t.from + t.size
      prove every at in start..end {
        reader_count(@transfers, at) == others_reading(@transfers, at) + Int(is_read_by_owner)
      } by {
        readers_are_owner_and_others(@transfers, owner, at)
      }

      prove sweep.readers == others_reading(@transfers, start) + Int(is_read_by_owner)
      other_readers: Size = sweep.readers - Int(is_read_by_owner)
      @add_cell(Cell { start, end, owner, other_readers, is_read_by_owner })
      start = end
    }
  }
}

fn Pending.add_cell(edit self, cell: Cell) {
  proved require cell.start < cell.end and is_owned(cell, @transfers)
  proved require every at in cell.start..cell.end { not @has(at) }
  proved require @is_ready() and @queues_end_by(cell.start) and @queues_no_transfer()
  claim @is_ready() and @queues_end_by(cell.end)
  claim every at: Int {
    @cells.at(at) == if cell.has(at) { cell } else { (old @cells).at(at) }
  }

  @cells.add(cell)
  proof tallies_follow(old @cells, @cells, @transfers, cell, none, cell)
  @totals[cell.owner].unwritten += cell.size()
  if cell.other_readers > 0 { @totals[cell.owner].awaited += cell.size() }
  if cell.is_irreplaceable() { @totals[cell.owner].irreplaceable += cell.size() }
  if cell.is_free() { @free_cells.push_back(cell.end) }
}

pub fn Pending.is_empty(self) -> Bool {
  claim result == every at: Int { not @has(at) }

  @cells.is_empty()
}

// Removes and returns a piece that's safe to copy at once. If it returns none, every byte that's
// left has a reader. The caller has to release the piece's source before it asks again.
pub fn Pending.take_next(edit self) -> Piece? {
  proved require @is_ready()
  claim @is_ready()
  claim if result is none {
    every at: Int { @is_same_at(old self, at) and @has(at) == @is_blocked(at) }
  }

  claim if result is some(piece) { @has_given(old self, piece) }

  stretch = try @next_stretch()
  detours = @remove(stretch)
  from = stretch.start - @transfers[stretch.owner].shift()
  Piece {
    owner: stretch.owner,
    transfer: Transfer { from, to: stretch.start, size: stretch.size() },
    detours,
  }
}

// The piece has been removed. Any copy that's recorded as needing its destination is within it, or
// can follow one of its detours.
pub spec fn Pending.has_given(self, before: Pending, piece: Piece) -> Bool {
  whole = @transfers.get(piece.owner) else return false
  t = piece.transfer
  t.is_part_of(whole)
    and before.are_detours_for(piece.detours, whole, t.to, t.to + t.size)
    and every at: Int {
      if t.writes(at) {
        before.has(at)
          and not @has(at)
          and not (before.is_read_by_owner(at) and @still_reads(whole, at))
      } else {
        @is_same_at(before, at)
      }
    }
}

// Where the old byte at this address will lie once its owner has overwritten it.
pub spec fn Pending.refuge(self, owner: Transfer, at: Int) -> Int? {
  if @is_read_by_owner(at) { at + owner.shift() } else { at + try @duplicate(at) }
}

// The detours are for just the bytes in this range that have other readers, highest first.
pub spec fn Pending.are_detours_for(
  self,
  detours: [Detour],
  owner: Transfer,
  start: Int,
  end: Int,
) -> Bool {
  (every detour in detours { start <= detour.start < detour.end <= end })
    and (every j in 0..detours.size {
      every i in 0..j { detours[j].end <= detours[i].start }
    })
    and (every at in start..end {
      (@other_readers(at) > 0) == any detour in detours { detour.has(at) }
    })
    and every detour in detours {
      every at in detour.start..detour.end {
        detour.place is :duplicate(shift) and @refuge(owner, at) == at + shift
      }
    }
}

// Removes a stretch's cells, and returns the detours that their other readers will need.
fn Pending.remove(edit self, stretch: Stretch) -> List<Detour> {
  proved require can_write(@cells, @transfers, stretch)
  claim every at: Int {
    @cells.at(at) == if stretch.has(at) { none } else { (old @cells).at(at) }
  }

  claim if (old self).is_ready_without(stretch) { @is_ready() }
  claim (old self).are_detours_for(result, @transfers[stretch.owner], stretch.start, stretch.end)

  var detours = List<Detour>(), end = stretch.end
  while end > stretch.start {
    invariant stretch.start <= end <= stretch.end and (old @cells).is_boundary(end)
    invariant every at: Int {
      @cells.at(at) == if end <= at < stretch.end { none } else { (old @cells).at(at) }
    }

    invariant (old self).are_detours_for(detours, @transfers[stretch.owner], end, stretch.end)
    decreases end

    proof { (old @cells).is_whole_at(end - 1) }
    cell = @remove_cell(end)
    if cell.other_readers > 0 {
      shift = cell.refuge(@transfers[cell.owner].shift()) else never
      detours.push(Detour { start: cell.start, end, place: :duplicate(shift) })
    }

    end = cell.start
  }

  detours
}

fn Pending.remove_cell(edit self, end: Size) -> Cell {
  proved require @cells.at(end - 1) is some(cell)
    and cell.end == end
    and not cell.is_irreplaceable()
  claim (old @cells).holds(result) and result.end == end
  claim every at: Int {
    @cells.at(at) == if result.has(at) { none } else { (old @cells).at(at) }
  }

  cell = @cells.remove(end)
  proof tallies_follow(old @cells, @cells, @transfers, cell, cell, none)
  @totals[cell.owner].unwritten -= cell.size()
  if cell.other_readers > 0 { @totals[cell.owner].awaited -= cell.size() }
  cell
}

// Records that a transfer has copied the old bytes in this range, which weren't rescued.
pub fn Pending.release(edit self, reader: Size, start: Size, end: Size) {
  proved require @is_ready() and reader < @transfers.size and start <= end
  proved require every at in start..end { @counts_reader(@transfers[reader], at) }
  claim @is_ready()
  claim every at: Int {
    if start <= at < end {
      @is_released_at(old self, @transfers[reader], at)
    } else {
      @is_same_at(old self, at)
    }
  }

  var next = start
  while next < end and @cells.first_from(next) is some(cell) and cell.start < end {
    invariant start <= next <= end and @is_ready()
    invariant every at: Int {
      if start <= at < next {
        @is_released_at(old self, @transfers[reader], at)
      } else {
        @is_same_at(old self, at)
      }
    }

    decreases end - next

    // Nothing comes free here, which is the usual case if there are many readers.
    if cell.outlasts(reader, next, end) {
      next = @release_shared(cell, reader, end)
      continue
    }

    var part = cell.within(next, end)
    prove @cells.at(part.start) == cell and @counts_reader(@transfers[reader], part.start)
    if cell.owner == reader { part.is_read_by_owner = false } else { part.other_readers -= 1 }
    part.duplicate = if part.is_free() {
      none
    } else {
      cell.duplicate else @transfers[reader].shift()
    }

    @drop_readers(cell, part)
    next = part.end
  }
}

// If this byte is unwritten, its recorded readers could include the transfer.
pub spec fn Pending.counts_reader(self, t: Transfer, at: Int) -> Bool {
  not @has(at) or if t.writes(at) { @is_read_by_owner(at) } else { @other_readers(at) > 0 }
}

// This byte is as it was before, except that the transfer has copied it.
pub spec fn Pending.is_released_at(self, before: Pending, t: Transfer, at: Int) -> Bool {
  @has(at) == before.has(at)
    and @other_readers(at) == before.other_readers(at) - Int(@has(at) and not t.writes(at))
    and @is_read_by_owner(at) == (before.is_read_by_owner(at) and not t.writes(at))
    and (not @is_blocked(at) or @duplicate(at) == (before.duplicate(at) else t.shift()))
}

fn Pending.release_shared(edit self, first: Cell, reader: Size, end: Size) -> Size {
  proved require @is_ready() and @cells.holds(first) and first.outlasts(reader, first.start, end)
  claim @is_ready() and first.start < result <= end
  claim @cells.has_one_reader_fewer(old @cells, reader, first.start, result)

  reached = @cells.drop_reader(first, reader, end)
  proof tallies_follow(old @cells, @cells, @transfers, first, none, none)
  reached
}

// Records that the old bytes in this range can be read somewhere else, so that they may now be
// overwritten.
pub fn Pending.rescue(edit self, start: Size, end: Size) {
  proved require @is_ready() and start <= end
  claim @is_ready() and @has_rescued(old self, start, end)

  var next = start
  while next < end and @cells.first_where(next, end, cell => not cell.is_free()) is some(cell) {
    invariant start <= next <= end and @is_ready() and @has_rescued(old self, start, next)
    decreases end - next

    part = cell.within(next, end).rescued()
    @drop_readers(cell, part)
    next = part.end
  }
}

// Rescues the first bytes from `start` on that have a duplicate, and returns the way to it.
pub fn Pending.rescue_next_duplicate(edit self, start: Size) -> Detour? {
  proved require @is_ready()
  claim @is_ready() and @has_rescued(old self, result?.start else 0, result?.end else 0)
  claim every at in start..(result?.start else max_address) { (old self).duplicate(at) is none }
  claim if result is some(detour) {
    start <= detour.start < detour.end and (old self).leads_to_duplicates(detour)
  }

  cell = try @cells.first_where(
    start,
    max_address,
    cell => cell.duplicate is not none and not cell.is_free(),
  )
  part = cell.within(start, cell.end)
  @drop_readers(cell, part.rescued())
  Detour { start: part.start, end: part.end, place: :duplicate(cell.duplicate else never) }
}

pub spec fn Pending.leads_to_duplicates(self, detour: Detour) -> Bool {
  detour.place is :duplicate(shift)
    and every at in detour.start..detour.end { @duplicate(at) == shift }
}

pub spec fn Pending.has_rescued(self, before: Pending, start: Size, end: Size) -> Bool {
  every at: Int {
    if start <= at < end {
      @has(at) == before.has(at) and not @is_blocked(at)
    } else {
      @is_same_at(before, at)
    }
  }
}

// Gives a part of a cell fewer readers, and queues whatever that sets free.
fn Pending.drop_readers(edit self, cell: Cell, part: Cell) {
  proved require @is_ready() and @cells.holds(cell) and not cell.is_free()
  proved require cell.start <= part.start < part.end <= cell.end
  proved require part.owner == cell.owner and part.other_readers <= cell.other_readers
  proved require not part.is_irreplaceable()
  claim @is_ready()
  claim every at: Int {
    if part.has(at) { @cells.at(at) == part } else { @is_same_at(old self, at) }
  }

  @cells.replace_part(cell, part)
  proof tallies_follow(old @cells, @cells, @transfers, part, cell, part)
  if cell.is_irreplaceable() { @totals[cell.owner].irreplaceable -= part.size() }
  if cell.other_readers > 0 and part.other_readers == 0 {
    @totals[cell.owner].awaited -= part.size()
    if @totals[cell.owner].awaited == 0 { @free_transfers.push_back(cell.owner) }
  }

  if part.is_free() { @free_cells.push_back(part.end) }
  if cell.is_irreplaceable() and @can_go_early(cell.owner) {
    @early_transfers.push_back(cell.owner)
  }
}

// Whether a transfer still has readers, but could be finished now without losing what they need.
fn Pending.can_go_early(self, owner: Size) -> Bool {
  proved require owner < @transfers.size

  @totals[owner].irreplaceable == 0 and @totals[owner].awaited > 0 and @may_go_early[owner]
}

fn Pending.advance_line(edit self) {
  proved require @is_ready()
  claim @is_ready()

  while @line.last() is some(owner) and (@may_split[owner] or @totals[owner].unwritten == 0) {
    decreases @line.size

    @may_go_early[owner] = true
    if @can_go_early(owner) { @early_transfers.push_back(owner) }
    _ = @line.pop()
  }
}

fn Pending.next_stretch(edit self) -> Stretch? {
  proved require @is_ready()
  claim if result is none {
    @is_ready() and every at: Int { @has(at) == @is_blocked(at) }
  }

  claim if result is some(stretch) {
    can_write(@cells, @transfers, stretch) and @is_ready_without(stretch)
  }

  claim every at: Int { @is_same_at(old self, at) }

  // Finishing a transfer never holds up another. So if they can all be taken one at a time, these
  // first two queues find an order for them.
  while @free_transfers.first() is some(owner) {
    invariant @is_ready()
    decreases @free_transfers.items().size

    if @leading_stretch(owner) is some(stretch) { return stretch }
    _ = @free_transfers.pop_front()
  }

  // These come second, because their readers may then need a step for each detour.
  if @next_early_stretch() is some(stretch) { return stretch }
  @patience.count_split()

  // A transfer that slides over itself can creep forward through any gap, at a step for each gap's
  // width. So a gap that's narrower than the slide waits, in case other work widens it.
  while @free_cells.pop_front() is some(end) {
    invariant @is_ready() and every at: Int { @is_same_at(old self, at) }
    decreases @free_cells.items().size

    cell = @cells.ending_at(end) else continue
    if not @may_split[cell.owner] {
      @held_cells.push_back(end)
      continue
    }

    gap = if @is_narrow(cell) { @fuse_gap(cell) } else { cell }
    if not @is_narrow(gap) or @is_catching_up(gap) { return @gap_around(gap) }
    @narrow_cells.push_back(gap.end)
  }

  while @narrow_cells.pop_front() is some(end) {
    invariant @is_ready()
    decreases @narrow_cells.items().size

    if @cells.ending_at(end) is some(cell) { return @gap_around(cell) }
  }

  // These should all have been written by now, with the rest of their transfers. Looking anyway
  // means that a plan is right whatever `may_split` says, which isn't proved.
  while @held_cells.pop_front() is some(end) {
    decreases @held_cells.items().size

    if @cells.ending_at(end) is some(cell) { return @gap_around(cell) }
  }

  none
}

fn Pending.next_early_stretch(edit self) -> Stretch? {
  proved require @is_ready()
  claim @is_ready() and identical(@cells, old @cells)
  claim if result is some(stretch) { can_write(@cells, @transfers, stretch) }

  @advance_line()
  while not @patience.prefers_splitting() and @early_transfers.first() is some(owner) {
    invariant @is_ready()
    decreases @early_transfers.items().size

    if @leading_stretch(owner) is some(stretch) {
      @count_cuts(stretch)
      return if @patience.prefers_splitting() { none } else { stretch }
    }

    _ = @early_transfers.pop_front()
  }

  none
}

// Counts the readers that may be cut at each end of the stretch, and where its detours part.
fn Pending.count_cuts(edit self, stretch: Stretch) {
  proved require stretch.owner < @transfers.size
  claim identical(self, Pending { ..old self, patience: @patience })

  owner = @transfers[stretch.owner]
  var lower = @cells.first_from(stretch.start) else return
  @patience.count_cuts(lower.other_readers)
  while lower.end < stretch.end and @cells.first_from(lower.end) is some(upper) {
    decreases stretch.end - lower.end

    if upper.refuge(owner.shift()) != lower.refuge(owner.shift()) {
      @patience.count_cuts(min(lower.other_readers, upper.other_readers))
    }

    lower = upper
  }

  @patience.count_cuts(lower.other_readers)
}

// Whether the cell's owner slides over itself, by more than the cell's size.
fn Pending.is_narrow(self, cell: Cell) -> Bool {
  proved require cell.owner < @transfers.size

  transfer = @transfers[cell.owner]
  transfer.slides() and cell.size() < transfer.shift().abs()
}

// Whether a gap's source has been cut out already, as it is behind the gap that makes up the rest
// of the slide. If it waited its turn it would never reach that one, and both would creep on.
fn Pending.is_catching_up(self, gap: Cell) -> Bool {
  proved require is_owned(gap, @transfers)

  source = gap.start - @transfers[gap.owner].shift()
  @cells.first_from(source) is some(next) and next.start == source and next.size() == gap.size()
}

// Makes one cell of a free cell and those around it, and returns it. A gap that waits is measured
// again whenever it widens, and this saves walking over all its old parts each time.
fn Pending.fuse_gap(edit self, cell: Cell) -> Cell {
  proved require @is_only_unqueued(cell)
  claim @is_only_unqueued(result) and result.owner == cell.owner
  claim every at: Int { @is_same_at(old self, at) }

  var gap = cell
  while @cells.ending_at(gap.start) is some(lower) and gap.continues(lower) {
    decreases gap.start

    gap = @fuse(lower, gap)
  }

  while @cells.first_from(gap.end) is some(upper) and upper.continues(gap) {
    decreases max_address - gap.end

    gap = @fuse(gap, upper)
  }

  gap
}

fn Pending.fuse(edit self, lower: Cell, upper: Cell) -> Cell {
  proved require @cells.holds(lower) and @cells.holds(upper) and upper.continues(lower)
  proved require @is_only_unqueued(lower) or @is_only_unqueued(upper)
  claim result == Cell { ..lower, end: upper.end } and @is_only_unqueued(result)
  claim every at: Int { @is_same_at(old self, at) }

  both = @cells.fuse(lower, upper)

  // None of the tallies changes.
  proof tallies_follow(old @cells, @cells, @transfers, both, none, none)
  both
}
