// Tracks the bytes that have yet to be copied, and chooses which can safely go next. It works on
// ranges, so its cost depends on how often they're split and not on their sizes.

import graph { Graph }
import sorted { SortedMap }
import ./moves { Transfer }

// A part of one transfer's destination that hasn't been written, and whose bytes all have the same
// readers. A reader is an unfinished copy that needs the byte's old value.
data Cell {
  start: Int,
  end: Int,
  owner: Size,  // The index of the transfer that writes it.
  other_readers: Int,
  is_read_by_owner: Bool,
}

fn Cell.size(self) -> Int { @end - @start }

fn Cell.is_free(self) -> Bool { @other_readers == 0 and not @is_read_by_owner }

// A part of the transfer at index `owner`.
pub data Piece { owner: Size, transfer: Transfer }

pub type Pending {
  transfers: List<Transfer>,
  cells: SortedMap<Int, Cell>,  // The key is the cell's end.

  // For each transfer, how many reads of its destination other transfers have yet to make.
  waits: List<Int>,
  unwritten: List<Int>,  // For each transfer, how many bytes it has left.
  may_split: List<Bool>,

  // These are the candidates, best first. One that has since been written is skipped.
  free_transfers: Deque<Size> = Deque(),
  free_cells: Deque<Int> = Deque(),
  narrow_cells: Deque<Int> = Deque(),
}

// The transfers' destinations have to be sorted and disjoint, and each has to move at least one
// byte.
pub fn Pending.new(transfers: [Transfer]) -> Pending {
  var pending = Pending {
    transfers: copy transfers,
    cells: SortedMap(),
    waits: List.filled(transfers.size, 0),
    unwritten: transfers.map(transfer => Int(transfer.size)),
    may_split: on_cycles(transfers),
  }

  pending.add_cells()
  for owner, wait in pending.waits {
    if wait == 0 { pending.free_transfers.push_back(owner) }
  }

  pending
}

// Cuts the destinations into cells, in one sweep over the places where a source starts or ends.
fn Pending.add_cells(edit self) {
  var edges = List<(Int, Int)>()
  for t in @transfers { edges.extend([(t.from, 1), (t.from + t.size, -1)]) }
  edges.sort_by_int(((address, _)) => address)

  var next = 0, readers = 0
  for owner, t in @transfers {
    var start: Int = t.to
    while start < t.to + t.size {
      while edges.get(next) is some((address, change)) and address <= start {
        readers += change
        next += 1
      }

      end = if edges.get(next) is some((edge, _)) {
        min(edge, t.to + t.size)
      } else {
        t.to + t.size
      }

      is_read_by_owner = t.from <= start < t.from + t.size
      cell = Cell {
        start,
        end,
        owner,
        other_readers: readers - Int(is_read_by_owner),
        is_read_by_owner,
      }

      _ = @cells.put(end, cell)
      @waits[owner] += cell.other_readers * cell.size()
      if cell.is_free() { @free_cells.push_back(end) }
      start = end
    }
  }
}

// Says, for each transfer, whether it waits for a chain of others that leads back to it. Any other
// transfer comes free as a whole, sooner or later, so it never has to be split.
fn on_cycles(transfers: [Transfer]) -> List<Bool> {
  reads = Graph.filled_by(transfers.size, (edit edges, reader) => {
    t = transfers[reader]
    first = transfers.partition_point(other => other.to + other.size <= t.from)
    for owner in first..transfers.size {
      if transfers[owner].to >= t.from + t.size { break }
      if owner != reader { edges.add(owner) }
    }
  })

  components = reads.strongly_connected_components()
  List.filled_by(transfers.size, node => reads.is_on_cycle(components, node))
}

pub fn Pending.is_empty(self) -> Bool { @cells.is_empty() }

// Removes and returns a piece that's safe to copy in one step. Returns none if every byte that's
// left has a reader. The caller has to release the piece's source before it asks again.
pub fn Pending.take_next(edit self) -> Piece? {
  run = try @next_run()
  var at = run.end
  while at > run.start {
    at = (@cells.remove(at) else panic("a run is made of cells")).start
  }

  @unwritten[run.owner] -= run.size()

  from = run.start - @transfers[run.owner].shift()
  Piece { owner: run.owner, transfer: Transfer { from, to: run.start, size: run.size() } }
}

// Records that a transfer no longer needs the old bytes in this range, which weren't rescued.
pub fn Pending.release(edit self, reader: Size, start: Int, end: Int) {
  @split_at(start)
  @split_at(end)
  @cells.update_range(start + 1, end + 1, (_, edit cell) => {
    if cell.owner == reader {
      cell.is_read_by_owner = false
    } else {
      cell.other_readers -= 1
      @waits[cell.owner] -= cell.size()
      if @waits[cell.owner] == 0 { @free_transfers.push_back(cell.owner) }
    }

    if cell.is_free() { @free_cells.push_back(cell.end) }
  })
}

// Records that the old bytes in this range can be read somewhere else, so that they may now be
// overwritten. Returns the start and the end of each part that still had a reader.
pub fn Pending.rescue(edit self, start: Int, end: Int) -> List<(Int, Int)> {
  var rescued = List<(Int, Int)>()
  @split_at(start)
  @split_at(end)
  @cells.update_range(start + 1, end + 1, (_, edit cell) => {
    if cell.is_free() { return }
    if cell.other_readers > 0 {
      @waits[cell.owner] -= cell.other_readers * cell.size()
      if @waits[cell.owner] == 0 { @free_transfers.push_back(cell.owner) }
    }

    cell.other_readers = 0
    cell.is_read_by_owner = false
    @free_cells.push_back(cell.end)
    rescued.push((cell.start, cell.end))
  })

  rescued
}

// Returns the start and the end of the bytes that a transfer has to write first, up to `limit` of
// them, or none if it's finished. It leaves out those that the transfer would then free by itself.
pub fn Pending.leading_bytes(self, owner: Size, limit: Size) -> (Int, Int)? {
  var run = try @leading_cell(owner)
  shift = @transfers[owner].shift()
  width = min(limit, shift.abs())
  if shift < 0 {
    while run.size() < width and @cell_after(run.end) is some(next) {
      if next.owner != owner or next.start != run.end { break }
      run.end = next.end
    }

    (run.start, min(run.end, run.start + width))
  } else {
    while run.size() < width and @cell_before(run.start) is some(next) {
      if next.owner != owner or next.end != run.start { break }
      run.start = next.start
    }

    (max(run.start, run.end - width), run.end)
  }
}

fn Pending.next_run(edit self) -> Cell? {
  // A transfer is only split when there's none that can be finished.
  while @free_transfers.first() is some(owner) {
    if @leading_cell(owner) is some(cell) { return @grown(cell) }
    _ = @free_transfers.pop_front()
  }

  // A transfer that slides over itself can creep forward through any gap, at a step for each gap's
  // width. So a gap that's narrower than the slide waits, in case other work widens it.
  while @free_cells.pop_front() is some(end) {
    cell = @cells.get(end) else continue
    if not @may_split[cell.owner] { continue }
    run = @grown(cell)
    transfer = @transfers[run.owner]
    if not (run.size() < transfer.shift().abs() < transfer.size) { return run }
    @narrow_cells.push_back(end)
  }

  while @narrow_cells.pop_front() is some(end) {
    if @cells.get(end) is some(cell) { return @grown(cell) }
  }

  none
}

// Returns the cell that a transfer has to write first: its lowest if the bytes travel down, and its
// highest if they travel up. No other cell of the transfer reads it.
fn Pending.leading_cell(self, owner: Size) -> Cell? {
  if @unwritten[owner] == 0 { return none }
  t = @transfers[owner]
  if t.shift() < 0 { @cell_after(t.to) } else { @cell_before(t.to + t.size) }
}

// Returns the longest range around a free cell that one step can write.
fn Pending.grown(self, cell: Cell) -> Cell {
  if cell.size() == @unwritten[cell.owner] { return cell }
  shift = @transfers[cell.owner].shift()

  // The side that the bytes travel toward goes first, since it reads the other side.
  if shift < 0 {
    @grown_up(@grown_down(cell, shift), shift)
  } else {
    @grown_down(@grown_up(cell, shift), shift)
  }
}

fn Pending.grown_up(self, take run: Cell, shift: Int) -> Cell {
  for (_, next) in @cells.iter().greater_than(run.end).pairs() {
    if next.start != run.end or not run.can_take(next, next.start + shift) { break }
    run.end = next.end
  }

  run
}

fn Pending.grown_down(self, take run: Cell, shift: Int) -> Cell {
  for (_, next) in @cells.iter().at_most(run.start).descending().pairs() {
    if next.end != run.start or not run.can_take(next, next.end - 1 + shift) { break }
    run.start = next.start
  }

  run
}

// Whether a run can grow over the cell beside it, whose nearest byte the owner would copy to
// `reader`. A step reads before it writes, so a reader that's inside the run is no obstacle.
fn Cell.can_take(self, next: Cell, reader: Int) -> Bool {
  next.owner == @owner
    and next.other_readers == 0
    and (not next.is_read_by_owner or @start <= reader < @end)
}

// Returns the first cell that has a byte at or above the address.
fn Pending.cell_after(self, address: Int) -> Cell? {
  for (_, cell) in @cells.iter().greater_than(address).pairs() { return cell }
  none
}

// Returns the last cell that lies wholly below the address.
fn Pending.cell_before(self, address: Int) -> Cell? {
  for (_, cell) in @cells.iter().at_most(address).descending().pairs() { return cell }
  none
}

fn Pending.split_at(edit self, address: Int) {
  cell = @cell_after(address) else return
  if cell.start < address {
    _ = @cells.put(address, Cell { ..cell, end: address })
    _ = @cells.put(cell.end, Cell { ..cell, start: address })
  }
}
