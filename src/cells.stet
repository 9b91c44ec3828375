// The bytes that have yet to be written, in cells whose bytes are all alike.

import ./moves { Shift, max_address }
import ./range_map { Range, RangeMap }

// A part of one transfer's destination that hasn't been written, and whose bytes all have the same
// readers. A reader is an unfinished copy that needs the byte's old value.
pub data Cell {
  start: Size,
  end: Size,
  owner: Size,  // The index of the transfer that writes it.
  other_readers: Size,
  is_read_by_owner: Bool,
  duplicate: Shift? = none,  // How far away a finished copy of it lies, unless it's free.
}

pub fn Cell.size(self) -> Int { @end - @start }

pub fn Cell.is_free(self) -> Bool { @other_readers == 0 and not @is_read_by_owner }

// Whether another transfer needs these bytes, and they'd lie nowhere once the owner was finished.
pub fn Cell.is_irreplaceable(self) -> Bool {
  @other_readers > 0 and not @is_read_by_owner and @duplicate is none
}

// Returns how far away these bytes will lie once the owner has overwritten them. The owner's own
// copy is preferred, since that keeps all the bytes of a sliding table together.
pub fn Cell.refuge(self, owner_shift: Shift) -> Shift? {
  if @is_read_by_owner { owner_shift } else { @duplicate }
}

// Returns the cell as it is once its bytes can be read from somewhere else.
pub fn Cell.rescued(self) -> Cell {
  Cell { ..self, other_readers: 0, is_read_by_owner: false, duplicate: none }
}

// Returns the part of the cell that's in this range.
pub fn Cell.within(self, start: Size, end: Size) -> Cell {
  Cell { ..self, start: max(@start, start), end: min(@end, end) }
}

pub spec fn Cell.has(self, at: Int) -> Bool { @start <= at < @end }

pub spec fn Cell.includes(self, part: Cell) -> Bool {
  @owner == part.owner and @start <= part.start and part.end <= @end
}

// Whether the cell starts where `lower` ends, and is otherwise the same.
pub fn Cell.continues(self, lower: Cell) -> Bool {
  self == Cell { ..lower, start: lower.end, end: @end }
}

// Whether the cell lies within this range, and only its count of readers will change once `reader`
// is done with it.
pub fn Cell.outlasts(self, reader: Size, start: Size, end: Size) -> Bool {
  start <= @start and @end <= end and @slot().outlasts(reader)
}

// A cell without its addresses.
data Slot { owner: Size, other_readers: Size, is_read_by_owner: Bool, duplicate: Shift? }

inline fn Slot.outlasts(self, reader: Size) -> Bool {
  @owner != reader and @other_readers > 1 and @duplicate is not none
}

inline fn Cell.slot(self) -> Slot {
  Slot {
    owner: @owner,
    other_readers: @other_readers,
    is_read_by_owner: @is_read_by_owner,
    duplicate: @duplicate,
  }
}

// Each range only has the index of its slot, so that a loop can edit the slots as it walks over the
// ranges. SortedMap's own way to do that, `update_range`, isn't proved.
pub type Cells { ranges: RangeMap<Size>, slots: List<Slot> = [] }
  claim have_own_slots(@ranges, @slots.size)

spec fn have_own_slots(ranges: RangeMap<Size>, slot_count: Int) -> Bool {
  every at: Int {
    if ranges.at(at) is some(range) {
      range.value < slot_count and every other: Int {
        if ranges.at(other)?.value == range.value { ranges.at(other) == range }
      }
    }
  }
}

inline fn cell_of(range: Range<Size>, slot: Slot) -> Cell {
  Slot { owner, other_readers, is_read_by_owner, duplicate } = slot
  Cell { start: range.start, end: range.end, owner, other_readers, is_read_by_owner, duplicate }
}

inline fn Cells.cell(self, range: Range<Size>) -> Cell {
  proved require range.value < @slots.size

  cell_of(range, @slots[range.value])
}

// The cell that has this byte.
pub spec fn Cells.at(self, at: Int) -> Cell? {
  opaque

  claim if result is some(cell) { cell.has(at) }

  range = try @ranges.at(at)
  cell_of(range, try @slots.get(range.value))
}

pub spec fn Cells.has(self, at: Int) -> Bool { @at(at) is not none }

pub spec fn Cells.holds(self, cell: Cell) -> Bool {
  @at(cell.start) == cell
    and @at(cell.end - 1) == cell
    and every at in cell.start..cell.end { @at(at) == cell }
}

// No cell has bytes on both sides of this address.
pub spec fn Cells.is_boundary(self, address: Int) -> Bool {
  every at: Int {
    if @at(at) is some(cell) { not (cell.start < address < cell.end) }
  }
}

pub proof fn Cells.is_whole_at(self, at: Int) {
  claim if @at(at) is some(cell) {
    @holds(cell) and @is_boundary(cell.start) and @is_boundary(cell.end)
  }
}

pub fn Cells.new() -> Cells {
  claim every at: Int { not result.has(at) }

  Cells { ranges: RangeMap() }
}

pub fn Cells.is_empty(self) -> Bool {
  claim result == every at: Int { not @has(at) }

  @ranges.is_empty()
}

pub fn Cells.ending_at(self, end: Size) -> Cell? {
  claim if result is some(cell) { @holds(cell) and cell.end == end }
  claim if result is none {
    every at: Int {
      if @at(at) is some(cell) { cell.end != end }
    }
  }

  @cell(try @ranges.ending_at(end))
}

// Returns the first cell that has a byte at or above the address.
pub fn Cells.first_from(self, address: Size) -> Cell? {
  claim if result is some(cell) { @holds(cell) and address < cell.end }
  claim every at: Int {
    if address <= at and @has(at) { result is some(cell) and cell.start <= at }
  }

  @cell(try @ranges.first_from(address))
}

// Returns the first cell that has a byte in this range and passes the test.
pub fn Cells.first_where(self, start: Size, end: Size, passes: pure fn(Cell) -> Bool) -> Cell? {
  claim if result is some(cell) {
    @holds(cell) and passes(cell) and start < cell.end and cell.start < end
  }

  claim every at in start..end {
    if @at(at) is some(other) and passes(other) { result is some(cell) and cell.start <= at }
  }

  var walk = @ranges.walk_from(start)
  while walk.next() is some(range) and range.start < end {
    spec reached = walk.reached

    invariant identical(walk.ranges, @ranges) and start <= reached
    invariant every at in start..reached {
      if @at(at) is some(other) { not passes(other) }
    }

    decreases max_address - reached

    cell = @cell(range)
    if passes(cell) { return cell }
  }

  none
}

// Returns the end of each free cell, lowest first.
pub fn Cells.free_ends(self) -> Deque<Size> {
  claim @are_free(result.items())
  claim every at: Int {
    if @at(at) is some(cell) and cell.is_free() { result.items().has(cell.end) }
  }

  var ends = Deque<Size>(), walk = @ranges.walk_from(0)
  while walk.next() is some(range) {
    spec reached = walk.reached

    invariant every at in 0..reached {
      if @at(at) is some(cell) and cell.is_free() { ends.items().has(cell.end) }
    }

    decreases max_address - reached

    if @cell(range).is_free() { ends.push_back(range.end) }
  }

  ends
}

// The byte below each of these ends is free, unless it has been written.
pub spec fn Cells.are_free(self, ends: [Size]) -> Bool {
  every end in ends {
    if @at(end - 1) is some(cell) { cell.is_free() }
  }
}

// Returns the last cell that lies wholly below the address.
pub fn Cells.last_below(self, address: Size) -> Cell? {
  claim if result is some(cell) { @holds(cell) and cell.end <= address }
  claim every at: Int {
    if @at(at) is some(other) and other.end <= address { result is some(cell) and at < cell.end }
  }

  @cell(try @ranges.last_below(address))
}

// Returns the cell that ends where this one starts, and the next one above it, from one search.
pub fn Cells.neighbors(self, cell: Cell) -> (Cell?, Cell?) {
  claim if result.0 is some(lower) { @holds(lower) }
  claim if result.1 is some(upper) { @holds(upper) }

  var walk = @ranges.walk_from(max(cell.start - 1, 0)), lower: Cell? = none
  while walk.next() is some(range) {
    spec reached = walk.reached

    decreases max_address - reached

    if range.end > cell.end { return (lower, @cell(range)) }
    if range.end == cell.start { lower = @cell(range) }
  }

  (lower, none)
}

pub fn Cells.add(edit self, cell: Cell) {
  proved require cell.start < cell.end and every at in cell.start..cell.end { not @has(at) }
  claim every at: Int {
    @at(at) == if cell.has(at) { cell } else { (old self).at(at) }
  }

  @ranges.add(Range { start: cell.start, end: cell.end, value: @slots.size })
  @slots.push(cell.slot())
}

// Removes and returns the cell that has this end.
pub fn Cells.remove(edit self, end: Size) -> Cell {
  proved require @at(end - 1) is some(cell) and cell.end == end
  claim (old self).holds(result) and result.end == end
  claim every at: Int {
    @at(at) == if result.has(at) { none } else { (old self).at(at) }
  }

  range = @ranges.remove(end)
  @cell(range)
}

// Puts `part` in place of those bytes of `whole`, whose other bytes stay as they were.
pub fn Cells.replace_part(edit self, whole: Cell, part: Cell) {
  proved require @holds(whole) and whole.start <= part.start < part.end <= whole.end
  claim every at: Int {
    @at(at)
      == if not whole.has(at) {
        (old self).at(at)
      } else if at < part.start {
        Cell { ..whole, end: part.start }
      } else if at < part.end {
        part
      } else {
        Cell { ..whole, start: part.end }
      }
  }

  last = if part.end < whole.end { Cell { ..whole, start: part.end } } else { part }
  slot = @ranges.shorten(whole.end, last.start)
  @slots[slot] = last.slot()
  prove every at: Int {
    @at(at) == if last.has(at) { last } else if whole.has(at) { none } else { (old self).at(at) }
  }

  if part.end < whole.end { @add(part) }
  if whole.start < part.start { @add(Cell { ..whole, end: part.start }) }
}

// Puts one cell in place of two that touch and are otherwise alike, and returns it.
pub fn Cells.fuse(edit self, lower: Cell, upper: Cell) -> Cell {
  proved require @holds(lower) and @holds(upper) and upper.continues(lower)
  claim result == Cell { ..lower, end: upper.end }
  claim every at: Int {
    @at(at) == if result.has(at) { result } else { (old self).at(at) }
  }

  both = Cell { ..lower, end: upper.end }
  _ = @remove(lower.end)
  _ = @remove(upper.end)
  @add(both)
  both
}

// Takes a reader from `first` and each cell after it, until it meets one that doesn't outlast that
// reader. Returns where it stopped. It searches the map just once, however many cells there are.
pub fn Cells.drop_reader(edit self, first: Cell, reader: Size, end: Size) -> Size {
  proved require @holds(first) and first.outlasts(reader, first.start, end)
  claim first.start < result <= end
  claim @has_one_reader_fewer(old self, reader, first.start, result)

  var walk = @ranges.walk_from(first.start), reached = first.start
  while walk.next() is some(range) {
    invariant identical(walk.ranges, @ranges) and walk.reached == reached
    invariant first.start <= reached <= end and @slots.size == old @slots.size
    invariant every at: Int {
      if @ranges.at(at) is some(other) {
        was = (old @slots)[other.value]
        if first.start < other.end <= reached {
          cell_of(other, was).outlasts(reader, first.start, end)
            and @slots[other.value] == Slot { ..was, other_readers: was.other_readers - 1 }
        } else {
          @slots[other.value] == was
        }
      }
    }

    decreases max_address - reached

    edit slot = @slots[range.value]
    if range.end > end or not slot.outlasts(reader) { break }
    slot.other_readers -= 1
    reached = range.end
  }

  reached
}

// The cells in this range have one reader fewer than before, and the rest are the same.
pub spec fn Cells.has_one_reader_fewer(
  self,
  before: Cells,
  reader: Size,
  start: Size,
  end: Size,
) -> Bool {
  every at: Int {
    if start <= at < end and before.at(at) is some(was) {
      was.outlasts(reader, start, end)
        and @at(at) == Cell { ..was, other_readers: was.other_readers - 1 }
    } else {
      @at(at) == before.at(at)
    }
  }
}
