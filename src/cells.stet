// The bytes that have yet to be written, as ranges in a sorted map. The claims are about single
// bytes, so that callers' proofs needn't know about the map.

import sorted { SortedMap }

// A part of one transfer's destination that hasn't been written, and whose bytes all have the same
// readers. A reader is an unfinished copy that needs the byte's old value.
pub data Cell {
  start: Size,
  end: Size,
  owner: Size,  // The index of the transfer that writes it.
  other_readers: Size,
  is_read_by_owner: Bool,
}

pub fn Cell.size(self) -> Int { @end - @start }

pub fn Cell.is_free(self) -> Bool { @other_readers == 0 and not @is_read_by_owner }

pub spec fn Cell.has(self, at: Int) -> Bool { @start <= at < @end }

pub type Cells { by_end: SortedMap<Int, Cell> }
  claim is_orderly(@by_end)

// No cell is empty, and no two overlap.
spec fn is_orderly(by_end: SortedMap<Int, Cell>) -> Bool {
  opaque

  entries = by_end.entries()
  by_end.is_valid()
    and (every a in entries { a.value.start < a.value.end and a.key == a.value.end })
    and every a in entries {
      every b in entries { a.key >= b.key or a.key <= b.value.start }
    }
}

spec fn cell_in(by_end: SortedMap<Int, Cell>, at: Int) -> Cell? {
  index = by_end.entries().find_where(entry => entry.value.has(at)) else return none
  by_end.entries()[index].value
}

// The cell that has this byte.
pub spec fn Cells.at(self, at: Int) -> Cell? {
  opaque

  claim if result is some(cell) { cell.has(at) }

  cell_in(@by_end, at)
}

pub spec fn Cells.has(self, at: Int) -> Bool { @at(at) is not none }

pub spec fn Cells.holds(self, cell: Cell) -> Bool {
  @at(cell.start) == cell
    and @at(cell.end - 1) == cell
    and every at in cell.start..cell.end { @at(at) == cell }
}

proof fn entries_are_the_cells(cells: Cells) {
  spec entries = cells.by_end.entries()

  claim cells.by_end.is_valid()
  claim every entry in entries { entry.key == entry.value.end and cells.holds(entry.value) }
  claim every at: Int {
    if cells.at(at) is some(cell) {
      any entry in entries { entry.value == cell }
    }
  }
}

pub fn Cells.new() -> Cells {
  claim every at: Int { not result.has(at) }

  Cells { by_end: SortedMap() }
}

pub fn Cells.is_empty(self) -> Bool {
  claim result == every at: Int { not @has(at) }

  proof entries_are_the_cells(self)
  @by_end.is_empty()
}

pub fn Cells.ending_at(self, end: Size) -> Cell? {
  claim if result is some(cell) { @holds(cell) and cell.end == end }
  claim if result is none {
    every at: Int {
      if @at(at) is some(cell) { cell.end != end }
    }
  }

  proof entries_are_the_cells(self)
  @by_end.get(end)
}

// Returns the first cell that has a byte at or above the address.
pub fn Cells.first_from(self, address: Size) -> Cell? {
  claim if result is some(cell) { @holds(cell) and address < cell.end }
  claim every at: Int {
    if address <= at and @has(at) { result is some(cell) and cell.start <= at }
  }

  proof entries_are_the_cells(self)
  var above = @by_end.iter().greater_than(address)
  proof above.is_ascending_when_valid()
  above.next()?.value
}

// Returns the last cell that lies wholly below the address.
pub fn Cells.last_below(self, address: Size) -> Cell? {
  claim if result is some(cell) { @holds(cell) and cell.end <= address }
  claim every at: Int {
    if @at(at) is some(other) and other.end <= address { result is some(cell) and at < cell.end }
  }

  proof entries_are_the_cells(self)
  var below = @by_end.iter().at_most(address).descending()
  proof below.is_ascending_when_valid()
  below.next()?.value
}

pub fn Cells.add(edit self, cell: Cell) {
  proved require cell.start < cell.end and every at in cell.start..cell.end { not @has(at) }
  claim every at: Int {
    @at(at) == if cell.has(at) { cell } else { (old self).at(at) }
  }

  proof entries_are_the_cells(self)
  prove not @has(cell.start)
  _ = @by_end.put(cell.end, cell)
  proof entries_are_the_cells(self)
}

// Removes and returns the cell that has this end.
pub fn Cells.remove(edit self, end: Size) -> Cell {
  proved require @at(end - 1) is some(cell) and cell.end == end
  claim (old self).holds(result) and result.end == end
  claim every at: Int {
    @at(at) == if result.has(at) { none } else { (old self).at(at) }
  }

  proof entries_are_the_cells(self)
  removed = @by_end.remove(end) else never
  proof entries_are_the_cells(self)
  removed
}

// Puts `part` in place of those bytes of `whole`, whose other bytes stay as they were.
pub fn Cells.replace_part(edit self, whole: Cell, part: Cell) {
  proved require @holds(whole) and whole.start <= part.start < part.end <= whole.end
  claim every at: Int {
    @at(at)
      == if not whole.has(at) {
        (old self).at(at)
      } else if at < part.start {
        Cell { ..whole, end: part.start }
      } else if at < part.end {
        part
      } else {
        Cell { ..whole, start: part.end }
      }
  }

  proof entries_are_the_cells(self)
  last = if part.end < whole.end { Cell { ..whole, start: part.end } } else { part }
  _ = @by_end.put(whole.end, last)
  proof entries_are_the_cells(self)
  prove every at: Int {
    @at(at) == if last.has(at) { last } else if whole.has(at) { none } else { (old self).at(at) }
  }

  if part.end < whole.end { @add(part) }
  if whole.start < part.start { @add(Cell { ..whole, end: part.start }) }
}
