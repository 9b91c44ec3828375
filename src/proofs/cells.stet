// Ties the sorted map's entries to the bytes that the cells hold.

part of cells

// No cell is empty, and no two overlap.
spec fn is_orderly(by_end: SortedMap<Int, Size>, slots: [Cell]) -> Bool {
  opaque
  entries = by_end.entries()
  by_end.is_valid()
    and (every a in entries { a.value < slots.size })
    and (every a in entries { slots[a.value].start < a.key and a.key == slots[a.value].end })
    and every a in entries {
      every b in entries { a.key >= b.key or a.key <= slots[b.value].start }
    }
}

proof fn entries_are_the_cells(cells: Cells) {
  spec entries = cells.by_end.entries()

  claim cells.by_end.is_valid()
  claim every entry in entries {
    entry.value < cells.slots.size
      and entry.key == cells.slots[entry.value].end
      and cells.holds(cells.slots[entry.value])
  }

  claim every at: Int {
    if cells.at(at) is some(cell) {
      any entry in entries { cells.slots.get(entry.value) == cell }
    }
  }
}

// A walk over the entries above `start`, which has got to `reached`, next meets the nearest one.
proof fn walk_misses_nothing(
  cells: Cells,
  walk: [Entry<Int, Size>],
  start: Size,
  done: Size,
  reached: Size,
) {
  spec entries = cells.by_end.entries()

  require sorted.is_ascending(walk), done < walk.size
  require every entry in walk { start < entry.key and entries.has(entry) }
  require every entry in entries { entry.key <= start or walk.has(entry) }
  require reached == if done == 0 { start } else { walk[done - 1].key }

  claim start <= reached < walk[done].key and entries.has(walk[done])
  claim every entry in entries {
    if reached < entry.key <= walk[done].key or entry.value == walk[done].value {
      entry == walk[done]
    }
  }

  unfold sorted.is_ascending(walk)
}
