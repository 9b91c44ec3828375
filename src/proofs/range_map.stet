// Ties the sorted map's entries to the addresses that the ranges have.

part of range_map

// No range is empty, and no two overlap.
spec fn is_orderly<V: Plain + Equal>(by_end: SortedMap<Size, Stored<V>>) -> Bool {
  opaque

  entries = by_end.entries()
  by_end.is_valid() and (every a in entries { a.value.start < a.key }) and every a in entries {
    every b in entries { a.key >= b.key or a.key <= b.value.start }
  }
}

proof fn RangeMap.entries_are_the_ranges(self) {
  spec entries = @by_end.entries()

  claim @by_end.is_valid()
  claim every entry in entries { @holds(range_of(entry)) }
  claim every at: Int {
    if @at(at) is some(range) {
      any entry in entries { range_of(entry) == range }
    }
  }
}
