// Ties the sorted map's entries to the addresses that the ranges have.

part of range_map

// No range is empty, and no two overlap.
spec fn is_orderly<V: Plain + Equal>(by_end: SortedMap<Size, Stored<V>>) -> Bool {
  opaque

  entries = by_end.entries()
  by_end.is_valid() and (every a in entries { a.value.start < a.key }) and every a in entries {
    every b in entries { a.key >= b.key or a.key <= b.value.start }
  }
}

proof fn RangeMap.entries_are_the_ranges(self) {
  spec entries = @by_end.entries()

  claim @by_end.is_valid()
  claim every entry in entries { @holds(range_of(entry)) }
  claim every at: Int {
    if @at(at) is some(range) {
      any entry in entries { range_of(entry) == range }
    }
  }
}

// The iterator has just the map's entries whose keys are above the address.
spec fn are_above<V: Plain + Equal>(
  rest: Iter<Size, Stored<V>>,
  by_end: SortedMap<Size, Stored<V>>,
  address: Size,
) -> Bool {
  rest.is_valid()
    and not rest.is_reversed()
    and (every entry in rest.entries() { address < entry.key and by_end.entries().has(entry) })
    and every entry in by_end.entries() { entry.key <= address or rest.entries().has(entry) }
}
