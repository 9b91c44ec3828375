// Ranges of addresses that don't overlap, each with a value. The claims are about single addresses,
// so that callers' proofs needn't know how the ranges are stored.

part proofs/range_map

import sorted { Entry, Iter, SortedMap }

pub data Range<V> { start: Size, end: Size, value: V }

pub spec fn Range.has(self, at: Int) -> Bool { @start <= at < @end }

// A range without its end, which is its key.
data Stored<V> { start: Size, value: V }

pub type RangeMap<V: Plain + Equal> { by_end: SortedMap<Size, Stored<V>> }
  claim is_orderly(@by_end)

inline fn range_of<V: Plain + Equal>(entry: Entry<Size, Stored<V>>) -> Range<V> {
  Range { start: entry.value.start, end: entry.key, value: entry.value.value }
}

// The range that has this address.
pub spec fn RangeMap.at(self, at: Int) -> Range<V>? {
  opaque

  claim if result is some(range) { range.has(at) }

  index = @by_end.entries().find_where(entry => range_of(entry).has(at)) else return none
  range_of(@by_end.entries()[index])
}

pub spec fn RangeMap.has(self, at: Int) -> Bool { @at(at) is not none }

pub spec fn RangeMap.holds(self, range: Range<V>) -> Bool {
  @at(range.start) == range
    and @at(range.end - 1) == range
    and every at in range.start..range.end { @at(at) == range }
}

// Whether this is the first range that has an address at or above `address`, or there's none.
pub spec fn RangeMap.is_first_from(self, address: Int, found: Range<V>?) -> Bool {
  (if found is some(range) { @holds(range) and address < range.end }) and every at: Int {
    if address <= at and @has(at) { found is some(range) and range.start <= at }
  }
}

pub proof fn RangeMap.is_whole_at(self, at: Int) {
  claim if @at(at) is some(range) { @holds(range) }
}

pub fn RangeMap.new() -> RangeMap<V> {
  claim every at: Int { not result.has(at) }

  RangeMap { by_end: SortedMap() }
}

pub fn RangeMap.clear(edit self) {
  claim every at: Int { not @has(at) }

  @by_end.clear()
}

pub inline fn RangeMap.is_empty(self) -> Bool {
  claim result == every at: Int { not @has(at) }

  proof @entries_are_the_ranges()
  @by_end.is_empty()
}

pub fn RangeMap.ending_at(self, end: Size) -> Range<V>? {
  claim if result is some(range) { @holds(range) and range.end == end }
  claim if result is none {
    every at: Int {
      if @at(at) is some(range) { range.end != end }
    }
  }

  stored = try @by_end.get(end)
  Range { start: stored.start, end, value: stored.value }
}

// Returns the first range that has an address at or above this one.
pub fn RangeMap.first_from(self, address: Size) -> Range<V>? {
  claim @is_first_from(address, result)

  proof @entries_are_the_ranges()
  if @by_end.is_empty() { return none }  // There are often no detours, and this saves a search.
  var above = @by_end.iter().greater_than(address)
  range_of(try above.next())
}

// Returns the last range that lies wholly below the address.
pub fn RangeMap.last_below(self, address: Size) -> Range<V>? {
  claim if result is some(range) { @holds(range) and range.end <= address }
  claim every at: Int {
    if @at(at) is some(other) and other.end <= address { result is some(range) and at < range.end }
  }

  var below = @by_end.iter().at_most(address).descending()
  range_of(try below.next())
}

pub fn RangeMap.add(edit self, range: Range<V>) {
  proved require range.start < range.end and every at in range.start..range.end { not @has(at) }
  claim every at: Int {
    @at(at) == if range.has(at) { range } else { (old self).at(at) }
  }

  proof @entries_are_the_ranges()
  prove not @has(range.start)
  _ = @by_end.put(range.end, Stored { start: range.start, value: range.value })
}

// Removes and returns the range that has this end.
pub fn RangeMap.remove(edit self, end: Size) -> Range<V> {
  proved require @at(end - 1) is some(range) and range.end == end
  claim (old self).holds(result) and result.end == end
  claim every at: Int {
    @at(at) == if result.has(at) { none } else { (old self).at(at) }
  }

  proof @entries_are_the_ranges()
  stored = @by_end.remove(end) else never
  Range { start: stored.start, end, value: stored.value }
}

// Makes the range that has this end begin later, at `start`, and returns its value.
pub fn RangeMap.shorten(edit self, end: Size, start: Size) -> V {
  proved require @at(end - 1) is some(range) and range.end == end and range.start <= start < end
  claim (old self).at(end - 1)?.value == result
  claim every at: Int {
    was = (old self).at(at)
    @at(at)
      == if was?.end != end {
        was
      } else if at < start {
        none
      } else {
        Range { start, end, value: result }
      }
  }

  proof @entries_are_the_ranges()
  edit stored = @by_end.get(end) else never
  stored.start = start
  value = stored.value
  proof @entries_are_the_ranges()
  value
}

// Goes up through a map's ranges. It does what calling `first_from` on each range's end would, but
// searches the map just once.
pub type Walk<V: Plain + Equal> {
  rest: Iter<Size, Stored<V>>,
  pub readonly ranges: ProofOnly<RangeMap<V>>,
  pub readonly reached: ProofOnly<Size>,
}
  claim are_above(@rest, @ranges.by_end, @reached)

pub fn RangeMap.walk_from(self, address: Size) -> Walk<V> {
  claim identical(result.ranges, self) and result.reached == address

  rest = @by_end.iter().greater_than(address)
  Walk { rest, ranges: proof_only(self), reached: proof_only(address) }
}

pub inline fn Walk.next(edit self) -> Range<V>? {
  claim identical(@ranges, old @ranges) and @ranges.is_first_from(old @reached, result)
  claim @reached == (result?.end else old @reached)

  range = range_of(try @rest.next())
  @reached = proof_only(range.end)
  range
}
