// A set of addresses, numbered from 0 with no gaps, so that a list can hold something for each
// however far apart they lie. The checker relies on it, so the planner mustn't use it.

import ./moves { max_address }

pub data Span { start: Size, end: Size }

pub spec fn Span.has(self, at: Int) -> Bool { @start <= at < @end }

// Whether the span has any of the addresses in `start..end`.
pub fn Span.overlaps(self, start: Int, end: Int) -> Bool { max(@start, start) < min(@end, end) }

pub spec fn is_in(spans: [Span], at: Int) -> Bool {
  any span in spans { span.has(at) }
}

// Consecutive addresses of the set, as many as there are. `skipped` counts the addresses below them
// that are left out.
data Segment { start: Size, end: Size, skipped: Size }

spec fn Segment.has(self, at: Int) -> Bool { @start <= at < @end }

// How many addresses the segments before this index have.
spec fn count_before(segments: [Segment], index: Int) -> Int {
  if segments.get(index - 1) is some(segment) { segment.end - segment.skipped } else { 0 }
}

spec fn are_numbered(segments: [Segment], size: Int) -> Bool {
  size == count_before(segments, segments.size)
    and (every i, segment in segments {
      segment.start - segment.skipped == count_before(segments, i)
    })
    and (every segment in segments {
      segment.skipped <= segment.start < segment.end <= size + segment.skipped
    })
    and every j in 0..segments.size {
      every i in 0..j {
        segments[i].end < segments[j].start
          and segments[i].end - segments[i].skipped <= segments[j].start - segments[j].skipped
      }
    }
}

// Cuts the addresses from `base` on into buckets of one width, so that a search only has to look at
// the segments that end in one bucket. Searching all of a million segments is mostly cache misses.
data Buckets { base: Size, width: Size, first_segments: List<Int> }

spec fn Buckets.are_for(self, segments: [Segment]) -> Bool {
  @width > 0
    and @first_segments.size == segments.size + 1
    and (every segment in segments {
      @base <= segment.start and segment.end <= @base + segments.size * @width
    })
    and every bucket, first in @first_segments {
      0 <= first <= segments.size
        and every i, segment in segments { (i < first) == (segment.end <= @base + bucket * @width) }
    }
}

fn Buckets.new(segments: [Segment]) -> Buckets {
  proved require are_numbered(segments, count_before(segments, segments.size))
  claim result.are_for(segments)

  last = segments.last() else return Buckets { base: 0, width: 1, first_segments: [0] }
  base = segments[0].start
  width = (last.end - base).ceil_div(segments.size)
  first_segments = List.filled_by(segments.size + 1, bucket => {
    segments.partition_point(segment => segment.end <= base + bucket * width)
  })

  Buckets { base, width, first_segments }
}

pub type Addresses { segments: List<Segment>, buckets: Buckets, pub readonly size: Size }
  claim are_numbered(@segments, @size) and @buckets.are_for(@segments)

pub spec fn Addresses.has(self, at: Int) -> Bool {
  any segment in @segments { segment.has(at) }
}

pub spec fn Addresses.has_all(self, span: Span) -> Bool {
  every at in span.start..span.end { @has(at) }
}

// The number of an address that's in the set.
pub spec fn Addresses.index(self, at: Int) -> Int {
  opaque

  claim every segment in @segments {
    if segment.has(at) { result == at - segment.skipped }
  }

  claim if @has(at) { 0 <= result < @size }

  found = @segments.find_where(segment => segment.has(at)) else return -1
  at - @segments[found].skipped
}

pub proof fn Addresses.size_is_count(self, is_member: fn(Int) -> Bool) {
  require every at: Int { @has(at) == is_member(at) }
  claim @size == range_list(0, max_address).count(is_member)

  @count_below(max_address, @segments.size, is_member)
}

// Counts the addresses below `end`, given how many segments start there.
proof fn Addresses.count_below(self, end: Size, started: Size, is_member: fn(Int) -> Bool) {
  require every at: Int { @has(at) == is_member(at) }
  require started <= @segments.size,
    every i, segment in @segments { (i < started) == (segment.start < end) }
  decreases end
  claim range_list(0, end).count(is_member)
    == if @segments.get(started - 1) is some(segment) {
      min(segment.end, end) - segment.skipped
    } else {
      0
    }

  if end > 0 {
    starts_here = @segments.get(started - 1)?.start == end - 1
    @count_below(end - 1, started - Int(starts_here), is_member)
  }
}

// The spans may overlap or be empty, and come in any order.
pub fn Addresses.new(take spans: List<Span>) -> Addresses {
  claim every at: Int { result.has(at) == is_in(old spans, at) }

  spans.sort_by_int(span => span.start)
  var segments = List<Segment>(), size: Size = 0
  for done, span in spans {
    invariant are_numbered(segments, size)
    invariant if segments.last() is some(last) { done > 0 and last.start <= spans[done - 1].start }
    invariant every at: Int {
      (any segment in segments { segment.has(at) }) == is_in(spans[..done], at)
    }

    if span.end <= span.start { continue }
    if edit segments.last() is some(last) and span.start <= last.end {
      last.end = max(last.end, span.end)
      size = last.end - last.skipped
    } else {
      segments.push(Segment { start: span.start, end: span.end, skipped: span.start - size })
      size += span.end - span.start
    }
  }

  Addresses { buckets: Buckets(segments), segments, size }
}

// Returns the addresses from 0 up to `end`, each of which is its own number.
pub fn Addresses.below(end: Size) -> Addresses {
  claim result.size == end and every at in 0..end { result.has(at) and result.index(at) == at }

  segments: List<Segment> = if end > 0 { [Segment { start: 0, end, skipped: 0 }] } else { [] }
  Addresses { buckets: Buckets(segments), segments, size: end }
}

pub fn Addresses.union(self, take spans: List<Span>) -> Addresses {
  claim every at: Int { result.has(at) == (@has(at) or is_in(old spans, at)) }

  own = @segments.map(segment => Span { start: segment.start, end: segment.end })
  Addresses(own + take spans)
}

fn Addresses.segment_at(self, address: Size) -> Segment? {
  claim if result is some(segment) {
    segment.has(address) and @segments.has(segment)
  } else {
    not @has(address)
  }

  // A dense layout has one segment, and needn't pay for a division.
  var low = 0, high = @segments.size
  if @segments.size > 1 {
    if address < @buckets.base { return none }
    bucket = (address - @buckets.base) / @buckets.width
    if bucket >= @segments.size { return none }
    low = @buckets.first_segments[bucket]
    high = @buckets.first_segments[bucket + 1]
  }

  segment =
    try @segments.get(low + @segments[low..high].partition_point(other => other.end <= address))
  if segment.start <= address { segment } else { none }
}

// Returns the span's lowest address that isn't in the set.
pub fn Addresses.first_missing(self, span: Span) -> Size? {
  claim if result is some(at) { span.has(at) and not @has(at) }
  claim every at in span.start..(result else span.end) { @has(at) }

  missing = @segment_at(span.start)?.end else span.start
  if missing < span.end { missing } else { none }
}

// Whether the set has any of the addresses in `start..end`.
pub fn Addresses.overlaps(self, start: Int, end: Int) -> Bool {
  claim result == any at in start..end { @has(at) }

  segment = @segments.get(@segments.partition_point(other => other.end <= start)) else return false
  prove @has(max(segment.start, start))
  max(segment.start, start) < end
}

// Returns the number of the first of these addresses. The others have the numbers after it.
pub fn Addresses.index_of(self, start: Size, _size: Size) -> Size {
  proved require _size > 0 and every at in start..start + _size { @has(at) }
  claim result + _size <= @size
  claim every at in start..start + _size { @index(at) == result + at - start }
  claim every at: Int {
    if @has(at) and result <= @index(at) < result + _size { start <= at < start + _size }
  }

  segment = @segment_at(start) else never
  prove not @has(segment.end)
  start - segment.skipped
}

// Returns a list that has `item_for(address)` at each address's number.
pub fn Addresses.map<T: Plain>(self, item_for: pure fn(Int) -> T) -> List<T> {
  claim result.size == @size
  claim every at: Size {
    if @has(at) { identical(result[@index(at)], item_for(at)) }
  }

  var items = List<T>()
  items.reserve(@size)
  for done, segment in @segments {
    invariant items.size == count_before(@segments, done)
    invariant every i in 0..done {
      every at in @segments[i].start..@segments[i].end {
        identical(items.get(at - @segments[i].skipped), item_for(at))
      }
    }

    for address in segment.start..segment.end { items.push(item_for(address)) }
  }

  items
}
