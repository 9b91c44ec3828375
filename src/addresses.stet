// A set of addresses, numbered from 0 with no gaps, so that a list can hold something for each
// however far apart they lie. The checker relies on it, so the planner mustn't use it.

import ./moves { max_address }

pub data Span { start: Size, end: Size }

pub spec fn Span.has(self, at: Int) -> Bool { @start <= at < @end }

// Whether the span has any of the addresses in `start..end`.
pub fn Span.overlaps(self, start: Int, end: Int) -> Bool { max(@start, start) < min(@end, end) }

pub spec fn is_in(spans: [Span], at: Int) -> Bool {
  any span in spans { span.has(at) }
}

// A longest run of the set's addresses. `skipped` counts the addresses below it that are left out.
data Run { start: Size, end: Size, skipped: Size }

spec fn Run.has(self, at: Int) -> Bool { @start <= at < @end }

// How many addresses the runs before this index have.
spec fn count_before(runs: [Run], index: Int) -> Int {
  if runs.get(index - 1) is some(run) { run.end - run.skipped } else { 0 }
}

spec fn are_numbered(runs: [Run], size: Int) -> Bool {
  size == count_before(runs, runs.size)
    and (every i, run in runs { run.start - run.skipped == count_before(runs, i) })
    and (every run in runs { run.skipped <= run.start < run.end <= size + run.skipped })
    and every j in 0..runs.size {
      every i in 0..j {
        runs[i].end < runs[j].start
          and runs[i].end - runs[i].skipped <= runs[j].start - runs[j].skipped
      }
    }
}

// Cuts the addresses from `base` on into buckets of one width, so that a search only has to look at
// the runs that end in one bucket. Searching all of a million runs is mostly cache misses.
data Buckets { base: Size, width: Size, first_runs: List<Int> }

spec fn Buckets.are_for(self, runs: [Run]) -> Bool {
  @width > 0
    and @first_runs.size == runs.size + 1
    and (every run in runs { @base <= run.start and run.end <= @base + runs.size * @width })
    and every bucket, first in @first_runs {
      0 <= first <= runs.size
        and every i, run in runs { (i < first) == (run.end <= @base + bucket * @width) }
    }
}

fn Buckets.new(runs: [Run]) -> Buckets {
  proved require are_numbered(runs, count_before(runs, runs.size))
  claim result.are_for(runs)

  last = runs.last() else return Buckets { base: 0, width: 1, first_runs: [0] }
  base = runs[0].start
  width = (last.end - base).ceil_div(runs.size)
  first_runs = List.filled_by(runs.size + 1, bucket => {
    runs.partition_point(run => run.end <= base + bucket * width)
  })

  Buckets { base, width, first_runs }
}

pub type Addresses { runs: List<Run>, buckets: Buckets, pub readonly size: Size }
  claim are_numbered(@runs, @size) and @buckets.are_for(@runs)

pub spec fn Addresses.has(self, at: Int) -> Bool {
  any run in @runs { run.has(at) }
}

pub spec fn Addresses.has_all(self, span: Span) -> Bool {
  every at in span.start..span.end { @has(at) }
}

// The number of an address that's in the set.
pub spec fn Addresses.index(self, at: Int) -> Int {
  opaque

  claim every run in @runs {
    if run.has(at) { result == at - run.skipped }
  }

  claim if @has(at) { 0 <= result < @size }

  found = @runs.find_where(run => run.has(at)) else return -1
  at - @runs[found].skipped
}

pub proof fn Addresses.size_is_count(self, is_member: fn(Int) -> Bool) {
  require every at: Int { @has(at) == is_member(at) }
  claim @size == range_list(0, max_address).count(is_member)

  @count_below(max_address, @runs.size, is_member)
}

// Counts the addresses below `end`, given how many runs start there.
proof fn Addresses.count_below(self, end: Size, started: Size, is_member: fn(Int) -> Bool) {
  require every at: Int { @has(at) == is_member(at) }
  require started <= @runs.size, every i, run in @runs { (i < started) == (run.start < end) }
  decreases end
  claim range_list(0, end).count(is_member)
    == if @runs.get(started - 1) is some(run) { min(run.end, end) - run.skipped } else { 0 }

  if end > 0 {
    starts_here = @runs.get(started - 1)?.start == end - 1
    @count_below(end - 1, started - Int(starts_here), is_member)
  }
}

// The spans may overlap or be empty, and come in any order.
pub fn Addresses.new(take spans: List<Span>) -> Addresses {
  claim every at: Int { result.has(at) == is_in(old spans, at) }

  spans.sort_by_int(span => span.start)
  var runs = List<Run>(), size: Size = 0
  for done, span in spans {
    invariant are_numbered(runs, size)
    invariant if runs.last() is some(last) { done > 0 and last.start <= spans[done - 1].start }
    invariant every at: Int {
      (any run in runs { run.has(at) }) == is_in(spans[..done], at)
    }

    if span.end <= span.start { continue }
    if edit runs.last() is some(last) and span.start <= last.end {
      last.end = max(last.end, span.end)
      size = last.end - last.skipped
    } else {
      runs.push(Run { start: span.start, end: span.end, skipped: span.start - size })
      size += span.end - span.start
    }
  }

  Addresses { buckets: Buckets(runs), runs, size }
}

// Returns the addresses from 0 up to `end`, each of which is its own number.
pub fn Addresses.below(end: Size) -> Addresses {
  claim result.size == end and every at in 0..end { result.has(at) and result.index(at) == at }

  runs: List<Run> = if end > 0 { [Run { start: 0, end, skipped: 0 }] } else { [] }
  Addresses { buckets: Buckets(runs), runs, size: end }
}

pub fn Addresses.union(self, spans: [Span]) -> Addresses {
  claim every at: Int { result.has(at) == (@has(at) or is_in(spans, at)) }

  Addresses(@runs.map(run => Span { start: run.start, end: run.end }) + spans)
}

fn Addresses.run_at(self, address: Size) -> Run? {
  claim if result is some(run) { run.has(address) and @runs.has(run) } else { not @has(address) }

  // A dense layout has one run, and needn't pay for a division.
  var low = 0, high = @runs.size
  if @runs.size > 1 {
    if address < @buckets.base { return none }
    bucket = (address - @buckets.base) / @buckets.width
    if bucket >= @runs.size { return none }
    low = @buckets.first_runs[bucket]
    high = @buckets.first_runs[bucket + 1]
  }

  run = try @runs.get(low + @runs[low..high].partition_point(other => other.end <= address))
  if run.start <= address { run } else { none }
}

// Returns the span's lowest address that isn't in the set.
pub fn Addresses.first_missing(self, span: Span) -> Size? {
  claim if result is some(at) { span.has(at) and not @has(at) }
  claim every at in span.start..(result else span.end) { @has(at) }

  missing = @run_at(span.start)?.end else span.start
  if missing < span.end { missing } else { none }
}

// Whether the set has any of the addresses in `start..end`.
pub fn Addresses.overlaps(self, start: Int, end: Int) -> Bool {
  claim result == any at in start..end { @has(at) }

  run = @runs.get(@runs.partition_point(other => other.end <= start)) else return false
  prove @has(max(run.start, start))
  max(run.start, start) < end
}

// Returns the number of the first of these addresses. The others have the numbers after it.
pub fn Addresses.index_of(self, start: Size, _size: Size) -> Size {
  proved require _size > 0 and every at in start..start + _size { @has(at) }
  claim result + _size <= @size
  claim every at in start..start + _size { @index(at) == result + at - start }
  claim every at: Int {
    if @has(at) and result <= @index(at) < result + _size { start <= at < start + _size }
  }

  run = @run_at(start) else never
  prove not @has(run.end)
  start - run.skipped
}

// Returns a list that has `item_for(address)` at each address's number.
pub fn Addresses.map<T: Plain>(self, item_for: pure fn(Int) -> T) -> List<T> {
  claim result.size == @size
  claim every at: Size {
    if @has(at) { identical(result[@index(at)], item_for(at)) }
  }

  var items = List<T>()
  items.reserve(@size)
  for done, run in @runs {
    invariant items.size == count_before(@runs, done)
    invariant every i in 0..done {
      every at in @runs[i].start..@runs[i].end {
        identical(items.get(at - @runs[i].skipped), item_for(at))
      }
    }

    for address in run.start..run.end { items.push(item_for(address)) }
  }

  items
}
