// Goes back through a plan's steps, and keeps track of the scratch bytes that are live: those that
// the steps passed so far read before they write them.

import sorted { SortedMap }
import ./addresses { Span }
import ./plans { Step, needs_scratch_byte }

// The spans are disjoint, and none is empty.
pub type LiveScratch { by_end: SortedMap<Int, Span> }
  claim @by_end.is_valid()
  claim every entry in @by_end.entries() {
    entry.value.start < entry.value.end and entry.key == entry.value.end
  }
  claim every a in @by_end.entries() {
    every b in @by_end.entries() { a.key >= b.key or a.key <= b.value.start }
  }

spec fn LiveScratch.has(self, at: Int) -> Bool {
  any entry in @by_end.entries() { entry.value.has(at) }
}

pub spec fn LiveScratch.is_before(self, steps: [Step]) -> Bool {
  every at: Int { @has(at) == needs_scratch_byte(steps, at) }
}

pub fn LiveScratch.new() -> LiveScratch {
  claim result.is_before([])

  LiveScratch { by_end: SortedMap() }
}

pub fn LiveScratch.is_empty(self) -> Bool {
  claim result == every at: Int { not @has(at) }

  prove if @by_end.entries().first() is some(entry) { @has(entry.value.start) }
  @by_end.is_empty()
}

// Goes from just after the steps in `start..end` to just before them.
pub fn LiveScratch.go_back_over(edit self, steps: [Step], start: Size, end: Size) {
  proved require start <= end <= steps.size and @is_before(steps[end..])
  proved require every step in steps { step.is_addressable() }
  claim @is_before(steps[start..])

  for index in reverse start..end {
    invariant @is_before(steps[index..])

    match steps[index] {
      :save(t) => @remove(Span { start: t.to, end: t.to + t.size })
      :restore(t) => @add(Span { start: t.from, end: t.from + t.size })
      :direct(_) | :write(_) => {}
    }
  }
}

fn LiveScratch.add(edit self, span: Span) {
  claim every at: Int { @has(at) == ((old self).has(at) or span.has(at)) }

  @remove(span)
  @add_disjoint(span)
}

fn LiveScratch.remove(edit self, span: Span) {
  claim every at: Int { @has(at) == ((old self).has(at) and not span.has(at)) }

  var rest = span
  while @first_overlap(rest) is some(found) {
    decreases max(rest.end - rest.start, 0)
    invariant span.start <= rest.start and rest.end == span.end
    invariant every at: Int {
      @has(at) == ((old self).has(at) and (rest.has(at) or not span.has(at)))
    }

    _ = @by_end.remove(found.end)
    @add_disjoint(Span { start: found.start, end: span.start })
    @add_disjoint(Span { start: span.end, end: found.end })
    rest.start = found.end
  }
}

fn LiveScratch.add_disjoint(edit self, span: Span) {
  proved require every at in span.start..span.end { not @has(at) }
  claim every at: Int { @has(at) == ((old self).has(at) or span.has(at)) }

  prove span.start >= span.end or not @has(span.start)
  prove every entry in @by_end.entries() { @has(entry.value.start) }
  if span.start < span.end { _ = @by_end.put(span.end, span) }
}

fn LiveScratch.first_overlap(self, span: Span) -> Span? {
  claim if result is some(found) {
    found.overlaps(span.start, span.end) and @by_end.get(found.end) == found
  }

  claim every at in span.start..span.end {
    if @has(at) { result is some(found) and found.start <= at }
  }

  var above = @by_end.iter().greater_than(span.start)
  first = (try above.next()).value
  if first.overlaps(span.start, span.end) { first } else { none }
}
