// Goes back through a plan's steps, and keeps track of the scratch bytes that are live: those that
// the steps passed so far read before they write them.

import sorted { SortedMap }
import ./addresses { Span }
import ./plans { Step }

// The spans are disjoint, and none is empty.
pub type LiveScratch { by_end: SortedMap<Int, Span> }

pub fn LiveScratch.new() -> LiveScratch { LiveScratch { by_end: SortedMap() } }

pub fn LiveScratch.is_empty(self) -> Bool { @by_end.is_empty() }

// Goes from just after these steps to just before them.
pub fn LiveScratch.go_back_over(edit self, steps: [Step]) {
  for step in reverse steps {
    match step {
      :save(t) => @remove(Span { start: t.to, end: t.to + t.size })
      :restore(t) => @add(Span { start: t.from, end: t.from + t.size })
      :direct(_) | :write(_) => {}
    }
  }
}

fn LiveScratch.add(edit self, span: Span) {
  @remove(span)
  @add_disjoint(span)
}

fn LiveScratch.remove(edit self, span: Span) {
  while @first_overlap(span) is some(found) {
    _ = @by_end.remove(found.end)
    @add_disjoint(Span { start: found.start, end: span.start })
    @add_disjoint(Span { start: span.end, end: found.end })
  }
}

fn LiveScratch.add_disjoint(edit self, span: Span) {
  if span.start < span.end { _ = @by_end.put(span.end, span) }
}

fn LiveScratch.first_overlap(self, span: Span) -> Span? {
  var above = @by_end.iter().greater_than(span.start)
  first = (try above.next()).value
  if first.overlaps(span.start, span.end) { first } else { none }
}
