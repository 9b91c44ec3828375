// Goes back through a plan's steps, and keeps track of the scratch bytes that are live: those that
// the steps passed so far read before they write them.

import ./addresses { Span }
import ./plans { Step, needs_scratch_byte }
import ./range_map { Range, RangeMap }

pub type LiveScratch { ranges: RangeMap<()> }

spec fn LiveScratch.has(self, at: Int) -> Bool { @ranges.has(at) }

pub spec fn LiveScratch.is_before(self, steps: [Step]) -> Bool {
  every at: Int { @has(at) == needs_scratch_byte(steps, at) }
}

pub fn LiveScratch.new() -> LiveScratch {
  claim result.is_before([])

  LiveScratch { ranges: RangeMap() }
}

pub fn LiveScratch.is_empty(self) -> Bool {
  claim result == every at: Int { not @has(at) }

  @ranges.is_empty()
}

// Goes from just after the steps in `start..end` to just before them.
pub fn LiveScratch.go_back_over(edit self, steps: [Step], start: Size, end: Size) {
  proved require start <= end <= steps.size and @is_before(steps[end..])
  proved require every step in steps { step.is_addressable() }
  claim @is_before(steps[start..])

  for index in reverse start..end {
    invariant @is_before(steps[index..])

    match steps[index] {
      :save(t) => @remove(Span { start: t.to, end: t.to + t.size })
      :restore(t) => @add(Span { start: t.from, end: t.from + t.size })
      :direct(_) | :write(_) => {}
    }
  }
}

fn LiveScratch.add(edit self, span: Span) {
  claim every at: Int { @has(at) == ((old self).has(at) or span.has(at)) }

  @remove(span)
  @add_disjoint(span)
}

fn LiveScratch.remove(edit self, span: Span) {
  claim every at: Int { @has(at) == ((old self).has(at) and not span.has(at)) }

  var rest = span
  while rest.start < rest.end
      and @ranges.first_from(rest.start) is some(found)
      and found.start < rest.end {
    decreases max(rest.end - rest.start, 0)
    invariant span.start <= rest.start and rest.end == span.end
    invariant every at: Int {
      @has(at) == ((old self).has(at) and (rest.has(at) or not span.has(at)))
    }

    _ = @ranges.remove(found.end)
    @add_disjoint(Span { start: found.start, end: span.start })
    @add_disjoint(Span { start: span.end, end: found.end })
    rest.start = found.end
  }
}

fn LiveScratch.add_disjoint(edit self, span: Span) {
  proved require every at in span.start..span.end { not @has(at) }
  claim every at: Int { @has(at) == ((old self).has(at) or span.has(at)) }

  if span.start < span.end {
    @ranges.add(Range { start: span.start, end: span.end, value: () })
  }
}
