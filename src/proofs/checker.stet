// Ties the checker's areas to what the steps mean, and shows what its limit counts.

part of plans

// Where a trace says that the byte at a place came from.
spec fn Tracer.source_at(self, place: Source) -> Source {
  match place {
    :memory(at) if @memory.get(at) is some(origin) => as_source(origin)
    :scratch(at) if @scratch.get(at) is some(origin) => as_source(origin)
    else => place
  }
}

spec fn Area.get(self, at: Int) -> Origin? {
  if @addresses.has(at) { @origins.get(@addresses.index(at)) } else { none }
}

spec fn Area.is_filled(self) -> Bool { @origins.size == @addresses.size }

// The range isn't empty, and the area has an origin for each of its bytes.
spec fn Area.holds(self, start: Size, size: Size) -> Bool {
  @is_filled() and size > 0 and every at in start..start + size { @addresses.has(at) }
}

spec fn Area.is_trace_of(self, steps: [Step]) -> Bool {
  @is_filled() and every at: Int {
    if @get(at) is some(origin) { as_source(origin) == source_of(steps, :memory(at)) }
  }
}

// Whether these addresses include all that the step reads or writes in the memory.
spec fn Step.stays_within(self, in_memory: Addresses) -> Bool {
  @is_addressable() and in_memory.has_all(@read()) and in_memory.has_all(@written())
}

spec fn is_source(moves: [Move], at: Int) -> Bool {
  any move in moves { move is :transfer(t) and t.reads(at) }
}

proof fn sizes_are_bytes_touched(
  steps: [Step],
  moves: [Move],
  in_memory: Addresses,
  in_scratch: Addresses,
) {
  require every at: Int { in_memory.has(at) == is_touched(steps, moves, at) }
  require every at: Int { in_scratch.has(at) == is_scratch_used(steps, at) }
  claim in_memory.size + in_scratch.size == bytes_touched(steps, moves)

  in_memory.size_is_count(at => is_touched(steps, moves, at))
  in_scratch.size_is_count(at => is_scratch_used(steps, at))
}

pub proof fn as_many_are_touched(a: [Step], b: [Step], moves: [Move]) {
  require do_the_same(a, b)
  claim bytes_touched(a, moves) == bytes_touched(b, moves)
}
