// What the first pieces of a step do, before its other bytes have been given up.

part of cutting

// How many bytes the step gives up before the one that it writes to this address.
spec fn rank(step: Step, at: Int) -> Int {
  if step is :direct(t) and t.to > t.from {
    t.to + t.size - 1 - at
  } else {
    at - plans.first_written(step)
  }
}

spec fn source_before_part(step: Step, taken: Int, place: Source) -> Source {
  match place {
    :memory(at) | :scratch(at) if rank(step, at) < taken => source_before(step, place)
    else => place
  }
}

// The pieces do the same as the earlier steps, and then `taken` bytes of this one.
spec fn do_part_of(pieces: [Step], earlier: [Step], step: Step, taken: Int) -> Bool {
  bytes_written(pieces) == bytes_written(earlier) + taken
    and (every place: Source {
      source_of(pieces, place) == source_of(earlier, source_before_part(step, taken, place))
    })
    and every at: Int {
      is_written(pieces, at)
        == (is_written(earlier, at) or (writes_to(step, at) and rank(step, at) < taken))
    }
}
