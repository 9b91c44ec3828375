// Why a plan can be run in parts, and what a later part needs of the scratch.

part of plans

pub proof fn source_of_parts(first: [Step], second: [Step], place: Source) {
  claim source_of(first + second, place) == source_of(first, source_of(second, place))

  if second.last() is some(last) {
    source_of_parts(first, second[..second.size - 1], source_before(last, place))
  }
}

// An old scratch byte only gets anywhere else if the steps need it.
proof fn scratch_source_is_needed(steps: [Step], place: Source) {
  claim if source_of(steps, place) is :scratch(at) {
    needs_scratch_byte(steps, at)
      or (place == :scratch(at) and every step in steps { not saves_to(step, at) })
  }

  if steps.last() is some(last) {
    scratch_source_is_needed(steps[..steps.size - 1], source_before(last, place))
  }
}

// Running the steps on these areas would leave `wanted` in the memory.
pub spec fn will_leave(steps: [Step], memory: [u8], scratch: [u8], wanted: [u8]) -> Bool {
  every at, byte in wanted {
    byte_at(source_of(steps, :memory(at)), memory, scratch) == byte
  }
}

pub proof fn rest_will_leave(
  first: [Step],
  rest: [Step],
  old_memory: [u8],
  old_scratch: [u8],
  memory: [u8],
  scratch: [u8],
  wanted: [u8],
) {
  require will_leave(first + rest, old_memory, old_scratch, wanted)
  require is_run_of(first, old_memory, old_scratch, memory, scratch)
  claim will_leave(rest, memory, scratch, wanted)

  prove every at, byte in wanted {
    byte_at(source_of(rest, :memory(at)), memory, scratch) == byte
  } by {
    source_of_parts(first, rest, :memory(at))
  }
}

pub proof fn any_scratch_will_do(
  steps: [Step],
  memory: [u8],
  scratch: [u8],
  other: [u8],
  wanted: [u8],
) {
  require will_leave(steps, memory, scratch, wanted), not needs_old_scratch(steps)
  claim will_leave(steps, memory, other, wanted)

  prove every at, byte in wanted {
    byte_at(source_of(steps, :memory(at)), memory, other) == byte
  } by {
    scratch_source_is_needed(steps, :memory(at))
  }
}
