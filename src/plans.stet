// A fixed sequence of steps, what it costs, and how it runs.

part checker, meaning, proofs/checker, proofs/plans

import codec
import ./addresses { Addresses, Span, is_in }
import ./moves { Constant, Move, Origin, Transfer, max_address }

// Each step reads all of its source before it writes, as memmove does.
pub type Step =
  | direct(Transfer)   // From memory to memory.
  | save(Transfer)     // From memory to scratch.
  | restore(Transfer)  // From scratch to memory.
  | write(Constant)

// Returns how many bytes the step writes.
pub fn Step.size(self) -> Size {
  spec start = first_written(self)

  claim every at: Int {
    (writes_to(self, at) or saves_to(self, at)) == (start <= at < start + result)
  }

  match self {
    :direct(transfer) | :save(transfer) | :restore(transfer) => transfer.size
    :write(constant) => constant.bytes.size
  }
}

// Returns how large the memory has to be for this step.
fn Step.memory_end(self) -> Int {
  match self {
    :direct(transfer) => max(transfer.from, transfer.to) + transfer.size
    :save(transfer) => transfer.from + transfer.size
    :restore(transfer) => transfer.to + transfer.size
    :write(constant) => constant.to + constant.bytes.size
  }
}

// Returns how large the scratch area has to be for this step.
fn Step.scratch_end(self) -> Int {
  claim every at: Int {
    if uses_scratch(self, at) { at < result }
  }

  claim result == 0 or @size() == 0 or uses_scratch(self, result - 1)

  match self {
    :save(transfer) => transfer.to + transfer.size
    :restore(transfer) => transfer.from + transfer.size
    :direct(_) | :write(_) => 0
  }
}

internal fn Step.fits(self, memory_size: Int, scratch_size: Int) -> Bool {
  @memory_end() <= memory_size and @scratch_end() <= scratch_size
}

// Whether the step fits in areas of the largest Size.
internal fn Step.is_addressable(self) -> Bool { @fits(max_address, max_address) }

// What the step writes in the memory.
internal fn Step.written(self) -> Span {
  proved require @is_addressable()

  match self {
    :direct(t) | :restore(t) => Span { start: t.to, end: t.to + t.size }
    :write(c) => Span { start: c.to, end: c.to + c.bytes.size }
    :save(_) => no_span
  }
}

// What the step reads in the memory.
internal fn Step.read(self) -> Span {
  proved require @is_addressable()

  match self {
    :direct(t) | :save(t) => Span { start: t.from, end: t.from + t.size }
    :restore(_) | :write(_) => no_span
  }
}

// What the step reads or writes in the scratch area.
fn Step.scratch_span(self) -> Span {
  proved require @is_addressable()

  match self {
    :save(t) => Span { start: t.to, end: t.to + t.size }
    :restore(t) => Span { start: t.from, end: t.from + t.size }
    :direct(_) | :write(_) => no_span
  }
}

const no_span = Span { start: 0, end: 0 }

Step is Shown {
  fn text(self) -> Text {
    match self {
      :direct(t) => "copy {range_text(t.from, t.size)} to {range_text(t.to, t.size)}"
      :save(t) => "save {range_text(t.from, t.size)} to scratch {range_text(t.to, t.size)}"
      :restore(t) => "restore scratch {range_text(t.from, t.size)} to {range_text(t.to, t.size)}"
      :write(c) => "write {codec.hex(c.bytes)} to {range_text(c.to, c.bytes.size)}"
    }
  }
}

fn range_text(start: Size, size: Size) -> Text { "{start}..{start + size}" }

// A limit may be more than a Size, since a plan can have more steps than its memory has bytes.
pub type StepCount = Int where it >= 0

// Planning and spreading both refuse in these words.
internal fn too_many_steps_text(limit: StepCount) -> Text {
  "the plan needs more than {limit.with_noun("step", "steps")}"
}

pub type Plan {
  pub readonly steps: List<Step>,
  pub readonly memory_size: Size,
  pub readonly scratch_size: Size,  // What the steps use, which may be less than was offered.
  pub readonly byte_count: Int,     // The bytes that one run writes, to memory and to scratch.
}
  claim every step in @steps { step.fits(@memory_size, @scratch_size) }
  // It asks for no more scratch than some step reaches.
  claim @scratch_size == 0 or any step in @steps { step.scratch_end() == @scratch_size }
  claim @byte_count == bytes_written(@steps)

// The step at this index reaches past the end of the memory or the scratch area.
pub data StepOutOfBounds { index: Size }

StepOutOfBounds is Shown {
  fn text(self) -> Text {
    "step {@index} reaches outside the memory or the scratch area"
  }
}

// A run of the steps would write more bytes than an Int can count.
pub data TooManyBytes {}

TooManyBytes is Shown {
  fn text(self) -> Text { "the steps write more than {Int.max_value()} bytes" }
}

// Makes a plan from steps that were stored or written by hand. It only checks their bounds, and
// then that their bytes can be counted.
pub fn Plan.from_steps(take steps: List<Step>, memory_size: Size, scratch_size: Size) -> Plan
    fails StepOutOfBounds | TooManyBytes {
  spec all_fit = every step in old steps { step.fits(memory_size, scratch_size) }

  claim never panics
  claim terminates
  claim succeeds == (all_fit and bytes_written(steps) <= Int.max_value())
  claim if fails TooManyBytes(_) { all_fit }
  claim if fails StepOutOfBounds(e) {
    e.index < steps.size and not steps[e.index].fits(memory_size, scratch_size)
  }

  claim if succeeds {
    result.steps == old steps and result.memory_size == memory_size
  }

  claim if succeeds { result.scratch_size <= scratch_size }

  if steps.find_where(step => not step.fits(memory_size, scratch_size)) is some(index) {
    fail StepOutOfBounds { index }
  }

  var scratch_used: Size = 0, byte_count = 0
  for step in steps {
    scratch_used = max(scratch_used, step.scratch_end())
    byte_count = byte_count.checked_add(step.size()) else fail TooManyBytes {}
  }

  Plan { steps, memory_size, scratch_size: scratch_used, byte_count }
}

// Which area was too small for a run, and how many bytes it needs.
pub type TooSmall = memory(Size) | scratch(Size)

TooSmall is Shown {
  fn text(self) -> Text {
    match self {
      :memory(size) => "the plan needs {size.with_noun("byte", "bytes")} of memory"
      :scratch(size) => "the plan needs {size.with_noun("byte", "bytes")} of scratch"
    }
  }
}

// Rearranges the memory in place. If either area is too small, it fails before it changes anything.
pub fn Plan.run(self, edit memory: [u8], edit scratch: [u8]) fails TooSmall {
  claim never allocates
  claim never panics
  claim terminates
  claim fails == (memory.size < @memory_size or scratch.size < @scratch_size)
  claim if fails { memory == old memory and scratch == old scratch }
  claim if succeeds {
    every at in 0..memory.size {
      memory[at] == byte_at(source_of(@steps, :memory(at)), old memory, old scratch)
    }
  }

  claim every at in 0..memory.size {
    memory[at] == (old memory)[at] or any step in @steps { writes_to(step, at) }
  }

  claim every at in @scratch_size..scratch.size { scratch[at] == (old scratch)[at] }

  @run_part(0, @steps.size, edit memory, edit scratch)
}

// Takes just the steps whose indexes are in `start..end`, but needs room for the whole plan.
internal fn Plan.run_part(self, start: Size, end: Size, edit memory: [u8], edit scratch: [u8])
    fails TooSmall {
  proved require start <= end <= @steps.size
  claim fails == (memory.size < @memory_size or scratch.size < @scratch_size)
  claim if fails { memory == old memory and scratch == old scratch }
  claim if succeeds {
    is_run_of(@steps[start..end], old memory, old scratch, memory, scratch)
  }

  if memory.size < @memory_size { fail :memory(@memory_size) }
  if scratch.size < @scratch_size { fail :scratch(@scratch_size) }
  for step in @steps[start..end] { step.run(edit memory, edit scratch) }
}

fn Step.run(self, edit memory: [u8], edit scratch: [u8]) {
  proved require @fits(memory.size, scratch.size)
  claim every place: Source {
    byte_at(place, memory, scratch) == byte_at(source_before(self, place), old memory, old scratch)
  }

  claim every at in 0..memory.size { memory[at] == (old memory)[at] or writes_to(self, at) }

  match self {
    :direct(t) => memory.copy_items(t.from, t.to, t.size)
    :save(t) => scratch[t.to..t.to + t.size].copy_from(memory[t.from..t.from + t.size])
    :restore(t) => memory[t.to..t.to + t.size].copy_from(scratch[t.from..t.from + t.size])
    :write(c) => memory[c.to..c.to + c.bytes.size].copy_from(c.bytes)
  }
}
