// Compares the package with a slow model of SPEC.md that works a byte at a time. The model calls
// none of the package's code, including its checker.

import graph
import random
import remap { Move, Plan, Step }

// A value is modeled by a label, which is an old byte's address, or negative for a constant.
fn constant_label(byte: u8) -> Int { -1 - Int(byte) }

// Returns the label that each destination should get, or none if two moves disagree.
fn wanted_labels(moves: [Move]) -> Map<Int, Int>? {
  var wanted = Map<Int, Int>()
  for move in moves {
    pairs = match move {
      :transfer(t) => List.filled_by(t.size, i => (t.to + i, t.from + i))
      :constant(c) => List.filled_by(c.bytes.size, i => (c.to + i, constant_label(c.bytes[i])))
    }

    for (address, label) in pairs {
      if wanted.get_or_insert(address, label) != label { return none }
    }
  }

  wanted
}

// Counts the cycles of two or more bytes in which no byte is also wanted elsewhere.
fn closed_cycle_count(wanted: Map<Int, Int>) -> Int {
  var demand = Map<Int, Int>()
  for _, label in wanted { demand.increment(label) }

  // Each cycle is counted at its lowest address.
  wanted.count((start, source) => {
    var at = source
    for _ in 0..wanted.size {
      if at < start or demand.get(at) != 1 { return false }
      if at == start { return source != start }
      at = wanted.get(at) else return false
    }

    false
  })
}

// Whether an unfinished byte could be written now without losing a value that's still needed.
fn can_copy_directly(memory: [Int], wanted: Map<Int, Int>) -> Bool {
  wanted.any((address, label) => {
    held = memory[address]
    is_needed = wanted.any((other, needed) => needed == held and memory[other] != needed)
    held != label and (not is_needed or memory.count(each => each == held) > 1)
  })
}

fn expect_snapshot_result(plan: Plan, wanted: Map<Int, Int>, size: Size) {
  snapshot = List.filled_by(size, address => u8(address + 10))
  var expected = copy snapshot
  for address, label in wanted {
    expected[address] = if label < 0 { u8(-1 - label) } else { snapshot[label] }
  }

  var memory = copy snapshot, scratch = List.filled(plan.scratch_size, u8(255))
  plan.run(edit memory, edit scratch)
  expect memory == expected
}

// Follows the steps on labels, and expects each to keep the rules.
fn expect_sound_steps(plan: Plan, wanted: Map<Int, Int>, size: Size) {
  var memory = List.filled_by(size, address => address), written = 0
  var scratch = List<Int?>.filled(plan.scratch_size, none)
  for step in plan.steps {
    (to, labels) = match step {
      :direct(t) => (t.to, copy memory[t.from..t.from + t.size])
      :write(c) => (c.to, c.bytes.map(constant_label))
      :restore(t) =>
        (t.to, List.filled_by(t.size, i => scratch[t.from + i].take() else panic("unsaved")))
      :save(t) => {
        expect t.size > 0 and not can_copy_directly(memory, wanted)
        for i in 0..t.size { scratch[t.to + i] = memory[t.from + i] }
        written += t.size
        continue
      }
    }

    expect not labels.is_empty()
    written += labels.size

    // Only destinations are written, and each just once, with its final value.
    for offset, label in labels {
      expect wanted.get(to + offset) == label and memory[to + offset] != label
      memory[to + offset] = label
    }
  }

  expect plan.byte_count == written
  expect scratch.all(byte => byte is none)  // Nothing was saved in vain.
}

fn expect_nothing_left_to_join(plan: Plan) {
  for i in 1..plan.steps.size {
    (a, b) = match (plan.steps[i - 1], plan.steps[i]) {
      (:direct(a), :direct(b)) if not (a.to - b.size < b.from < a.to + a.size) => (a, b)
      (:restore(a), :restore(b)) => (a, b)
      (:write(a), :write(b)) => {
        expect a.to + a.bytes.size != b.to and b.to + b.bytes.size != a.to
        continue
      }
      else => continue
    }

    expect (a.from + a.size, a.to + a.size) != (b.from, b.to)
    expect (b.from + b.size, b.to + b.size) != (a.from, a.to)
  }
}

// A range may only be split if it waits for a chain of others that leads back to it.
fn expect_splits_only_on_cycles(plan: Plan, wanted: Map<Int, Int>, size: Size) {
  // A range is a longest run of bytes that travel together, and is named by its first address.
  var range_of = Map<Int, Int>()
  for to in 0..size {
    from = wanted.get(to) else continue
    if from < 0 or from == to { continue }
    continues = from > 0 and wanted.get(to - 1) == from - 1
    range_of[to] = if continues { range_of.get(to - 1) else panic("no range") } else { to }
  }

  var reads = List.filled(size, Set<Int>())
  for to, range in range_of {
    from = wanted.get(to) else panic("no source")
    if range_of.get(from) is some(other) and other != range { _ = reads[range].add(other) }
  }

  for step in plan.steps {
    (:direct(t) | :restore(t)) = step else continue
    for (inside, outside) in [(t.to, t.to - 1), (t.to + t.size - 1, t.to + t.size)] {
      range = range_of.get(inside) else panic("a stray write")
      if range_of.get(outside) == range {
        expect graph.reachable(reads[range].keys(), other => reads[other].keys()).has(range)
      }
    }
  }
}

fn expect_agreement(moves: [Move], size: Size, scratch_size: Size) {
  wanted = wanted_labels(moves) else {
    expect remap.plan(moves, size, scratch_size) fails :conflict(_)
    return
  }

  cycles = closed_cycle_count(wanted)
  if cycles > 0 and scratch_size == 0 {
    expect remap.plan(moves, size, scratch_size) fails :needs_scratch
    return
  }

  plan = remap.plan(moves, size, scratch_size)
  expect_snapshot_result(plan, wanted, size)
  expect_sound_steps(plan, wanted, size)
  expect_nothing_left_to_join(plan)
  expect_splits_only_on_cycles(plan, wanted, size)
  expect plan.scratch_size <= scratch_size and (plan.scratch_size > 0) == (cycles > 0)
  expect remap.plan(moves.reversed(), size, scratch_size).steps == plan.steps
  plan.check(moves)

  // With one byte of scratch, each byte that changes is written once, and each cycle costs one
  // more.
  if scratch_size == 1 {
    expect plan.byte_count == wanted.count((address, label) => address != label) + cycles
  }
}

test "every way to fill five bytes agrees with the model" {
  set_time_limit(120s)

  // Each byte is copied from one of the five, or is a constant, or is left out.
  for code in 0..7.pow(5) {
    var moves = List<Move>()
    for to in 0..5 {
      choice = code / 7.pow(to) % 7
      if choice < 5 { moves.push(Move.range(choice, to, 1)) }
      if choice == 5 { moves.push(Move.bytes(to, [u8(to)])) }
    }

    for scratch_size in 0..=2 { expect_agreement(moves, 5, scratch_size) }
  }
}

type Small = Int where 0 <= it <= 8
type Request = range(Small, Small, Small) | bytes(Small, Bool, Bool)

test "moves that may collide agree with the model" (requests: List<Request>, scratch_size: Small) {
  moves = requests.map(request => match request {
    :range(from, to, size) => Move.range(from, to, size)
    :bytes(to, a, b) => Move.bytes(to, [u8(Int(a)), u8(Int(b))])
  })

  for count in 0..=min(moves.size, 4) { expect_agreement(moves[..count], 16, scratch_size) }
  expect_agreement(moves, 16, scratch_size)
}

// Cuts a memory into fields and shuffles them. Then about `noise` in ten of the fields are changed
// to be left out, to be constants, or to come from anywhere.
fn random_layout(edit rng: random.Rng, size: Size, noise: Int, longest: Int) -> List<Move> {
  var fields = List<(Int, Int)>(), from = 0
  while from < size {
    field_size = 1 + rng.below(min(longest, size - from))
    fields.push((from, field_size))
    from += field_size
  }

  rng.shuffle(edit fields)
  var moves = List<Move>(), to = 0
  for (source, field_size) in fields {
    if rng.below(10) >= noise {
      moves.push(Move.range(source, to, field_size))
    } else {
      match rng.below(5) {
        0 => {}
        1 => moves.push(Move.bytes(to, List.filled_by(field_size, i => u8(i % 10))))
        else => moves.push(Move.range(rng.below(size - field_size + 1), to, field_size))
      }
    }

    to += field_size
  }

  moves
}

test "shuffled layouts agree with the model" {
  set_time_limit(120s)
  var rng = random.new(1)
  for round in 0..4000 {
    size = 1 + rng.below(64)
    noise = [0, 1, 3, 10][round % 4]
    longest = 1 + rng.below(size)
    moves = random_layout(edit rng, size, noise, longest)
    for scratch_size in [0, 1, 2 + rng.below(6), 64] { expect_agreement(moves, size, scratch_size) }
  }
}

// These are too large for the model's steps, so they're compared with a snapshot directly.
test "large layouts give the same bytes as a snapshot" {
  set_time_limit(120s)
  var rng = random.new(2)
  size = 200_000
  snapshot = List.filled_by(size, _ => u8(rng.below(256)))
  moves = random_layout(edit rng, size, each(0, 1, 10), longest: each(16, 5000))
  var expected = copy snapshot
  for move in moves {
    match move {
      :transfer(t) => for i in 0..t.size { expected[t.to + i] = snapshot[t.from + i] }
      :constant(c) => for i, byte in c.bytes { expected[c.to + i] = byte }
    }
  }

  plan = remap.plan(moves, size, 32)
  var memory = copy snapshot, scratch = [u8(0); 32]
  plan.run(edit memory, edit scratch)
  expect memory == expected
  plan.check(moves)
}
