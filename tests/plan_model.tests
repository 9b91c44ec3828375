// Compares the package with a slow model of SPEC.md that works a byte at a time. The model calls
// none of the package's code, including its checker.

import graph
import random
import remap { Move, Plan, Step, Transfer }
import ./helpers { expect_no_torn_word }
import ./layouts { as_moves, shuffled_fields }

// A value is modeled by a label, which is an old byte's address, or negative for a constant.
fn constant_label(byte: u8) -> Int { -1 - Int(byte) }

// Returns each address that a move writes, with the label that it puts there.
fn labels_of(move: Move) -> List<(Int, Int)> {
  match move {
    :transfer(t) => List.filled_by(t.size, i => (t.to + i, t.from + i))
    :constant(c) => List.filled_by(c.bytes.size, i => (c.to + i, constant_label(c.bytes[i])))
  }
}

// Returns the label that each destination should get, or none if two moves disagree.
fn wanted_labels(moves: [Move]) -> Map<Int, Int>? {
  var wanted = Map<Int, Int>()
  for move in moves {
    for (address, label) in labels_of(move) {
      if wanted.get_or_insert(address, label) != label { return none }
    }
  }

  wanted
}

fn is_outside(move: Move, size: Size) -> Bool {
  match move {
    :transfer(t) => t.from + t.size > size or t.to + t.size > size
    :constant(c) => c.to + c.bytes.size > size
  }
}

fn expect_true_conflict(moves: [Move], size: Size, scratch_size: Size, max_steps: Size) {
  _ = remap.plan(moves, size, scratch_size, max_steps) catch :conflict(conflict) {
    first = Map.of_pairs(labels_of(moves[conflict.first]))
    second = Map.of_pairs(labels_of(moves[conflict.second]))
    expect conflict.first < conflict.second
    expect first.has(conflict.address) and second.has(conflict.address)
    expect first.get(conflict.address) != second.get(conflict.address)
    return
  }

  panic("conflicting moves were accepted")
}

// Counts the cycles of two or more bytes in which no byte is also wanted elsewhere.
fn closed_cycle_count(wanted: Map<Int, Int>) -> Int {
  var demand = Map<Int, Int>()
  for _, label in wanted { demand.increment(label) }

  // Each cycle is counted at its lowest address.
  wanted.count((start, source) => {
    var at = source
    for _ in 0..wanted.size {
      if at < start or demand.get(at) != 1 { return false }
      if at == start { return source != start }
      at = wanted.get(at) else return false
    }

    false
  })
}

// Whether an unfinished byte could be written now without losing a value that's still needed.
fn can_copy_directly(memory: [Int], wanted: Map<Int, Int>) -> Bool {
  var copies = List.filled(memory.size, 0), is_needed = List.filled(memory.size, false)
  for label in memory {
    if label >= 0 { copies[label] += 1 }
  }

  for address, label in wanted {
    if label >= 0 and memory[address] != label { is_needed[label] = true }
  }

  wanted.any((address, label) => {
    held = memory[address]
    held != label and (not is_needed[held] or copies[held] > 1)
  })
}

fn expect_snapshot_result(plan: Plan, wanted: Map<Int, Int>, size: Size) {
  snapshot = List.filled_by(size, address => u8(address + 10))
  var expected = copy snapshot
  for address, label in wanted {
    expected[address] = if label < 0 { u8(-1 - label) } else { snapshot[label] }
  }

  var memory = copy snapshot, scratch = List.filled(plan.scratch_size, u8(255))
  plan.run(edit memory, edit scratch)
  expect memory == expected
}

// Follows the steps on labels, and expects each to keep the rules.
fn expect_sound_steps(plan: Plan, wanted: Map<Int, Int>, size: Size) {
  var memory = List.filled_by(size, address => address), written = 0
  var scratch = List<Int?>.filled(plan.scratch_size, none)
  for step in plan.steps {
    (to, labels) = match step {
      :direct(t) => (t.to, copy memory[t.from..t.from + t.size])
      :write(c) => (c.to, c.bytes.map(constant_label))
      :restore(t) =>
        (t.to, List.filled_by(t.size, i => scratch[t.from + i].take() else panic("unsaved")))
      :save(t) => {
        expect t.size > 0 and not can_copy_directly(memory, wanted)
        for i in 0..t.size { scratch[t.to + i] = memory[t.from + i] }
        written += t.size
        continue
      }
    }

    expect not labels.is_empty()
    written += labels.size

    // Only destinations are written, and each just once, with its final value.
    for offset, label in labels {
      expect wanted.get(to + offset) == label and memory[to + offset] != label
      memory[to + offset] = label
    }
  }

  expect plan.byte_count == written
  expect scratch.all(byte => byte is none)  // Nothing was saved in vain.
}

fn expect_nothing_left_to_join(plan: Plan) {
  for i in 1..plan.steps.size {
    (a, b) = match (plan.steps[i - 1], plan.steps[i]) {
      (:direct(a), :direct(b)) if not (a.to - b.size < b.from < a.to + a.size) => (a, b)
      (:restore(a), :restore(b)) => (a, b)
      (:write(a), :write(b)) => {
        expect a.to + a.bytes.size != b.to and b.to + b.bytes.size != a.to
        continue
      }
      else => continue
    }

    expect (a.from + a.size, a.to + a.size) != (b.from, b.to)
    expect (b.from + b.size, b.to + b.size) != (a.from, a.to)
  }
}

// A range may only be split if it waits for a chain of others that leads back to it.
fn expect_splits_only_on_circles(plan: Plan, wanted: Map<Int, Int>, size: Size) {
  // A range is a longest stretch of bytes that travel together, and is named by its first address.
  var range_of = Map<Int, Int>()
  for to in 0..size {
    from = wanted.get(to) else continue
    if from < 0 or from == to { continue }
    continues = from > 0 and wanted.get(to - 1) == from - 1
    range_of[to] = if continues { range_of.get(to - 1) else panic("no range") } else { to }
  }

  var reads = List.filled(size, Set<Int>())
  for to, range in range_of {
    from = wanted.get(to) else panic("no source")
    if range_of.get(from) is some(other) and other != range { _ = reads[range].add(other) }
  }

  for step in plan.steps {
    (:direct(t) | :restore(t)) = step else continue
    for (inside, outside) in [(t.to, t.to - 1), (t.to + t.size - 1, t.to + t.size)] {
      range = range_of.get(inside) else panic("a stray write")
      if range_of.get(outside) == range {
        expect graph.reachable(reads[range].keys(), other => reads[other].keys()).has(range)
      }
    }
  }
}

// A limit that the plan just meets gives the same plan, and a lower one is refused.
fn expect_exact_limit(plan: Plan, moves: [Move], scratch_size: Size) {
  (size, count) = (plan.memory_size, plan.steps.size)
  expect remap.plan(moves, size, scratch_size, count).steps == plan.steps
  if count == 0 { return }
  for limit in [count / 2, count - 1] {
    expect remap.plan(moves, size, scratch_size, limit) fails remap.Refusal.too_many_steps(limit)
  }
}

fn expect_agreement(moves: [Move], size: Size, scratch_size: Size) {
  if moves.find_where(move => is_outside(move, size)) is some(index) {
    expect remap.plan(moves, size, scratch_size) fails remap.Refusal.out_of_bounds(index)
    expect remap.plan(moves, size, scratch_size, 0) fails remap.Refusal.out_of_bounds(index)
    return
  }

  wanted = wanted_labels(moves) else {
    for max_steps in [0, 3 * size] { expect_true_conflict(moves, size, scratch_size, max_steps) }
    return
  }

  cycles = closed_cycle_count(wanted)
  if cycles > 0 and scratch_size == 0 {
    expect remap.plan(moves, size, scratch_size) fails :needs_scratch
    return
  }

  plan = remap.plan(moves, size, scratch_size)
  expect_snapshot_result(plan, wanted, size)
  expect_sound_steps(plan, wanted, size)
  expect_nothing_left_to_join(plan)
  expect_splits_only_on_circles(plan, wanted, size)
  expect_exact_limit(plan, moves, scratch_size)
  expect plan.scratch_size <= scratch_size and (plan.scratch_size > 0) == (cycles > 0)
  expect remap.plan(moves.reversed(), size, scratch_size).steps == plan.steps
  plan.check(moves)

  // With one byte of scratch, each byte that changes is written once, and each cycle costs one
  // more.
  if scratch_size == 1 {
    expect plan.byte_count == wanted.count((address, label) => address != label) + cycles
  }
}

test "every way to fill five bytes agrees with the model" {
  set_time_limit(120s)

  // Each byte is copied from one of the five, or is a constant, or is left out.
  for code in 0..7.pow(5) {
    var moves = List<Move>()
    for to in 0..5 {
      choice = code / 7.pow(to) % 7
      if choice < 5 { moves.push(Move.range(choice, to, 1)) }
      if choice == 5 { moves.push(Move.bytes(to, [u8(to)])) }
    }

    for scratch_size in 0..=2 { expect_agreement(moves, 5, scratch_size) }
  }
}

type Small = Int where 0 <= it <= 8
type SmallMove = range(Small, Small, Small) | bytes(Small, Bool, Bool)

test "moves that may collide agree with the model" (drawn: List<SmallMove>, scratch_size: Small) {
  moves = drawn.map(move => match move {
    :range(from, to, size) => Move.range(from, to, size)
    :bytes(to, a, b) => Move.bytes(to, [u8(Int(a)), u8(Int(b))])
  })

  // Every move fits in 16 bytes, and fewer fit in each smaller memory.
  for size in 0..=16 {
    for count in 0..=min(moves.size, 4) { expect_agreement(moves[..count], size, scratch_size) }
    expect_agreement(moves, size, scratch_size)
  }
}

// Cuts a memory into fields and shuffles them. Then about `noise` in ten of the fields are changed
// to be left out, to be constants, or to come from anywhere.
fn random_layout(edit rng: random.Rng, size: Size, noise: Int, longest: Int) -> List<Move> {
  var sizes = List<Int>(), left = size
  while left > 0 {
    field_size = 1 + rng.below(min(longest, left))
    sizes.push(field_size)
    left -= field_size
  }

  var moves = List<Move>()
  for t in shuffled_fields(edit rng, sizes) {
    if rng.below(10) >= noise {
      moves.push(:transfer(t))
    } else {
      match rng.below(5) {
        0 => {}
        1 => moves.push(Move.bytes(t.to, List.filled_by(t.size, i => u8(i % 10))))
        else => moves.push(Move.range(rng.below(size - t.size + 1), t.to, t.size))
      }
    }
  }

  moves
}

test "shuffled layouts agree with the model" {
  set_time_limit(120s)
  var rng = random.new(1)
  for round in 0..4000 {
    size = 1 + rng.below(64)
    noise = [0, 1, 3, 10][round % 4]
    longest = 1 + rng.below(size)
    moves = random_layout(edit rng, size, noise, longest)
    for scratch_size in [0, 1, 2 + rng.below(6), 64] { expect_agreement(moves, size, scratch_size) }
  }
}

test "a layout with one more move, which may collide or not fit, agrees with the model" {
  var rng = random.new(3)
  for _ in 0..2000 {
    size = 1 + rng.below(64)
    var moves = random_layout(edit rng, size, noise: 5, longest: 8)
    others = random_layout(edit rng, size + rng.below(3), noise: 5, longest: 8)
    moves.push(rng.choice(others) else continue)
    rng.shuffle(edit moves)
    expect_agreement(moves, size, 4)
  }
}

fn scaled(t: Transfer, factor: Size) -> Transfer {
  Transfer { from: t.from * factor, to: t.to * factor, size: t.size * factor }
}

test "a layout that's scaled up to the largest memory takes the same steps" {
  var rng = random.new(4)
  factor = 1 << 50
  for round in 0..500 {
    transfers = random_layout(edit rng, 64, noise: round % 11, longest: 1 + rng.below(64))
      .filter_map(move => if move is :transfer(t) { t } else { none })
    scratch_size = 1 + rng.below(8)
    small = remap.plan(as_moves(transfers), 64, scratch_size)
    moves = transfers.map(t => Move.transfer(scaled(t, factor)))
    expected = small.steps.map(step => match step {
      :direct(t) => Step.direct(scaled(t, factor))
      :save(t) => Step.save(scaled(t, factor))
      :restore(t) => Step.restore(scaled(t, factor))
      :write(_) => panic("there are no constants")
    })

    expect remap.plan(moves, 64 * factor, scratch_size * factor).steps == expected
  }
}

fn in_words(move: Move, word_size: Size) -> Move {
  match move {
    :transfer(t) => :transfer(scaled(t, word_size))
    :constant(c) =>
      Move.bytes(c.to * word_size, c.bytes.flat_map(byte => List.filled(word_size, byte)))
  }
}

fn takes_whole_words(step: Step, word_size: Size) -> Bool {
  match step {
    :direct(t) | :save(t) | :restore(t) => [t.from, t.to, t.size].all(n => n % word_size == 0)
    :write(c) => c.to % word_size == 0 and c.bytes.size % word_size == 0
  }
}

test "moves of whole words, with whole words of scratch, never tear a word" {
  set_time_limit(120s)
  var rng = random.new(5)
  word_size: Size = each(2, 3, 4, 8)
  for round in 0..1500 {
    words = 1 + rng.below(64)
    size = words * word_size
    moves = random_layout(edit rng, words, noise: round % 11, longest: 1 + rng.below(words))
      .map(move => in_words(move, word_size))
    plan = remap.plan(moves, size, word_size * (1 + rng.below(8)))
    expect plan.steps.all(step => takes_whole_words(step, word_size))

    before = List.filled_by(size, _ => u8(rng.below(256)))
    var after = copy before, scratch = [u8(0); 64]
    plan.run(edit after, edit scratch)
    overhead = rng.below(4)
    budget = overhead + word_size + rng.below(30)
    spread = remap.spread(plan, budget, overhead, word_size: word_size)
    expect_no_torn_word(spread, word_size, before, after)
  }
}

// These are too large for the model's searches for cycles, so those are left out.
test "large layouts give the same bytes as a snapshot, and use scratch as a last resort" {
  set_time_limit(120s)
  var rng = random.new(2)
  size = 200_000
  snapshot = List.filled_by(size, _ => u8(rng.below(256)))
  moves = random_layout(edit rng, size, each(0, 1, 10), longest: each(16, 5000))
  var expected = copy snapshot
  for move in moves {
    match move {
      :transfer(t) => for i in 0..t.size { expected[t.to + i] = snapshot[t.from + i] }
      :constant(c) => for i, byte in c.bytes { expected[c.to + i] = byte }
    }
  }

  plan = remap.plan(moves, size, 32)
  var memory = copy snapshot, scratch = [u8(0); 32]
  plan.run(edit memory, edit scratch)
  expect memory == expected
  plan.check(moves)
  expect_sound_steps(plan, wanted_labels(moves) else panic("a layout has no conflict"), size)
}
