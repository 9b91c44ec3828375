// Compares spreading with a slow model that works a byte at a time, and calls none of the package's
// code. The plans are handwritten, so their steps may do anything that's in bounds.

import cores
import random
import remap { Accesses, Constant, Move, Plan, Run, Spread, Step, Transfer }
import ./helpers { expect_no_torn_word }
import ./layouts { as_moves, rotation, shuffled_fields }

const memory_size = 24
const scratch_size = 10

// Returns a step for each byte, in the order in which they're given up.
fn single_bytes(step: Step) -> List<Step> {
  match step {
    :direct(t) => {
      lowest_first = one_by_one(t).map(byte => Step.direct(byte))
      if t.to > t.from { lowest_first.reversed() } else { lowest_first }
    }
    :save(t) => one_by_one(t).map(byte => Step.save(byte))
    :restore(t) => one_by_one(t).map(byte => Step.restore(byte))
    :write(c) =>
      List.filled_by(c.bytes.size, i => Step.write(Constant { to: c.to + i, bytes: [c.bytes[i]] }))
  }
}

fn one_by_one(t: Transfer) -> List<Transfer> {
  List.filled_by(t.size, i => Transfer { from: t.from + i, to: t.to + i, size: 1 })
}

// Returns the number of the word that a step of one byte counts as being in.
fn word_of(byte: Step, word_size: Int) -> Int {
  match byte {
    :direct(t) | :restore(t) => t.to / word_size
    :save(t) => t.from / word_size
    :write(c) => c.to / word_size
  }
}

// Returns a step for each word's bytes, in the order in which they're given up.
fn single_words(step: Step, word_size: Int) -> List<Step> {
  single_bytes(step).chunks_by(byte => word_of(byte, word_size)).map(bytes => {
    var word = copy bytes[0]
    for byte in bytes[1..] { word = joined(word, byte) }
    word
  })
}

fn joined(piece: Step, next: Step) -> Step {
  match (piece, next) {
    (:direct(a), :direct(b)) => :direct(together(a, b))
    (:save(a), :save(b)) => :save(together(a, b))
    (:restore(a), :restore(b)) => :restore(together(a, b))
    (:write(a), :write(b)) => :write(Constant { to: a.to, bytes: a.bytes + b.bytes })
    else => panic("both are from the same step")
  }
}

fn together(a: Transfer, b: Transfer) -> Transfer {
  Transfer { from: min(a.from, b.from), to: min(a.to, b.to), size: a.size + b.size }
}

fn size_of(step: Step) -> Size { single_bytes(step).size }

data ModelTick { steps: List<Step>, cost: Int }

// Each word joins the piece before it, or else starts a piece, or else starts a tick.
fn model_ticks(steps: [Step], budget: Int, overhead: Int, word_size: Int = 1) -> List<ModelTick> {
  var ticks = List<ModelTick>()
  for step in steps {
    for index, word in single_words(step, word_size) {
      size = size_of(word)
      price = if index == 0 { overhead + size } else { size }
      if edit ticks.last() is some(tick) and tick.cost + price <= budget {
        piece = if index > 0 and tick.steps.pop() is some(last) { joined(last, word) } else { word }

        tick.steps.push(piece)
        tick.cost += price
      } else {
        ticks.push(ModelTick { steps: [word], cost: overhead + size })
      }
    }
  }

  ticks
}

// The most bytes that have to go in one tick, which is at least 1.
fn widest_word(steps: [Step], word_size: Int) -> Size {
  steps.flat_map(step => single_words(step, word_size)).map(size_of).max() else 1
}

fn reads_scratch_before_writing(ticks: [ModelTick]) -> Bool {
  var written = Set<Int>()
  for byte in ticks.flat_map(tick => tick.steps.flat_map(single_bytes)) {
    if byte is :save(t) { written.add(t.to) }
    if byte is :restore(t) and not written.has(t.from) { return true }
  }

  false
}

// A tick reads or writes one byte of the memory.
data Touch { tick: Size, address: Int, is_write: Bool }

fn touches_in(ticks: [ModelTick]) -> List<Touch> {
  var touches = List<Touch>()
  for tick in 0..ticks.size {
    for byte in ticks[tick].steps.flat_map(single_bytes) {
      if byte is :direct(t) | :save(t) {
        touches.push(Touch { tick, address: t.from, is_write: false })
      }

      if byte is :direct(t) | :restore(t) {
        touches.push(Touch { tick, address: t.to, is_write: true })
      }

      if byte is :write(c) { touches.push(Touch { tick, address: c.to, is_write: true }) }
    }
  }

  touches
}

fn model_accesses(touches: [Touch], start: Int, end: Int) -> Accesses {
  inside = touches.filter(touch => start <= touch.address < end)
  Accesses {
    first_write: inside.first_where(touch => touch.is_write)?.tick,
    last_write: inside.last_where(touch => touch.is_write)?.tick,
    last_read: inside.last_where(touch => not touch.is_write)?.tick,
  }
}

fn random_step(edit rng: random.Rng, memory_end: Size = memory_size) -> Step {
  size = rng.below([3, scratch_size + 1][rng.below(2)])
  from = rng.below(memory_end - size + 1)
  to = rng.below(memory_end - size + 1)
  in_scratch = rng.below(scratch_size - size + 1)
  match rng.below(6) {
    0 | 1 => :direct(Transfer { from, to, size })
    2 | 3 => :save(Transfer { from, to: in_scratch, size })
    4 => :restore(Transfer { from: in_scratch, to, size })
    else => :write(Constant { to, bytes: random_bytes(edit rng, size) })
  }
}

fn random_bytes(edit rng: random.Rng, size: Size) -> List<u8> {
  List.filled_by(size, _ => u8(rng.below(256)))
}

data Sample {
  plan: Plan,
  budget: Int,
  overhead: Int,
  word_size: Int,
  spread: Spread,
  model: List<ModelTick>,
}

// Half of them have words of one byte.
fn samples(seed: u64) -> List<Sample> {
  var rng = random.new(seed)
  List.filled_by(60, index => {
    steps = List.filled_by(rng.below(12), _ => random_step(edit rng))
    plan = Plan.from_steps(steps, memory_size, scratch_size)
    overhead = rng.below(4)
    word_size = if index % 2 == 0 { 1 } else { 2 + rng.below([3, 30][rng.below(2)]) }
    budget = overhead + widest_word(steps, word_size) + rng.below([4, 30][rng.below(2)])
    spread = remap.spread(plan, budget, overhead, word_size: word_size)
    model = model_ticks(steps, budget, overhead, word_size)
    Sample { plan, budget, overhead, word_size, spread, model }
  })
}

test "the ticks have the model's steps and costs" (seed: u64) {
  for Sample { spread, model, .. } in samples(seed) {
    expect spread.ticks.size == model.size
    expect spread.plan.steps == model.flat_map(tick => tick.steps)
    for number, tick in model {
      expect spread.steps_in(number) == tick.steps and spread.ticks[number].cost == tick.cost
    }
  }
}

test "the scratch must be kept just if later ticks read what's in it" (seed: u64) {
  for Sample { spread, model, .. } in samples(seed) {
    for number, tick in spread.ticks {
      expect tick.must_keep_scratch == reads_scratch_before_writing(model[number + 1..])
    }
  }
}

test "each range has the model's accesses" (seed: u64) {
  var rng = random.new(seed)
  for Sample { spread, model, .. } in samples(seed) {
    touches = touches_in(model)
    for start in -1..=memory_size {
      end = start - 1 + rng.below(8)
      expect spread.accesses(start, end) == model_accesses(touches, start, end)
    }
  }
}

// The index works in blocks of 4,096 steps, which the small samples never fill.
test "each range has the model's accesses in a long spread" {
  var rng = random.new(1)
  size = 60_000
  drawn = List.filled_by(15_000, _ => random_step(edit rng, size))
  pieces = model_ticks(drawn, 20, 1).flat_map(tick => tick.steps)
  steps = pieces[..each(4096, 4097, 12_500)]
  spread = remap.spread(Plan.from_steps(steps, size, scratch_size), 20, 1)
  expect spread.plan.steps == steps

  touches = touches_in(model_ticks(steps, 20, 1))
  last = touches[touches.size - 1].address
  for start in List.filled_by(300, _ => rng.below(size)) + [last] {
    end = start + 1 + rng.below([4, 100, size][rng.below(3)])
    expect spread.accesses(start, end) == model_accesses(touches, start, end)
  }
}

test "a spread is refused just if it has more steps than the limit" (seed: u64) {
  for Sample { plan, budget, overhead, word_size, spread, model } in samples(seed) {
    count = model.sum(tick => tick.steps.size)
    expect remap.spread(plan, budget, overhead, count, word_size).plan.steps == spread.plan.steps
    if count > 0 {
      expect remap.spread(plan, budget, overhead, count - 1, word_size) fails :too_many_steps(_)
    }
  }
}

test "a refusal names the least budget that would do, whatever the limit" (seed: u64) {
  for Sample { plan, overhead, word_size, model, .. } in samples(seed) {
    if model.is_empty() { continue }
    least = overhead + widest_word(plan.steps, word_size)
    spread = remap.spread(plan, least, overhead, word_size: word_size)
    expect spread.ticks.map(tick => tick.cost).max() == least
    for budget in 0..least {
      expect budget_asked_for(plan, budget, overhead, word_size) == u64(least)
    }
  }
}

fn budget_asked_for(plan: Plan, budget: Int, overhead: Int, word_size: Int) -> u64? {
  _ = remap.spread(plan, budget, overhead, 0, word_size) catch :needs_budget(least) { return least }
  none
}

test "in a shuffle of whole words, each word is all old or all new after every tick" (seed: u64) {
  var rng = random.new(seed)
  sizes = List.filled_by(60, _ => 4 * (1 + rng.below(12)))
  fields = shuffled_fields(edit rng, sizes)
  size = sizes.sum()
  before = random_bytes(edit rng, size)
  after = fields.flat_map(t => copy before[t.from..t.from + t.size])
  spread = remap.spread(remap.plan(as_moves(fields), size, 64), 500, 10, word_size: 4)
  expect_no_torn_word(spread, 4, before, after)
}

fn passes(plan: Plan, moves: [Move]) -> Bool {
  plan.check(moves) catch _ { return false }
  true
}

test "the cut plan passes the checker exactly when the original does" (seed: u64) {
  var rng = random.new(seed)
  for Sample { plan, spread, .. } in samples(seed) {
    expect spread.plan.byte_count == plan.byte_count
    expect spread.plan.scratch_size <= plan.scratch_size
    expect spread.plan.trace() == plan.trace()

    // The plan carries out these moves, unless it leaves leftover scratch in the memory.
    var moves = List<Move>()
    for at, origin in plan.trace() {
      match origin {
        :memory(from) | :scratch(from) => moves.push(Move.range(from, at, 1))
        :constant(byte) => moves.push(Move.bytes(at, [byte]))
      }
    }

    expect passes(spread.plan, moves) == passes(plan, moves)
    _ = moves.remove(rng.below(moves.size))
    expect passes(spread.plan, moves) == passes(plan, moves)
  }
}

// A run with areas of its own, and the memory that running the plan at once gives.
data Controller { run: Run, memory: List<u8>, scratch: List<u8>, wanted: List<u8> }

fn Controller.new(plan: Plan, spread: Spread, edit rng: random.Rng) -> Controller {
  memory = random_bytes(edit rng, memory_size + rng.below(3))
  scratch = random_bytes(edit rng, scratch_size)
  var wanted = copy memory, spare = copy scratch
  plan.run(edit wanted, edit spare)
  Controller { run: spread.start(), memory, scratch, wanted }
}

// Takes a tick, which has to do just what its steps do, and then overwrites the scratch if it may.
fn Controller.tick(edit self, edit rng: random.Rng) {
  number = @run.next_tick
  spread = copy @run.spread
  steps: List<Step> = if number < spread.ticks.size { spread.steps_in(number) } else { [] }
  var memory = copy @memory, scratch = copy @scratch
  Plan.from_steps(steps, memory_size, scratch_size).run(edit memory, edit scratch)

  expect @run.take_tick(edit @memory, edit @scratch) == (number + 1 >= spread.ticks.size)
  expect @run.next_tick == min(number + 1, spread.ticks.size)
  expect @memory == memory and @scratch == scratch
  if spread.ticks.get(number) is some(tick) and not tick.must_keep_scratch {
    @scratch = random_bytes(edit rng, scratch_size)
  }
}

test "interleaved runs that lend out their scratch give the plan's bytes" (seed: u64) {
  var rng = random.new(seed)
  for Sample { plan, spread, .. } in samples(seed) {
    var controllers = List.filled_by(3, _ => Controller(plan, spread, edit rng))
    while not controllers.all(controller => controller.run.is_finished()) {
      controllers[rng.below(3)].tick(edit rng)
    }

    expect controllers.all(controller => controller.memory == controller.wanted)
  }
}

test "runs on several cores share one spread" {
  plan = remap.plan(rotation(memory_size, 7), memory_size, 3)
  spread = remap.spread(plan, budget: 5, overhead: 1)
  seeds: List<u64> = [1, 2, 3]
  simulate(only: [], () => {
    are_right = cores.map(seeds, seed => {
      var rng = random.new(seed), controller = Controller(plan, spread, edit rng)
      while not controller.run.is_finished() { controller.tick(edit rng) }
      controller.memory == controller.wanted
    })

    expect are_right == [true, true, true]
  })
}
