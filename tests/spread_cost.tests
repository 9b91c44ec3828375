// Spreads whose work test/spread_cost.sh counts. Each function returns the number of steps that its
// cost should follow.

import random
import remap { Constant, Plan, Step, Transfer }

// Saves fields to separate places in the scratch, and restores them in another order, so that very
// many ranges are live at once.
fn scattered(step_count: Size, width: Size) -> Plan {
  var rng = random.new(1)
  var fields = List.filled_by(step_count / 2, i => {
    Transfer { from: 2 * i * width, to: 2 * i * width, size: width }
  })

  rng.shuffle(edit fields)
  saves = fields.map(t => Step.save(t))
  rng.shuffle(edit fields)
  Plan.from_steps(saves + fields.map(t => Step.restore(t)), step_count * width, step_count * width)
}

fn scattered_steps(count: Size, width: Size) -> Int {
  remap.spread(scattered(count, width), width).plan.steps.size
}

// Each step is two words, and each tick has room for one and a half.
fn word_pieces(count: Size, word_size: Size) -> Int {
  plan = scattered(count / 2, 2 * word_size)
  remap.spread(plan, word_size * 3 / 2, word_size: word_size).plan.steps.size
}

fn constant_pieces(count: Size) -> Int {
  steps: List<Step> = [:write(Constant { to: 0, bytes: List.filled(count, u8(1)) })]
  remap.spread(Plan.from_steps(steps, count, 0), 1).plan.steps.size
}

fn refused_steps(limit: Size, word_size: Size = 1) -> Int {
  plan = scattered(100, 1 << 40)
  _ = remap.spread(plan, 100 * word_size, 0, limit, word_size) catch :too_many_steps(_) {
    return plan.steps.size + limit
  }

  panic("it has too many steps")
}

// Asks about one range for every ten steps. Half of them are gaps, which no step touches.
fn queried_steps(count: Size) -> Int {
  spread = remap.spread(scattered(count, 4), 4)
  for i in 0..count / 10 {
    start = 4 * (10 * i + i % 2)
    expect (spread.accesses(start, start + 4).last_read is none) == (i % 2 == 1)
  }

  spread.plan.steps.size
}

// This sets no time limit, so that the usual limit on a test's work applies.
test "10,000 fields are looked up in a spread of 100,000 steps" {
  expect queried_steps(100_000) == 100_000
}
