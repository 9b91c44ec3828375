// Fills ticks with a plan's steps, and cuts each step that doesn't fit in what's left of its tick.

import ./merge { Refusal, StepCount }
import ./moves { Constant, Transfer }
import ./plans { Step }

// A step costs the overhead plus the bytes that it writes.
pub type Cost = Int where it >= 0

// A tick takes the cut steps whose indexes are in `start..end`.
pub data Tick {
  start: Size,
  end: Size,
  cost: Cost,
  must_keep_scratch: Bool = true,  // If not, other code may have the scratch until the next tick.
}

// Why a plan can't be spread.
pub type SpreadRefusal =
  | needs_budget(u64)          // The least that would do, which may be one more than any Int.
  | too_many_steps(StepCount)  // The cut plan would have more steps than this limit.

SpreadRefusal is Shown {
  fn text(self) -> Text {
    match self {
      :needs_budget(least) => "a tick needs a budget of at least {least}".with_commas()
      :too_many_steps(limit) => "{Refusal.too_many_steps(limit)}"
    }
  }
}

pub data Cut { budget: Cost, overhead: Cost, steps: List<Step> = [], ticks: List<Tick> = [] }

pub fn cut_into_ticks(steps: [Step], budget: Cost, overhead: Cost, max_steps: StepCount) -> Cut
    fails SpreadRefusal {
  var cut = Cut { budget, overhead }
  for step in steps {
    var taken: Size = 0
    while taken < step.size() {
      if budget <= overhead { fail :needs_budget(u64(overhead) + 1) }
      if cut.steps.size >= max_steps { fail :too_many_steps(max_steps) }
      size = min(step.size() - taken, cut.room())
      cut.add(piece_of(step, taken, size))
      taken += size
    }
  }

  cut
}

// Returns the last tick, if at least one more byte fits in it.
fn Cut.open_tick(self) -> Tick? {
  last = try @ticks.last()
  if @budget - last.cost > @overhead { last } else { none }
}

// Returns the most bytes that the next piece may have.
fn Cut.room(self) -> Int { @budget - (@open_tick()?.cost else 0) - @overhead }

fn Cut.add(edit self, take piece: Step) {
  cost = @overhead + piece.size()
  @steps.push(piece)
  if @open_tick() is some(tick) {
    @ticks[@ticks.size - 1] = Tick { ..tick, end: @steps.size, cost: tick.cost + cost }
  } else {
    @ticks.push(Tick { start: @steps.size - 1, end: @steps.size, cost })
  }
}

// Returns the next `size` bytes of a step that has already given up `taken` of them.
fn piece_of(step: Step, taken: Size, size: Size) -> Step {
  match step {
    // If its lowest bytes went first, they could overwrite those that it has yet to read.
    :direct(t) if t.to > t.from => :direct(part_of(t, t.size - taken - size, size))
    :direct(t) => :direct(part_of(t, taken, size))
    :save(t) => :save(part_of(t, taken, size))
    :restore(t) => :restore(part_of(t, taken, size))
    :write(c) => :write(Constant { to: c.to + taken, bytes: c.bytes[taken..taken + size] })
  }
}

fn part_of(whole: Transfer, offset: Size, size: Size) -> Transfer {
  Transfer { from: whole.from + offset, to: whole.to + offset, size }
}
