// Fills ticks with a plan's steps, and cuts each step that doesn't fit in what's left of its tick.
// It only cuts between words.

part spread_meaning, proofs/cutting

import ./moves { Constant, Transfer }
import ./plans {
  Plan, Source, Step, StepCount, bytes_written, is_read, is_scratch_used, is_written, reads_from,
  source_before, source_of, uses_scratch, writes_to,
}

// A step costs the overhead plus the bytes that it writes.
pub type Cost = Int where it >= 0

// Words lie end to end in the memory, from address 0.
pub type WordSize = Int where it >= 1

// A tick takes the cut steps whose indexes are in `start..end`.
pub data Tick {
  start: Size,
  end: Size,
  cost: Cost,
  must_keep_scratch: Bool = true,  // If not, other code may have the scratch until the next tick.
}

// How many steps the ticks before this number take.
pub spec fn steps_before(ticks: [Tick], number: Int) -> Int {
  if ticks.get(number - 1) is some(tick) { tick.end } else { 0 }
}

// The ticks take each of this many steps once, in order, and no tick is empty.
pub spec fn take_in_order(ticks: [Tick], count: Int) -> Bool {
  steps_before(ticks, ticks.size) == count
    and (every number, tick in ticks { tick.start == steps_before(ticks, number) })
    and (every tick in ticks { tick.start < tick.end <= count })
    and every j in 0..ticks.size {
      every i in 0..j { ticks[i].end <= ticks[j].start }
    }
}

// Each tick's cost is right and within the budget, and leaves no room for a step with the next
// word.
pub spec fn fill_budget(
  ticks: [Tick],
  steps: [Step],
  budget: Int,
  overhead: Int,
  word_size: WordSize,
) -> Bool {
  every number, tick in ticks {
    tick.start <= tick.end <= steps.size
      and tick.cost == plans.cost_of(steps[tick.start..tick.end], overhead)
      and tick.cost <= budget
      and (number == ticks.size - 1
        or (tick.end < steps.size
          and tick.cost + overhead + in_first_word(steps[tick.end], word_size) > budget))
  }
}

// Why a plan can't be spread.
pub type SpreadRefusal =
  | needs_budget(u64)          // The least that would do, which may be more than any Int.
  | too_many_steps(StepCount)  // The cut plan would have more steps than this limit.

SpreadRefusal is Shown {
  fn text(self) -> Text {
    match self {
      :needs_budget(least) => "a tick needs a budget of at least {least}".with_commas()
      :too_many_steps(limit) => plans.too_many_steps_text(limit)
    }
  }
}

pub data Cut {
  budget: Cost,
  overhead: Cost,
  word_size: WordSize,
  steps: List<Step> = [],
  ticks: List<Tick> = [],
}

pub spec fn Cut.is_sound(self) -> Bool {
  take_in_order(@ticks, @steps.size) and fill_budget(@ticks, @steps, @budget, @overhead, @word_size)
}

pub fn cut_into_ticks(
  plan: Plan,
  budget: Cost,
  overhead: Cost,
  max_steps: StepCount,
  word_size: WordSize,
) -> Cut fails SpreadRefusal {
  claim (fails :needs_budget(_)) == is_too_small(budget, overhead, plan.steps, word_size)
  claim if fails :needs_budget(least) {
    is_too_small(least - 1, overhead, plan.steps, word_size)
      and not is_too_small(least, overhead, plan.steps, word_size)
  }

  claim if fails :needs_budget(least) { overhead < least <= overhead + word_size }
  claim if fails :too_many_steps(limit) { limit == max_steps and max_steps < plan.byte_count }
  claim if succeeds {
    result.budget == budget
      and result.overhead == overhead
      and result.word_size == word_size
      and result.is_sound()
      and result.steps.size <= max_steps
      and plans.do_the_same(result.steps, plan.steps)
      and are_cut_between_words(result.steps, plan.steps, word_size)
      and every piece in result.steps { piece.fits(plan.memory_size, plan.scratch_size) }
  }

  // If a tick has no room for a whole word, the steps may still need less than that.
  if budget - overhead < word_size {
    needed = least_room(plan, word_size)
    if needed > 0 and needed > budget - overhead { fail :needs_budget(u64(overhead) + u64(needed)) }
  }

  var cut = Cut { budget, overhead, word_size }
  for done, step in plan.steps {
    spec earlier = plan.steps[..done]

    invariant cut.is_sound()
    invariant every piece in cut.steps { piece.fits(plan.memory_size, plan.scratch_size) }
    invariant plans.do_the_same(cut.steps, earlier)
    invariant are_cut_between_words(cut.steps, plan.steps, word_size)

    var taken: Size = 0
    while taken < step.size() {
      decreases step.size() - taken
      invariant taken <= step.size()
      invariant cut.is_sound()
      invariant cut.steps.size <= min(max_steps, bytes_written(cut.steps))
      invariant do_part_of(cut.steps, earlier, step, taken)
      invariant are_cut_between_words(cut.steps, plan.steps, word_size)
      invariant may_end_at(step, edge(step, taken), word_size)

      if cut.steps.size >= max_steps { fail :too_many_steps(max_steps) }

      // The piece is all the rest, or else the smallest one and as many more whole words as fit.
      rest = step.size() - taken
      smallest = smallest_piece(step, taken, word_size)
      room = cut.room(smallest)
      size = if rest <= room { rest } else { room - odd_bytes(room - smallest, word_size) }
      prove may_end_at(step, edge(step, taken + size), word_size) by {
        if rest > room {
          whole_words_end_at_a_boundary(step, taken, room - smallest, word_size)
        }
      }

      spec before = cut.steps
      piece = piece_of(step, taken, size)
      proof one_more_piece(before, piece, plan.steps, done, word_size)
      cut.add(piece)
      taken += size
    }
  }

  cut
}

// Returns the most bytes that one step has in one word. An empty tick needs room for that many.
fn least_room(plan: Plan, word_size: WordSize) -> Size {
  claim result <= word_size
  claim result == 0 or any step in plan.steps { most_in_a_word(step, word_size) == result }
  claim every step in plan.steps { most_in_a_word(step, word_size) <= result }

  var most: Size = 0
  for step in plan.steps {
    first = smallest_piece(step, 0, word_size)
    second = min(step.size() - first, word_size)
    most = max(most, max(first, second))
  }

  most
}

// Returns how many bytes a step has in its next word, once it has given up `taken` of them.
fn smallest_piece(step: Step, taken: Size, word_size: WordSize) -> Size {
  proved require step.is_addressable() and taken <= step.size()
  claim result == min(step.size() - taken, to_boundary(step, taken, word_size))

  rest = step.size() - taken
  left_in_word = match step {
    :direct(t) if t.to > t.from => odd_bytes(t.to + rest - 1, word_size) + 1
    :direct(t) | :restore(t) => word_size - odd_bytes(t.to + taken, word_size)
    :save(t) => word_size - odd_bytes(t.from + taken, word_size)
    :write(c) => word_size - odd_bytes(c.to + taken, word_size)
  }

  min(rest, left_in_word)
}

// Returns what's left of this many bytes after whole words. Dividing by 1 would double the time
// that cutting takes.
fn odd_bytes(count: Int, word_size: WordSize) -> Int {
  if word_size == 1 { 0 } else { count % word_size }
}

// Returns the last tick, if a piece of this size fits in it.
fn Cut.open_tick(self, size: Size) -> Tick? {
  proved require size <= @budget - @overhead

  last = try @ticks.last()
  if last.cost <= @budget - @overhead - size { last } else { none }
}

// Returns the most bytes that the next piece may have, if it can't have fewer than `smallest`.
fn Cut.room(self, smallest: Size) -> Int {
  proved require smallest <= @budget - @overhead

  @budget - (@open_tick(smallest)?.cost else 0) - @overhead
}

fn Cut.add(edit self, take piece: Step) {
  proved require @is_sound() and piece.size() <= @budget - @overhead
  proved require if @ticks.last() is some(last) {
    room = @budget - last.cost - @overhead
    piece.size() <= room or in_first_word(piece, @word_size) > room
  }

  claim @is_sound() and @steps == old @steps + [old piece]

  size = piece.size()
  cost = @overhead + size
  @steps.push(piece)
  if @open_tick(size) is some(tick) {
    @ticks[@ticks.size - 1] = Tick { ..tick, end: @steps.size, cost: tick.cost + cost }
  } else {
    @ticks.push(Tick { start: @steps.size - 1, end: @steps.size, cost })
  }
}

// Returns the next `size` bytes of a step that has already given up `taken` of them.
fn piece_of(step: Step, taken: Size, size: Size) -> Step {
  proved require step.is_addressable() and taken + size <= step.size()
  claim result.size() == size
  claim (result is :save(_)) == (step is :save(_))
  claim is_cut_from_top(result) == is_cut_from_top(step) and edge(result, 0) == edge(step, taken)
  claim every memory_size: Size {
    every scratch_size: Size {
      if step.fits(memory_size, scratch_size) { result.fits(memory_size, scratch_size) }
    }
  }

  claim every at: Int {
    writes_to(result, at) == (writes_to(step, at) and taken <= rank(step, at) < taken + size)
  }

  claim every at: Int {
    reads_from(result, at)
      == (reads_from(step, at) and taken <= source_rank(step, at) < taken + size)
  }

  claim every at: Int {
    uses_scratch(result, at)
      == (uses_scratch(step, at) and taken <= scratch_rank(step, at) < taken + size)
  }

  // It reads nothing that the earlier pieces have overwritten.
  claim every place: Source {
    source_before_part(step, taken, source_before(result, place))
      == source_before_part(step, taken + size, place)
  }

  match step {
    // If its lowest bytes went first, they could overwrite those that it has yet to read.
    :direct(t) if t.to > t.from => :direct(part_of(t, t.size - taken - size, size))
    :direct(t) => :direct(part_of(t, taken, size))
    :save(t) => :save(part_of(t, taken, size))
    :restore(t) => :restore(part_of(t, taken, size))
    :write(c) => :write(Constant { to: c.to + taken, bytes: c.bytes[taken..taken + size] })
  }
}

fn part_of(whole: Transfer, offset: Size, size: Size) -> Transfer {
  Transfer { from: whole.from + offset, to: whole.to + offset, size }
}
