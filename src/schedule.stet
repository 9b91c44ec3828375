// Puts merged moves in a safe order.
//
// An old byte that's still needed may be overwritten once it can be read from somewhere else, which
// we call a detour. It first finishes the transfers that it can, with detours to the duplicates
// that they make, and copies every other byte whose destination nobody needs. What's left is
// cycles, in which each byte has exactly one reader. One detour unwinds a cycle, and it leads to a
// duplicate if there is one, and otherwise to scratch.

part proofs/schedule

import ./chooser { Chooser }
import ./circles
import ./detours { Detour, Detours }
import ./limit { OverLimit, StepLimit }
import ./merge { Merged, Refusal, are_asked_for, are_tidy, are_wanted }
import ./moves { Constant, Transfer, max_address }
import ./pending { Pending, Piece }
import ./plans {
  Cycles, Source, Step, bytes_written, goal, has_closed_cycle, is_covered, is_deadlocked,
  source_before, source_of, writes_to,
}
import ./request { Request }
import ./save_order { is_order_of }

type Scheduler {
  request: ProofOnly<Request>,
  pending: Pending,
  chooser: Chooser,
  detours: Detours = Detours(),
  steps: List<Step> = [],
}

pub fn schedule(
  take merged: Merged,
  scratch_size: Size,
  edit limit: StepLimit,
  request: ProofOnly<Request>,
) -> List<Step> fails Refusal | OverLimit {
  proved require merged.stands_for(request.moves, request.memory_size)
  proved require scratch_size == request.scratch_size
  claim if fails OverLimit(_) { limit.value() < 3 * request.memory_size }
  claim if fails Refusal(_) {
    fails :needs_scratch and scratch_size == 0 and has_closed_cycle(request.moves)
  }

  claim if succeeds {
    request.is_kept_by(result) and bytes_written(result) <= 3 * request.memory_size
  }

  claim if succeeds {
    every at: Int { source_of(result, :memory(at)) == goal(request.moves, at) }
  }

  var scheduler = Scheduler(merged.transfers, request)
  scheduler.copy_all_safe_bytes(edit limit)
  scheduler.unwind_through_duplicates(edit limit)

  // A constant reads nothing, so it holds nothing up, and can wait until it's free as a whole.
  scheduler.write_constants(take merged.constants)

  if not scheduler.pending.is_empty() {
    proof what_remains_is_closed_cycles(scheduler)
    if scratch_size == 0 { fail :needs_scratch }
    owners = scheduler.saving_order(scratch_size)
    scheduler.unwind_through_scratch(owners, scratch_size, edit limit)
  }

  proof nothing_pending_is_the_goal(scheduler)
  scheduler.steps
}

fn Scheduler.new(transfers: [Transfer], request: ProofOnly<Request>) -> Scheduler {
  proved require are_tidy(transfers, request.memory_size)
    and are_asked_for(transfers, request.moves)
  claim result.is_sound() and result.steps.is_empty() and result.detours.is_empty()
  claim result.pending.transfers == transfers and result.request == request

  // The search goes first, so that its graph is freed before the record is made.
  found = circles.find(transfers)
  pending = Pending(transfers)
  Scheduler { request, chooser: Chooser(pending, found), pending }
}

fn Scheduler.copy_all_safe_bytes(edit self, edit limit: StepLimit) fails OverLimit {
  proved require @is_sound()
  claim @follows(old self) and @total_bytes() == (old self).total_bytes()
  claim if succeeds {
    @is_stuck() and every at: Int { not (@pending.has(at) and (old @detours).has(at)) }
  }

  claim if fails {
    limit.rules_out(@steps) and limit.value() < bytes_written(@steps)
  }

  while @copy_next_piece() {
    // These hold between any two pieces, so they still do if the limit stops the work.
    invariant @is_sound() and @follows(old self) and @total_bytes() == (old self).total_bytes()
    invariant @keeps_detours_of(old self)
    decreases @remaining()

    proof @request.each_step_writes_a_byte(@steps)
    limit.enforce(@steps)
  }

  // Every cycle that a detour touches has now unwound completely.
  proof only_cycles_remain(self)
  @detours.clear()
}

// Returns false if no byte is safe to copy.
fn Scheduler.copy_next_piece(edit self) -> Bool {
  proved require @is_sound()
  claim @is_sound() and @follows(old self) and @total_bytes() == (old self).total_bytes()
  claim if result { @remaining() < (old self).remaining() } else { @is_all_blocked() }
  claim @keeps_detours_of(old self)

  piece = @chooser.take_next(edit @pending) else {
    proof same_bytes_have_same_readers(old @pending, @pending)
    return false
  }

  spec taken = self
  proof piece_can_be_copied(old self, taken, piece)
  @copy_piece(piece)
  proof piece_leaves_duplicates(old self, taken, piece)
  @detours.add_all(piece.detours)
  proof piece_keeps_it_sound(old self, taken, self, piece)
  true
}

fn Scheduler.unwind_through_duplicates(edit self, edit limit: StepLimit) fails OverLimit {
  proved require @is_stuck()
  claim if succeeds { @is_stuck() and @has_no_duplicates() } else { limit.value() < @total_bytes() }
  claim @follows(old self) and @total_bytes() == (old self).total_bytes()

  var next: Size = 0
  while @detour_through_duplicate(next) is some(end) {
    invariant every at: Int {
      if (old @pending).duplicate(at) is not none {
        @detours.has(at) or (next <= at and @pending.duplicate(at) is not none)
      }
    }

    decreases max_address - next

    next = end
  }

  proof byte_read_twice_has_a_duplicate(old self)
  @copy_all_safe_bytes(edit limit)
}

// Lets the first bytes from `start` on that have a duplicate be read there, and returns their end.
fn Scheduler.detour_through_duplicate(edit self, start: Size) -> Size? {
  proved require @is_sound()
  claim @is_sound() and @follows(old self) and @total_bytes() == (old self).total_bytes()
  claim if result is some(end) { start < end }
  claim @keeps_detours_of(old self)
  claim every at: Int {
    if start <= at and (old @pending).duplicate(at) is not none {
      @detours.has(at) or (result is some(end) and end <= at and @pending.duplicate(at) is not none)
    }
  }

  proof duplicates_can_be_read(self)
  spec before = @pending
  rescued = @pending.rescue_next_duplicate(start)
  proof same_bytes_have_same_readers(old @pending, @pending)
  proof count_falls(old @pending, @pending, 0, 0, @request.memory_size)
  (change, detour) = try rescued
  @chooser.notice(change, @pending, proof_only(before))
  prove (old @pending).duplicate(detour.end - 1) is not none
  @detours.add(detour)
  detour.end
}

fn Scheduler.write_constants(edit self, take constants: List<Constant>) {
  spec all = old constants

  proved require @is_stuck() and are_wanted(constants, @request.moves, @request.memory_size)
  claim @is_stuck() and bytes_written(@steps) <= bytes_written(old @steps) + @request.memory_size
  claim every at: Int {
    @held(at)
      == if any c in all { c.writes(at) } { goal(@request.moves, at) } else { (old self).held(at) }
  }

  for done, constant in take constants {
    spec reached = if done == 0 { 0 } else { all[done - 1].to + all[done - 1].bytes.size }

    invariant @is_stuck() and bytes_written(@steps) <= bytes_written(old @steps) + reached
    invariant every at: Int {
      @held(at)
        == if any i in 0..done { all[i].writes(at) } {
          goal(@request.moves, at)
        } else {
          (old self).held(at)
        }
    }

    @add_harmless_step(:write(constant))
  }
}

// Adds a step that writes to no transfer's destination.
fn Scheduler.add_harmless_step(edit self, take step: Step) {
  proved require @is_stuck() and @request.accepts(@steps, step)
  proved require every at: Int { not (writes_to(step, at) and @is_copied_to(at)) }
  claim @is_stuck() and bytes_written(@steps) == bytes_written(old @steps) + step.size()
  claim every place: Source {
    source_of(@steps, place) == source_of(old @steps, source_before(step, place))
  }

  proof only_cycles_remain(self)
  @steps.push(step)
}

fn Scheduler.unwind_through_scratch(
  edit self,
  owners: [Size],
  scratch_size: Size,
  edit limit: StepLimit,
) fails OverLimit {
  proved require is_order_of(owners, @pending.transfers)
  proved require @has_only_cycles_left()
    and 0 < scratch_size
    and scratch_size == @request.scratch_size
  claim if succeeds {
    @has_only_cycles_left() and @most_bytes() <= (old self).most_bytes()
  }

  claim if succeeds {
    every at: Int { not @pending.has(at) }
  }

  claim if fails { limit.value() < (old self).most_bytes() }

  for done, owner in owners {
    invariant @has_only_cycles_left()
      and @follows(old self)
      and @most_bytes() <= (old self).most_bytes()
    invariant every i in 0..done { @has_finished(@pending.transfers[owners[i]]) }

    spec before = self
    while @pending.leading_bytes(owner, scratch_size) is some((start, end)) {
      invariant @has_only_cycles_left()
        and @follows(before)
        and @most_bytes() <= before.most_bytes()
      decreases @remaining()

      @save_and_unwind(start, end, edit limit)
    }
  }
}

// Every cycle that a save touches unwinds completely, so the scratch is empty again for the next.
fn Scheduler.save_and_unwind(edit self, start: Size, end: Size, edit limit: StepLimit)
    fails OverLimit {
  proved require @has_only_cycles_left() and start < end <= start + @request.scratch_size
  proved require every at in start..end { @pending.has(at) }
  claim if succeeds { @has_only_cycles_left() and @follows(old self) }
  claim if succeeds {
    @remaining() < (old self).remaining() and @most_bytes() <= (old self).most_bytes()
  }

  claim if fails { limit.value() < (old self).most_bytes() }

  // The last byte is some transfer's destination, so the save is within the memory.
  prove @is_copied_to(end - 1) and end <= @request.memory_size
  proof cycles_are_deadlocked(self, start)
  @add_harmless_step(:save(Transfer { from: start, to: 0, size: end - start }))
  @detour_through_scratch(start, end)
  proof count_includes(old @pending, start, end, @request.memory_size)
  @copy_all_safe_bytes(edit limit)
  proof count_falls(old @pending, @pending, start, end, @request.memory_size)
}

fn Scheduler.detour_through_scratch(edit self, start: Size, end: Size) {
  proved require @is_stuck() and start < end <= start + @request.scratch_size
  proved require every at in start..end { @can_read(at, :scratch(at - start)) }
  claim @is_sound() and @follows(old self) and @remaining() == (old self).remaining()
  claim every at in start..end { @detours.has(at) }

  @rescue(start, end)
  @detours.add(Detour { start, end, place: :scratch })
  proof same_bytes_have_same_readers(old @pending, @pending)
}

// An order of saves is short if it takes no more than about this many steps for each transfer.
const few_steps = 2

// Returns the transfers' indexes, in the order in which room is made for them. Tables go first,
// unless a trial shows that they needn't.
fn Scheduler.saving_order(self, scratch_size: Size) -> List<Size> {
  proved require @has_only_cycles_left() and 0 < scratch_size
  proved require scratch_size == @request.scratch_size
  claim is_order_of(result, @pending.transfers)

  widest_first = save_order.widest_first(@pending.transfers)
  tables_first = save_order.tables_first(widest_first, @pending)
  if tables_first == widest_first or @is_short_in(widest_first, scratch_size) {
    widest_first
  } else {
    tables_first
  }
}

// Tries an order on a copy of the scheduler, and gives up once it isn't short. That's measured
// by the moves alone. The caller's limit isn't passed in, since it mustn't affect the steps.
fn Scheduler.is_short_in(self, order: [Size], scratch_size: Size) -> Bool {
  proved require is_order_of(order, @pending.transfers) and @has_only_cycles_left()
  proved require 0 < scratch_size and scratch_size == @request.scratch_size

  var trial = copy self
  var short = StepLimit(@steps.size + few_steps * @pending.transfers.size)
  trial.unwind_through_scratch(order, scratch_size, edit short) catch OverLimit(_) { return false }
  true
}

// Adds the steps for a piece: one, unless its source meets a detour.
fn Scheduler.copy_piece(edit self, piece: Piece) {
  proved require @can_copy(piece)
  claim @has_copied(old self, piece)

  t = piece.transfer
  source_end: Size = t.from + t.size
  first_step = @steps.size
  var at = t.from
  spec var batch = List<Step>()
  while at < source_end {
    invariant t.from <= at <= source_end
    invariant @steps == old @steps + batch and (old self).is_batch(batch, t, at)
    invariant @has_released_source(old self, piece, at)
    decreases source_end - at

    to = at + t.shift()
    next = @detours.first_from(at)
    if next is some(detour) and detour.start <= at {
      end = min(detour.end, source_end)
      step = detour.step_for(Transfer { from: at, to, size: end - at })
      prove @request.has_place(@detours.location(end - 1))
      proof batch_grows(old self, batch, step, t, at, end)
      spec batch = batch + [step]
      @steps.push(step)
      at = end
    } else {
      end = min(next?.start else source_end, source_end)
      step = Step.direct(Transfer { from: at, to, size: end - at })
      proof batch_grows(old self, batch, step, t, at, end)
      spec batch = batch + [step]
      @steps.push(step)
      @release(piece.owner, at, end)
      at = end
    }
  }

  // Bytes that travel up have to go highest first, in case the piece overlaps its own source.
  if t.shift() > 0 { @steps[first_step..].reverse() }
  proof batch_copies_piece(old self, self, batch, piece)
}

// Tells the record that a transfer has copied the old bytes in this range, and tells the chooser
// what that sets free.
fn Scheduler.release(edit self, reader: Size, start: Size, end: Size) {
  proved require @is_ready() and reader < @pending.transfers.size and start <= end
  proved require every at in start..end { @pending.counts_reader(@pending.transfers[reader], at) }
  claim @is_ready() and @pending.transfers == old @pending.transfers
  claim @pending.has_released(old @pending, @pending.transfers[reader], start, end)

  var next = start
  while next < end {
    invariant start <= next <= end and @is_ready() and @pending.transfers == old @pending.transfers
    decreases end - next

    spec before = @pending
    change = @pending.release_next(reader, next, end) else return
    @chooser.notice(change, @pending, proof_only(before))
    next = change.now.end
  }
}

// Does the same for old bytes that can now be read from somewhere else.
fn Scheduler.rescue(edit self, start: Size, end: Size) {
  proved require @is_ready() and start <= end
  claim @is_ready() and @pending.transfers == old @pending.transfers
  claim @pending.has_rescued(old @pending, start, end)

  var next = start
  while next < end {
    invariant start <= next <= end and @is_ready() and @pending.transfers == old @pending.transfers
    decreases end - next

    spec before = @pending
    change = @pending.rescue_next(next, end) else return
    @chooser.notice(change, @pending, proof_only(before))
    next = change.now.end
  }
}
