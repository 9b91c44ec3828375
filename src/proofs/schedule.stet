// Why the scheduler's steps are right. `is_sound` holds between any two pieces, and
// `only_cycles_remain` is the heart of the argument.

part of schedule

// Where the byte that's now at this address came from.
spec fn Scheduler.held(self, at: Int) -> Source { source_of(@steps, :memory(at)) }

spec fn Scheduler.is_copied_to(self, at: Int) -> Bool {
  any t in @pending.transfers { t.writes(at) }
}

spec fn Scheduler.is_ready(self) -> Bool { @chooser.is_ready_for(@pending) }

spec fn Scheduler.is_sound(self) -> Bool {
  @is_ready()
    and are_tidy(@pending.transfers, @request.memory_size)
    and are_asked_for(@pending.transfers, @request.moves)
    and @request.is_kept_by(@steps)
    and @can_follow(@detours)
    and @knows_the_readers()
    and @has_lost_nothing()
}

// The old byte from this address lies at the place, and no copy will overwrite it there.
spec fn Scheduler.can_read(self, at: Int, place: Source) -> Bool {
  @request.has_place(place)
    and source_of(@steps, place) == :memory(at)
    and not (place is :memory(other) and @pending.has(other))
}

spec fn Scheduler.can_follow(self, detours: Detours) -> Bool {
  every at: Int {
    if detours.at(at) is some(place) { @can_read(at, place) }
  }
}

spec fn Scheduler.knows_the_readers(self) -> Bool {
  every at: Int {
    if @pending.has(at) {
      @is_copied_to(at)
        and if @detours.has(at) {
          not @pending.is_blocked(at)
        } else {
          @pending.has_true_readers(at)
        }
    }
  }
}

// Each destination is either untouched or right, and each old byte that's needed can be read.
spec fn Scheduler.has_lost_nothing(self) -> Bool {
  (every t in @pending.transfers {
    every at in t.to..t.to + t.size {
      @held(at) == :memory(if @pending.has(at) { at } else { at - t.shift() })
    }
  })
    and every t in @pending.transfers {
      every at: Int {
        if @pending.still_reads(t, at) { @detours.has(at) or @held(at) == :memory(at) }
      }
    }
}

spec fn Scheduler.is_all_blocked(self) -> Bool {
  every at: Int { @pending.has(at) == @pending.is_blocked(at) }
}

spec fn Scheduler.is_stuck(self) -> Bool {
  @is_sound() and @is_all_blocked() and @detours.is_empty()
}

// Since then, it has only worked on the transfers.
spec fn Scheduler.follows(self, before: Scheduler) -> Bool {
  @request == before.request
    and @pending.transfers == before.pending.transfers
    and (every at: Int {
      if @pending.has(at) { before.pending.has(at) }
    })
    and every at: Int { @is_copied_to(at) or @held(at) == before.held(at) }
}

spec fn Scheduler.keeps_detours_of(self, before: Scheduler) -> Bool {
  every at: Int {
    if before.detours.has(at) { @detours.has(at) }
  }
}

spec fn Scheduler.has_finished(self, t: Transfer) -> Bool {
  every at in t.to..t.to + t.size { not @pending.has(at) }
}

spec fn is_read_twice(transfers: [Transfer], at: Int) -> Bool {
  opaque

  any a in transfers {
    any b in transfers { a.reads(at) and b.reads(at) and a.shift() != b.shift() }
  }
}

// No unwritten byte's value is wanted in two places.
spec fn Scheduler.has_no_duplicates(self) -> Bool {
  every at: Int {
    not (@pending.has(at) and is_read_twice(@pending.transfers, at))
  }
}

// All that can be done without scratch has been done.
spec fn Scheduler.has_only_cycles_left(self) -> Bool {
  @is_stuck() and @has_no_duplicates() and every at: Int {
    @is_copied_to(at)
      or (@held(at) == goal(@request.moves, at)
        and (@held(at) == :memory(at) or @held(at) is :constant(_)))
  }
}

// Counting bytes.

spec fn count_below(pending: Pending, end: Int) -> Int {
  opaque

  decreases end
  claim 0 <= result <= max(end, 0)

  if end <= 0 { 0 } else { count_below(pending, end - 1) + Int(pending.has(end - 1)) }
}

spec fn Scheduler.remaining(self) -> Int { count_below(@pending, @request.memory_size) }

// What the byte count will be if no more bytes are saved, and if all that are left are.
spec fn Scheduler.total_bytes(self) -> Int { bytes_written(@steps) + @remaining() }

spec fn Scheduler.most_bytes(self) -> Int { bytes_written(@steps) + 2 * @remaining() }

proof fn count_falls(before: Pending, after: Pending, start: Int, end: Int, limit: Size) {
  spec fall = count_below(before, limit) - count_below(after, limit)
  spec size = max(min(end, limit) - start, 0)

  require 0 <= start,
    every at: Int {
      if after.has(at) { before.has(at) }
    }

  require every at in start..end { before.has(at) and not after.has(at) }
  decreases limit

  claim fall >= size
  claim if every at: Int { start <= at < end or after.has(at) == before.has(at) } { fall == size }

  if limit > 0 { count_falls(before, after, start, end, limit - 1) }
}

proof fn count_includes(pending: Pending, start: Int, end: Int, limit: Size) {
  require 0 <= start, every at in start..end { pending.has(at) }
  decreases limit
  claim count_below(pending, limit) >= min(end, limit) - start

  if limit > 0 { count_includes(pending, start, end, limit - 1) }
}

// Copying one piece.

proof fn same_bytes_have_same_readers(before: Pending, after: Pending) {
  require after.transfers == before.transfers, every at: Int { after.has(at) == before.has(at) }
  claim every at: Int {
    if before.has_true_readers(at) and after.is_same_at(before, at) { after.has_true_readers(at) }
  }
}

// Steps for this transfer would keep the rules, and wouldn't overwrite what a detour leads to.
spec fn Scheduler.has_room_for(self, t: Transfer) -> Bool {
  t.from != t.to
    and @request.allows(:direct(t))
    and (every at: Int {
      if @detours.at(at) is some(place) { @request.has_place(place) }
    })
    and every at: Int {
      if @detours.location(at) is :memory(other) { other == at or not t.writes(other) }
    }
}

spec fn Scheduler.can_copy(self, piece: Piece) -> Bool {
  whole = @pending.transfers.get(piece.owner) else return false
  @is_ready() and @has_room_for(piece.transfer) and every at: Int {
    if piece.transfer.reads(at) and not @detours.has(at) { @pending.counts_reader(whole, at) }
  }
}

// The piece no longer counts as a reader of its source, up to `end`.
spec fn Scheduler.has_released_source(self, before: Scheduler, piece: Piece, end: Int) -> Bool {
  whole = before.pending.transfers.get(piece.owner) else return false
  @is_ready() and @pending.transfers == before.pending.transfers and every at: Int {
    if piece.transfer.from <= at < end and not before.detours.has(at) {
      @pending.is_released_at(before.pending, whole, at)
    } else {
      @pending.is_same_at(before.pending, at)
    }
  }
}

// Where the byte at a place comes from, if a transfer's source is copied all at once, up to `end`.
spec fn source_by(detours: Detours, t: Transfer, end: Int, place: Source) -> Source {
  if place is :memory(at) and t.to <= at < end + t.shift() {
    detours.location(at - t.shift())
  } else {
    place
  }
}

spec fn in_safe_order(batch: [Step], t: Transfer) -> [Step] {
  if t.shift() > 0 { batch.reversed() } else { batch }
}

spec fn Scheduler.may_copy_by(self, step: Step) -> Bool {
  @request.allows(step) and step is not :save(_)
}

// These steps copy a transfer's source up to `end`, once they're put in a safe order.
spec fn Scheduler.is_batch(self, batch: [Step], t: Transfer, end: Int) -> Bool {
  opaque

  bytes_written(batch) == end - t.from
    and (every step in batch { @may_copy_by(step) })
    and every place: Source {
      source_of(in_safe_order(batch, t), place) == source_by(@detours, t, end, place)
    }
}

spec fn Scheduler.has_copied(self, before: Scheduler, piece: Piece) -> Bool {
  opaque

  t = piece.transfer
  @has_released_source(before, piece, t.from + t.size)
    and bytes_written(@steps) == bytes_written(before.steps) + t.size
    and before.steps.is_prefix_of(@steps)
    and (every i in before.steps.size..@steps.size { before.may_copy_by(@steps[i]) })
    and every place: Source {
      source_of(@steps, place)
        == source_of(before.steps, source_by(before.detours, t, t.from + t.size, place))
    }
}

proof fn batch_grows(
  scheduler: Scheduler,
  batch: [Step],
  step: Step,
  t: Transfer,
  start: Size,
  end: Size,
) {
  require scheduler.has_room_for(t),
    scheduler.is_batch(batch, t, start),
    t.from <= start < end <= t.from + t.size
  require scheduler.may_copy_by(step), step.size() == end - start
  require every place: Source {
    source_before(step, place)
      == if place is :memory(at) and at < start + t.shift() {
        place
      } else {
        source_by(scheduler.detours, t, end, place)
      }
  }

  claim scheduler.is_batch(batch + [step], t, end)

  prove every place: Source {
    source_of(in_safe_order(batch + [step], t), place)
      == source_by(scheduler.detours, t, end, place)
  } by {
    if t.shift() > 0 {
      prove (batch + [step]).reversed() == [step] + batch.reversed()
      plans.source_of_parts([step], batch.reversed(), place)
    }
  }
}

proof fn batch_copies_piece(before: Scheduler, after: Scheduler, batch: [Step], piece: Piece) {
  spec t = piece.transfer

  require before.is_batch(batch, t, t.from + t.size),
    after.has_released_source(before, piece, t.from + t.size)
  require after.steps == before.steps + in_safe_order(batch, t)

  claim after.has_copied(before, piece)

  prove every place: Source {
    source_of(after.steps, place)
      == source_of(before.steps, source_of(in_safe_order(batch, t), place))
  } by {
    plans.source_of_parts(before.steps, in_safe_order(batch, t), place)
  }
}

spec fn Scheduler.has_taken(self, before: Scheduler, piece: Piece) -> Bool {
  @request == before.request
    and identical(@detours, before.detours)
    and @steps == before.steps
    and @pending.transfers == before.pending.transfers
    and @is_ready()
    and @pending.has_given(before.pending, piece)
}

// A byte's record shows each of its real readers.
proof fn readers_are_counted(pending: Pending, at: Int) {
  require pending.has_true_readers(at)
  claim every t in pending.transfers {
    if pending.still_reads(t, at) {
      if t.writes(at) { pending.is_read_by_owner(at) } else { pending.other_readers(at) > 0 }
    }
  }

  claim pending.is_blocked(at) == any t in pending.transfers { pending.still_reads(t, at) }
}

proof fn piece_can_be_copied(before: Scheduler, taken: Scheduler, piece: Piece) {
  require before.is_sound(), taken.has_taken(before, piece)
  claim taken.can_copy(piece)

  whole = before.pending.transfers[piece.owner]
  prove every at: Int {
    if piece.transfer.reads(at) and not before.detours.has(at) and taken.pending.has(at) {
      taken.pending.counts_reader(whole, at)
    }
  } by {
    readers_are_counted(before.pending, at)
  }
}

// The piece's detours are new, and lead to bytes that are finished once it has been copied.
proof fn piece_leaves_duplicates(before: Scheduler, taken: Scheduler, piece: Piece) {
  require before.is_sound(), taken.has_taken(before, piece)
  claim every detour in piece.detours {
    every at in detour.start..detour.end {
      not before.detours.has(at)
        and detour.location(at) is :memory(other)
        and not taken.pending.has(other)
        and any t in before.pending.transfers { t.reads(at) and other == at + t.shift() }
    }
  } by {
    prove before.pending.other_readers(at) > 0
    prove before.pending.has_true_readers(at)
    prove before.pending.has_true_duplicate(at)
  }

  claim every detour in piece.detours { detour.fits(max_address, max_address) } by {
    prove detour.location(detour.start) is :memory(first) and first >= 0
    prove detour.location(detour.end - 1) is :memory(last) and last < max_address
  }
}

spec fn is_one_piece(before: Scheduler, taken: Scheduler, after: Scheduler, piece: Piece) -> Bool {
  before.is_sound()
    and taken.has_taken(before, piece)
    and after.has_copied(taken, piece)
    and after.request == before.request
    and after.detours.has_added_all(before.detours, piece.detours)
}

proof fn piece_keeps_readers_true(
  before: Scheduler,
  taken: Scheduler,
  after: Scheduler,
  piece: Piece,
  at: Size,
) {
  require is_one_piece(before, taken, after, piece),
    after.pending.has(at),
    not before.detours.has(at)
  claim after.pending.has_true_readers(at)

  transfers = before.pending.transfers
  prove before.pending.has_true_readers(at)
  prove every owner, t in transfers {
    before.pending.still_reads(t, at)
      == (after.pending.still_reads(t, at) or (owner == piece.owner and piece.transfer.reads(at)))
  }

  prove not (piece.transfer.reads(at) and after.pending.still_reads(transfers[piece.owner], at))
  count_differs_at(
    transfers,
    piece.owner,
    t => before.pending.still_reads(t, at) and not t.writes(at),
    t => after.pending.still_reads(t, at) and not t.writes(at),
  )
}

proof fn piece_loses_nothing(before: Scheduler, taken: Scheduler, after: Scheduler, piece: Piece) {
  require is_one_piece(before, taken, after, piece)
  claim after.has_lost_nothing()

  t = piece.transfer
  whole = before.pending.transfers[piece.owner]
  prove every at: Int {
    after.pending.has(at) == (before.pending.has(at) and not t.writes(at))
  }

  prove every at: Int { t.writes(at) or after.held(at) == before.held(at) }

  // The piece gets the right bytes.
  prove every at in t.to..t.to + t.size { after.held(at) == :memory(at - t.shift()) } by {
    prove before.pending.still_reads(whole, at - t.shift())
  }

  // Nothing needs the bytes that it overwrites, unless there's a detour.
  prove every at in t.to..t.to + t.size {
    if not after.detours.has(at) {
      every other in before.pending.transfers { not after.pending.still_reads(other, at) }
    }
  } by {
    readers_are_counted(before.pending, at)
  }
}

proof fn piece_keeps_detours_true(
  before: Scheduler,
  taken: Scheduler,
  after: Scheduler,
  piece: Piece,
) {
  require is_one_piece(before, taken, after, piece), after.has_lost_nothing()
  claim after.can_follow(after.detours)

  piece_leaves_duplicates(before, taken, piece)
  prove every at: Int { after.pending.has(at) == taken.pending.has(at) }
  prove after.can_follow(before.detours)
  prove every detour in piece.detours {
    every at in detour.start..detour.end { after.can_read(at, detour.location(at)) }
  }
}

proof fn piece_keeps_it_sound(before: Scheduler, taken: Scheduler, after: Scheduler, piece: Piece) {
  require is_one_piece(before, taken, after, piece)
  claim after.is_sound() and after.follows(before) and after.keeps_detours_of(before)
  claim after.total_bytes() == before.total_bytes() and after.remaining() < before.remaining()

  t = piece.transfer

  count_falls(before.pending, after.pending, t.to, t.to + t.size, before.request.memory_size)
  piece_loses_nothing(before, taken, after, piece)
  piece_keeps_detours_true(before, taken, after, piece)
  prove every at: Int {
    if after.pending.has(at) and not before.detours.has(at) { after.pending.has_true_readers(at) }
  } by {
    piece_keeps_readers_true(before, taken, after, piece, at)
  }
}

// What's left when no byte is safe to copy.

// An unwritten byte that has to get the old byte at this address, if there is one.
spec fn reader_of(pending: Pending, at: Int) -> Int {
  opaque

  claim if any t in pending.transfers { pending.still_reads(t, at) } {
    any t in pending.transfers { pending.still_reads(t, at) and result == at + t.shift() }
  }

  index = pending.transfers.find_where(t => pending.still_reads(t, at)) else return at
  at + pending.transfers[index].shift()
}

spec fn bytes_below(pending: Pending, end: Int) -> List<Int> {
  opaque

  decreases end
  claim every at in result { 0 <= at < end and pending.has(at) }
  claim every at in 0..end {
    if pending.has(at) { result.has(at) }
  }

  claim every j in 0..result.size {
    every i in 0..j { result[i] < result[j] }
  }

  if end <= 0 { return [] }
  if pending.has(end - 1) {
    bytes_below(pending, end - 1) + [end - 1]
  } else {
    bytes_below(pending, end - 1)
  }
}

// Each unwritten byte reads one byte. So if every one of them has a reader, there are no readers to
// spare: none reads anything else, and no two read the same byte.
proof fn readers_are_all_taken(pending: Pending, limit: Size) {
  require every at: Int {
    if pending.has(at) {
      at < limit and any t in pending.transfers { pending.still_reads(t, at) }
    }
  }

  claim every t in pending.transfers {
    every at: Int {
      if pending.still_reads(t, at) { pending.has(at) and reader_of(pending, at) == at + t.shift() }
    }
  }

  bytes = bytes_below(pending, limit)

  // Different bytes have different readers, all of them unwritten.
  prove every at in bytes {
    source_for(pending, reader_of(pending, at)) == at and pending.has(reader_of(pending, at))
  }

  // So every unwritten byte is one of those readers.
  pigeonhole(bytes, at => reader_of(pending, at), bytes)

  prove every t in pending.transfers {
    every at: Int {
      if pending.still_reads(t, at) {
        bytes.has(at + t.shift()) and source_for(pending, at + t.shift()) == at
      }
    }
  }
}

// The address that a transfer copies to this one.
spec fn source_for(pending: Pending, to: Int) -> Int {
  opaque

  claim every t in pending.transfers {
    if t.writes(to) { result == to - t.shift() }
  }

  index = pending.transfers.find_where(t => t.writes(to)) else return to
  to - pending.transfers[index].shift()
}

proof fn only_cycles_remain(scheduler: Scheduler) {
  spec pending = scheduler.pending

  require scheduler.is_sound(), scheduler.is_all_blocked()

  claim every at: Int {
    pending.has(at) == any t in pending.transfers { pending.still_reads(t, at) }
  }

  claim every t in pending.transfers {
    every at: Int {
      if pending.still_reads(t, at) { reader_of(pending, at) == at + t.shift() }
    }
  }

  readers_are_all_taken(pending, scheduler.request.memory_size)
}

// An unwritten byte holds the only copy of its value, which just one other unwritten byte wants.
proof fn byte_is_on_closed_cycle(scheduler: Scheduler, at: Size) {
  spec moves = scheduler.request.moves
  spec reader = reader_of(scheduler.pending, at)

  require scheduler.has_only_cycles_left(), scheduler.pending.has(at)

  claim scheduler.pending.has(reader) and reader != at and goal(moves, reader) == :memory(at)
  claim every other: Int { (scheduler.held(other) == :memory(at)) == (other == at) }
  claim every other: Int { other == reader or goal(moves, other) != :memory(at) }

  only_cycles_remain(scheduler)
}

proof fn nothing_pending_is_the_goal(scheduler: Scheduler) {
  require scheduler.has_only_cycles_left()
  claim every at: Int {
    scheduler.pending.has(at) or scheduler.held(at) == goal(scheduler.request.moves, at)
  }
}

proof fn cycles_are_deadlocked(scheduler: Scheduler, unwritten: Size) {
  require scheduler.has_only_cycles_left(), scheduler.pending.has(unwritten)
  claim is_deadlocked(scheduler.steps, scheduler.request.moves)

  prove every at: Int {
    if scheduler.pending.has(at) {
      plans.is_needed(scheduler.steps, scheduler.request.moves, :memory(at))
        and every other: Int { (scheduler.held(other) == :memory(at)) == (other == at) }
    }
  } by {
    byte_is_on_closed_cycle(scheduler, at)
  }
}

proof fn what_remains_is_closed_cycles(scheduler: Scheduler) {
  require scheduler.has_only_cycles_left(), any at: Int { scheduler.pending.has(at) }
  claim has_closed_cycle(scheduler.request.moves)

  moves = scheduler.request.moves
  cycles = Cycles { addresses: bytes_below(scheduler.pending, scheduler.request.memory_size) }
  prove every at in cycles.addresses {
    reader = reader_of(scheduler.pending, at)
    goal(moves, at) != :memory(at)
      and cycles.addresses.has(reader)
      and goal(moves, reader) == :memory(at)
      and every other: Int { other == reader or goal(moves, other) != :memory(at) }
  } by {
    byte_is_on_closed_cycle(scheduler, at)
  }

  prove cycles.addresses.size > 0 and cycles.are_closed_in(moves)
}

// Finding duplicates.

proof fn duplicates_can_be_read(scheduler: Scheduler) {
  require scheduler.is_sound()
  claim every at: Int {
    if scheduler.pending.duplicate(at) is some(shift) {
      scheduler.can_read(at, :memory(at + shift))
    }
  } by {
    prove scheduler.pending.has_true_duplicate(at)
  }
}

// An unwritten byte has just one reader left, so any other has copied it.
proof fn byte_read_twice_has_a_duplicate(stuck: Scheduler) {
  require stuck.is_stuck()
  claim every at: Int {
    if stuck.pending.has(at) and is_read_twice(stuck.pending.transfers, at) {
      stuck.pending.duplicate(at) is not none
    }
  } by {
    only_cycles_remain(stuck)
  }
}
