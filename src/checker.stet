// Traces where every byte comes from, and compares that with the moves. It works a byte at a time
// and shares no logic with the planner, so that it can judge the planner's work.

part of plans

// Where each byte came from, partway through a run.
data Tracer {
  memory: List<Origin>,
  scratch: List<Origin>,

  // Handwritten steps may use a few bytes at a huge scratch address. So the list above is no longer
  // than the memory, and this has the bytes that have been saved beyond it.
  far_scratch: Map<Int, Origin> = Map(),
}

// Returns, for each address, where the byte that a run leaves there comes from.
pub fn Plan.trace(self) -> List<Origin> {
  claim never panics
  claim terminates
  claim result.size == @memory_size
  claim every at, origin in result { as_source(origin) == source_of(@steps, :memory(at)) }

  var tracer = Tracer {
    memory: List.filled_by(@memory_size, address => Origin.memory(address)),
    scratch: List.filled_by(min(@scratch_size, @memory_size), address => Origin.scratch(address)),
  }

  for done, step in @steps {
    invariant every place: Source { tracer.source_at(place) == source_of(@steps[..done], place) }

    tracer.follow(step)
  }

  tracer.memory
}

// Moves origins in the way that `run` moves bytes.
fn Tracer.follow(edit self, step: Step) {
  proved require step.memory_end() <= @memory.size
  claim @memory.size == old @memory.size
  claim every place: Source {
    @source_at(place) == (old self).source_at(source_before(step, place))
  }

  match step {
    :direct(t) => @memory.copy_items(t.from, t.to, t.size)
    :save(t) if t.to + t.size <= @scratch.size =>
      @scratch[t.to..t.to + t.size].copy_from(@memory[t.from..t.from + t.size])
    :restore(t) if t.from + t.size <= @scratch.size =>
      @memory[t.to..t.to + t.size].copy_from(@scratch[t.from..t.from + t.size])
    :save(t) => @save_far(t)
    :restore(t) => for i in 0..t.size { @memory[t.to + i] = @saved_at(t.from + i) }
    :write(c) => for offset, byte in c.bytes { @memory[c.to + offset] = :constant(byte) }
  }
}

fn Tracer.save_far(edit self, t: Transfer) {
  proved require t.from + t.size <= @memory.size

  for address in t.to..t.to + t.size {
    invariant every at: Int {
      @saved_at(at)
        == if t.to <= at < address { @memory[at - t.shift()] } else { (old self).saved_at(at) }
    }

    origin = @memory[address - t.shift()]
    if address < @scratch.size {
      @scratch[address] = origin
    } else {
      @far_scratch[address] = origin
    }
  }
}

fn Tracer.saved_at(self, address: Int) -> Origin {
  @scratch.get(address) else @far_scratch.get(address) else :scratch(address)
}

// Why a plan doesn't carry out a set of moves.
pub type Flaw =
  | move_out_of_bounds(Size)  // The move at this index doesn't fit in the plan's memory.
  | stray_write(Int)          // A step writes to this address, which is in no move's destination.
  | wrong_origin(WrongOrigin)

pub data WrongOrigin { address: Int, wanted: Origin, found: Origin }

Flaw is Shown {
  fn text(self) -> Text {
    match self {
      :move_out_of_bounds(index) => "move {index} reaches outside the plan's memory"
      :stray_write(address) => "byte {address} is written, but it's outside all destinations"
      :wrong_origin(w) => "byte {w.address} gets {w.found}, but should get {w.wanted}"
    }
  }
}

// Succeeds if a run carries out these moves, whatever the memory and the scratch area hold, and
// writes nowhere else in the memory. It needs 16 bytes for each byte of the plan's memory, as
// much again at most for scratch, and a Map's entry for each byte that's saved further out.
pub fn Plan.check(self, moves: [Move]) fails Flaw {
  claim never panics
  claim terminates
  claim succeeds
    == ((every move in moves { move.fits(@memory_size) and carries_out(@steps, move) })
      and writes_only_destinations(@steps, moves))

  // What a flaw says is true.
  claim if fails :move_out_of_bounds(index) {
    index < moves.size and not moves[index].fits(@memory_size)
  }

  claim if fails :stray_write(address) { is_stray_write(@steps, moves, address) }
  claim if fails :wrong_origin(wrong) {
    is_wanted(moves, wrong.address, as_source(wrong.wanted))
      and as_source(wrong.found) == source_of(@steps, :memory(wrong.address))
      and wrong.found != wrong.wanted
  }

  if moves.find_where(move => not move.fits(@memory_size)) is some(index) {
    fail :move_out_of_bounds(index)
  }

  if @find_stray_write(moves) is some(address) { fail :stray_write(address) }
  origins = @trace()
  for move in moves {
    if find_wrong_origin(origins, move) is some(wrong) { fail :wrong_origin(wrong) }
  }
}

fn Plan.find_stray_write(self, moves: [Move]) -> Int? {
  proved require every move in moves { move.fits(@memory_size) }
  claim (result is none) == writes_only_destinations(@steps, moves)
  claim if result is some(address) { is_stray_write(@steps, moves, address) }

  var is_destination = List.filled(@memory_size, false)
  for done, move in moves {
    invariant every at, flag in is_destination {
      flag == any earlier in moves[..done] { covers(earlier, at) }
    }

    is_destination[move.start()..move.end()].fill(true)
  }

  for step in @steps {
    (start, end) = step.written()
    for address in start..end {
      invariant every at in start..address { is_destination[at] }

      if not is_destination[address] { return address }
    }
  }

  none
}

// Returns the start and the end of what the step writes in the memory.
fn Step.written(self) -> (Int, Int) {
  match self {
    :direct(transfer) | :restore(transfer) => (transfer.to, transfer.to + transfer.size)
    :write(constant) => (constant.to, constant.to + constant.bytes.size)
    :save(_) => (0, 0)
  }
}

fn find_wrong_origin(origins: [Origin], move: Move) -> WrongOrigin? {
  proved require move.fits(origins.size)
  claim (result is none) == every at in 0..origins.size {
    if covers(move, at) { as_source(origins[at]) == wanted_source(move, at) }
  }

  claim if result is some(wrong) {
    covers(move, wrong.address)
      and as_source(wrong.wanted) == wanted_source(move, wrong.address)
      and wrong.found == origins[wrong.address]
      and wrong.found != wrong.wanted
  }

  for address in move.start()..move.end() {
    wanted = move.origin_at(address)
    found = origins[address]
    if found != wanted { return WrongOrigin { address, wanted, found } }
  }

  none
}
