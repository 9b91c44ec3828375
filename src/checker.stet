// Traces where every byte comes from, and compares that with the moves. It works a byte at a time
// and shares no logic with the planner, so that it can judge the planner's work.

part of plans

// Returns, for each address, where the byte that a run leaves there comes from.
pub fn Plan.trace(self) -> List<Origin> {
  claim result.size == @memory_size
  claim every at, origin in result { as_source(origin) == source_of(@steps, :memory(at)) }

  var memory = List.filled_by(@memory_size, address => Origin.memory(address))
  var scratch = List.filled_by(@scratch_size, address => Origin.scratch(address))
  for done, step in @steps {
    invariant every place: Source {
      if origin_at(place, memory, scratch) is some(source) {
        source == source_of(@steps[..done], place)
      }
    }

    step.trace(edit memory, edit scratch)
  }

  memory
}

// Moves origins in the way that `run` moves bytes.
fn Step.trace(self, edit memory: [Origin], edit scratch: [Origin]) {
  proved require @fits(memory.size, scratch.size)
  claim every place: Source {
    origin_at(place, memory, scratch)
      == origin_at(source_before(self, place), old memory, old scratch)
  }

  match self {
    :direct(t) => memory.copy_items(t.from, t.to, t.size)
    :save(t) => scratch[t.to..t.to + t.size].copy_from(memory[t.from..t.from + t.size])
    :restore(t) => memory[t.to..t.to + t.size].copy_from(scratch[t.from..t.from + t.size])
    :write(c) => for offset, byte in c.bytes { memory[c.to + offset] = :constant(byte) }
  }
}

// Why a plan doesn't carry out a set of moves.
pub type Flaw =
  | move_out_of_bounds(Size)  // The move at this index doesn't fit in the plan's memory.
  | stray_write(Int)          // A step writes to this address, which is in no move's destination.
  | wrong_origin(WrongOrigin)

pub data WrongOrigin { address: Int, wanted: Origin, found: Origin }

Flaw is Shown {
  fn text(self) -> Text {
    match self {
      :move_out_of_bounds(index) => "move {index} reaches outside the plan's memory"
      :stray_write(address) => "byte {address} is written, but it's outside all destinations"
      :wrong_origin(w) => "byte {w.address} gets {w.found}, but should get {w.wanted}"
    }
  }
}

// Succeeds if a run carries out these moves, whatever the memory and the scratch area hold, and
// writes nowhere else in the memory. It needs 16 bytes for each byte of the plan's memory.
pub fn Plan.check(self, moves: [Move]) fails Flaw {
  claim succeeds
    == ((every move in moves { move.fits(@memory_size) and carries_out(@steps, move) })
      and writes_only_destinations(@steps, moves))

  if moves.find_where(move => not move.fits(@memory_size)) is some(index) {
    fail :move_out_of_bounds(index)
  }

  if @find_stray_write(moves) is some(address) { fail :stray_write(address) }
  origins = @trace()
  for move in moves {
    if find_wrong_origin(origins, move) is some(wrong) { fail :wrong_origin(wrong) }
  }
}

fn Plan.find_stray_write(self, moves: [Move]) -> Int? {
  proved require every move in moves { move.fits(@memory_size) }
  claim (result is none) == writes_only_destinations(@steps, moves)

  var is_destination = List.filled(@memory_size, false)
  for done, move in moves {
    invariant every at, flag in is_destination {
      flag == any earlier in moves[..done] { covers(earlier, at) }
    }

    is_destination[move.start()..move.end()].fill(true)
  }

  for step in @steps {
    (start, end) = step.written()
    for address in start..end {
      invariant every at in start..address { is_destination[at] }

      if not is_destination[address] { return address }
    }
  }

  none
}

// Returns the start and the end of what the step writes in the memory.
fn Step.written(self) -> (Int, Int) {
  match self {
    :direct(transfer) | :restore(transfer) => (transfer.to, transfer.to + transfer.size)
    :write(constant) => (constant.to, constant.to + constant.bytes.size)
    :save(_) => (0, 0)
  }
}

fn find_wrong_origin(origins: [Origin], move: Move) -> WrongOrigin? {
  proved require move.fits(origins.size)
  claim (result is none) == every at in 0..origins.size {
    if covers(move, at) { as_source(origins[at]) == wanted_source(move, at) }
  }

  for address in move.start()..move.end() {
    wanted = move.origin_at(address)
    found = origins[address]
    if found != wanted { return WrongOrigin { address, wanted, found } }
  }

  none
}
