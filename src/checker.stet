// Traces where every byte comes from, and compares that with the moves. It works a byte at a time
// and shares no logic with the planner, so that it can judge the planner's work.

part of plans

// Where each byte came from, partway through a run.
data Tracer { memory: Area, scratch: Area }

// Some bytes of the memory or the scratch. `origins` has an item at each address's number.
data Area { addresses: Addresses, origins: List<Origin> }

// Returns, for each address, where the byte that a run leaves there comes from.
pub fn Plan.trace(self) -> List<Origin> {
  claim never panics
  claim terminates
  claim result.size == @memory_size
  claim every at, origin in result { as_source(origin) == source_of(@steps, :memory(at)) }

  @trace_within(Addresses.below(@memory_size), @scratch_addresses()).origins
}

// Traces just these bytes, which include all that the steps read or write.
fn Plan.trace_within(self, take in_memory: Addresses, take in_scratch: Addresses) -> Area {
  proved require every step in @steps {
    step.stays_within(in_memory) and in_scratch.has_all(step.scratch_span())
  }

  claim result.addresses == old in_memory and result.is_trace_of(@steps)

  var tracer = Tracer {
    memory: Area { origins: in_memory.map(at => Origin.memory(at)), addresses: in_memory },
    scratch: Area { origins: in_scratch.map(at => Origin.scratch(at)), addresses: in_scratch },
  }

  for done, step in @steps {
    invariant every place: Source { tracer.source_at(place) == source_of(@steps[..done], place) }

    tracer.follow(step)
  }

  tracer.memory
}

fn Plan.scratch_addresses(self) -> Addresses {
  claim every at: Int { result.has(at) == is_scratch_used(@steps, at) }

  var spans = List<Span>()
  for done, step in @steps {
    invariant every at: Int { is_in(spans, at) == is_scratch_used(@steps[..done], at) }

    if step is :save(_) | :restore(_) { spans.push(step.scratch_span()) }
  }

  Addresses(spans)
}

// Moves origins in the way that `run` moves bytes.
fn Tracer.follow(edit self, step: Step) {
  proved require @memory.is_filled() and @scratch.is_filled()
  proved require step.stays_within(@memory.addresses)
    and @scratch.addresses.has_all(step.scratch_span())
  claim @memory.is_filled() and @scratch.is_filled()
  claim every place: Source {
    @source_at(place) == (old self).source_at(source_before(step, place))
  }

  if step.size() == 0 { return }
  match step {
    :direct(t) => @memory.copy_within(t)
    :save(t) => @scratch.copy_from(@memory, t)
    :restore(t) => @memory.copy_from(@scratch, t)
    :write(c) => @memory.write(c)
  }
}

fn Area.copy_within(edit self, t: Transfer) {
  proved require @holds(t.from, t.size) and @holds(t.to, t.size)
  claim @is_filled() and every at: Int {
    @get(at) == (old self).get(if t.writes(at) { at - t.shift() } else { at })
  }

  from = @addresses.index_of(t.from, t.size)
  to = @addresses.index_of(t.to, t.size)
  @origins.copy_items(from, to, t.size)
}

fn Area.copy_from(edit self, other: Area, t: Transfer) {
  proved require other.holds(t.from, t.size) and @holds(t.to, t.size)
  claim @is_filled() and every at: Int {
    @get(at) == if t.writes(at) { other.get(at - t.shift()) } else { (old self).get(at) }
  }

  from = other.addresses.index_of(t.from, t.size)
  to = @addresses.index_of(t.to, t.size)
  @origins[to..to + t.size].copy_from(other.origins[from..from + t.size])
}

fn Area.write(edit self, c: Constant) {
  proved require @holds(c.to, c.bytes.size)
  claim @is_filled() and every at: Int {
    @get(at) == if c.writes(at) { Origin.constant(c.bytes[at - c.to]) } else { (old self).get(at) }
  }

  to = @addresses.index_of(c.to, c.bytes.size)
  for offset, byte in c.bytes { @origins[to + offset] = :constant(byte) }
}

// Why a plan doesn't carry out a set of moves.
pub type Flaw =
  | move_out_of_bounds(Size)  // The move at this index doesn't fit in the plan's memory.
  | stray_write(Int)          // A step writes to this address, which is in no move's destination.
  | wrong_origin(WrongOrigin)

pub data WrongOrigin { address: Int, wanted: Origin, found: Origin }

Flaw is Shown {
  fn text(self) -> Text {
    match self {
      :move_out_of_bounds(index) => "move {index} reaches outside the plan's memory"
      :stray_write(address) => "byte {address} is written, but it's outside all destinations"
      :wrong_origin(w) => "byte {w.address} gets {w.found}, but should get {w.wanted}"
    }
  }
}

pub type ByteCount = Int where it >= 0

// The steps and the moves touch more bytes than this limit, so the plan may be right or wrong.
pub data TooMuchToCheck { limit: ByteCount }

TooMuchToCheck is Shown {
  fn text(self) -> Text {
    "checking would touch more than {@limit.with_noun("byte", "bytes")}"
  }
}

const default_max_bytes = 250_000_000

// Succeeds if a run carries out these moves, whatever the memory and the scratch area hold, and
// writes nowhere else in the memory. It needs 16 bytes for each byte that a step or a move touches,
// in either area, so it gives up at once if there are more of those than `max_bytes`.
pub fn Plan.check(self, moves: [Move], max_bytes: ByteCount = default_max_bytes)
    fails Flaw | TooMuchToCheck {
  spec all_fit = every move in moves { move.fits(@memory_size) }
  spec is_within_limit = bytes_touched(@steps, moves) <= max_bytes

  claim never panics
  claim terminates
  claim succeeds
    == (all_fit
      and is_within_limit
      and (every move in moves { carries_out(@steps, move) })
      and writes_only_destinations(@steps, moves))

  // Only a move that's out of bounds is reported before the limit, and no byte is traced beyond it.
  claim (fails TooMuchToCheck(_)) == (all_fit and not is_within_limit)
  claim if fails TooMuchToCheck(failure) { failure.limit == max_bytes }
  claim before Plan.trace_within(_, in_memory, in_scratch) {
    in_memory.size + in_scratch.size <= max_bytes
  }

  // What a flaw says is true.
  claim if fails :move_out_of_bounds(index) {
    index < moves.size and not moves[index].fits(@memory_size)
  }

  claim if fails :stray_write(address) { is_stray_write(@steps, moves, address) }
  claim if fails :wrong_origin(wrong) {
    is_wanted(moves, wrong.address, as_source(wrong.wanted))
      and as_source(wrong.found) == source_of(@steps, :memory(wrong.address))
      and wrong.found != wrong.wanted
  }

  if moves.find_where(move => not move.fits(@memory_size)) is some(index) {
    fail :move_out_of_bounds(index)
  }

  // The limit is reported before a stray write, and has to count that write's bytes too.
  destinations = destinations_of(moves)
  strays = @stray_writes(destinations)
  in_memory = destinations.union(@reads_outside(moves, destinations) + strays)
  in_scratch = @scratch_addresses()
  proof sizes_are_bytes_touched(@steps, moves, in_memory, in_scratch)
  if in_memory.size + in_scratch.size > max_bytes { fail TooMuchToCheck { limit: max_bytes } }

  if strays.first() is some(stray) { fail :stray_write(stray.start) }
  traced = @trace_within(in_memory, in_scratch)
  for move in moves {
    if traced.find_wrong_origin(move) is some(wrong) { fail :wrong_origin(wrong) }
  }
}

fn destinations_of(moves: [Move]) -> Addresses {
  proved require every move in moves { move.fits(max_address) }
  claim every at: Int { result.has(at) == is_covered(moves, at) }

  Addresses(moves.map(move => Span { start: move.start(), end: move.end() }))
}

// Returns what each step writes from its first byte outside the destinations on, if it has one.
fn Plan.stray_writes(self, destinations: Addresses) -> List<Span> {
  claim every stray in result {
    not destinations.has(stray.start) and is_written(@steps, stray.start)
  }

  claim every at: Int {
    destinations.has(at) or is_in(result, at) == is_written(@steps, at)
  }

  var strays = List<Span>()
  for step in @steps {
    written = step.written()
    start = destinations.first_missing(written) else continue
    strays.push(Span { ..written, start })
  }

  strays
}

// Returns the spans that a step or a move reads in the memory, unless they're within destinations.
fn Plan.reads_outside(self, moves: [Move], destinations: Addresses) -> List<Span> {
  proved require every move in moves { move.fits(max_address) }
  claim every at: Int {
    destinations.has(at) or is_in(result, at) == (is_read(@steps, at) or is_source(moves, at))
  }

  var reads = List<Span>()
  for done, step in @steps {
    invariant every at: Int {
      destinations.has(at) or is_in(reads, at) == is_read(@steps[..done], at)
    }

    add_unless_within(edit reads, step.read(), destinations)
  }

  for done, move in moves {
    invariant every at: Int {
      destinations.has(at)
        or is_in(reads, at) == (is_read(@steps, at) or is_source(moves[..done], at))
    }

    :transfer(t) = move else continue
    add_unless_within(edit reads, Span { start: t.from, end: t.from + t.size }, destinations)
  }

  reads
}

// Most spans lie within the destinations, and leaving those out saves sorting them.
fn add_unless_within(edit spans: List<Span>, added: Span, destinations: Addresses) {
  claim every at: Int {
    destinations.has(at) or is_in(spans, at) == (is_in(old spans, at) or added.has(at))
  }

  if destinations.first_missing(added) is not none { spans.push(added) }
}

fn Area.find_wrong_origin(self, move: Move) -> WrongOrigin? {
  proved require @is_filled() and every at: Int {
    if covers(move, at) { @addresses.has(at) }
  }

  claim if result is none {
    every at: Int {
      if covers(move, at) {
        @get(at) is some(found) and as_source(found) == wanted_source(move, at)
      }
    }
  }

  claim if result is some(wrong) {
    covers(move, wrong.address)
      and as_source(wrong.wanted) == wanted_source(move, wrong.address)
      and @get(wrong.address) == wrong.found
      and wrong.found != wrong.wanted
  }

  if move.start() == move.end() { return none }
  first = @addresses.index_of(move.start(), move.end() - move.start())
  for address in move.start()..move.end() {
    wanted = move.origin_at(address)
    found = @origins[first + (address - move.start())]
    if found != wanted { return WrongOrigin { address, wanted, found } }
  }

  none
}
