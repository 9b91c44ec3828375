// What the caller asks for: which bytes belong at which new places.

// The largest Size. No range ends above it, in the memory or in the scratch.
internal const max_address = 1 << 56

// The `size` bytes that start at `from` go to `to`. The two ranges may overlap.
pub data Transfer { from: Size, to: Size, size: Size }

internal type Shift = Int where -max_address <= it <= max_address

// Returns how far the bytes travel, which is negative if they go to lower addresses.
pub fn Transfer.shift(self) -> Int { @to - @from }

// Whether the destination overlaps the source.
internal fn Transfer.slides(self) -> Bool { @shift().abs() < @size }

internal spec fn Transfer.reads(self, at: Int) -> Bool { @from <= at < @from + @size }

internal spec fn Transfer.writes(self, at: Int) -> Bool { @to <= at < @to + @size }

internal spec fn Transfer.is_part_of(self, whole: Transfer) -> Bool {
  @shift() == whole.shift() and whole.to <= @to < @to + @size <= whole.to + whole.size
}

// These bytes go to `to`.
pub data Constant { to: Size, bytes: List<u8> }

internal spec fn Constant.writes(self, at: Int) -> Bool { @to <= at < @to + @bytes.size }

// One of a set of moves that all happen at once, so that every source means the old bytes.
pub type Move = transfer(Transfer) | constant(Constant)

pub fn Move.range(from: Size, to: Size, size: Size) -> Move {
  :transfer(Transfer { from, to, size })
}

pub fn Move.bytes(to: Size, take bytes: List<u8>) -> Move { :constant(Constant { to, bytes }) }

// Returns the first address that the move writes.
pub fn Move.start(self) -> Size {
  match self {
    :transfer(transfer) => transfer.to
    :constant(constant) => constant.to
  }
}

// Returns the address after the last one that the move writes.
pub fn Move.end(self) -> Int {
  match self {
    :transfer(transfer) => transfer.to + transfer.size
    :constant(constant) => constant.to + constant.bytes.size
  }
}

pub fn Move.fits(self, memory_size: Size) -> Bool {
  claim result == match self {
    :transfer(t) => t.from + t.size <= memory_size and t.to + t.size <= memory_size
    :constant(c) => c.to <= memory_size and not c.writes(memory_size)
  }

  match self {
    :transfer(transfer) => max(transfer.from, transfer.to) + transfer.size <= memory_size
    :constant(constant) => constant.to + constant.bytes.size <= memory_size
  }
}

// Where a byte's value comes from. An address means what was there before the run.
pub type Origin = memory(Int) | scratch(Int) | constant(u8)

Origin is Shown {
  fn text(self) -> Text {
    match self {
      :memory(address) => "old byte {address}"
      :scratch(address) => "leftover scratch byte {address}"
      :constant(byte) => "the constant {byte.hex(2)}"
    }
  }
}

// Returns what the move puts at an address in its destination.
pub fn Move.origin_at(self, address: Int) -> Origin {
  require @start() <= address < @end()

  match self {
    :transfer(transfer) => :memory(transfer.from + (address - transfer.to))
    :constant(constant) => :constant(constant.bytes[address - constant.to])
  }
}
