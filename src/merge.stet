// Checks the caller's moves, and merges them into as few as possible, with disjoint destinations.

import ./moves { Constant, Move, Transfer }

// Why a set of moves has no plan.
pub type Refusal =
  | out_of_bounds(Size)  // The move at this index reaches past the end of the memory.
  | conflict(Conflict)
  | needs_scratch  // The moves form a cycle, and no scratch was offered.

// The moves at these two indexes want different things at this address.
pub data Conflict { first: Size, second: Size, address: Int }

Refusal is Shown {
  fn text(self) -> Text {
    match self {
      :out_of_bounds(index) => "move {index} reaches past the end of the memory"
      :conflict(c) => "moves {c.first} and {c.second} want different things in byte {c.address}"
      :needs_scratch => "the moves form a cycle, which needs at least 1 byte of scratch"
    }
  }
}

// Each list is in order of destination, and has no move that's empty or that changes nothing.
pub data Merged { transfers: List<Transfer> = [], constants: List<Constant> = [] }

pub fn merge(moves: [Move], memory_size: Size) -> Merged fails Refusal {
  if moves.find_where(move => not move.fits(memory_size)) is some(index) {
    fail :out_of_bounds(index)
  }

  var order = List<(Size, Size)>()
  for index, move in moves {
    if move.start() < move.end() { order.push((move.start(), index)) }
  }

  order.sort_by_int(((start, _)) => start)

  // In this order, a move can only overlap the last of those that have been kept.
  var kept = List<Move>()
  for (_, index) in order {
    move = moves[index]
    if edit kept.last() is some(last) and move.start() <= last.end() {
      if first_disagreement(last, move) is some(address) {
        fail :conflict(conflict_at(moves, index, address))
      }

      if absorb(edit last, move) { continue }
    }

    kept.push(move)
  }

  var merged = Merged {}
  for move in take kept {
    match take move {
      :transfer(transfer) => if transfer.from != transfer.to { merged.transfers.push(transfer) }
      :constant(constant) => merged.constants.push(constant)
    }
  }

  merged
}

fn first_disagreement(lower: Move, upper: Move) -> Int? {
  for address in upper.start()..min(lower.end(), upper.end()) {
    if lower.origin_at(address) != upper.origin_at(address) { return address }

    // Transfers that agree on one byte agree on all that they share.
    if upper is :transfer(_) { break }
  }

  none
}

// Finds which of the caller's moves, now merged with others, disagrees with the one at `index`.
fn conflict_at(moves: [Move], index: Size, address: Int) -> Conflict {
  wanted = moves[index].origin_at(address)
  other = moves.find_where(move => {
    move.start() <= address < move.end() and move.origin_at(address) != wanted
  }) else panic("each merged byte comes from one of the moves")

  Conflict { first: min(index, other), second: max(index, other), address }
}

// Extends `lower` to cover `upper`, which touches it or overlaps it in agreement. Returns false if
// one move can't do the work of both.
fn absorb(edit lower: Move, upper: Move) -> Bool {
  extra = max(upper.end() - lower.end(), 0)
  if edit lower is :transfer(a) and upper is :transfer(b) and a.shift() == b.shift() {
    a.size += extra
    return true
  }

  if edit lower is :constant(a) and upper is :constant(b) {
    a.bytes.extend(b.bytes.last_items(extra))
    return true
  }

  false
}
