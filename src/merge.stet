// Checks the caller's moves, and merges them into as few as possible, with disjoint destinations.

part proofs/merge

import ./moves { Constant, Move, Transfer }
import ./plans {
  Source, StepCount, all_agree, covers, disagree_at, goal, is_covered, is_wanted, wanted_source,
}

// Why a set of moves has no plan.
pub type Refusal =
  | out_of_bounds(Size)  // The move at this index reaches past the end of the memory.
  | conflict(Conflict)
  | needs_scratch              // The moves form a cycle, and no scratch was offered.
  | too_many_steps(StepCount)  // The plan would have more steps than this limit.

// The moves at these two indexes want different things at this address.
pub data Conflict { first: Size, second: Size, address: Int }

Refusal is Shown {
  fn text(self) -> Text {
    match self {
      :out_of_bounds(index) => "move {index} reaches past the end of the memory"
      :conflict(c) => "moves {c.first} and {c.second} want different things in byte {c.address}"
      :needs_scratch => "the moves form a cycle, which needs at least 1 byte of scratch"
      :too_many_steps(limit) => plans.too_many_steps_text(limit)
    }
  }
}

// Each list is in order of destination, and has no move that's empty or that changes nothing.
pub data Merged { transfers: List<Transfer> = [], constants: List<Constant> = [] }

// Each transfer moves at least one byte within the memory, and their destinations are in order.
pub spec fn are_tidy(transfers: [Transfer], memory_size: Int) -> Bool {
  (every t in transfers {
    t.size > 0 and t.from != t.to and max(t.from, t.to) + t.size <= memory_size
  })
    and every j in 0..transfers.size {
      every i in 0..j { transfers[i].to + transfers[i].size <= transfers[j].to }
    }
}

// The transfers only do what the moves ask for.
pub spec fn are_asked_for(transfers: [Transfer], moves: [Move]) -> Bool {
  every t in transfers {
    every at: Int {
      if t.writes(at) {
        is_covered(moves, at) and goal(moves, at) == :memory(at - t.shift())
      }
    }
  }
}

// The constants are in order within the memory, and the moves ask for them.
pub spec fn are_wanted(constants: [Constant], moves: [Move], memory_size: Int) -> Bool {
  (every c in constants { c.to < c.to + c.bytes.size <= memory_size })
    and (every j in 0..constants.size {
      every i in 0..j { constants[i].to + constants[i].bytes.size <= constants[j].to }
    })
    and every c in constants {
      every at: Int {
        if c.writes(at) {
          is_covered(moves, at) and goal(moves, at) == :constant(c.bytes[at - c.to])
        }
      }
    }
}

// The merged moves do what these ask for, and no more.
pub spec fn Merged.stands_for(self, moves: [Move], memory_size: Int) -> Bool {
  are_tidy(@transfers, memory_size)
    and are_asked_for(@transfers, moves)
    and are_wanted(@constants, moves, memory_size)
    and every at: Int { goal(moves, at) == :memory(at) or @writes(at) }
}

pub spec fn Merged.writes(self, at: Int) -> Bool {
  (any t in @transfers { t.writes(at) }) or any c in @constants { c.writes(at) }
}

pub spec fn Conflict.is_in(self, moves: [Move]) -> Bool {
  @first < @second < moves.size and disagree_at(moves[@first], moves[@second], @address)
}

pub fn merge(moves: [Move], memory_size: Size) -> Merged fails Refusal {
  spec all_fit = every move in moves { move.fits(memory_size) }

  claim never panics
  claim terminates
  claim never fails :needs_scratch
  claim never fails :too_many_steps(_)
  claim if fails :out_of_bounds(index) { index < moves.size and not moves[index].fits(memory_size) }
  claim if fails :conflict(conflict) { all_fit and conflict.is_in(moves) }
  claim if succeeds {
    all_fit and all_agree(moves) and result.stands_for(moves, memory_size)
  }

  if moves.find_where(move => not move.fits(memory_size)) is some(index) {
    fail :out_of_bounds(index)
  }

  // In this order, a move can only overlap the last of those that have been kept.
  order = order_by_start(moves)
  var kept = List<Move>()
  for done, (_, index) in order {
    invariant every at: Int {
      every source: Source {
        is_wanted(kept, at, source) == any i in 0..done { wants(moves[order[i].1], at, source) }
      }
    }

    if keep(edit kept, moves[index], memory_size) is some(address) {
      fail :conflict(conflict_at(moves, index, address))
    }
  }

  proof same_wants_give_same_goals(kept, moves, memory_size)
  separate(kept, memory_size)
}

// Returns the start and the index of each move that isn't empty.
fn order_by_start(moves: [Move]) -> List<(Size, Size)> {
  claim every (start, index) in result {
    index < moves.size and start == moves[index].start() and start < moves[index].end()
  }

  claim every index, move in moves {
    move.start() == move.end() or any pair in result { pair.1 == index }
  }

  claim every j in 0..result.size {
    every i in 0..j { result[i].0 <= result[j].0 }
  }

  var order = List<(Size, Size)>()
  for index, move in moves {
    if move.start() < move.end() { order.push((move.start(), index)) }
  }

  order.sort_by_int(((start, _)) => start)
  order
}

// Adds a move to those that are kept, or else returns an address where it disagrees with them.
fn keep(edit kept: List<Move>, move: Move, _memory_size: Size) -> Int? {
  proved require are_in_order(kept, _memory_size)
  proved require move.start() < move.end() and move.fits(_memory_size)
  proved require kept.size == 0 or kept[kept.size - 1].start() <= move.start()
  claim if result is some(at) {
    covers(move, at) and any source: Source {
      is_wanted(old kept, at, source) and source != wanted_source(move, at)
    }
  }

  claim if result is none {
    are_in_order(kept, _memory_size) and kept.size <= old kept.size + 1
  }

  claim if result is none {
    kept.size > 0 and kept[kept.size - 1].start() <= move.start()
  }

  claim if result is none {
    every at: Int {
      every source: Source {
        is_wanted(kept, at, source) == (is_wanted(old kept, at, source) or wants(move, at, source))
      }
    }
  }

  if edit kept.last() is some(last) and move.start() <= last.end() {
    if first_disagreement(last, move) is some(address) { return address }
    if absorb(edit last, move) { return none }
  }

  kept.push(move)
  none
}

// Sorts the moves by their kind, and drops those that change nothing.
fn separate(take kept: List<Move>, _memory_size: Size) -> Merged {
  proved require are_in_order(kept, _memory_size)
  claim result.stands_for(kept, _memory_size)

  spec moves = kept

  var merged = Merged {}
  for done, move in take kept {
    invariant every t in merged.transfers {
      t.from != t.to and any i in 0..done { moves[i] == :transfer(t) }
    }

    invariant every c in merged.constants {
      any i in 0..done { moves[i] == :constant(c) }
    }

    match take move {
      :transfer(transfer) => if transfer.from != transfer.to { merged.transfers.push(transfer) }
      :constant(constant) => merged.constants.push(constant)
    }
  }

  merged
}

fn first_disagreement(lower: Move, upper: Move) -> Int? {
  proved require lower.start() <= upper.start()
  claim if result is some(at) { disagree_at(lower, upper, at) }
  claim if result is none {
    every at: Int { not disagree_at(lower, upper, at) }
  }

  for address in upper.start()..min(lower.end(), upper.end()) {
    if lower.origin_at(address) != upper.origin_at(address) { return address }

    // Transfers that agree on one byte agree on all that they share.
    if upper is :transfer(_) { break }
  }

  none
}

// Finds which of the caller's moves, now merged with others, disagrees with the one at `index`.
fn conflict_at(moves: [Move], index: Size, address: Int) -> Conflict {
  proved require index < moves.size
    and any move in moves { disagree_at(move, moves[index], address) }
  claim result.is_in(moves)

  wanted = moves[index].origin_at(address)
  other = moves.find_where(move => {
    move.start() <= address < move.end() and move.origin_at(address) != wanted
  }) else panic("each merged byte comes from one of the moves")

  Conflict { first: min(index, other), second: max(index, other), address }
}

// Extends `lower` to cover `upper`, which touches it or overlaps it in agreement. Returns false if
// one move can't do the work of both.
fn absorb(edit lower: Move, upper: Move) -> Bool {
  proved require lower.start() <= upper.start() <= lower.end() and upper.start() < upper.end()
  proved require every at: Int { not disagree_at(lower, upper, at) }
  claim if not result { lower == old lower and lower.end() == upper.start() }
  claim lower.start() == (old lower).start()
  claim every size: Size {
    if (old lower).fits(size) and upper.fits(size) { lower.fits(size) }
  }

  claim if result {
    every at: Int {
      every source: Source {
        wants(lower, at, source) == (wants(old lower, at, source) or wants(upper, at, source))
      }
    }
  }

  prove not disagree_at(lower, upper, upper.start())
  extra = max(upper.end() - lower.end(), 0)
  if edit lower is :transfer(a) and upper is :transfer(b) and a.shift() == b.shift() {
    a.size += extra
    return true
  }

  if edit lower is :constant(a) and upper is :constant(b) {
    a.bytes.extend(b.bytes.last_items(extra))
    return true
  }

  false
}
