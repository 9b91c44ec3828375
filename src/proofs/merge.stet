// Shows that the moves that are kept want just what the caller's do.

part of merge

// No move is empty or out of bounds, and their destinations are in order.
spec fn are_in_order(moves: [Move], memory_size: Size) -> Bool {
  (every move in moves { move.start() < move.end() and move.fits(memory_size) })
    and every j in 0..moves.size {
      every i in 0..j { moves[i].end() <= moves[j].start() }
    }
}

// All that the move wants, one of `moves` wants too.
spec fn is_among(move: Move, moves: [Move]) -> Bool {
  every at: Int {
    if covers(move, at) { is_wanted(moves, at, wanted_source(move, at)) }
  }
}

spec fn wants(move: Move, at: Int, source: Source) -> Bool {
  covers(move, at) and wanted_source(move, at) == source
}

proof fn same_wants_give_same_goals(kept: [Move], moves: [Move], memory_size: Size) {
  require are_in_order(kept, memory_size)
  require every move in kept { is_among(move, moves) }
  require every move in moves { is_among(move, kept) }
  claim all_agree(moves)
  claim every at: Int { goal(kept, at) == goal(moves, at) }
  claim every at: Int { is_covered(kept, at) == is_covered(moves, at) }
}
