fn conflict(first: Size, second: Size, address: Int) -> Refusal {
  :conflict(Conflict { first, second, address })
}

test "neighbors that travel together become one move" {
  moves = [Move.range(6, 2, 2), Move.range(0, 4, 1), Move.range(4, 0, 2)]
  expect merge(moves, 8).transfers
    == [Transfer { from: 4, to: 0, size: 4 }, Transfer { from: 0, to: 4, size: 1 }]
}

test "moves that overlap and agree are accepted" {
  moves = [
    Move.range(10, 0, 4),
    Move.range(11, 1, 1),
    Move.range(13, 3, 2),
    Move.bytes(5, [1, 2]),
    Move.bytes(6, [2, 3]),
    Move.bytes(6, [2]),
  ]

  expect merge(moves, 15) == Merged {
    transfers: [Transfer { from: 10, to: 0, size: 5 }],
    constants: [Constant { to: 5, bytes: [1, 2, 3] }],
  }
}

test "moves that change nothing are dropped" {
  expect merge([Move.range(1, 1, 3), Move.range(0, 2, 0), Move.bytes(4, [])], 4) == Merged {}
}

test "moves that disagree are refused, and named" {
  expect merge([Move.range(0, 5, 3), Move.range(0, 3, 3)], 8) fails conflict(0, 1, 5)
  expect merge([Move.bytes(0, [1, 2, 3]), Move.bytes(1, [2, 4])], 8) fails conflict(0, 1, 2)
  expect merge([Move.range(4, 0, 4), Move.bytes(3, [0])], 8) fails conflict(0, 1, 3)
  expect merge([Move.range(2, 2, 1), Move.range(0, 2, 1)], 8) fails conflict(0, 1, 2)
}

test "a conflict names the right move among those that were merged" {
  moves = [Move.range(4, 0, 2), Move.range(0, 3, 1), Move.range(6, 2, 2)]
  expect merge(moves, 8) fails conflict(1, 2, 3)
}

test "moves outside the memory are refused" {
  expect merge([Move.range(0, 1, 1), Move.range(7, 2, 2)], 8) fails :out_of_bounds(1)
  expect merge([Move.range(0, 7, 2)], 8) fails :out_of_bounds(0)
  expect merge([Move.bytes(9, [])], 8) fails :out_of_bounds(0)
  expect merge(
    [Move.range(Size.largest(), Size.largest(), Size.largest())],
    Size.largest(),
  ) fails :out_of_bounds(0)
}

expect "{conflict(0, 2, 7)}" == "moves 0 and 2 want different things in byte 7"
expect "{Refusal.out_of_bounds(3)}" == "move 3 reaches past the end of the memory"
expect "{Refusal.needs_scratch}" == "the moves form a cycle, which needs at least 1 byte of scratch"
