// The first two swap places, and the third only reads one of them.
const transfers: List<Transfer> = [
  Transfer { from: 2, to: 0, size: 2 },
  Transfer { from: 0, to: 2, size: 2 },
  Transfer { from: 0, to: 4, size: 2 },
]

expect may_split(transfers, limit: 3) == [true, true, false]
expect may_split(transfers, limit: 2) == [true, true, true]
