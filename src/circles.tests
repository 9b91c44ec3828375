// The first two swap places, and the third only reads one of them.
const transfers: List<Transfer> = [
  Transfer { from: 2, to: 0, size: 2 },
  Transfer { from: 0, to: 2, size: 2 },
  Transfer { from: 0, to: 4, size: 2 },
]

expect find(transfers, limit: 3).may_split == [true, true, false]
expect find(transfers, limit: 3).last_to_first.last() == 2
expect find(transfers, limit: 2).may_split == [true, true, true]

test "a transfer leads to just the others that it reads, through a few edges" {
  for count in [1, 6, 7, 8, 14, 63, 64, 65, 70, 600] {
    words = List.filled_by(count, i => Transfer { from: 1000, to: i, size: 1 })
    for first in 0..count by 1 + count / 30 {
      for end in first + 1..=count by 1 + count / 40 {
        var all = copy words
        all.push(Transfer { from: first, to: 2000, size: end - first })
        reads = read_graph(all)
        expect reads.reached([count])[..count] == List.filled_by(count, i => first <= i < end)
        expect reads.successors(count).size <= 42
      }
    }
  }
}
