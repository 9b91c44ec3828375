// Layouts that the tests, the scripts and the benchmark share. This isn't a .tests file, since
// programs import it too.

import random
import remap { Move, Transfer }

// Moves the first `distance` bytes to the end.
pub fn rotation(size: Size, distance: Size) -> List<Move> {
  [Move.range(distance, 0, size - distance), Move.range(0, size - distance, distance)]
}

pub fn swap_of(a: Size, b: Size, size: Size) -> List<Move> {
  [Move.range(a, b, size), Move.range(b, a, size)]
}

// Reverses some 4-byte words, and copies all of them to as many other places.
pub fn copied_reversal(words: Size) -> List<Move> {
  size = 4 * words
  List.filled_by(words, i => Move.range(4 * (words - 1 - i), 4 * i, 4))
    + List.filled_by(words, i => Move.range(0, size * (i + 1), size))
}

// Lays out fields of these sizes from address 0, and returns each one's start and size.
pub fn end_to_end(sizes: [Int]) -> List<(Size, Size)> {
  var fields = List<(Size, Size)>(), start = 0
  for size in sizes {
    fields.push((start, size))
    start += size
  }

  fields
}

// Lays out fields of these sizes, and shuffles them. The transfers are in order of destination.
pub fn shuffled_fields(edit rng: random.Rng, sizes: [Int]) -> List<Transfer> {
  var fields = end_to_end(sizes)
  rng.shuffle(edit fields)
  places = end_to_end(fields.map(((_, size)) => size))
  List.filled_by(fields.size, i => Transfer {
    from: fields[i].0,
    to: places[i].0,
    size: fields[i].1,
  })
}

// Returns the same transfers, with addresses counted from the other end of the memory.
pub fn mirror_image(transfers: [Transfer], memory_size: Size) -> List<Transfer> {
  transfers.map(t => {
    Transfer { ..t, from: memory_size - t.from - t.size, to: memory_size - t.to - t.size }
  })
}

pub fn as_moves(transfers: [Transfer]) -> List<Move> { transfers.map(t => Move.transfer(t)) }
