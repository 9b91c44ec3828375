// What the first pieces of a step do, before its other bytes have been given up, and why each ends
// between two words.

part of cutting

// How many bytes the step gives up before the one that it writes to this address.
spec fn rank(step: Step, at: Int) -> Int {
  if step is :direct(t) and t.to > t.from {
    t.to + t.size - 1 - at
  } else {
    at - plans.first_written(step)
  }
}

// The same, for the byte that it reads from this address.
spec fn source_rank(step: Step, at: Int) -> Int {
  match step {
    :direct(t) | :save(t) | :restore(t) => rank(step, at + t.shift())
    :write(_) => 0
  }
}

spec fn scratch_rank(step: Step, at: Int) -> Int {
  if step is :save(_) { rank(step, at) } else { source_rank(step, at) }
}

spec fn source_before_part(step: Step, taken: Int, place: Source) -> Source {
  match place {
    :memory(at) | :scratch(at) if rank(step, at) < taken => source_before(step, place)
    else => place
  }
}

// The pieces do the same as the earlier steps, and then `taken` bytes of this one.
spec fn do_part_of(pieces: [Step], earlier: [Step], step: Step, taken: Int) -> Bool {
  bytes_written(pieces) == bytes_written(earlier) + taken
    and (every place: Source {
      source_of(pieces, place) == source_of(earlier, source_before_part(step, taken, place))
    })
    and (every at: Int {
      is_written(pieces, at)
        == (is_written(earlier, at) or (writes_to(step, at) and rank(step, at) < taken))
    })
    and (every at: Int {
      is_read(pieces, at)
        == (is_read(earlier, at) or (reads_from(step, at) and source_rank(step, at) < taken))
    })
    and every at: Int {
      is_scratch_used(pieces, at)
        == (is_scratch_used(earlier, at)
          or (uses_scratch(step, at) and scratch_rank(step, at) < taken))
    }
}

proof fn one_more_piece(
  pieces: [Step],
  piece: Step,
  steps: [Step],
  number: Int,
  word_size: WordSize,
) {
  require are_cut_between_words(pieces, steps, word_size)
  require is_at_step(steps, number, bytes_written(pieces)),
    is_cut_from(piece, steps[number], word_size)
  claim are_cut_between_words(pieces + [piece], steps, word_size)
}

proof fn whole_words_end_at_a_boundary(step: Step, taken: Int, more: Int, word_size: WordSize) {
  spec size = to_boundary(step, taken, word_size) + more - more % word_size

  require taken >= 0, more >= 0, taken + size <= step.size()

  claim edge(step, taken + size) % word_size == 0
}

// How many of a step's bytes are in the word that starts at this address.
spec fn in_word(step: Step, start: Int, word_size: WordSize) -> Int {
  max(0, min(high_end(step), start + word_size) - max(low_end(step), start))
}

// The next two show that the terms in the claims about budgets mean what their names say.

pub proof fn no_word_has_more(step: Step, start: Size, word_size: WordSize) {
  require start % word_size == 0
  claim in_word(step, start, word_size) <= most_in_a_word(step, word_size)
}

pub proof fn first_words_have_that_many(step: Step, word_size: WordSize) {
  spec byte = if is_cut_from_top(step) { high_end(step) - 1 } else { low_end(step) }
  spec first = byte / word_size * word_size
  spec second = if is_cut_from_top(step) { first - word_size } else { first + word_size }

  claim in_first_word(step, word_size) == in_word(step, first, word_size)
  claim most_in_a_word(step, word_size)
    == max(in_word(step, first, word_size), in_word(step, second, word_size))
}
