// What the first pieces of a step do, before its other bytes have been given up, and how they lie
// among the words.

part of cutting

// How many bytes the step gives up before the one that it writes to this address.
spec fn rank(step: Step, at: Int) -> Int {
  if step is :direct(t) and t.to > t.from {
    t.to + t.size - 1 - at
  } else {
    at - plans.first_written(step)
  }
}

// The same, for the byte that it reads from this address.
spec fn source_rank(step: Step, at: Int) -> Int {
  match step {
    :direct(t) | :save(t) | :restore(t) => rank(step, at + t.shift())
    :write(_) => 0
  }
}

spec fn scratch_rank(step: Step, at: Int) -> Int {
  if step is :save(_) { rank(step, at) } else { source_rank(step, at) }
}

spec fn source_before_part(step: Step, taken: Int, place: Source) -> Source {
  match place {
    :memory(at) | :scratch(at) if rank(step, at) < taken => source_before(step, place)
    else => place
  }
}

// The pieces do the same as the earlier steps, and then `taken` bytes of this one.
spec fn do_part_of(pieces: [Step], earlier: [Step], step: Step, taken: Int) -> Bool {
  bytes_written(pieces) == bytes_written(earlier) + taken
    and (every place: Source {
      source_of(pieces, place) == source_of(earlier, source_before_part(step, taken, place))
    })
    and (every at: Int {
      is_written(pieces, at)
        == (is_written(earlier, at) or (writes_to(step, at) and rank(step, at) < taken))
    })
    and (every at: Int {
      is_read(pieces, at)
        == (is_read(earlier, at) or (reads_from(step, at) and source_rank(step, at) < taken))
    })
    and every at: Int {
      is_scratch_used(pieces, at)
        == (is_scratch_used(earlier, at)
          or (uses_scratch(step, at) and scratch_rank(step, at) < taken))
    }
}

// The lowest of the addresses whose words count.
spec fn low_end(step: Step) -> Int {
  if step is :save(t) { t.from } else { plans.first_written(step) }
}

spec fn high_end(step: Step) -> Int { low_end(step) + step.size() }

spec fn is_cut_from_top(step: Step) -> Bool { step is :direct(t) and t.to > t.from }

// The address at which a step is cut after `taken` bytes.
spec fn edge(step: Step, taken: Int) -> Int {
  if is_cut_from_top(step) { high_end(step) - taken } else { low_end(step) + taken }
}

// How far it is from there to the next place that's between two words.
spec fn to_boundary(step: Step, taken: Int, word_size: WordSize) -> Int {
  at = edge(step, taken)
  if is_cut_from_top(step) { (at - 1) % word_size + 1 } else { word_size - at % word_size }
}

// How many bytes a step has in the word that it gives up first.
pub spec fn in_first_word(step: Step, word_size: WordSize) -> Int {
  min(step.size(), to_boundary(step, 0, word_size))
}

// The most bytes that a step has in one word.
pub spec fn most_in_a_word(step: Step, word_size: WordSize) -> Int {
  first = in_first_word(step, word_size)
  max(first, min(step.size() - first, word_size))
}

// Whether some step has more bytes in one word than an empty tick has room for.
pub spec fn is_too_small(budget: Int, overhead: Int, steps: [Step], word_size: WordSize) -> Bool {
  any step in steps {
    step.size() > 0 and overhead + most_in_a_word(step, word_size) > budget
  }
}

// A piece may only start or end where its step does, or between two words.
spec fn may_end_at(step: Step, at: Int, word_size: WordSize) -> Bool {
  low_end(step) <= at <= high_end(step)
    and (at == low_end(step) or at == high_end(step) or at % word_size == 0)
}

spec fn is_cut_from(piece: Step, step: Step, word_size: WordSize) -> Bool {
  (piece is :save(_)) == (step is :save(_))
    and may_end_at(step, low_end(piece), word_size)
    and may_end_at(step, high_end(piece), word_size)
}

// Whether a run is at the step that has this number, once it has written this many bytes.
spec fn is_at_step(steps: [Step], number: Int, written: Int) -> Bool {
  0 <= number < steps.size and 0 <= written - bytes_written(steps[..number]) < steps[number].size()
}

pub spec fn are_cut_between_words(pieces: [Step], steps: [Step], word_size: WordSize) -> Bool {
  every index, piece in pieces {
    any number, step in steps {
      is_at_step(steps, number, bytes_written(pieces[..index]))
        and is_cut_from(piece, step, word_size)
    }
  }
}

proof fn one_more_piece(
  pieces: [Step],
  piece: Step,
  steps: [Step],
  number: Int,
  word_size: WordSize,
) {
  require are_cut_between_words(pieces, steps, word_size)
  require is_at_step(steps, number, bytes_written(pieces)),
    is_cut_from(piece, steps[number], word_size)
  claim are_cut_between_words(pieces + [piece], steps, word_size)
}

proof fn whole_words_end_at_a_boundary(step: Step, taken: Int, more: Int, word_size: WordSize) {
  spec size = to_boundary(step, taken, word_size) + more - more % word_size

  require taken >= 0, more >= 0, taken + size <= step.size()

  claim edge(step, taken + size) % word_size == 0
}

// How many of a step's bytes are in the word that starts at this address.
spec fn in_word(step: Step, start: Int, word_size: WordSize) -> Int {
  max(0, min(high_end(step), start + word_size) - max(low_end(step), start))
}

// The next two show that the terms in the claims about budgets mean what their names say.

pub proof fn no_word_has_more(step: Step, start: Size, word_size: WordSize) {
  require start % word_size == 0
  claim in_word(step, start, word_size) <= most_in_a_word(step, word_size)
}

pub proof fn first_words_have_that_many(step: Step, word_size: WordSize) {
  spec byte = if is_cut_from_top(step) { high_end(step) - 1 } else { low_end(step) }
  spec first = byte / word_size * word_size
  spec second = if is_cut_from_top(step) { first - word_size } else { first + word_size }

  claim in_first_word(step, word_size) == in_word(step, first, word_size)
  claim most_in_a_word(step, word_size)
    == max(in_word(step, first, word_size), in_word(step, second, word_size))
}
