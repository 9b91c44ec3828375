// How a step lies among the words. The claims about spreading are written in these terms and those
// of src/meaning.stet, which are never compiled.

part of cutting

// The lowest of the addresses whose words count.
spec fn low_end(step: Step) -> Int {
  if step is :save(t) { t.from } else { plans.first_written(step) }
}

spec fn high_end(step: Step) -> Int { low_end(step) + step.size() }

spec fn is_cut_from_top(step: Step) -> Bool { step is :direct(t) and t.to > t.from }

// The address at which a step is cut after `taken` bytes.
spec fn edge(step: Step, taken: Int) -> Int {
  if is_cut_from_top(step) { high_end(step) - taken } else { low_end(step) + taken }
}

// How far it is from there to the next place that's between two words.
spec fn to_boundary(step: Step, taken: Int, word_size: WordSize) -> Int {
  at = edge(step, taken)
  if is_cut_from_top(step) { (at - 1) % word_size + 1 } else { word_size - at % word_size }
}

// How many bytes a step has in the word that it gives up first.
pub spec fn in_first_word(step: Step, word_size: WordSize) -> Int {
  min(step.size(), to_boundary(step, 0, word_size))
}

// The most bytes that a step has in one word.
pub spec fn most_in_a_word(step: Step, word_size: WordSize) -> Int {
  first = in_first_word(step, word_size)
  max(first, min(step.size() - first, word_size))
}

// Whether some step has more bytes in one word than an empty tick has room for.
pub spec fn is_too_small(budget: Int, overhead: Int, steps: [Step], word_size: WordSize) -> Bool {
  any step in steps {
    step.size() > 0 and overhead + most_in_a_word(step, word_size) > budget
  }
}

// A piece may only start or end where its step does, or between two words.
spec fn may_end_at(step: Step, at: Int, word_size: WordSize) -> Bool {
  low_end(step) <= at <= high_end(step)
    and (at == low_end(step) or at == high_end(step) or at % word_size == 0)
}

spec fn is_cut_from(piece: Step, step: Step, word_size: WordSize) -> Bool {
  (piece is :save(_)) == (step is :save(_))
    and may_end_at(step, low_end(piece), word_size)
    and may_end_at(step, high_end(piece), word_size)
}

// Whether a run is at the step that has this number, once it has written this many bytes.
spec fn is_at_step(steps: [Step], number: Int, written: Int) -> Bool {
  0 <= number < steps.size and 0 <= written - bytes_written(steps[..number]) < steps[number].size()
}

pub spec fn are_cut_between_words(pieces: [Step], steps: [Step], word_size: WordSize) -> Bool {
  every index, piece in pieces {
    any number, step in steps {
      is_at_step(steps, number, bytes_written(pieces[..index]))
        and is_cut_from(piece, step, word_size)
    }
  }
}
