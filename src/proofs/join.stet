// Why no later steps can bring a plan below the count that `fewest_steps` gives.

part of join

// What `push_joined` and `join_neighbors` leave, for use on steps that haven't been chosen yet.
spec fn pushed(kept: [Step], step: Step) -> [Step] {
  opaque

  decreases kept.size
  claim 0 < result.size <= kept.size + 1

  last = kept.last() else return [step]
  if last.is_addressable() and step.is_addressable() and joined_steps(last, step) is some(both) {
    pushed(kept[..kept.size - 1], both)
  } else {
    kept + [step]
  }
}

pub spec fn all_joined(steps: [Step]) -> [Step] {
  opaque

  claim min(steps.size, 1) <= result.size <= steps.size

  last = steps.last() else return []
  pushed(all_joined(steps[..steps.size - 1]), last)
}

// Whatever follows these steps, joining them all leaves at least this many.
pub spec fn leave_at_least(steps: [Step], count: Int) -> Bool {
  opaque

  every rest: List<Step> { all_joined(steps + rest).size >= count }
}

// The step at this index can never be joined to the one before it.
spec fn stays_apart(kept: [Step], index: Int) -> Bool {
  0 < index
    and any later in index..kept.size { keeps_apart(kept[later], kept[index - 1], kept[index]) }
}

proof fn stays_apart_after_one(kept: [Step], index: Int, step: Step) {
  require stays_apart(kept + [step], index)
  decreases kept.size
  claim stays_apart(pushed(kept, step), index)

  last = kept[kept.size - 1]
  if last.is_addressable() and step.is_addressable() and joined_steps(last, step) is some(both) {
    // The join isn't of the two that stay apart, and the joined step has got as far as its parts.
    prove index < kept.size
    stays_apart_after_one(kept[..kept.size - 1], index, both)
  }
}

proof fn stays_apart_after_all(steps: [Step], index: Int, rest: [Step]) {
  require stays_apart(all_joined(steps), index)
  decreases rest.size
  claim stays_apart(all_joined(steps + rest), index)

  if rest.last() is some(last) {
    stays_apart_after_all(steps, index, rest[..rest.size - 1])
    stays_apart_after_one(all_joined(steps + rest[..rest.size - 1]), index, last)
  }
}

proof fn lasting_steps_are_left(steps: [Step], count: Int) {
  require count <= all_joined(steps).size, count <= 1 or stays_apart(all_joined(steps), count - 1)
  claim leave_at_least(steps, count)

  prove every rest: List<Step> { all_joined(steps + rest).size >= count } by {
    if count > 1 { stays_apart_after_all(steps, count - 1, rest) }
  }
}
