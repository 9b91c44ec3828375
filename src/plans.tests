import /tests/helpers { direct, sample_steps, texts_of }

test "a plan knows its cost, and can be run again" {
  plan = Plan.from_steps(sample_steps(), 6, 16)
  expect plan.byte_count == 9 and plan.scratch_size == 2

  var memory = copy "abcdef".bytes, scratch = [u8(0); 2]
  plan.run(edit memory, edit scratch)
  expect memory == "*defab".bytes
  plan.run(edit memory, edit scratch)
  expect memory == "*fab*d".bytes
}

test "larger areas keep their extra bytes" {
  var memory = copy "abcdefgh".bytes, scratch = copy "wxyz".bytes
  Plan.from_steps(sample_steps(), 6, 2).run(edit memory, edit scratch)
  expect memory == "*defabgh".bytes and scratch == "abyz".bytes
}

test "an area that's too small is refused before anything changes" {
  plan = Plan.from_steps(sample_steps(), 6, 2)
  var memory = copy "abcdef".bytes, scratch = copy "yz".bytes
  expect plan.run(edit memory[..5], edit scratch) fails :memory(6)
  expect plan.run(edit memory, edit scratch[..1]) fails :scratch(2)
  expect memory == "abcdef".bytes and scratch == "yz".bytes
}

test "steps that reach outside either area are refused" {
  expect Plan.from_steps(sample_steps(), 5, 2) fails StepOutOfBounds { index: 1 }
  expect Plan.from_steps(sample_steps(), 6, 1) fails StepOutOfBounds { index: 0 }
}

test "steps whose bytes can't be counted are refused" {
  all = direct(0, 0, Size.largest())
  expect Plan.from_steps(List.filled(each(128, 129), all), Size.largest(), 0) fails TooManyBytes {}

  most = List.filled(127, all) + [direct(0, 1, Size.largest() - 1)]
  expect Plan.from_steps(most, Size.largest(), 0).byte_count == Int.max_value()
}

test "a step that's out of bounds is reported before a byte count that's too large" {
  steps = List.filled(128, direct(0, 0, Size.largest()))
    + [Step.save(Transfer { from: 0, to: 0, size: 1 })]
  expect Plan.from_steps(steps, Size.largest(), 0) fails StepOutOfBounds { index: 128 }
}

expect "{StepOutOfBounds { index: 128 }}"
  == "step 128 reaches outside the memory or the scratch area"

expect "{TooManyBytes {}}" == "the steps write more than 9223372036854775807 bytes"

expect texts_of(sample_steps()) == [
  "save 0..2 to scratch 0..2",
  "copy 2..6 to 0..4",
  "restore scratch 0..2 to 4..6",
  "write 2a to 0..1",
]

expect "{TooSmall.scratch(1)}" == "the plan needs 1 byte of scratch"
expect "{TooSmall.memory(6)}" == "the plan needs 6 bytes of memory"
