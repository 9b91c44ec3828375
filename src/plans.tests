// Moves the first two of six bytes to the end, and then writes over the new first byte.
fn rotation() -> List<Step> {
  [
    :save(Transfer { from: 0, to: 0, size: 2 }),
    :direct(Transfer { from: 2, to: 0, size: 4 }),
    :restore(Transfer { from: 0, to: 4, size: 2 }),
    :write(Constant { to: 0, bytes: ['*'] }),
  ]
}

test "a plan knows its cost, and can be run again" {
  plan = Plan.from_steps(rotation(), 6, 16)
  expect plan.byte_count == 9 and plan.scratch_size == 2

  var memory = copy "abcdef".bytes, scratch = [u8(0); 2]
  plan.run(edit memory, edit scratch)
  expect memory == "*defab".bytes
  plan.run(edit memory, edit scratch)
  expect memory == "*fab*d".bytes
}

test "larger areas keep their extra bytes" {
  var memory = copy "abcdefgh".bytes, scratch = copy "wxyz".bytes
  Plan.from_steps(rotation(), 6, 2).run(edit memory, edit scratch)
  expect memory == "*defabgh".bytes and scratch == "abyz".bytes
}

test "an area that's too small is refused before anything changes" {
  plan = Plan.from_steps(rotation(), 6, 2)
  var memory = copy "abcdef".bytes, scratch = copy "yz".bytes
  expect plan.run(edit memory[..5], edit scratch) fails :memory(6)
  expect plan.run(edit memory, edit scratch[..1]) fails :scratch(2)
  expect memory == "abcdef".bytes and scratch == "yz".bytes
}

test "steps that reach outside either area are refused" {
  expect Plan.from_steps(rotation(), 5, 2) fails StepOutOfBounds { index: 1 }
  expect Plan.from_steps(rotation(), 6, 1) fails StepOutOfBounds { index: 0 }
}

expect rotation().map(step => "{step}") == [
  "save 0..2 to scratch 0..2",
  "copy 2..6 to 0..4",
  "restore scratch 0..2 to 4..6",
  "write 2a to 0..1",
]

expect "{TooSmall.scratch(1)}" == "the plan needs 1 byte of scratch"
