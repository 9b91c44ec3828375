import /tests/helpers { direct }

fn restore(from: Size, to: Size, size: Size) -> Step { :restore(Transfer { from, to, size }) }

test "steps that touch and travel together are joined, in either order" {
  expect join_neighbors([direct(0, 10, 2), direct(2, 12, 3)]) == [direct(0, 10, 5)]
  expect join_neighbors([restore(2, 12, 3), restore(0, 10, 2)]) == [restore(0, 10, 5)]
}

test "a step that fills a gap joins both sides" {
  expect join_neighbors([direct(0, 10, 1), direct(2, 12, 1), direct(1, 11, 1)])
    == [direct(0, 10, 3)]
}

test "steps with a gap, another distance or another kind of source stay apart" {
  steps = [direct(0, 10, 2), each(direct(3, 13, 1), direct(3, 12, 1), restore(2, 12, 1))]
  expect join_neighbors(copy steps[..]) == steps[..]
}

test "a step that reads what the last one wrote stays apart" {
  expect join_neighbors([direct(0, 1, 1), direct(1, 2, 1)]) == [direct(0, 1, 1), direct(1, 2, 1)]
  expect join_neighbors([direct(1, 2, 1), direct(0, 1, 1)]) == [direct(0, 1, 2)]
}

test "steps that one more could join are counted as one, however many there are" {
  // These close in on byte 50 from both sides.
  steps =
    List.filled_by(50, i => i).flat_map(i => [direct(i, 200 + i, 1), direct(100 - i, 300 - i, 1)])
  expect join_neighbors(steps).size == 100 and fewest_steps(steps) == 1
  expect join_neighbors(steps + [direct(50, 250, 1)]) == [direct(0, 200, 101)]
}

test "steps are all counted if they creep along, or if the last one travels another way" {
  expect fewest_steps([]) == 0
  expect fewest_steps([direct(0, 10, 1), direct(2, 12, 1), restore(1, 11, 1)]) == 3

  // Nothing has got past the last two steps' sources yet.
  expect fewest_steps(List.filled_by(10, i => direct(8 * i + 8, 8 * i, 2))) == 9
  expect fewest_steps(List.filled_by(10, i => direct(80 - 8 * i, 88 - 8 * i, 2))) == 9
}
