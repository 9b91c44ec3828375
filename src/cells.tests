fn cell(start: Size, end: Size, other_readers: Size = 1) -> Cell {
  Cell { start, end, owner: 0, other_readers, is_read_by_owner: false, duplicate: 20 }
}

test "cells are found from either side, until they're removed" {
  var cells = Cells()
  cells.add(cell(6, 9))
  cells.add(cell(2, 4))
  expect cells.first_from(3) == cell(2, 4) and cells.first_from(4) == cell(6, 9)
  expect cells.last_below(8) == cell(2, 4) and cells.last_below(9) == cell(6, 9)
  expect cells.first_from(9) is none and cells.last_below(3) is none

  expect cells.remove(4) == cell(2, 4) and cells.remove(9) == cell(6, 9)
  expect cells.is_empty()
}

test "replacing the middle of a cell leaves its two ends" {
  var cells = Cells()
  cells.add(cell(0, 9))
  cells.replace_part(cell(0, 9), cell(3, 5, other_readers: 0))
  expect [3, 4, 5, 9].filter_map(end => cells.ending_at(end))
    == [cell(0, 3), cell(3, 5, other_readers: 0), cell(5, 9)]
}

test "a cell's lower neighbor has to touch it, but its upper one needn't" {
  var cells = Cells()
  for added in [cell(0, 1), cell(1, 3), cell(4, 6)] { cells.add(added) }
  expect cells.neighbors(cell(0, 1)) == (none, cell(1, 3))
  expect cells.neighbors(cell(1, 3)) == (cell(0, 1), cell(4, 6))
  expect cells.neighbors(cell(4, 6)) == (none, none)
}

test "two cells that touch and are alike can be fused" {
  expect not cell(4, 9).continues(cell(0, 3))
  expect not cell(3, 9, other_readers: 2).continues(cell(0, 3))

  var cells = Cells()
  cells.add(cell(0, 3))
  cells.add(cell(3, 9))
  expect cells.fuse(cell(0, 3), cell(3, 9)) == cell(0, 9)
  expect [3, 9].filter_map(end => cells.ending_at(end)) == [cell(0, 9)]
}

test "a reader is dropped across gaps, up to the first cell that has no other" {
  var cells = Cells()
  for added in [cell(0, 2, 2), cell(3, 5, 3), cell(5, 6, 1), cell(6, 8, 2)] { cells.add(added) }
  expect cells.drop_reader(cell(0, 2, 2), reader: 1, end: 8) == 5
  expect [2, 5, 6, 8].filter_map(end => cells.ending_at(end))
    == [cell(0, 2, 1), cell(3, 5, 2), cell(5, 6, 1), cell(6, 8, 2)]
}
