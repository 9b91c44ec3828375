fn range(start: Size, end: Size) -> Range<Int> { Range { start, end, value: 10 * start } }

test "ranges are found from either side, until they're removed" {
  var ranges = RangeMap<Int>()
  ranges.add(range(6, 9))
  ranges.add(range(2, 4))
  expect ranges.first_from(3) == range(2, 4) and ranges.first_from(4) == range(6, 9)
  expect ranges.last_below(8) == range(2, 4) and ranges.last_below(9) == range(6, 9)
  expect ranges.first_from(9) is none and ranges.last_below(3) is none
  expect ranges.ending_at(4) == range(2, 4) and ranges.ending_at(3) is none

  expect ranges.remove(4) == range(2, 4) and ranges.remove(9) == range(6, 9)
  expect ranges.is_empty()
}
