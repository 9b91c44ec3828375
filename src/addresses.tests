fn span(start: Size, end: Size) -> Span { Span { start, end } }

test "addresses are numbered in order, whichever spans they came in" {
  far = 1 << 50
  set = Addresses([span(far, far + 2), span(4, 5), span(9, 9), span(3, 6)]).union([span(6, 7)])
  expect set.map(at => at) == [3, 4, 5, 6, far, far + 1]
  expect set.index_of(4, 3) == 1 and set.index_of(far + 1, 1) == 5
}

test "the first missing address is found across spans that touch" {
  set = Addresses([span(2, 4), span(4, 6), span(7, 9)])
  expect set.first_missing(each(span(2, 6), span(0, 0))) is none
  expect set.first_missing(span(3, 9)) == 6
  expect set.first_missing(span(1, 3)) == 1
}
