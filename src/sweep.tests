test "a sweep counts overlapping sources, and says where the count may next change" {
  var sweep = Sweep([Transfer { from: 4, to: 20, size: 4 }, Transfer { from: 2, to: 30, size: 3 }])
  expect sweep.advance_to(0) == 2 and sweep.readers == 0
  expect sweep.advance_to(4) == 5 and sweep.readers == 2
  expect sweep.advance_to(5) == 8 and sweep.readers == 1
  expect sweep.advance_to(8) == Int.max_value() and sweep.readers == 0
}
