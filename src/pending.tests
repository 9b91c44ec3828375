test "a free byte is found even if the search for circles wrongly forbids every split" {
  var pending =
    Pending([Transfer { from: 6, to: 0, size: 4 }, Transfer { from: 2, to: 4, size: 4 }])
  pending.may_split.fill(false)
  expect pending.take_next() == Piece { owner: 0, transfer: Transfer { from: 6, to: 0, size: 2 } }
}
