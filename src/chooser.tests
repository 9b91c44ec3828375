import ./moves { Transfer }

test "a free byte is found even if the search for circles wrongly forbids every split" {
  transfers: List<Transfer> = [
    Transfer { from: 6, to: 0, size: 4 },
    Transfer { from: 2, to: 4, size: 4 },
  ]
  var pending = Pending(transfers)
  var chooser = Chooser(pending, Circles { ..circles.find(transfers), may_split: [false, false] })
  expect chooser.take_next(edit pending)
    == Piece { owner: 0, transfer: Transfer { from: 6, to: 0, size: 2 } }
}
