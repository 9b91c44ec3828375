fn duplicate(start: Size, end: Size, address: Size) -> Detour {
  Detour { start, end, place: :duplicate(address - start) }
}

test "neighbors become one detour only if their duplicates are neighbors too" {
  var detours = Detours()
  for added in [
    duplicate(2, 4, 12),
    duplicate(6, 8, 16),
    duplicate(8, 9, 30),
    duplicate(4, 6, 14),
  ] {
    detours.add(added)
  }

  expect detours.first_from(each(0, 7)) == duplicate(2, 8, 12)
  expect detours.first_from(8) == duplicate(8, 9, 30) and detours.first_from(9) is none
}
