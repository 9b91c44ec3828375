import system { FakeLog, FakeStdout }

test "the demo prints its plan, and the state in its new layout" {
  var stdout = FakeStdout.new()
  code = with Console = edit stdout, Log = FakeLog.new() { main() }
  expect code == 0
  expect stdout.out.utf8_lossy().lines() == [
    "copy 12..14 to 14..16",
    "write 4f4e to 16..18",
    "save 0..4 to scratch 0..4",
    "copy 4..12 to 0..8",
    "restore scratch 2..4 to 8..10",
    "restore scratch 0..2 to 10..12",
    "A run writes 20 bytes, and needs 4 of scratch.",
    "Byte 10 gets old byte 0.",
    "Before: RrTt12345678Ll....",
    "After:  12345678TtRrLlLlON",
  ]
}
