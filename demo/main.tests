import system { FakeLog, FakeStdout }

test "the demo prints what it should" {
  var stdout = FakeStdout.new()
  code = with Console = edit stdout, Log = FakeLog.new() { main() }
  expect code == 0
  expect stdout.out.utf8_lossy().lines() == [
    "night > dark > contrast > base",
    "  background is black, from night",
    "  border is thick, from contrast",
    "  text is silver, from dark",
    "After dark, text is yellow, from contrast",
    "night's background overrides dark's slate and base's white",
    "Refused: night would have no consistent order: night lists dark before contrast, and "
      + "contrast's order has contrast before dark",
    "Text is silver",
    "With contrast first, text is yellow",
  ]
}
