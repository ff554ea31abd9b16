import system { FakeLog, FakeStdout }

test "the arm goes over the bottle, and waits for the hand" {
  var stdout = FakeStdout.new()
  code = with Console = edit stdout, Log = FakeLog.new() { main() }
  expect code == 0

  // The turntable alone needs 1,334 ms to get from the tray to the bin.
  printed = stdout.out.utf8_lossy()
  expect printed.lines().filter(line => line.contains(" take ") or line.contains("no route")) == [
    "  4 moves take 1335 ms:",
    "  12 moves take 3260 ms:",
    "  There's no route.",
    "  There's no route.",
    "  4 moves take 1335 ms:",
  ]
}
