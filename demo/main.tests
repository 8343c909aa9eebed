import system { FakeLog, FakeStdout }

test "the demo shows a settled place, an ambiguous one and a stray" {
  var stdout = FakeStdout.new()
  code = with Console = edit stdout, Log = FakeLog.new() { main() }
  expect code == 0

  printed = stdout.out.utf8_lossy()
  expect printed.contains("Joy belongs at 5\n")
  expect printed.contains("Max's place is ambiguous:\n  2 by club ascending")
  expect printed.contains("rating: decides 3, ties 1, strays [6]\n")
}
