import system { FakeLog, FakeStdout }

test "the demo shows a settled place, an ambiguous one and a stray" {
  var stdout = FakeStdout.new()
  code = with Console = edit stdout, Log = FakeLog.new() { main() }
  expect code == 0

  printed = stdout.out.utf8_lossy()
  expect printed.contains("Joy belongs at 5\n")
  expect printed.contains("Max's place is ambiguous:\n  2 by club ascending")
  expect printed.contains("rating: decides 3, ties 1, strays [6]\n")
}

test "the demo adds a batch carefully, and by a guess" {
  var stdout = FakeStdout.new()
  code = with Console = edit stdout, Log = FakeLog.new() { main() }
  expect code == 0

  printed = stdout.out.utf8_lossy()
  expect printed.contains("carefully:\n  Wen Ada Tom Eve Bo Sam Kim Pat Lou Ida\n  Lou is at 8\n")
  expect printed.contains("Max is held back, and could go at any of [2, 3]\n")
  expect printed.contains("Zoe is held back, and its order among those at 6 is disputed\n")
  expect printed.contains("wrong:\n  Wen Ada Max Tom Eve Bo Sam Ann Zoe Kim Pat Lou Ida\n")
}
