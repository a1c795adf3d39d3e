import system { FakeLog, FakeStdout }

test "the demo counts its orders, finds that nothing was recalled, and rejects a reset counter" {
  var stdout = FakeStdout.new()
  code = with Console = edit stdout, Log = FakeLog.new() { main() }
  expect code == 0

  printed = stdout.out.utf8_lossy()
  expect printed.contains("\n1000  checkout\n") and printed.contains("\n 992    items\n")
  expect printed.contains("\nNever reached: recall\n")
  expect printed.contains(`is rejected: the readings imply that "items" was never entered`)
}
