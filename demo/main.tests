import system { FakeLog, FakeStdout }

test "the pump refuses one order, and saves energy on the rest" {
  var stdout = FakeStdout.new()
  code = with Console = edit stdout, Log = FakeLog.new() { main() }
  printed = stdout.out.utf8_lossy()
  expect code == 0
  expect printed.contains("Refused: ticks 7 to 10 need a speed of 170/3, and the top speed is 50.")
  expect printed.ends_with("Energy used: 278500. At top speed: 1262500.\n")
}
