import system { FakeLog, FakeStdout }

test "the demo gives Ada and Bo a photo each" {
  var stdout = FakeStdout.new()
  code = with Console = edit stdout, Log = FakeLog.new() { main() }
  expect code == 0
  expect stdout.out.utf8_lossy().lines() == [
    "Ada is in 001.jpg (-210 ms)",
    "Bo is in 002.jpg (-190 ms)",
    "Di is in 004.jpg (-200 ms)",
    "Cy has no photo",
    "003.jpg has no chip",
    "The median offset is -200 ms",
  ]
}
