import system { FakeLog, FakeStdout }

test "the demo evens out four servers, and names the fifth" {
  var stdout = FakeStdout.new()
  code = with Console = edit stdout, Log = FakeLog.new() { main() }
  printed = stdout.out.utf8_lossy()
  expect code == 0
  expect printed.contains("   20     48%     48%     48%     48%     80%\n")
  expect printed.ends_with("limited reach\n  branch: 80%, not 48%\n")
}
