import system { FakeLog, FakeStdout }

test "a burst of logins lowers the promotion age, until its survivors have been promoted" {
  var stdout = FakeStdout.new()
  code = with Console = edit stdout, Log = FakeLog.new() { main() }
  expect code == 0

  printed = stdout.out.utf8_lossy()
  lines = printed.lines()
  ages = lines[1..10].filter_map(line => line.words().last()?.to_int())
  expect ages == [15, 15, 15, 15, 5, 1, 15, 15, 15]
  expect lines[10] == "The cards saved 98% of the scanning."
}
