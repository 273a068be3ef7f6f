import system { FakeLog, FakeStdout }

test "the demo shows its contacts, and types a number" {
  var stdout = FakeStdout.new()
  code = with Console = edit stdout, Log = FakeLog.new() { main() }
  expect code == 0
  output = stdout.out.utf8_lossy()
  expect output.contains(each("011 44 20 7946 0958", "+1 406-555-0123 poste 12", "(406) 555-0123|"))
}
