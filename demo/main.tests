import system { FakeLog, FakeStdout }

test "the demo prints three forms, marks a response and explains a failure" {
  var stdout = FakeStdout.new()
  code = with Console = edit stdout, Log = FakeLog.new() { main() }
  output = stdout.out.utf8_lossy()
  expect code == 0
  expect output.count("Form ") == 3 and output.count("  Arithmetic\n") == 3
  expect output.contains("Nairobi is choice 0 of kenya: right")
  expect output.ends_with("the main obstacle is the limit on reuse (max_uses)\n")
}
