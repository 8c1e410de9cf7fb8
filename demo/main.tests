import system { FakeLog, FakeStdout }

test "the demo draws each province twice" {
  var stdout = FakeStdout.new()
  code = with Console = edit stdout, Log = FakeLog.new() { main() }
  expect code == 0

  picture = stdout.out.utf8_lossy()
  expect picture.starts_with("<svg")
  for province in island() { expect picture.count(">{province.name}</text>") == 2 }
}
