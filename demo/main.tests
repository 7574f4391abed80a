import system { FakeLog, FakeStdout }

test "the client gets the new name, and the server gets its own numbers" {
  var stdout = FakeStdout.new()
  code = with Console = edit stdout, Log = FakeLog.new() { main() }
  expect code == 0
  printed = stdout.out.utf8_lossy()
  expect printed.contains(`client gets   seq 513 ack 100 window 1000 "listings.new.example/rome"`)
  expect printed.contains("server gets   seq 100 ack 513 ")
  expect printed.contains("server gets   seq 100 ack 529 ")
  expect not printed.contains("dropped")
}
