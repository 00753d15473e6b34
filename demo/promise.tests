import system { FakeLog, FakeStdout }

const transcript = """
  request 1 is 0 short
  the walk-in waits, with 10 in stock
  request 1 is filled
  """

test "the order is filled, and the walk-in waits" {
  var stdout = FakeStdout.new()
  code = with Console = edit stdout, Log = FakeLog.new() { main() }
  expect code == 0
  expect stdout.out.utf8_lossy() == "{transcript}\n"
}
