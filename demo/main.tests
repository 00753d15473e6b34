import system { FakeLog, FakeStdout }

const transcript = """
  day 0: request 1 gets 2 of lot 1 (expires day 4)
  day 0: forecast to spoil: 4 of lot 1 (expires day 4) and 2 of lot 2 (expires day 30)
  day 1: request 3 gets 1 of lot 4 (expires day 3)
  day 2: forecast to spoil: 1 of lot 4 (expires day 3) and 4 of lot 1 (expires day 4)
  day 3: expired: 1 of lot 4 (expires day 3)
  day 3: request 2 gets 4 of lot 3 (expires day 8) and 8 of lot 2 (expires day 30)
  day 4: expired: 4 of lot 1 (expires day 4)
  received 20 = in stock 0 + issued 15 + written off 5
  """

test "the cake waits for the cream that ripens, and what spoils is what was last forecast" {
  var stdout = FakeStdout.new()
  code = with Console = edit stdout, Log = FakeLog.new() { main() }
  expect code == 0
  expect stdout.out.utf8_lossy() == "{transcript}\n"
}
