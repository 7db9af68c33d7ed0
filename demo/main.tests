import system { FakeLog, FakeStdout }

test "the flows split the rate three to one as it falls and climbs back" {
  var stdout = FakeStdout.new()
  code = with Console = edit stdout, Log = FakeLog.new() { main() }
  expect code == 0
  expect stdout.out.utf8_lossy().lines() == [
    "    rate   video  backup  report",
    "  400000  302000  102000   clean",
    "  400000  300000  100000    loss",
    "  200000  150000   50000    loss",
    "  100000   75000   25000   clean",
    "  200000  150000   50000   clean",
    "  300000  300000       0   clean",
    "  400000  400000       0   clean",
  ]
}
