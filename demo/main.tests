import system { FakeLog, FakeStdout }

test "the demo accounts for every coin" {
  var stdout = FakeStdout.new()
  code = with Console = edit stdout, Log = FakeLog.new() { main() }
  expect code == 0
  expect stdout.out.utf8_lossy().lines() == [
    "District 1 gets 6000, at a rate of 3501/50",
    "  101 gets 2000, from a share of 2800 + 40/50, held to the cap",
    "  102 gets 1751, from a share of 1750 + 25/50, rounded up",
    "  103 gets 1750, from a share of 1750 + 25/50, rounded down",
    "  104 gets 499, from a share of 210 + 3/50, raised to the floor",
    "District 2 gets 4000, at a rate of 125",
    "  201 gets 2500, from a share of 3750, held to the cap",
    "  202 gets 1500, from a share of 1500, paid exactly",
  ]
}
