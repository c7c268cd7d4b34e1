import system { FakeLog, FakeStdout }

test "the demo moves through one break, holds at the second, and gets home" {
  var stdout = FakeStdout.new()
  code = with Console = edit stdout, Log = FakeLog.new() { main() }
  expect code == 0
  lines = stdout.out.utf8_lossy().lines().map(line => copy line)
  expect lines.filter(line => line.contains("wiring")) == [
    "  wiring: whole. Arm: holding, as the driver has just started.",
    "  wiring: whole. Arm: ready.",
    "  wiring: broken(3). Arm: ready.",
    "  wiring: severed(3, 5). Arm: holding, as joint 3 is unreachable.",
    "  wiring: broken(3). Arm: ready.",
  ]

  expect lines[lines.size - 2] == "  position       " + "      0".repeat(7)
}
