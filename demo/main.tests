import system { FakeLog, FakeStdout }

test "the robot goes from a wave to a tripod, crosses the ditch and stops at the cliff" {
  var stdout = FakeStdout.new()
  code = with Console = edit stdout, Log = FakeLog.new() { main() }
  expect code == 0
  expect stdout.out.utf8_lossy().lines()[6..] == [
    "wave from 3.9s to 7.5s, every 1200ms",
    "tripod from 8.86s to 12.96s, every 410ms",
    "stops after 3.34 m, at 13.34s: leg 1 can't reach a foothold",
  ]
}
