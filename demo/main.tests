import system { FakeLog, FakeStdout }

test "the demo matches the village, and can't tell the farms apart" {
  var stdout = FakeStdout.new()
  code = with Console = edit stdout, Log = FakeLog.new() { main() }
  expect code == 0
  expect stdout.out.utf8_lossy() == """
    church is 10 (trusted)
    market is 11 (trusted)
    school is 12 (next to church, market)
    bridge is 13 (next to market, school)
    mill is 14 (next to school, bridge)
    inn is 17 (next to market)
    quay is 18 (next to market)
    north farm may be 15, or 16
    south farm may be 15, or 16
    nothing supports a name for 19
    closed: church <-> mill
    opened: 17 -> 18

    """
}
