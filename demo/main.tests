import system { FakeLog, FakeStdout }

test "the demo detours for cheap fuel, unless it may only stop once" {
  var stdout = FakeStdout.new()
  code = with Console = edit stdout, Log = FakeLog.new() { main() }
  expect code == 0
  expect stdout.out.utf8_lossy() == """
    With a 40 liter tank:
      Drive ashford, brook, colby, dunmore, exley.
      Reach brook with 5 liters, and buy 8.
      Reach colby with 5 liters, and buy 35.
      Reach dunmore with 19 liters, and buy 8.
      That costs 8000 cents.
    With a 60 liter tank, and only one stop:
      Drive ashford, brook, dunmore, exley.
      Reach brook with 5 liters, and buy 47.
      That costs 9165 cents.
    With a 25 liter tank:
      This trip needs a tank of 27 liters.

    """
}
