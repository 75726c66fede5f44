import system { FakeLog, FakeStdout }

test "only the later lessons move" {
  var stdout = FakeStdout.new()
  code = with Console = edit stdout, Log = FakeLog.new() { main() }
  expect code == 0
  expect stdout.out.utf8_lossy() == """
    Booked: FREQ=MONTHLY;COUNT=6;BYDAY=TU,TH;BYSETPOS=-1
      2027-01-28T09:00:00
      2027-03-30T09:00:00
      2027-04-29T09:00:00
      2027-06-29T09:00:00
    Kept: FREQ=MONTHLY;COUNT=3;BYDAY=TU,TH;BYSETPOS=-1
      2027-01-28T09:00:00
      2027-03-30T09:00:00
    Moved: FREQ=MONTHLY;COUNT=3;BYDAY=TU,TH;BYSETPOS=-1
      2027-04-29T18:00:00
      2027-06-29T18:00:00

    """
}
