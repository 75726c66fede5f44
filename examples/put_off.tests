import system { FakeLog, FakeStdout }

test "the lesson's old time is excluded, and its new one is extra" {
  var stdout = FakeStdout.new()
  code = with Stdout = edit stdout, Log = FakeLog.new() { main() }
  expect code == 0
  expect stdout.out.utf8_lossy()
    == """
      DTSTART;TZID=America/New_York:20270301T090000
      RRULE:FREQ=WEEKLY;UNTIL=20270329T130000Z
      RDATE;TZID=America/New_York:20270310T140000
      EXDATE;TZID=America/New_York:20270308T090000
      EXDATE;TZID=America/New_York:20270315T090000

      """.replace("\n", "\r\n")
}
