import system { FakeStdout }

test "the third reminder rings an hour earlier in UTC" {
  var stdout = FakeStdout.new()
  code = with Console = edit stdout { main() }
  expect code == 0
  expect stdout.out.utf8_lossy() == """
    2027-03-01T14:00:00.000Z
    2027-03-08T14:00:00.000Z
    2027-03-15T13:00:00.000Z

    """
}
