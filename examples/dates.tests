import system { FakeStdout }
import time { Date }

fn printed(rule: Str) -> Text {
  day = Date { year: 2027, month: 1, day: 5 }
  options = Options { rule, start: recurrence.start_of(day), horizon: recurrence.end_of(day) }
  var stdout = FakeStdout.new()
  with Console = edit stdout { print_dates(options) }
  stdout.out.utf8_lossy()
}

expect printed("FREQ=DAILY;COUNT=1") == "2027-01-05T00:00:00\nThe series has ended.\n"
expect printed("FREQ=DAILY") == "2027-01-05T00:00:00\nThere's nothing more up to the horizon.\n"
