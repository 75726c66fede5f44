// The end that a series is written with, which has to suit the form of its start.

import recurrence { Form }
import ./helpers { at, series_of }

test "a series with a date as its end and an excluded date is written with times" {
  series = series_of("FREQ=DAILY;UNTIL=20270304", "2027-03-01T09:00", [:on(at("2027-03-02").date)])
  (form, z) = each((Form.local, ""), (Form.utc, "Z"))
  expect series.to_lines(form).lines() == [
    "DTSTART:20270301T090000{z}",
    "RRULE:FREQ=DAILY;UNTIL=20270304T235959{z}",
    "EXDATE:20270302T090000{z}",
  ]
}
