import recurrence { EventLines, Form, ReadError, Series }
import zone { LocalTime, Zone }
import ./helpers { at, first, listed, new_york, times }

const lessons = """
  DTSTART;TZID=America/New_York:20270301T090000
  EXDATE:20270315T130000Z,20270308T140000Z
  RRULE:FREQ=WEEKLY;UNTIL=20270329T130000Z
  RDATE;VALUE=DATE:20270317
  """

test "an event's lines give its series, and the name of its zone comes first" {
  expect EventLines.parse(lessons).form == :zoned("America/New_York")
  expect listed(lessons, new_york()) == times("03-01T09:00 03-17T09:00 03-22T09:00 03-29T09:00")
}

test "order, case, line ends, blank lines and folds make no difference" {
  text = each(
    lessons.lines().reversed().join("\n"),
    lessons.lower_ascii().replace("america/new_york", `"America/New_York"`),
    "\r\n" + lessons.replace("\n", "\r\n \r\n\r\n") + "\r\n",
    lessons.replace("A", "\n A").replace("0", "\r\n\t0"),
    lessons.replace("EXDATE:", "EXDATE;VALUE=DATE-TIME: ").replace(";VALUE=DATE:", ":"),
  )

  expect EventLines.parse(text).form == :zoned("America/New_York")
  expect listed(text, new_york()) == listed(lessons, new_york())
}

test "a start alone occurs once, and needs no zone in any form" {
  (text, form, start) = each(
    ("DTSTART;VALUE=DATE:20270301", Form.date, "03-01"),
    ("DTSTART:20270301", Form.date, "03-01"),
    ("DTSTART:20270301T090000", Form.local, "03-01T09:00"),
    ("DTSTART:20270301T090000Z", Form.utc, "03-01T09:00"),
    (
      `DTSTART;TZID="(UTC+01:00) Oslo; Bern":20270301T090000`,
      Form.zoned("(UTC+01:00) Oslo; Bern"),
      "03-01T09:00",
    ),
  )

  lines = EventLines.parse(text)
  expect lines.form == form and lines.to_series().rule.text() == "FREQ=DAILY;COUNT=1"
  expect listed(text) == times(start)
}

test "an excluded date cancels its whole day, and a time without Z is on the start's clock" {
  start =
    each("DTSTART:20270301T090000", "DTSTART:20270301T090000Z", "DTSTART;TZID=A:20270301T090000")
  rest = "RRULE:FREQ=DAILY;COUNT=3\nRDATE:20270302T140000,20270305,20270306T140000\nEXDATE:20270302,20270303T090000"
  expect listed("{start}\n{rest}") == times("03-01T09:00 03-05T09:00 03-06T14:00")
}

test "a start in UTC is on UTC's clock, whatever zone is supplied" {
  text = """
    DTSTART:20270301T090000Z
    RRULE:FREQ=DAILY;UNTIL=20270303T090000Z
    EXDATE:20270302T090000Z
    RDATE:20270305T010000Z
    """
  expect listed(text) == times("03-01T09:00 03-03T09:00 03-05T01:00")
  expect listed(text, new_york()) == listed(text)
}

fn three_days(start: Str, line: Str) -> Text {
  "DTSTART;TZID=America/New_York:2027{start}\nRRULE:FREQ=DAILY;COUNT=3\n{line}"
}

test "a time in UTC is read as for an end when the clocks change" {
  (start, line, expected) = each(
    ("0313T023000", "EXDATE:20270314T073000Z", "03-13T02:30 03-15T02:30"),
    ("0313T033000", "EXDATE:20270314T073000Z", "03-13T03:30 03-15T03:30"),
    ("0313T023000", "EXDATE:20270314T063000Z", "03-13T02:30 03-14T02:30 03-15T02:30"),
    ("1106T013000", "EXDATE:20271107T053000Z", "11-06T01:30 11-08T01:30"),
    ("1106T013000", "EXDATE:20271107T063000Z", "11-06T01:30 11-07T01:30 11-08T01:30"),
    ("1108T090000", "RDATE:20271107T053000Z", "11-07T01:30 11-08T09:00 11-09T09:00 11-10T09:00"),
    ("0315T090000", "RDATE:20270314T073000Z", "03-14T03:30 03-15T09:00 03-16T09:00 03-17T09:00"),
  )

  expect listed(three_days(start, line), new_york()) == times(expected)
}

fn refusal(text: Str, time_zone: Zone? = none) -> Text? {
  _ = listed(text, time_zone) catch problem { return "{problem}" }
  none
}

test "a line that isn't understood is refused, and named with the reason" {
  (line, reason) = each(
    ("DTSTART:20270302T090000", "an event can have only one such line"),
    ("RRULE:FREQ=DAILY", "an event can have only one such line"),
    ("EXRULE:FREQ=DAILY", "only DTSTART, RRULE, RDATE and EXDATE lines can be read"),
    ("END:VEVENT", "only DTSTART, RRULE, RDATE and EXDATE lines can be read"),
    ("EXDATE 20270322", "it isn't of the form NAME:VALUE or NAME;KEY=VALUE:VALUE"),
    (
      "RDATE;VALUE=PERIOD:20270302T090000/PT1H",
      `VALUE has to be DATE or DATE-TIME, and not "PERIOD"`,
    ),
    ("EXDATE;X-NOTE=ill:20270322", `"X-NOTE" isn't a known parameter of this line`),
    ("EXDATE;VALUE=DATE;VALUE=DATE:20270322", "VALUE is given more than once"),
    ("EXDATE:2027032T090000", `"2027032T090000" isn't a valid date or time, written in full`),
    ("EXDATE:20270322,", `"" isn't a valid date or time, written in full`),
    ("RDATE:20270229", `"20270229" isn't a valid date or time, written in full`),
    ("EXDATE:20270322T085960", `"20270322T085960" isn't a valid date or time, written in full`),
    ("EXDATE;VALUE=DATE:20270322T090000", "20270322T090000 doesn't agree with the line's VALUE"),
    ("RDATE;VALUE=DATE-TIME:20270323", "20270323 doesn't agree with the line's VALUE"),
    ("EXDATE;TZID=Europe/Paris:20270322T140000", "its TZID isn't the start's"),
    ("RDATE;TZID=america/new_york:20270323T090000", "its TZID isn't the start's"),
    (
      "EXDATE;TZID=America/New_York:20270322T130000Z",
      "a TZID can't go with a time in UTC, or with a start that's a date",
    ),
    (
      "RDATE:20271107T063000Z",
      "20271107T063000Z is the second showing of a time that the clocks repeat",
    ),
    (
      "RDATE:00000101T000000Z",
      "00000101T000000Z is outside the years 0 to 9999 on the start's clock",
    ),
  )

  expect refusal("{lessons}\n{line}", new_york()) == "line 5 ({line}): {reason}"
}

test "so is a start or a rule" {
  (line, reason) = each(
    (
      "DTSTART:20270301,20270302",
      `"20270301,20270302" isn't a valid date or time, written in full`,
    ),
    (
      "DTSTART;TZID=A:20270301",
      "a TZID can't go with a time in UTC, or with a start that's a date",
    ),
    (
      "DTSTART;TZID=:20270301T090000",
      "a TZID can't be empty, or have a double quote or a control character",
    ),
    ("RRULE;VALUE=DATE:FREQ=DAILY", `"VALUE" isn't a known parameter of this line`),
    ("RRULE:RRULE:FREQ=DAILY", `"RRULE:FREQ" isn't a known part of a rule`),
    ("RRULE:FREQ=DAILY;BYWEEKNO=3", "BYWEEKNO can't be used with FREQ=DAILY"),
    ("RDATE;TZID=A:20270302T090000", "its TZID isn't the start's"),
  )

  expect refusal("\n{line}\nDTSTART:20270301T090000") == "line 2 ({line}): {reason}"
}

expect refusal(lessons.lines()[1..].join("\n"), new_york()) == "an event needs a DTSTART"

expect refusal(three_days("1106T013000", "RDATE:20271107T063000Z"), new_york())
  == "line 3 (RDATE:20271107T063000Z): 20271107T063000Z is the second showing of a time that the clocks repeat"

test "a missing zone is refused at a line that needs it" {
  reason = "it has a time in UTC, so the time zone of the start is needed"
  expect refusal(lessons) == "line 2 (EXDATE:20270315T130000Z,20270308T140000Z): {reason}"

  line = each("RRULE:FREQ=DAILY;UNTIL=20270329T130000Z", "RDATE:20270329T130000Z")
  start = each("DTSTART:20270301", "DTSTART:20270301T090000", "DTSTART;TZID=A:20270301T090000")
  expect refusal("{start}\n{line}") == "line 2 ({line}): {reason}"
}
