import recurrence { EventLines, Exclusion, Form, Rule, Series, WriteError }
import zone { Zone }
import ./helpers { at, first, new_york, series_of, times, tokyo }

fn with_crlf(lines: Str) -> Text { lines.replace("\n", "\r\n") + "\r\n" }

test "an event is written in the form that was read, with one value to a line" {
  lines = EventLines.parse("""
    DTSTART;TZID=America/New_York:20270301T090000
    EXDATE:20270315T130000Z,20270308T140000Z
    RRULE:FREQ=WEEKLY;UNTIL=20270329T130000Z
    RDATE;VALUE=DATE:20270317
    """)
  expect lines.to_series(new_york()).to_lines(lines.form) == with_crlf("""
    DTSTART;TZID=America/New_York:20270301T090000
    RRULE:FREQ=WEEKLY;UNTIL=20270329T130000Z
    RDATE;TZID=America/New_York:20270317T090000
    EXDATE;TZID=America/New_York:20270308T090000
    EXDATE;TZID=America/New_York:20270315T090000
    """)
}

test "an event that takes all day needs no zone, and is written as it was read" {
  text = with_crlf("""
    DTSTART;VALUE=DATE:20270131
    RRULE:FREQ=MONTHLY;COUNT=3
    RDATE;VALUE=DATE:20270228
    """)
  lines = EventLines.parse(text)
  expect first(lines.to_series(), 9) == times("01-31 02-28 03-31 05-31")
  expect lines.to_series().to_lines(lines.form) == text
}

fn exclusions() -> List<Exclusion> {
  at_times = times("03-05 03-04T12:00 03-03T00:00:00.5 03-02 03-05").map(one => Exclusion.at(one))
  at_times + times("03-05 03-04").map(one => Exclusion.on(one.date))
}

test "times and excluded dates take the start's form, and each is written once, in order" {
  (form, zone_name, z) = each(
    (Form.local, "", ""),
    (Form.utc, "", "Z"),
    (Form.zoned("Oslo, Bern"), `;TZID="Oslo, Bern"`, ""),
  )

  series = series_of("FREQ=DAILY", "2027-03-01", exclusions(), "04-01T14:00 02-01 04-01T14:00")
  expect series.to_lines(form) == with_crlf("""
    DTSTART{zone_name}:20270301T000000{z}
    RRULE:FREQ=DAILY
    RDATE{zone_name}:20270201T000000{z}
    RDATE{zone_name}:20270401T140000{z}
    EXDATE{zone_name}:20270302T000000{z}
    EXDATE{zone_name}:20270304T000000{z}
    EXDATE{zone_name}:20270304T120000{z}
    EXDATE{zone_name}:20270305T000000{z}
    """)
}

test "as dates, an exclusion that canceled nothing doesn't cancel its day" {
  series = series_of("FREQ=DAILY", "2027-03-01", exclusions() + [:at(at("2027-03-06T09:00"))])
  expect series.to_lines(:date) == with_crlf("""
    DTSTART;VALUE=DATE:20270301
    RRULE:FREQ=DAILY
    EXDATE;VALUE=DATE:20270302
    EXDATE;VALUE=DATE:20270304
    EXDATE;VALUE=DATE:20270305
    """)
}

test "dates can't carry a time of day" {
  (rule, start, extras) = each(
    ("FREQ=WEEKLY;COUNT=3", "2027-03-01T09:00", ""),
    ("FREQ=DAILY;BYHOUR=0", "2027-03-01T09:00", ""),
    ("FREQ=DAILY;BYHOUR=9", "2027-03-01", ""),
    ("FREQ=DAILY;BYHOUR=0,9", "2027-03-01", ""),
    ("FREQ=HOURLY", "2027-03-01", ""),
    ("FREQ=DAILY", "2027-03-01", "03-17T00:00:01"),
  )

  expect series_of(rule, start, [], extras).to_lines(:date) fails WriteError.not_all_day
}

test "UTC can't carry a series whose end in UTC would then gain or lose an occurrence" {
  (time_zone, until) = each((new_york(), "20270303T135959Z"), (tokyo(), "20270303T000000Z"))
  (rule, start, last) =
    (Rule.parse("FREQ=DAILY;UNTIL={until}"), at("2027-03-01T09:00"), at("2027-03-03T09:00"))
  expect Series(rule, start, [], time_zone).to_lines(:utc) fails WriteError.end_moves_in_utc

  for series in [
    Series(rule, start, [], Zone.new_utc()),
    Series(rule, start, [:at(last)], time_zone),
    Series(rule, start, [], time_zone, [last]),
  ] {
    expect first(EventLines.parse(series.to_lines(:utc)).to_series(), 9) == first(series, 9)
  }
}

test "a name that would break its line is refused" {
  name = each("", `a"b`, "a\r\nEXDATE:20270301", "a\nb", "a\u{0}")
  expect series_of("FREQ=DAILY", "2027-03-01")
    .to_lines(:zoned(name)) fails WriteError.bad_zone_name(_)
}

test "any other name is read back, however it's folded" (piece: Text, repeats: u8) {
  name = piece.repeat(1 + repeats % 20)
  text = series_of("FREQ=DAILY", "2027-03-01").to_lines(:zoned(name)) catch WriteError(_) {
    expect name.is_empty() or name.has('"') or name.has_controls()
    return
  }

  expect text.split_text("\r\n").all(line => line.size <= 75)
  expect EventLines.parse(text).form == :zoned(name)
}

fn written_exclusions(series: Series, form: Form = :local) -> List<Text> {
  series.to_lines(form).lines().filter(line => line.starts_with("EXDATE")).map(line => "{line}")
}

fn on(dates: Str) -> List<Exclusion> { times(dates).map(one => Exclusion.on(one.date)) }

test "an excluded date is written as each time that it cancels, which may be none" {
  series = series_of(
    "FREQ=DAILY;COUNT=6;BYHOUR=9,17",
    "2027-03-01T09:00",
    on("03-02 03-09"),
    "03-02T12:00",
  )
  expect written_exclusions(series)
    == ["EXDATE:20270302T090000", "EXDATE:20270302T120000", "EXDATE:20270302T170000"]
}

test "an excluded date stays a date if it cancels more than 24 times" {
  hourly = series_of("FREQ=HOURLY", "2027-03-01", on("03-02"), each("", "03-02T05:00 03-03T05:30"))
  expect written_exclusions(hourly)
    == List.filled_by(24, hour => "EXDATE:20270302T{hour.zero_pad(2)}0000")

  (rule, extras) = each(("FREQ=MINUTELY;INTERVAL=30", ""), ("FREQ=HOURLY", "03-02T05:30"))
  expect written_exclusions(series_of(rule, "2027-03-01", on("03-02"), extras))
    == ["EXDATE;VALUE=DATE:20270302"]
}

test "an excluded date that stays a date comes before its own midnight" {
  midnight = Exclusion.at(at("2027-03-02"))
  series = series_of("FREQ=MINUTELY", "2027-03-01", [midnight] + on("03-02") + [midnight])
  expect written_exclusions(series) == ["EXDATE;VALUE=DATE:20270302", "EXDATE:20270302T000000"]
}

test "an excluded date cancels a time that only the written end takes in" {
  // In New York, this end is before 09:00 on March 3.
  rule = Rule.parse("FREQ=DAILY;UNTIL=20270303T120000Z")
  series = Series(rule, at("2027-03-01T09:00"), on("03-03"), new_york())
  expect written_exclusions(series, :utc) == ["EXDATE:20270303T090000Z"]
  expect written_exclusions(series, :zoned("America/New_York")) == []
}
