// Writes and reads drawn series, and compares them with the model.

import recurrence { EventLines, Exclusion, Form, ReadError, Rule, Series, Until, WriteError }
import zone { LocalTime, Zone }
import ./helpers { at, first, new_york }
import ./model { moment }
import ./samples { Sample, modeled }

// This package's reader accepts any mix of dates and times, so reading back can't show that lines
// mean the same to another program. That takes an end and exclusions that suit the start.
fn expect_suited(text: Str, form: Form, loaded: Series, time_zone: Zone) {
  if loaded.rule.end is :until(until) {
    expect (form, until) is (:date, :date(_)) | (:local, :local(_)) | (:utc | :zoned(_), :utc(_))
  }

  parameters = text.cut(':').0.trim_prefix("DTSTART")
  uncanceled = Series(loaded.rule, loaded.start, [], time_zone, loaded.extra_times)
  for line in text.lines().filter(one => one.starts_with("EXDATE")) {
    if line.starts_with("EXDATE{parameters}:") { continue }
    date = at(line.trim_prefix("EXDATE;VALUE=DATE:")).date
    expect uncanceled.between(recurrence.start_of(date), recurrence.end_of(date)).get(24)
      is not none
  }
}

// Returns whether the form could carry the series.
fn expect_read_back(sample: Sample, series: Series, form: Form) -> Bool {
  text = series.to_lines(form, sample.time_zone) catch WriteError(_) { return false }
  lines = EventLines.parse(text)
  loaded = lines.to_series(sample.time_zone)
  expected = series.occurrences().through(sample.horizon).list()
  expect lines.form == form and first(loaded, expected.size + 1, sample.horizon) == expected
  expect loaded.to_lines(form) == text and text.lines().all(line => line.size <= 75)
  expect_suited(text, form, loaded, sample.time_zone)
  true
}

test "a series that's written and read back has the same occurrences, and so do its halves" (
  seed: Int,
) {
  for drawn in [samples.draw(seed), samples.draw_among_changes(seed)] {
    sample = drawn.with_extras(seed)
    var all: List<Series?> = [drawn.series, sample.series]
    if sample.expected.get(sample.expected.size / 2) is some(cut) {
      _ = {
        halves = sample.series.split(cut, sample.horizon)
        all.extend([halves.earlier, halves.later])
      } catch recurrence.ReachedHorizon(_) {}
    }

    for series in all.filter_map(one => one) {
      expect expect_read_back(sample, series, :local)
      expect expect_read_back(sample, series, :zoned("Some/Where"))
      expect expect_read_back(sample, series, :utc) or series.rule.end is :until(:utc(_))
      _ = expect_read_back(sample, series, :date)
    }
  }
}

test "UTC is refused only if it would change the occurrences" (seed: Int) {
  sample = samples.draw_among_changes(seed).with_extras(seed)
  series = sample.series
  in_utc = modeled(series, Zone.new_utc(), sample.horizon)
  expect expect_read_back(sample, series, :utc) == (in_utc == sample.expected)
}

test "a series at midnight is read back from dates" (seed: Int) {
  sample = samples.draw(seed).with_extras(seed)
  days = sample.all_day() else return
  exclusions = days.exclusions + days.extra_times.first_items(1).map(one => Exclusion.at(one))
  series = Series(days.rule, days.start, exclusions, sample.time_zone, days.extra_times)
  expect expect_read_back(sample, series, :date)
}

test "among changes of the clocks, a time in UTC means just the times with that instant" (
  seed: Int,
) {
  sample = samples.draw_among_changes(seed)
  text = sample.series.to_lines(:zoned("Some/Where"))
  last = sample.expected.last_items(4)
  for instant in last.flat_map(one => [model.instant_of(one, sample.time_zone), moment(one)]) {
    value = Until.utc(Zone.new_utc().to_local(instant))
    canceled = EventLines.parse("{text}EXDATE:{value}").to_series(sample.time_zone)
    expect first(canceled, sample.expected.size, sample.horizon)
      == sample.expected.filter(other => model.instant_of(other, sample.time_zone) != instant)

    shown = sample.time_zone.to_local(instant)
    lines = EventLines.parse("{text}RDATE:{value}")
    if model.instant_of(shown, sample.time_zone) == instant {
      expect lines.to_series(sample.time_zone).extra_times == [shown]
    } else {
      expect lines.to_series(sample.time_zone) fails ReadError.bad_line(_, :second_showing(_))
    }
  }
}

// Each value of these lines changes the series, so one that's skipped or misread would show.
const event = [
  "DTSTART;TZID=A:20270301T090000",
  "RRULE:FREQ=WEEKLY;COUNT=5",
  "RDATE;TZID=A:20270317T140000",
  "EXDATE;VALUE=DATE:20270308,20270315",
  "EXDATE:20270322T130000Z",
]

test "a line that has lost or gained a character is refused, or means what it did" {
  original = EventLines.parse(event.join("\n")).to_series(new_york())
  for index, line in event {
    for at in 1..line.size {
      for damage in ["", "X{line[at..at + 1]}", "\"", ":", ";", "\n", "é"] {
        var damaged = event.map(one => "{one}")
        damaged[index] = "{line[..at]}{damage}{line[at + 1..]}"
        series = EventLines.parse(damaged.join("\n")).to_series(new_york()) catch ReadError(_) {
          continue
        }

        // Without its Z, the last value is another time that's written in full.
        expect series == original or damaged[index].trim() == "EXDATE:20270322T130000"
      }
    }
  }
}
