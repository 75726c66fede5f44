// Runs an event with 300,000 extra times and as many exclusions through every call. A step whose
// time grew with the square of that number wouldn't finish.

import recurrence { EventLines, Exclusion, Series, Until }
import time { Date, TimeOfDay }
import tzdata
import zone { LocalTime }

const days = 300_000

fn main() {
  // The rule's time is canceled on every day, and each has an extra time at 18:00 instead.
  dates = List.filled_by(days, day => Until.date(Date.from_day_number(21_000 + days - day)).text())
  text = """
    DTSTART;TZID=Asia/Tokyo:{dates[days - 1]}T090000
    RRULE:FREQ=DAILY;COUNT={days}
    EXDATE:{dates.map(date => "{date}T000000Z").join(",\n ")}
    {dates.map(date => "RDATE:{date}T090000Z").join("\n")}
    """
  lines = EventLines.parse(text)
  tokyo = tzdata.load("Asia/Tokyo") else panic("this zone exists")
  series = lines.to_series(tokyo)
  all = listed(series)
  check("reading", all.size == days and all.all(one => one.time.hour == 18))

  instants = all.map(one => one.date.start_of_day() + 9h)
  check(
    "ringing",
    series.instants_between(tokyo, instants[1], instants[days - 1]).list() == instants[1..],
  )

  halves = series.split(all[days / 2], horizon)
  check("splitting", listed(halves.earlier) + listed(halves.later) == all)
  check(
    "moving",
    listed(series.moved_to(TimeOfDay { hour: 18, minute: 0, second: 0, ms: 0 })) == all,
  )

  new_time = recurrence.start_of(horizon.date)
  check("rescheduling", listed(series.rescheduled(all[0], new_time)) == all[1..] + [new_time])
  check("writing", listed(EventLines.parse(series.to_lines(lines.form)).to_series()) == all)

  // With every date excluded, each cancels the rule's time and an extra one.
  all_dates = all.map(one => Exclusion.on(one.date))
  canceled = Series(series.rule, series.start, all_dates, extra_times: series.extra_times)
  saved = EventLines.parse(canceled.to_lines(lines.form)).to_series()
  check("writing excluded dates", saved.exclusions.size == 2 * days and listed(saved).is_empty())

  last = all[days - 1]
  put_back = Series(series.rule, series.start, all_dates, extra_times: [new_time])
    .rescheduled(new_time, LocalTime { ..last, time: series.start.time })
  check("lifting a date", listed(put_back).map(one => one.date) == [last.date])
}

const horizon = recurrence.end_of(Date { year: 9999, month: 12, day: 31 })

fn listed(series: Series?) -> List<LocalTime> {
  if series is some(one) { one.occurrences().through(horizon).list() } else { [] }
}

fn check(step: Str, is_right: Bool) {
  if not is_right { panic("{step} gave the wrong occurrences") }
}
