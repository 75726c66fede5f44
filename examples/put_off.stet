// Reads an event, puts one lesson off until Wednesday, and writes the event out again.

import recurrence { EventLines }
import tzdata
import zone { LocalTime }

const event = """
  DTSTART;TZID=America/New_York:20270301T090000
  RRULE:FREQ=WEEKLY;UNTIL=20270329T130000Z
  EXDATE:20270315T130000Z
  """

fn main() {
  lines = EventLines.parse(event)

  // With no zone, or an unknown one, the event is refused only if it has a time in UTC to convert.
  time_zone = if lines.form is :zoned(name) { tzdata.load(name) } else { none }
  lessons = lines.to_series(time_zone)
  changed = lessons.rescheduled(at("2027-03-08T09:00"), at("2027-03-10T14:00"))
  Stdout.write(changed.to_lines(lines.form, time_zone))
}

fn at(text: Str) -> LocalTime { LocalTime.read(text) else panic("the times above are valid") }
